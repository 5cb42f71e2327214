// How large each file was in each run.
import ./evidence { Split }
import ./runs { Run }
import ./trace { Offset }

// An empty file says nothing about its records, so it counts as having no size.
pub type FileSize = Int where it >= 1

// A file's size in each run, on each side of the split.
pub data History { file: Text, fitting: List<FileSize?>, withheld: List<FileSize?> }

// Has those of `files` that the run lists, and all that it opens. A size that isn't known is 0.
pub fn sizes_in(run: Run, files: Set<Text>) -> Map<Text, Offset> {
  var sampled = Map<Text, Offset>(), written = Set<Text>()
  for cursor, track in run.tracks {
    for trail in track.trails {
      sampled[cursor.file] = max(sampled.get(cursor.file) else 0, trail.largest_size)
    }

    if cursor.access is not :read { _ = written.add(cursor.file) }
  }

  // Each of these sources overrides the ones before it.
  var sizes = Map<Text, Offset>()
  for file in run.start.data_files {
    if files.has(file.name) { sizes[file.name] = file.size }
  }

  for file, size in sampled {
    sizes[file] = if written.has(file) { 0 } else { size }
  }

  // A job that didn't finish may have left half a record.
  if run.end.exit == :exited(0) and not run.end.left_running {
    for file in run.end.final_sizes {
      if written.has(file.name) { sizes[file.name] = file.size }
    }
  }

  for pattern, size in run.pattern_sizes { sizes[pattern] = size }
  sizes
}

fn sizes_of(file: Str, by_run: [Map<Text, Offset>]) -> List<FileSize?> {
  by_run.map(sizes => FileSize.of(try sizes.get(file)))
}

// Returns every file that any of these runs names.
pub fn files_of(runs: [Run]) -> Set<Text> {
  var files = Set<Text>()
  for run in runs {
    for file in run.start.data_files { _ = files.add(file.name) }
    for cursor, _ in run.tracks { _ = files.add(cursor.file) }
    files.extend(run.end.mapped)
  }

  files
}

// Returns a history for each of these files, in order of name.
pub fn histories(files: Set<Text>, split: Split) -> List<History> {
  fitting = split.fitting.map(run => sizes_in(run, files))
  withheld = split.withheld.map(run => sizes_in(run, files))
  files.keys().sorted().map(file => History {
    file,
    fitting: sizes_of(file, fitting),
    withheld: sizes_of(file, withheld),
  })
}
