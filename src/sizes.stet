// How large each file was in each run.
import ./evidence { Split }
import ./runs { Run }
import ./trace { Offset }

// An empty file says nothing about its records, so it counts as having no size.
pub type FileSize = Int where it >= 1

// A file's size in each run, on each side of the split.
pub data History { file: Text, fitting: List<FileSize?>, withheld: List<FileSize?> }

// What one run shows of a file's size. `size` is the largest that was sampled if it was seen open,
// and otherwise the one that it began with.
data Seen {
  file: Str,
  size: Offset,
  was_open: Bool = false,
  was_written: Bool = false,
  final_size: Offset? = none,
}

fn Seen.counted_size(self) -> FileSize? {
  FileSize.of(if @was_written { try @final_size } else { @size })
}

// Returns the one file that gives each of these names its size in a run. Of those that are shown
// with the name, that's the last that was seen open, or else the last that was listed.
fn seen_in(run: Run, names: Set<Text>) -> Map<Str, Seen> {
  var chosen = Map<Str, Seen>()
  chosen.reserve(min(names.size, run.start.data_files.size + run.tracks.size))
  for file in run.start.data_files {
    name = run.shown_name(file.name)
    if not names.has(name) { continue }
    listed = Seen { file: file.name, size: file.size }
    edit seen = chosen.get_or_insert(name, listed)
    if listed.file >= seen.file { seen = listed }
  }

  for cursor, track in run.tracks {
    if not names.has(cursor.file) { continue }
    for trail in track.trails {
      opened = Seen { file: trail.file, size: trail.largest_size, was_open: true }
      edit seen = chosen.get_or_insert(cursor.file, opened)
      if not seen.was_open or opened.file > seen.file { seen = opened }
      if opened.file != seen.file { continue }
      seen.size = max(seen.size, opened.size)
      if cursor.access is not :read { seen.was_written = true }
    }
  }

  // A job that didn't finish may have left half a record.
  if run.end.exit != :exited(0) or run.end.left_running { return chosen }
  for file in run.end.final_sizes {
    edit seen = chosen.get(run.shown_name(file.name)) else continue
    if file.name == seen.file { seen.final_size = file.size }
  }

  chosen
}

fn sizes_of(name: Str, by_run: [Map<Str, Seen>]) -> List<FileSize?> {
  by_run.map(chosen => (try chosen.get(name)).counted_size())
}

// Returns the name that's shown for each file that any of these runs lists, opens or maps. That
// leaves out one that no sample has, if a trace only declares its cursor or gives its final size.
pub fn reported_names(runs: [Run]) -> Set<Text> {
  var names = Set<Text>()
  for run in runs {
    for file in run.start.data_files { _ = names.add(run.shown_name(file.name)) }
    for cursor, _ in run.tracks { _ = names.add(cursor.file) }
    for file in run.end.mapped { _ = names.add(run.shown_name(file)) }
  }

  names
}

// Returns a history for each of these names, in order.
pub fn histories(names: Set<Text>, split: Split) -> List<History> {
  fitting = split.fitting.map(run => seen_in(run, names))
  withheld = split.withheld.map(run => seen_in(run, names))
  names.keys().sorted().map(file => History {
    file,
    fitting: sizes_of(file, fitting),
    withheld: sizes_of(file, withheld),
  })
}
