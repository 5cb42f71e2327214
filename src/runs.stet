// A run as the analysis sees it: the path that each cursor took, read from a trace.
import ./trace { Cursor, Offset }
import ./track { Track }

pub data Run {
  number: Size,
  start: trace.Start,
  end: trace.End,
  declared: List<Cursor>,  // As the trace has them, even if no sample does.
  tracks: Map<Cursor, Track>,
  times: List<trace.Micros>,  // The time of each line, from line 1.

  // Each pattern's size, or 0 for none.
  pattern_sizes: Map<Text, Offset> = Map(),

  // For each of a pattern's cursors, the final sizes of the files that it had open. `end` has none
  // for a file that matches a pattern.
  joined_final_sizes: Map<Cursor, List<Offset>> = Map(),
}

// Returns each name that the trace gives a file, perhaps more than once.
pub fn Run.names(self) -> List<Text> {
  @start.data_files.map(file => copy file.name)
    + @declared.map(cursor => copy cursor.file)
    + @end.mapped
    + @end.final_sizes.map(file => copy file.name)
}

pub fn Run.micros_at(self, line: Size) -> Int { @times[line - 1] }

// Returns where each file that this cursor had open was found to end: its largest sampled size, and
// its final size if the cursor can write.
pub fn Run.end_sizes(self, cursor: Cursor) -> List<Offset> {
  claim if @tracks.get(cursor) is some(track) {
    every trail in track.trails { result.has(trail.largest_size) }
  }

  claim every file in @end.final_sizes {
    if file.name == cursor.file and cursor.access is not :read { result.has(file.size) }
  }

  claim if @joined_final_sizes.get(cursor) is some(finals) and cursor.access is not :read {
    every size in finals { result.has(size) }
  }

  var sizes = List<Offset>()
  if @tracks.get(cursor) is some(track) {
    for trail in track.trails { sizes.push(trail.largest_size) }
  }

  if cursor.access is :read { return sizes }
  for file in @end.final_sizes {
    if file.name == cursor.file { sizes.push(file.size) }
  }

  if @joined_final_sizes.get(cursor) is some(finals) { sizes.extend(finals) }
  sizes
}
