// A run as the analysis sees it: the path that each cursor took, read from a trace.
import ./trace { Cursor, DataFile, Offset }
import ./track { Track }
import ./wildcard { Wildcard }

pub data Run {
  number: Size,
  start: trace.Start,
  end: trace.End,
  declared: List<Cursor>,  // As the trace has them, even if no sample does.
  tracks: Map<Cursor, Track>,
  times: List<trace.Micros>,  // The time of each line, from line 1.

  // Those of `--same`. Only the keys of `tracks` have a wildcard for a name. All else, and so every
  // size, is under the name that the trace gives the file.
  wildcards: List<Wildcard> = [],
}

// Returns each name that any line of the trace gives a file, perhaps more than once.
pub fn Run.names_in_trace(self) -> List<Text> {
  @start.data_files.map(file => copy file.name)
    + @declared.map(cursor => copy cursor.file)
    + @end.mapped
    + @end.final_sizes.map(file => copy file.name)
}

// Whether `--same` has made this file one with the others that match its wildcard.
pub fn Run.is_joined(self, file: Str) -> Bool { wildcard.first_match(@wildcards, file) is not none }

// Returns the name that a file of the trace is shown with. A run may list a million of them.
pub inline fn Run.shown_name(self, file: Str) -> Str {
  if @wildcards.is_empty() { file } else { wildcard.first_match(@wildcards, file) else file }
}

pub fn Run.micros_at(self, line: Size) -> Int { @times[line - 1] }

// A cursor stands for each file that it had open. Even in a run that didn't have the cursor, it
// stands for the file that it's named after, unless that name is a wildcard.
pub spec fn Run.stands_for(self, cursor: Cursor, file: Str) -> Bool {
  (file == cursor.file and not @is_joined(file))
    or (@tracks.get(cursor) is some(track) and any trail in track.trails { trail.file == file })
}

fn Run.files_of(self, cursor: Cursor) -> Set<Text> {
  claim every file: Text { result.has(file) == @stands_for(cursor, file) }

  var files = Set<Text>()
  if not @is_joined(cursor.file) { _ = files.add(cursor.file) }
  if @tracks.get(cursor) is some(track) {
    for trail in track.trails { _ = files.add(trail.file) }
  }

  files
}

fn Run.final_sizes_of(self, files: Set<Text>) -> List<DataFile> {
  claim every final in @end.final_sizes {
    if files.has(final.name) { result.has(final) }
  }

  // There may be thousands of outputs to do this for, and nearly all of them have one file.
  if files.keys() is [only] { return @end.final_sizes.filter(final => final.name == only) }
  @end.final_sizes.filter(final => files.has(final.name))
}

// Returns where each of this cursor's files was found to end: its largest sampled size, and its
// final size if the cursor can write.
pub fn Run.end_sizes(self, cursor: Cursor) -> List<Offset> {
  claim if @tracks.get(cursor) is some(track) {
    every trail in track.trails { result.has(trail.largest_size) }
  }

  claim every final in @end.final_sizes {
    if cursor.access is not :read and @stands_for(cursor, final.name) { result.has(final.size) }
  }

  var sizes = List<Offset>()
  if @tracks.get(cursor) is some(track) {
    for trail in track.trails { sizes.push(trail.largest_size) }
  }

  if cursor.access is :read { return sizes }
  for final in @final_sizes_of(@files_of(cursor)) { sizes.push(final.size) }
  sizes
}
