// A run as the analysis sees it: the path that each cursor took, read from a trace.
import json
import ./trace { Cursor, Offset }

// An offset, and the line of the trace that shows it. Lines also put a run's points in order.
pub data Point { line: Size, offset: Offset }

// The change from one sampled offset to the next. The job may have done much more in between.
pub data Move { from: Point, to: Point }

pub fn Move.distance(self) -> Int { @to.offset - @from.offset }

// The first and last lines of an unbroken series of samples in which a file was open.
pub data Opening { first: Size, last: Size }

// `points` has the first offset that was seen, and then each one that differed from the last.
pub data Track {
  points: List<Point>,
  openings: List<Opening>,
  lowest: Offset,
  highest: Offset,
  first_size: Offset,
  largest_size: Offset,
}

fn Track.new(point: Point, size: Offset) -> Track {
  Track {
    points: [point],
    openings: [Opening { first: point.line, last: point.line }],
    lowest: point.offset,
    highest: point.offset,
    first_size: size,
    largest_size: size,
  }
}

// A file that was never seen open shows no more than one that stood still.
pub fn Track.still() -> Track { Track.new(Point { line: 0, offset: 0 }, 0) }

fn Track.add(edit self, point: Point, size: Offset, previous_sample_line: Size) {
  if edit @openings.last() is some(opening) and opening.last == previous_sample_line {
    opening.last = point.line
  } else {
    @openings.push(Opening { first: point.line, last: point.line })
  }

  if @points.last()?.offset != point.offset { @points.push(point) }
  @lowest = min(@lowest, point.offset)
  @highest = max(@highest, point.offset)
  @largest_size = max(@largest_size, size)
}

pub fn Track.move_count(self) -> Int { @points.size - 1 }

pub fn Track.move(self, index: Int) -> Move {
  Move { from: @points[index], to: @points[index + 1] }
}

// Returns how many of the points are at or before this line.
pub fn Track.points_through(self, line: Int) -> Size {
  @points.partition_point(point => point.line <= line)
}

// Returns the offset at this line, or none if the file wasn't open then.
pub fn Track.offset_at(self, line: Int) -> Offset? {
  opening = try @openings.get(@openings.partition_point(opening => opening.first <= line) - 1)
  if line > opening.last { return none }
  @points[@points_through(line) - 1].offset
}

// Returns the offset at the start of one of this track's openings, and then each move during it.
pub fn Track.points_in(self, opening: Opening) -> List<Point> {
  var points = copy @points[@points_through(opening.first) - 1..@points_through(opening.last)]
  points[0].line = opening.first
  points
}

pub fn Track.last_move_line(self) -> Size { @points[@points.size - 1].line }

pub fn Track.span(self) -> Int { @highest - @lowest }

const max_stretches = 20

// Cuts the track into equal runs of at least `min_moves` moves. Each one's points start with the
// last point of the one before.
pub fn Track.stretches(self, min_moves: Int) -> List<[Point]> {
  moves = @move_count()
  count = min(moves / min_moves, max_stretches)
  List.filled_by(count, index => @points[moves * index / count..moves * (index + 1) / count + 1])
}

pub data Run {
  number: Size,
  start: trace.Start,
  end: trace.End,
  declared: List<Cursor>,  // As the trace has them, even if no sample does.
  tracks: Map<Cursor, Track>,
  times: List<trace.Micros>,  // The time of each line, from line 1.

  // Each pattern's size, or 0 for none.
  pattern_sizes: Map<Text, Offset> = Map(),

  // For each of a pattern's cursors, the sizes of all the files in which it moved.
  joined_sizes: Map<Cursor, List<Offset>> = Map(),
}

// Returns each name that the trace gives a file, perhaps more than once.
pub fn Run.names(self) -> List<Text> {
  @start.data_files.map(file => copy file.name)
    + @declared.map(cursor => copy cursor.file)
    + @end.mapped
    + @end.final_sizes.map(file => copy file.name)
}

pub fn Run.micros_at(self, line: Size) -> Int { @times[line - 1] }

// Returns where this cursor's file was found to end: its largest sampled size, and its final size
// if the cursor can write.
pub fn Run.end_sizes(self, cursor: Cursor) -> List<Offset> {
  claim if @tracks.get(cursor) is some(track) { result.has(track.largest_size) }
  claim every file in @end.final_sizes {
    if file.name == cursor.file and cursor.access is not :read { result.has(file.size) }
  }

  var sizes = List<Offset>()
  if @tracks.get(cursor) is some(track) { sizes.push(track.largest_size) }
  if cursor.access is :read { return sizes }
  for file in @end.final_sizes {
    if file.name == cursor.file { sizes.push(file.size) }
  }

  sizes
}

pub data Damage { line: Int, problem: Text }

// Builds a Run from a trace, a line at a time.
pub type Loader {
  start: trace.Start? = none,
  end: trace.End? = none,
  cursors: List<Cursor> = [],
  tracks: List<Track?> = [],
  times: List<trace.Micros> = [],
  previous_sample_line: Size = 0,
}

pub fn Loader.new() -> Loader { Loader {} }

fn Loader.damage(self, problem: Str) -> Damage { Damage { line: @times.size + 1, problem } }

pub fn Loader.add_encoded(edit self, encoded: [u8]) {
  line = json.decode<trace.Line>(encoded) catch e { fail @damage("{e}") }
  @add(line)
}

pub fn Loader.add(edit self, take line: trace.Line) {
  // Only an end line finishes a trace, and nothing can follow it.
  claim if succeeds {
    old @end is none and (@end is not none) == (old line is :end(_))
  }

  if @end is not none { fail @damage("there's more after the end") }
  if (line is :start(_)) != (@start is none) { fail @damage("a trace has one start, on line 1") }

  var micros = @times.last() else 0
  match take line {
    :start(start) => @start = start
    :cursor(cursor) => {
      @cursors.push(cursor)
      @tracks.push(none)
    }
    :sample(sample) => {
      if sample.micros < micros { fail @damage("time goes backward") }
      micros = sample.micros
      for (index, offset, size) in sample.positions { @add_position(index, offset, size) }
      @previous_sample_line = @times.size + 1
    }
    :end(end) => @end = end
  }

  @times.push(micros)
}

fn Loader.add_position(edit self, index: Size, offset: Offset, size: Offset) {
  if index >= @tracks.size { fail @damage("cursor {index} hasn't been declared") }
  point = Point { line: @times.size + 1, offset }
  if @tracks[index] is some(track) and track.openings.last()?.last == point.line {
    fail @damage("cursor {index} is in two places at once")
  }

  if edit @tracks[index] is some(track) {
    track.add(point, size, @previous_sample_line)
  } else {
    @tracks[index] = Track.new(point, size)
  }
}

pub fn Loader.finish(take self, number: Size) -> Run {
  claim if old @end is none { fails }

  unfinished = @damage("the trace stops before its end")
  Loader { start, end, cursors, tracks, times, .. } = take self
  var by_cursor = Map<Cursor, Track>()
  for index, track in take tracks {
    cursor = cursors[index]
    if by_cursor.has(cursor) {
      fail Damage { line: times.size, problem: "{cursor.file} was declared twice" }
    }

    by_cursor[cursor] = track else continue
  }

  Run {
    number,
    start: start else fail unfinished,
    end: end else fail unfinished,
    declared: cursors,
    tracks: by_cursor,
    times,
  }
}
