// A run as the analysis sees it: the path that each cursor took, read from a trace.
import json
import ./trace { Cursor, Offset }

// An offset, and the line of the trace that shows it. Lines also put a run's points in order.
pub data Point { line: Size, offset: Offset }

// The change from one sampled offset to the next. The job may have done much more in between.
pub data Move { from: Point, to: Point }

pub fn Move.distance(self) -> Int { @to.offset - @from.offset }

// The first and last lines of an unbroken series of samples in which a file was open.
pub data Opening { first: Size, last: Size }

// Where a cursor went in one file. `points` has the first offset that was seen, and then each one
// that differed from the last.
pub data Trail {
  points: List<Point>,
  openings: List<Opening>,
  lowest: Offset,
  highest: Offset,
  first_size: Offset,
  largest_size: Offset,
}

fn Trail.new(point: Point, size: Offset) -> Trail {
  Trail {
    points: [point],
    openings: [Opening { first: point.line, last: point.line }],
    lowest: point.offset,
    highest: point.offset,
    first_size: size,
    largest_size: size,
  }
}

fn Trail.add(edit self, point: Point, size: Offset, previous_sample_line: Size) {
  if edit @openings.last() is some(opening) and opening.last == previous_sample_line {
    opening.last = point.line
  } else {
    @openings.push(Opening { first: point.line, last: point.line })
  }

  if @points.last()?.offset != point.offset { @points.push(point) }
  @lowest = min(@lowest, point.offset)
  @highest = max(@highest, point.offset)
  @largest_size = max(@largest_size, size)
}

pub fn Trail.move_count(self) -> Int { @points.size - 1 }

pub fn Trail.move(self, index: Int) -> Move {
  Move { from: @points[index], to: @points[index + 1] }
}

// Returns how many of the points are at or before this line.
pub fn Trail.points_through(self, line: Int) -> Size {
  @points.partition_point(point => point.line <= line)
}

// Returns the offset at this line, or none if the file wasn't open then.
pub fn Trail.offset_at(self, line: Int) -> Offset? {
  opening = try @openings.get(@openings.partition_point(opening => opening.first <= line) - 1)
  if line > opening.last { return none }
  @points[@points_through(line) - 1].offset
}

// Returns the offset at the start of one of this trail's openings, and then each move during it.
pub fn Trail.points_in(self, opening: Opening) -> List<Point> {
  var points = copy @points[@points_through(opening.first) - 1..@points_through(opening.last)]
  points[0].line = opening.first
  points
}

pub fn Trail.span(self) -> Int { @highest - @lowest }

fn Trail.moves_through(self, line: Int) -> Size { max(@points_through(line) - 1, 0) }

// A spell that a cursor spends on one of its trails, from `line` on. It makes that trail's moves
// `first..end`, and has made `moves_before` on all its trails until then.
data Leg { trail: Size, line: Size, first: Size, end: Size, moves_before: Size }

fn Leg.moves_after(self) -> Size { @moves_before + @end - @first }

// Where a cursor went in a run. It has one trail, unless it's a pattern's and has several files in
// turn. Its moves are those of its trails, in order of time, so none is from one file to another.
pub type Track {
  pub readonly trails: List<Trail>,
  pub readonly lowest: Offset,
  pub readonly highest: Offset,
  pub readonly last_move_line: Size? = none,
  legs: List<Leg>,
}

// No two of these may be open at once.
pub fn Track.of(take trails: List<Trail>) -> Track {
  require not trails.is_empty()

  var visits = List<(Size, Opening)>()
  for index, trail in trails {
    visits.append(trail.openings.map(opening => (index, opening)))
  }

  visits.sort_by(visit => visit.1.first)

  var legs = List<Leg>()
  for (trail, opening) in visits {
    end = trails[trail].moves_through(opening.last)
    if edit legs.last() is some(leg) and leg.trail == trail {
      leg.end = end
    } else {
      first = trails[trail].moves_through(opening.first - 1)
      moves_before = legs.last()?.moves_after() else 0
      legs.push(Leg { trail, line: opening.first, first, end, moves_before })
    }
  }

  lowest = trails.map(trail => trail.lowest).min() else panic("there's a trail")
  highest = trails.map(trail => trail.highest).max() else panic("there's a trail")
  var track = Track { trails, lowest, highest, legs }
  if track.move_count() > 0 {
    track.last_move_line = track.move(track.move_count() - 1).to.line
  }

  track
}

// A file that was never seen open shows no more than one that stood still.
pub fn Track.still() -> Track { Track.of([Trail.new(Point { line: 0, offset: 0 }, 0)]) }

pub fn Track.first_line(self) -> Size { @legs[0].line }

// Returns the first line that shows the cursor past a file's start, even if it moves no more.
pub fn Track.start_line(self) -> Size {
  require @highest > 0

  var line = @finish_line()
  for trail in @trails {
    if trail.points.first_where(point => point.offset > 0) is some(point) {
      line = min(line, point.line)
    }
  }

  line
}

// Returns the line of the last move, or of the last file to be first seen past its start.
pub fn Track.finish_line(self) -> Size {
  var line = @first_line()
  for trail in @trails {
    if trail.highest > 0 { line = max(line, trail.points[trail.move_count()].line) }
  }

  line
}

pub fn Track.move_count(self) -> Size { @legs[@legs.size - 1].moves_after() }

// Passes each move in turn, as the index of its trail and its own index there.
pub fn Track.each_move(self, visit: fn(Size, Size)) {
  for leg in @legs {
    for index in leg.first..leg.end { visit(leg.trail, index) }
  }
}

// Files are tried in pairs, by the million, and nearly all of them have one leg.
inline fn Track.leg_of(self, move: Int) -> Size {
  if @legs.size == 1 { 0 } else { @legs.partition_point(leg => leg.moves_after() <= move) }
}

pub fn Track.trail_of(self, move: Int) -> read Trail { @trails[@legs[@leg_of(move)].trail] }

pub inline fn Track.move(self, index: Int) -> Move {
  leg = @legs[@leg_of(index)]
  @trails[leg.trail].move(leg.first + index - leg.moves_before)
}

// Returns the line after which this move was made. That's its first point's, unless the cursor has
// moved in another file since.
pub inline fn Track.line_before(self, move: Int) -> Size {
  line = @move(move).from.line
  if move == 0 { line } else { max(line, @move(move - 1).to.line) }
}

inline fn Track.leg_at(self, line: Int) -> Leg {
  if @legs.size == 1 { return @legs[0] }
  @legs[max(@legs.partition_point(leg => leg.line <= line) - 1, 0)]
}

// Returns the trail that the cursor was last on as of this line, or else its first.
pub fn Track.trail_at(self, line: Int) -> read Trail { @trails[@leg_at(line).trail] }

// Returns how many of the moves had been seen by this line.
pub inline fn Track.moves_through(self, line: Int) -> Size {
  leg = @leg_at(line)
  leg.moves_before + @trails[leg.trail].moves_through(line) - leg.first
}

// Returns the line of the last move that had been seen by this line.
pub inline fn Track.move_line_through(self, line: Int) -> Size? {
  last = try @last_move_line
  if line >= last { return last }
  if line < @first_line() { return none }
  moves = @moves_through(line)
  if moves == 0 { none } else { @move(moves - 1).to.line }
}

// Adds up the distances of the moves `first..end`. Over several files, that may not fit in an Int.
pub fn Track.distance(self, first: Size, end: Size) -> F64 {
  var total = 0.0
  for leg in @legs[@leg_of(first)..] {
    if leg.moves_before >= end { break }
    points = @trails[leg.trail].points[leg.first..]
    from = points[max(first, leg.moves_before) - leg.moves_before]
    to = points[min(end, leg.moves_after()) - leg.moves_before]
    total += F64(to.offset - from.offset)
  }

  total
}

// A track's moves `first..end`, which were made after `from_line`, and seen by `to_line`.
pub data Stretch { first: Size, end: Size, from_line: Size, to_line: Size }

const max_stretches = 20

// Cuts the track into equal stretches of at least `min_moves` moves.
pub fn Track.stretches(self, min_moves: Int) -> List<Stretch> {
  moves = @move_count()
  count = min(moves / min_moves, max_stretches)
  List.filled_by(count, at => {
    (first, end) = (moves * at / count, moves * (at + 1) / count)
    Stretch { first, end, from_line: @line_before(first), to_line: @move(end - 1).to.line }
  })
}

pub data Run {
  number: Size,
  start: trace.Start,
  end: trace.End,
  declared: List<Cursor>,  // As the trace has them, even if no sample does.
  tracks: Map<Cursor, Track>,
  times: List<trace.Micros>,  // The time of each line, from line 1.

  // Each pattern's size, or 0 for none.
  pattern_sizes: Map<Text, Offset> = Map(),

  // For each of a pattern's cursors, the final sizes of the files that it had open. `end` has none
  // for a file that matches a pattern.
  joined_final_sizes: Map<Cursor, List<Offset>> = Map(),
}

// Returns each name that the trace gives a file, perhaps more than once.
pub fn Run.names(self) -> List<Text> {
  @start.data_files.map(file => copy file.name)
    + @declared.map(cursor => copy cursor.file)
    + @end.mapped
    + @end.final_sizes.map(file => copy file.name)
}

pub fn Run.micros_at(self, line: Size) -> Int { @times[line - 1] }

// Returns where each file that this cursor had open was found to end: its largest sampled size, and
// its final size if the cursor can write.
pub fn Run.end_sizes(self, cursor: Cursor) -> List<Offset> {
  claim if @tracks.get(cursor) is some(track) {
    every trail in track.trails { result.has(trail.largest_size) }
  }

  claim every file in @end.final_sizes {
    if file.name == cursor.file and cursor.access is not :read { result.has(file.size) }
  }

  claim if @joined_final_sizes.get(cursor) is some(finals) and cursor.access is not :read {
    every size in finals { result.has(size) }
  }

  var sizes = List<Offset>()
  if @tracks.get(cursor) is some(track) {
    for trail in track.trails { sizes.push(trail.largest_size) }
  }

  if cursor.access is :read { return sizes }
  for file in @end.final_sizes {
    if file.name == cursor.file { sizes.push(file.size) }
  }

  if @joined_final_sizes.get(cursor) is some(finals) { sizes.extend(finals) }
  sizes
}

pub data Damage { line: Int, problem: Text }

// Builds a Run from a trace, a line at a time.
pub type Loader {
  start: trace.Start? = none,
  end: trace.End? = none,
  cursors: List<Cursor> = [],
  trails: List<Trail?> = [],
  times: List<trace.Micros> = [],
  previous_sample_line: Size = 0,
}

pub fn Loader.new() -> Loader { Loader {} }

fn Loader.damage(self, problem: Str) -> Damage { Damage { line: @times.size + 1, problem } }

pub fn Loader.add_encoded(edit self, encoded: [u8]) {
  line = json.decode<trace.Line>(encoded) catch e { fail @damage("{e}") }
  @add(line)
}

pub fn Loader.add(edit self, take line: trace.Line) {
  // Only an end line finishes a trace, and nothing can follow it.
  claim if succeeds {
    old @end is none and (@end is not none) == (old line is :end(_))
  }

  if @end is not none { fail @damage("there's more after the end") }
  if (line is :start(_)) != (@start is none) { fail @damage("a trace has one start, on line 1") }

  var micros = @times.last() else 0
  match take line {
    :start(start) => @start = start
    :cursor(cursor) => {
      @cursors.push(cursor)
      @trails.push(none)
    }
    :sample(sample) => {
      if sample.micros < micros { fail @damage("time goes backward") }
      micros = sample.micros
      for (index, offset, size) in sample.positions { @add_position(index, offset, size) }
      @previous_sample_line = @times.size + 1
    }
    :end(end) => @end = end
  }

  @times.push(micros)
}

fn Loader.add_position(edit self, index: Size, offset: Offset, size: Offset) {
  if index >= @trails.size { fail @damage("cursor {index} hasn't been declared") }
  point = Point { line: @times.size + 1, offset }
  if @trails[index] is some(trail) and trail.openings.last()?.last == point.line {
    fail @damage("cursor {index} is in two places at once")
  }

  if edit @trails[index] is some(trail) {
    trail.add(point, size, @previous_sample_line)
  } else {
    @trails[index] = Trail.new(point, size)
  }
}

pub fn Loader.finish(take self, number: Size) -> Run {
  claim if old @end is none { fails }

  unfinished = @damage("the trace stops before its end")
  Loader { start, end, cursors, trails, times, .. } = take self
  var by_cursor = Map<Cursor, Track>()
  for index, trail in take trails {
    cursor = cursors[index]
    if by_cursor.has(cursor) {
      fail Damage { line: times.size, problem: "{cursor.file} was declared twice" }
    }

    by_cursor[cursor] = Track.of([trail else continue])
  }

  Run {
    number,
    start: start else fail unfinished,
    end: end else fail unfinished,
    declared: cursors,
    tracks: by_cursor,
    times,
  }
}
