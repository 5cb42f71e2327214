// Where a cursor went in one run, through all the files that it had open.
import ./trace { Offset }
import ./trail { Move, OpenPeriod, Point, Trail }

// A spell that a cursor spends on one of its trails, from `line` on. It makes that trail's moves
// `first..end`, and has made `moves_before` on all its trails until then.
data Leg { trail: Size, line: Size, first: Size, end: Size, moves_before: Size }

fn Leg.moves_after(self) -> Size { @moves_before + @end - @first }

// A track has one trail, unless it's a wildcard's and has several files in turn. Its moves are
// those of its trails, in order of time, so none is from one file to another.
pub type Track {
  pub readonly trails: List<Trail>,
  pub readonly lowest: Offset,
  pub readonly highest: Offset,
  legs: List<Leg>,
  last_move_line: Size? = none,  // This is only kept to make `move_line_through` quick.
}

// No two of these may be open at once.
pub fn Track.of(take trails: List<Trail>) -> Track {
  require not trails.is_empty()

  var periods = List<(Size, OpenPeriod)>()
  for index, trail in trails { periods.append(trail.periods.map(period => (index, period))) }

  periods.sort_by(((_, period)) => period.first)

  var legs = List<Leg>()
  for (trail, period) in periods {
    end = trails[trail].moves_through(period.last)
    if edit legs.last() is some(leg) and leg.trail == trail {
      leg.end = end
    } else {
      first = trails[trail].moves_through(period.first - 1)
      moves_before = legs.last()?.moves_after() else 0
      legs.push(Leg { trail, line: period.first, first, end, moves_before })
    }
  }

  lowest = trails.map(trail => trail.lowest).min() else panic("there's a trail")
  highest = trails.map(trail => trail.highest).max() else panic("there's a trail")
  var track = Track { trails, lowest, highest, legs }
  if track.move_count() > 0 {
    track.last_move_line = track.move(track.move_count() - 1).to.line
  }

  track
}

// A file that was never seen open shows no more than one that stood still.
pub fn Track.still() -> Track { Track.of([Trail.new("", Point { line: 0, offset: 0 }, 0)]) }

// Whether a sample at or before this line shows the cursor.
pub inline fn Track.was_seen_by(self, line: Int) -> Bool { @legs[0].line <= line }

// A cursor makes progress when it moves, or when a file is first seen already past its start, since
// the job may get through a whole file between two samples.
pub fn Track.has_progressed(self) -> Bool { @highest > 0 }

pub fn Track.first_progress_line(self) -> Size {
  require @has_progressed()

  var line = @last_progress_line()
  for trail in @trails {
    if trail.points.first_where(point => point.offset > 0) is some(point) {
      line = min(line, point.line)
    }
  }

  line
}

// Returns the last line that shows any progress, or else the first that shows the cursor at all.
pub fn Track.last_progress_line(self) -> Size {
  var line = @legs[0].line
  for trail in @trails {
    if trail.highest > 0 { line = max(line, trail.points[trail.move_count()].line) }
  }

  line
}

pub fn Track.move_count(self) -> Size { @legs[@legs.size - 1].moves_after() }

// Files are tried in pairs, by the million, and nearly all of them have one leg.
inline fn Track.leg_of(self, move: Int) -> Size {
  if @legs.size == 1 { 0 } else { @legs.partition_point(leg => leg.moves_after() <= move) }
}

// A move, and where it stands in its track and in the trail of its own file.
pub data TrackMove {
  move: Move,
  in_track: Size,
  trail: read Trail,
  trail_index: Size,  // Which of the track's trails that is.
  in_trail: Size,
}

inline fn Track.move_on(self, leg: Leg, in_track: Size) -> TrackMove {
  trail = @trails[leg.trail]
  in_trail = leg.first + in_track - leg.moves_before
  TrackMove { move: trail.move(in_trail), in_track, trail, trail_index: leg.trail, in_trail }
}

// This has to search the legs, so it's for picking out one move. `each_move` walks through them.
pub inline fn Track.locate(self, index: Size) -> TrackMove {
  @move_on(@legs[@leg_of(index)], index)
}

pub inline fn Track.move(self, index: Size) -> Move { @locate(index).move }

// Passes the moves `first..end` in turn.
pub inline fn Track.each_move_in(self, first: Size, end: Size, visit: fn(TrackMove)) {
  for leg in @legs[@leg_of(first)..] {
    if leg.moves_before >= end { break }
    for index in max(first, leg.moves_before)..min(end, leg.moves_after()) {
      visit(@move_on(leg, index))
    }
  }
}

pub inline fn Track.each_move(self, visit: fn(TrackMove)) { @each_move_in(0, @move_count(), visit) }

// Returns the line after which this move was made. That's its first point's, unless the cursor has
// moved in another file since.
pub inline fn Track.line_before(self, move: Int) -> Size {
  line = @move(move).from.line
  if move == 0 { line } else { max(line, @move(move - 1).to.line) }
}

inline fn Track.leg_at(self, line: Int) -> Leg {
  if @legs.size == 1 { return @legs[0] }
  @legs[max(@legs.partition_point(leg => leg.line <= line) - 1, 0)]
}

// Returns the trail that the cursor was last on as of this line, or else its first.
pub fn Track.trail_at(self, line: Int) -> read Trail { @trails[@leg_at(line).trail] }

// Returns how many of the moves had been seen by this line.
pub inline fn Track.moves_through(self, line: Int) -> Size {
  leg = @leg_at(line)
  leg.moves_before + @trails[leg.trail].moves_through(line) - leg.first
}

// Returns the line of the last move that had been seen by this line.
pub inline fn Track.move_line_through(self, line: Int) -> Size? {
  last = try @last_move_line
  if line >= last { return last }
  if not @was_seen_by(line) { return none }
  moves = @moves_through(line)
  if moves == 0 { none } else { @move(moves - 1).to.line }
}

// Adds up the distances of the moves `first..end`. Over several files, that may not fit in an Int.
pub fn Track.distance(self, first: Size, end: Size) -> F64 {
  var total = 0.0
  for leg in @legs[@leg_of(first)..] {
    if leg.moves_before >= end { break }
    points = @trails[leg.trail].points[leg.first..]
    from = points[max(first, leg.moves_before) - leg.moves_before]
    to = points[min(end, leg.moves_after()) - leg.moves_before]
    total += F64(to.offset - from.offset)
  }

  total
}

// A track's moves `first..end`, which were made after `from_line`, and seen by `to_line`.
pub data Stretch { first: Size, end: Size, from_line: Size, to_line: Size }

const max_stretches = 20

// Cuts the track into equal stretches of at least `min_moves` moves.
pub fn Track.stretches(self, min_moves: Int) -> List<Stretch> {
  moves = @move_count()
  count = min(moves / min_moves, max_stretches)
  List.filled_by(count, at => {
    (first, end) = (moves * at / count, moves * (at + 1) / count)
    Stretch { first, end, from_line: @line_before(first), to_line: @move(end - 1).to.line }
  })
}
