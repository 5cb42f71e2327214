// Reads a trace into a Run, and refuses one that's damaged.
import json
import ./runs { Run }
import ./trace { Cursor, Offset }
import ./track { Track }
import ./trail { Point, Trail }

pub data Damage { line: Int, problem: Text }

// Builds a Run from a trace, a line at a time.
pub type Loader {
  start: trace.Start? = none,
  end: trace.End? = none,
  cursors: List<Cursor> = [],
  trails: List<Trail?> = [],
  times: List<trace.Micros> = [],
  previous_sample_line: Size = 0,
}

pub fn Loader.new() -> Loader { Loader {} }

fn Loader.damage(self, problem: Str) -> Damage { Damage { line: @times.size + 1, problem } }

pub fn Loader.add_encoded(edit self, encoded: [u8]) {
  line = json.decode<trace.Line>(encoded) catch e { fail @damage("{e}") }
  @add(line)
}

pub fn Loader.add(edit self, take line: trace.Line) {
  // Only an end line finishes a trace, and nothing can follow it.
  claim if succeeds {
    old @end is none and (@end is not none) == (old line is :end(_))
  }

  if @end is not none { fail @damage("there's more after the end") }
  if (line is :start(_)) != (@start is none) { fail @damage("a trace has one start, on line 1") }

  var micros = @times.last() else 0
  match take line {
    :start(start) => @start = start
    :cursor(cursor) => {
      @cursors.push(cursor)
      @trails.push(none)
    }
    :sample(sample) => {
      if sample.micros < micros { fail @damage("time goes backward") }
      micros = sample.micros
      for (index, offset, size) in sample.positions { @add_position(index, offset, size) }
      @previous_sample_line = @times.size + 1
    }
    :end(end) => @end = end
  }

  @times.push(micros)
}

fn Loader.add_position(edit self, index: Size, offset: Offset, size: Offset) {
  if index >= @trails.size { fail @damage("cursor {index} hasn't been declared") }
  point = Point { line: @times.size + 1, offset }
  if @trails[index] is some(trail) and trail.periods.last()?.last == point.line {
    fail @damage("cursor {index} is in two places at once")
  }

  if edit @trails[index] is some(trail) {
    trail.add(point, size, @previous_sample_line)
  } else {
    @trails[index] = Trail.new(@cursors[index].file, point, size)
  }
}

pub fn Loader.finish(take self, number: Size) -> Run {
  claim if old @end is none { fails }

  unfinished = @damage("the trace stops before its end")
  Loader { start, end, cursors, trails, times, .. } = take self
  var by_cursor = Map<Cursor, Track>()
  for index, trail in take trails {
    cursor = cursors[index]
    if by_cursor.has(cursor) {
      fail Damage { line: times.size, problem: "{cursor.file} was declared twice" }
    }

    by_cursor[cursor] = Track.of([trail else continue])
  }

  Run {
    number,
    start: start else fail unfinished,
    end: end else fail unfinished,
    declared: cursors,
    tracks: by_cursor,
    times,
  }
}
