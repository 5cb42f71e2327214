// Where a cursor went in one file.
import ./trace { Offset }

// An offset, and the line of the trace that shows it. Lines also put a run's points in order.
pub data Point { line: Size, offset: Offset }

// The change from one sampled offset to the next. The job may have done much more in between.
pub data Move { from: Point, to: Point }

pub fn Move.distance(self) -> Int { @to.offset - @from.offset }

// The first and last lines of an unbroken series of samples in which a file was open.
pub data OpenPeriod { first: Size, last: Size }

// `points` has the first offset that was seen, and then each one that differed from the last.
pub data Trail {
  file: Text,  // As the trace names it.
  points: List<Point>,
  periods: List<OpenPeriod>,
  lowest: Offset,
  highest: Offset,
  first_size: Offset,
  largest_size: Offset,
}

pub fn Trail.new(file: Str, point: Point, size: Offset) -> Trail {
  Trail {
    file,
    points: [point],
    periods: [OpenPeriod { first: point.line, last: point.line }],
    lowest: point.offset,
    highest: point.offset,
    first_size: size,
    largest_size: size,
  }
}

pub fn Trail.add(edit self, point: Point, size: Offset, previous_sample_line: Size) {
  if edit @periods.last() is some(period) and period.last == previous_sample_line {
    period.last = point.line
  } else {
    @periods.push(OpenPeriod { first: point.line, last: point.line })
  }

  @reach(point, size)
}

fn Trail.reach(edit self, point: Point, size: Offset) {
  if @points.last()?.offset != point.offset { @points.push(point) }
  @lowest = min(@lowest, point.offset)
  @highest = max(@highest, point.offset)
  @largest_size = max(@largest_size, size)
}

pub fn Trail.move_count(self) -> Int { @points.size - 1 }

pub fn Trail.move(self, index: Int) -> Move {
  Move { from: @points[index], to: @points[index + 1] }
}

// Returns how many of the points are at or before this line.
pub fn Trail.points_through(self, line: Int) -> Size {
  @points.partition_point(point => point.line <= line)
}

// Returns the offset at this line, or none if the file wasn't open then.
pub fn Trail.offset_at(self, line: Int) -> Offset? {
  period = try @periods.get(@periods.partition_point(period => period.first <= line) - 1)
  if line > period.last { return none }
  @points[@points_through(line) - 1].offset
}

pub fn Trail.span(self) -> Int { @highest - @lowest }

pub fn Trail.moves_through(self, line: Int) -> Size { max(@points_through(line) - 1, 0) }

// The part of a trail that's within one of its open periods.
pub data Visit { trail: read Trail, period: OpenPeriod }

fn Visit.first_point(self) -> Point {
  Point { ..@trail.points[@trail.points_through(@period.first) - 1], line: @period.first }
}

fn Visit.later_points(self) -> [Point] {
  @trail.points[@trail.points_through(@period.first)..@trail.points_through(@period.last)]
}

// Returns the trail through these visits, which are all to one file, and in order of time. It has
// the sizes of the whole trails that they're from.
pub fn Trail.through(visits: [Visit]) -> Trail {
  require not visits.is_empty()

  first = visits[0]
  var joined = Trail.new(first.trail.file, first.first_point(), first.trail.first_size)
  joined.periods = visits.map(visit => visit.period)
  for visit in visits {
    size = visit.trail.largest_size
    joined.reach(visit.first_point(), size)
    for point in visit.later_points() { joined.reach(point, size) }
  }

  joined
}
