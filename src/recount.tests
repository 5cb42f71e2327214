// Counts each kind of trial again, slowly, from a trace's own lines. It must share no code with the
// analysis, or one slip would change both.
import ./trace { Line }

// `index` is the cursor's index in the trace, which tells a wildcard's files apart.
pub data Reading { line: Int, offset: Int, size: Int, index: Int }

// `low` and `high` are the extremes of the step's own file. `since` is the line of its first
// offset, or of the step before if that's later.
data Step { from: Reading, to: Reading, low: Int, high: Int, since: Int }

fn Step.size(self) -> Int { @to.offset - @from.offset }

fn Step.is_large(self, distance: Int) -> Bool { distance > (@high - @low) / 16 }

// Every reading under one name in one run, and the steps between those of one file that differ.
pub type Movement { pub readonly readings: List<Reading>, steps: List<Step> }

// The audit counts all the files that match this as one. Its jobs have one of them open at a time.
pub const parts_wildcard = "part.*"

// Returns the account's name for a cursor, but as one word: a second opening is "`a`#2".
pub fn name_of(cursor: trace.Cursor) -> Text {
  if cursor.file.starts_with("part.") { return "`{parts_wildcard}`" }
  if cursor.number == 1 { "`{cursor.file}`" } else { "`{cursor.file}`#{cursor.number}" }
}

fn movement_of(readings: [Reading]) -> Movement {
  var steps = List<Step>()
  for _, own in readings.group_by(reading => reading.index) {
    offsets = own.map(reading => reading.offset)
    (low, high) = (offsets.min() else 0, offsets.max() else 0)
    var changes = copy own
    changes.dedup_by(reading => reading.offset)
    for at in 1..changes.size {
      steps.push(Step {
        from: changes[at - 1],
        to: changes[at],
        low,
        high,
        since: changes[at - 1].line,
      })
    }
  }

  steps.sort_by(step => step.to.line)
  for at in 1..steps.size {
    steps[at].since = max(steps[at].since, steps[at - 1].to.line)
  }

  Movement { readings, steps }
}

pub fn movement_in(lines: [Line], file: Str) -> Movement {
  var files = List<Text>(), readings = List<Reading>()
  for at, line in lines {
    if line is :cursor(cursor) { files.push(name_of(cursor)) }
    :sample(sample) = line else continue
    for (index, offset, size) in sample.positions {
      if files[index] == file { readings.push(Reading { line: at + 1, offset, size, index }) }
    }
  }

  movement_of(readings)
}

pub fn Movement.by_file(self) -> List<Movement> {
  @readings.group_by(reading => reading.index).map((_, own) => movement_of(own))
}

pub fn Movement.move_count(self) -> Int { @steps.size }

pub fn Movement.largest_size(self) -> Int { @readings.map(reading => reading.size).max() else 0 }

fn Movement.stretches(self, shortest: Int) -> List<[Step]> {
  total = @steps.size
  count = min(total / shortest, 20)
  List.filled_by(count, at => @steps[total * at / count..total * (at + 1) / count])
}

// Each of the functions below returns whether each trial passed.

pub fn strides(all: Movement, bytes: Int) -> List<Bool> {
  all.by_file().flat_map(file => {
    end = file.largest_size()
    file.steps
      .filter(step => 0 < step.from.offset < end and 0 < step.to.offset < end)
      .map(step => step.size() % bytes == 0)
  })
}

pub fn scans(all: Movement) -> List<Bool> {
  all.by_file().flat_map(file => List.filled_by(file.steps.size, at => {
    step = file.steps[at]
    var ground = 0
    for early in 0..min(at, file.steps.size / 10) {
      if file.goes_to_start(early) { ground = early + 1 }
    }

    step.size() > 0
      and not file.steps[ground..at].any(
        old_step => step.is_large(old_step.from.offset - step.to.offset)
      )
  }))
}

pub fn backward_scans(all: Movement) -> List<Bool> {
  all.by_file().flat_map(file => List.filled_by(file.steps.size, at => {
    step = file.steps[at]
    step.size() < 0
      and not file.steps[..at].any(old_step => step.is_large(step.to.offset - old_step.to.offset))
  }))
}

fn Movement.goes_to_start(self, at: Int) -> Bool {
  @steps.get(at) is some(step)
    and step.size() < 0
    and step.to.offset - step.low <= (step.high - step.low) / 4
}

pub fn rescans(all: Movement) -> List<Bool> {
  if all.steps.size < 8 { return [] }

  var outcomes = List<Bool>()
  for file in all.by_file() {
    for at, step in file.steps {
      if not step.is_large(-step.size()) { continue }
      climbed = at >= 2 and file.steps[at - 2..at].all(earlier => earlier.size() > 0)
      leaps = file.steps.get(at + 1) is some(next) and next.size() > (step.high - step.low) / 2
      is_rewind = file.goes_to_start(at) and climbed and not leaps
      furthest = file.steps[at..].map(later_step => later_step.to.offset).max() else 0
      if is_rewind and not step.is_large(furthest - step.to.offset) { continue }
      outcomes.push(is_rewind)
    }
  }

  if outcomes.is_empty() { [false] } else { outcomes }
}

fn Movement.is_rescanned(self) -> Bool {
  outcomes = rescans(self)
  not outcomes.is_empty() and 10 * outcomes.count(passed => passed) >= 9 * outcomes.size
}

pub fn jumps(file: Movement) -> List<Bool> {
  is_rescanned = file.is_rescanned()
  file.stretches(8).map(steps => {
    steps.any(step => step.is_large(step.size()))
      and steps.any(step => step.is_large(-step.size()))
      and not is_rescanned
  })
}

fn Movement.steps_during(self, stretch: [Step]) -> List<Step> {
  @steps.filter(step => stretch[0].since < step.to.line <= stretch[stretch.size - 1].to.line)
}

pub fn together(leader: Movement, follower: Movement) -> List<Bool> {
  leader.stretches(2).map(stretch => not follower.steps_during(stretch).is_empty())
}

// This one returns the follower's pace in each trial.
pub fn paces(leader: Movement, follower: Movement) -> List<F64> {
  leader.stretches(2).map(stretch => {
    led = stretch.sum(step => step.size())
    followed = follower.steps_during(stretch).sum(step => step.size())
    if led > 0 { F64(followed) / F64(led) } else { 0.0 }
  })
}

fn are_steady(steps: [Step]) -> Bool {
  steps.all(
    a => steps.all(b => a.size().sign() == b.size().sign() and a.size().abs() / 4 <= b.size().abs())
  )
}

fn Movement.reads_on(self, at: Int) -> Bool {
  for first in max(at - 4, 0)..min(at + 1, @steps.size - 4) {
    if are_steady(@steps[first..first + 5]) { return true }
  }

  false
}

pub fn lookups(leader: Movement, follower: Movement) -> List<Bool> {
  var unused = List<Int>(), outcomes = List<Bool>()
  for at, step in follower.steps {
    if not follower.reads_on(at) { unused.push(step.to.line) }
  }

  if follower.is_rescanned() { unused.clear() }
  for at in 1..leader.steps.size {
    jump = unused.find_where(line => leader.steps[at].since <= line <= leader.steps[at].to.line)
    if jump is some(index) { _ = unused.remove(index) }
    outcomes.push(jump is not none)
  }

  outcomes
}

pub fn rewinds(leader: Movement, follower: Movement) -> List<Bool> {
  var last_used = -1, outcomes = List<Bool>()
  for at in 1..leader.steps.size - 1 {
    line = leader.steps[at].to.line
    earlier = follower.steps.count(step => step.to.line < line)
    is_simultaneous = follower.steps.any(step => step.to.line == line)
    nearby = [earlier - 1, earlier, if is_simultaneous { earlier + 1 } else { earlier }]
    was_opened = follower.readings.any(reading => reading.line <= line)
    rewind = nearby.first_where(
      index => was_opened and index > last_used and follower.goes_to_start(index)
    )
    last_used = rewind else last_used
    outcomes.push(rewind is not none)
  }

  outcomes
}

pub fn later(leader: Movement, follower: Movement) -> List<Bool> {
  if [leader, follower].any(file => file.readings.all(reading => reading.offset == 0)) { return [] }
  finish = leader.by_file()
      .filter(file => file.readings.any(reading => reading.offset > 0))
      .map(file => file.steps.last()?.to.line else file.readings[0].line)
      .max()
    else 0
  [follower.readings.all(reading => reading.offset == 0 or reading.line >= finish)]
}
