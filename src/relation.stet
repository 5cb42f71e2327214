// The ways that one cursor, the follower, can move in relation to another, the leader.
import ./evidence { MinTrials, Trials, usual_min_trials }
import ./motion
import ./track { Stretch, Track, TrackMove }

pub type Relation =
  | together   // The follower moves all the while that the leader advances.
  | pace(F64)  // It advances this many bytes for each of the leader's.
  | lookup     // It jumps after each advance.
  | rewind     // It goes back to its start at each advance.
  | later      // It doesn't start until the leader has finished.

pub fn Relation.min_trials(self) -> MinTrials {
  match self {
    :together | :pace(_) | :lookup | :rewind => usual_min_trials
    :later => 1  // A run has only one trial of this.
  }
}

// A stretch needs two moves, or two buffered files at the same pace would often miss each other.
const moves_per_stretch = 2

fn together_trials(leader: Track, follower: Track) -> Trials {
  var trials = Trials {}
  for stretch in leader.stretches(moves_per_stretch) {
    latest = follower.move_line_through(stretch.to_line) else 0
    trials.add(latest > stretch.from_line, latest)
  }

  trials
}

// Returns 0 for a stretch in which the leader makes no progress.
fn pace_during(leader: Track, stretch: Stretch, follower: Track) -> F64 {
  led = leader.distance(stretch.first, stretch.end)
  first = follower.moves_through(stretch.from_line)
  end = follower.moves_through(stretch.to_line)
  if led > 0.0 { follower.distance(first, end) / led } else { 0.0 }
}

// Returns the follower's pace in each of the leader's stretches.
pub fn paces(leader: Track, follower: Track) -> List<F64> {
  leader.stretches(moves_per_stretch).map(stretch => pace_during(leader, stretch, follower))
}

fn pace_trials(leader: Track, follower: Track, pace: F64) -> Trials {
  var trials = Trials {}
  for stretch in leader.stretches(moves_per_stretch) {
    is_within_a_fifth = (pace_during(leader, stretch, follower) - pace).abs() < pace / 5.0
    trials.add(is_within_a_fifth, stretch.to_line)
  }

  trials
}

// Each advance needs a jump of its own from the follower, no later than the next advance.
fn lookup_trials(leader: Track, follower: Track) -> Trials {
  landings = motion.landings(follower)
  var trials = Trials {}, unclaimed = 0
  leader.each_move_in(1, leader.move_count(), (TrackMove { move: advance, in_track, .. }) => {
    since = leader.line_before(in_track)
    next = max(unclaimed, landings.partition_point(point => point.line < since))
    passed = landings.get(next) is some(point) and point.line <= advance.to.line
    if passed { unclaimed = next + 1 }
    trials.add(passed, advance.to.line)
  })

  trials
}

// Looks for a return to the start in the follower's move at this line and those on either side of
// it, from `unclaimed` on. Returns the first one's place in the track.
fn rewind_near(follower: Track, line: Size, unclaimed: Size) -> Size? {
  // However a file first moves, it wasn't rewound for an advance that came before it was opened.
  if not follower.was_seen_by(line) { return none }

  before = follower.moves_through(line - 1) - 1
  after = follower.moves_through(line)
  for index in max(before, unclaimed)..min(after + 1, follower.move_count()) {
    near = follower.locate(index)
    if motion.returns_to_start(near.trail, near.move) { return index }
  }

  none
}

// Each advance needs a rewind of its own, as the follower's move at that sample or on either side
// of it. The first and last advances are let off, since a loop needn't rewind before its first
// pass or after its last.
fn rewind_trials(leader: Track, follower: Track) -> Trials {
  var trials = Trials {}, unclaimed = 0
  leader.each_move_in(1, max(leader.move_count() - 1, 0), (TrackMove { move: advance, .. }) => {
    rewind = rewind_near(follower, advance.to.line, unclaimed)
    if rewind is some(claimed) { unclaimed = claimed + 1 }
    trials.add(rewind is not none, advance.to.line)
  })

  trials
}

fn later_trials(leader: Track, follower: Track) -> Trials {
  var trials = Trials {}
  if not leader.has_progressed() or not follower.has_progressed() { return trials }

  started = follower.first_progress_line()
  trials.add(leader.last_progress_line() <= started, started)
  trials
}

pub fn Relation.trials(self, leader: Track, follower: Track) -> Trials {
  match self {
    :together => together_trials(leader, follower)
    :pace(pace) => pace_trials(leader, follower, pace)
    :lookup => lookup_trials(leader, follower)
    :rewind => rewind_trials(leader, follower)
    :later => later_trials(leader, follower)
  }
}
