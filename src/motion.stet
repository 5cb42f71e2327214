// The ways that one cursor can move through its file, and the trials that tell them apart.
import ./evidence { MinTrials, Trials, usual_min_trials }
import ./track { Stretch, Track, TrackMove }
import ./trail { Move, Point, Trail }

// The first of these that fits is proposed. One rewind is enough to show a second pass.
pub table Motion | min_trials: MinTrials = usual_min_trials {
  scan
  backward_scan
  rescan         | 1
  jumps
}

// A library may read ahead and then seek back, so smaller steps than this aren't jumps.
fn small_step(trail: Trail) -> Int { trail.span() / 16 }

// The start itself is seldom sampled, since the job has moved on by then. So the lowest quarter of
// the offsets that were seen counts as the start.
fn start_width(trail: Trail) -> Int { trail.span() / 4 }

// A job may count a file's lines or read its trailer before it scans it. A return to the start
// within the first tenth of its moves only ends such a first look, and a later one begins a second
// pass.
fn first_look_moves(trail: Trail) -> Int { trail.move_count() / 10 }

pub fn returns_to_start(trail: Trail, move: Move) -> Bool {
  move.distance() < 0 and move.to.offset - trail.lowest <= start_width(trail)
}

// Each move has to go forward, and not over old ground. After a first look, the ground is new
// again.
fn scan_trials(track: Track) -> Trials {
  var trials = Trials {}, furthest = List.filled(track.trails.size, 0)
  track.each_move((TrackMove { move, trail, trail_index, in_trail, .. }) => {
    edit ground = furthest[trail_index]
    ground = max(ground, move.from.offset)
    is_new = ground - move.to.offset <= small_step(trail)
    trials.add(move.distance() > 0 and is_new, move.to.line)
    if in_trail < first_look_moves(trail) and returns_to_start(trail, move) { ground = 0 }
  })

  trials
}

fn backward_scan_trials(track: Track) -> Trials {
  var trials = Trials {}, earliest = track.trails.map(trail => trail.highest)
  track.each_move((TrackMove { move, trail, trail_index, in_trail, .. }) => {
    edit ground = earliest[trail_index]

    // A file is opened at its start, which isn't ground that has been covered.
    if in_trail > 0 { ground = min(ground, move.from.offset) }
    is_new = move.to.offset - ground <= small_step(trail)
    trials.add(move.distance() < 0 and is_new, move.to.line)
  })

  trials
}

// A rewind ends a climb, and unlike a visit to a header, isn't followed by a leap back.
fn is_rewind(trail: Trail, index: Int) -> Bool {
  ends_a_climb = index >= 2 and [index - 2, index - 1].all(at => trail.move(at).distance() > 0)
  leaps_back =
    index + 1 < trail.move_count() and trail.move(index + 1).distance() > trail.span() / 2
  returns_to_start(trail, trail.move(index)) and ends_a_climb and not leaps_back
}

// Whether the cursor ever gets a large step past where this move left it.
fn goes_on_after(trail: Trail, index: Int) -> Bool {
  landing = trail.move(index).to.offset
  trail.points[index + 1..].any(point => point.offset - landing > small_step(trail))
}

// Each large step back has to be a rewind. One that no pass follows shows nothing either way.
// Returns whether this move passes, or none if it's no trial.
fn rescan_trial(trail: Trail, index: Int) -> Bool? {
  if -trail.move(index).distance() <= small_step(trail) { return none }
  if not is_rewind(trail, index) { return false }
  if goes_on_after(trail, index) { true } else { none }
}

fn rescan_trials(track: Track) -> Trials {
  var trials = Trials {}
  if track.move_count() < usual_min_trials { return trials }

  track.each_move((TrackMove { move, trail, in_trail, .. }) => {
    if rescan_trial(trail, in_trail) is some(passed) { trials.add(passed, move.to.line) }
  })

  // A run that gets all this way with no trial counts against there being a second pass.
  if trials.tally.trials() == 0 { trials.add(false, track.last_progress_line()) }
  trials
}

// Counts the rewinds that pass a rescan's trial, after line `first` and before line `last`.
pub fn rewinds_between(trail: Trail, first: Size, last: Size) -> Int {
  var count = 0
  for index in 0..trail.move_count() {
    if first < trail.move(index).to.line < last and rescan_trial(trail, index) == true {
      count += 1
    }
  }

  count
}

// A few samples of each pass are enough to make a rescan's steps large, in both directions. So
// nothing counts as a jump in a run that would be called a rescan on its own.
fn is_rescan(track: Track) -> Bool {
  evidence.holds([rescan_trials(track).tally], Motion.rescan.min_trials)
}

// Lookups hardly ever make this many moves in a row that go one way and are about the same size.
const steady_moves = 5

fn is_steady(distances: [Int]) -> Bool {
  var lowest = Int.max_value(), highest = Int.min_value()
  for distance in distances {
    lowest = min(lowest, distance)
    highest = max(highest, distance)
  }

  (lowest > 0 and highest / 4 <= lowest) or (highest < 0 and lowest / 4 >= highest)
}

// Returns the points that the cursor jumped to, and didn't reach by reading on. The size of a move
// can't tell which, since one lookup may land right beside the last.
pub fn landings(track: Track) -> List<Point> {
  var points = List<Point>(), steady_until = 0
  if is_rescan(track) { return points }

  var distances = List<Int>()
  track.each_move(each => distances.push(each.move.distance()))
  track.each_move((TrackMove { move, in_track, .. }) => {
    end = in_track + steady_moves
    if end <= distances.size and is_steady(distances[in_track..end]) { steady_until = end }
    if in_track >= steady_until { points.push(move.to) }
  })

  points
}

const moves_per_stretch = 8

fn jumps_both_ways(track: Track, stretch: Stretch) -> Bool {
  var leaps_forward = false, leaps_back = false
  track.each_move_in(stretch.first, stretch.end, (TrackMove { move, trail, .. }) => {
    if move.distance() > small_step(trail) { leaps_forward = true }
    if -move.distance() > small_step(trail) { leaps_back = true }
  })

  leaps_forward and leaps_back
}

// Each stretch of the track has to have large steps both ways.
fn jump_trials(track: Track) -> Trials {
  var trials = Trials {}
  may_jump = not is_rescan(track)
  for stretch in track.stretches(moves_per_stretch) {
    middle = track.move((stretch.first + stretch.end - 1) / 2)
    trials.add(may_jump and jumps_both_ways(track, stretch), middle.to.line)
  }

  trials
}

pub fn Motion.trials(self, track: Track) -> Trials {
  match self {
    :scan => scan_trials(track)
    :backward_scan => backward_scan_trials(track)
    :rescan => rescan_trials(track)
    :jumps => jump_trials(track)
  }
}
