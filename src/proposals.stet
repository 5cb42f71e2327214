// Proposes patterns. Nothing here is given a withheld run, so those have no say in the fitting.
import ./motion { Motion }
import ./pattern { Pattern }
import ./relation { Relation }
import ./runs { Run }
import ./trace { Cursor }

// Some languages open every file for both reading and writing, so there growth decides.
pub fn is_output(cursor: Cursor, fitting: [Run]) -> Bool {
  match cursor.access {
    :read => false
    :write => true
    :read_write => fitting.any(run => {
      run.tracks.get(cursor) is some(track)
        and track.trails.any(trail => trail.largest_size > trail.first_size)
    })
  }
}

// A cursor whose way of moving has been fitted.
data Mover { cursor: Cursor, motion: Motion, is_output: Bool }

fn fit_motion(cursor: Cursor, fitting: [Run]) -> Mover? {
  // A work file with a new name in each run could never be confirmed.
  if 2 * fitting.count(run => run.tracks.has(cursor)) <= fitting.size { return none }

  motion = try Motion.all.first_where(each => Pattern.moves(cursor, each).holds_on(fitting))
  Mover { cursor, motion, is_output: is_output(cursor, fitting) }
}

fn fit(leader: Cursor, relation: Relation, follower: Cursor, fitting: [Run]) -> Pattern? {
  pattern = Pattern.related(leader, relation, follower)
  if pattern.holds_on(fitting) { pattern } else { none }
}

fn fit_pace(leader: Cursor, follower: Cursor, fitting: [Run]) -> Pattern? {
  var paces = List<F64>()
  for run in fitting {
    paces.append(
      relation.paces(run.tracks.get(leader) else continue, run.tracks.get(follower) else continue)
    )
  }

  paces.sort_by(pace => pace)
  fit(leader, :pace(try paces.get(paces.size / 2)), follower, fitting)
}

fn fit_scans(leader: Cursor, follower: Cursor, fitting: [Run]) -> List<Pattern> {
  together = fit(leader, :together, follower, fitting) else return []
  if fit_pace(leader, follower, fitting) is some(pace) { [together, pace] } else { [together] }
}

fn leads(leader: Cursor, follower: Cursor, fitting: [Run]) -> Bool {
  leader != follower and fit(leader, :together, follower, fitting) is not none
}

fn failures(leader: Cursor, follower: Cursor, fitting: [Run]) -> Int {
  Pattern.related(leader, :together, follower).tallies(fitting).sum(tally => tally.failed)
}

// A leader that outlasts its follower may only just pass, and then fail on other data. So it gives
// way if their tie fails less the other way around, by more than one trial in each run.
fn gives_way(leader: Cursor, follower: Cursor, fitting: [Run]) -> Bool {
  leads(follower, leader, fitting)
    and failures(leader, follower, fitting) - failures(follower, leader, fitting) > fitting.size
}

// Ties inputs to inputs, or outputs to outputs. A merge of 50 files has 1,225 pairs, so a scan that
// already follows another isn't tried as a leader.
fn relate_peers(peers: [Cursor], fitting: [Run]) -> List<Pattern> {
  var patterns = List<Pattern>(), untried = Set.of(peers)
  for leader in peers {
    if not untried.swap_remove(leader) { continue }
    followers = peers.filter(peer => leads(leader, peer, fitting))
    if followers.any(peer => untried.has(peer) and gives_way(leader, peer, fitting)) { continue }
    for follower in followers {
      _ = untried.swap_remove(follower)
      patterns.append(fit_scans(leader, follower, fitting))
    }
  }

  patterns
}

fn relate_scans(scans: [Mover], fitting: [Run]) -> List<Pattern> {
  inputs = scans.filter(scan => not scan.is_output).map(scan => copy scan.cursor)
  outputs = scans.filter(scan => scan.is_output).map(scan => copy scan.cursor)
  var patterns = relate_peers(inputs, fitting) + relate_peers(outputs, fitting)
  for output in outputs {
    // Either one may lead, since an input or an output can finish long before the other.
    for input in inputs {
      if leads(input, output, fitting) and not gives_way(input, output, fitting) {
        patterns.append(fit_scans(input, output, fitting))
      } else {
        patterns.append(fit_scans(output, input, fitting))
      }
    }
  }

  patterns
}

// Tries the closest tie first, and then the looser one that it implies.
fn fit_driver(driver: Cursor, driven: Mover, fitting: [Run]) -> Pattern? {
  closest: Relation = match driven.motion {
    :jumps => :lookup
    :rescan => :rewind
    :scan | :backward_scan => return none
  }

  fit(driver, closest, driven.cursor, fitting) else fit(driver, :together, driven.cursor, fitting)
}

// Of the cursors that finish before this one starts, only the last is worth mentioning. A data file
// comes before any other, which may be a work file that won't be seen again.
fn fit_predecessor(cursor: Cursor, movers: [Mover], fitting: [Run]) -> Pattern? {
  earlier = movers.filter(other => {
    other.cursor != cursor and fit(other.cursor, :later, cursor, fitting) is not none
  })

  last = try earlier.max_by(other => {
    finish = fitting.sum(run => run.tracks.get(other.cursor)?.last_progress_line() else 0)
    (not trace.is_outside(other.cursor.file), finish)
  })

  Pattern.related(last.cursor, :later, cursor)
}

pub fn propose(cursors: [Cursor], fitting: [Run]) -> List<Pattern> {
  movers = cursors.filter_map(cursor => fit_motion(cursor, fitting))
  scans = movers.filter(mover => mover.motion is :scan | :backward_scan)
  var patterns = movers.map(mover => Pattern.moves(mover.cursor, mover.motion))
  patterns.append(relate_scans(scans, fitting))
  for driver in scans {
    if driver.is_output { continue }
    patterns.append(movers.filter_map(driven => fit_driver(driver.cursor, driven, fitting)))
  }

  patterns + movers.filter_map(mover => fit_predecessor(mover.cursor, movers, fitting))
}
