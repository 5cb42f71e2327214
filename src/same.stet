// Makes all the files that match a wildcard count as one, which has the wildcard for its name.
import ./runs { Run }
import ./trace { Cursor }
import ./track { Track }
import ./trail { Trail, Visit }
import ./wildcard { Wildcard }

fn is_in_use(visits: Map<Cursor, List<Visit>>, cursor: Cursor, line: Size) -> Bool {
  visits.get(cursor)?.last() is some(latest) and latest.period.last >= line
}

// Shares the visits out among the wildcards' cursors, in order of time. As with any one file, those
// that come in turn have the same cursor, and those that are open at once don't.
fn assign_cursors(run: Run) -> Map<Cursor, List<Visit>> {
  var visits = List<(read Cursor, Visit)>()
  for cursor, track in run.tracks {
    if not run.is_joined(cursor.file) { continue }
    for trail in track.trails {
      for period in trail.periods { visits.push((cursor, Visit { trail, period })) }
    }
  }

  visits.sort_by(((_, visit)) => visit.period.first)

  var assigned = Map<Cursor, List<Visit>>()
  for (own, visit) in visits {
    var cursor = Cursor { ..own, file: run.shown_name(own.file) }
    if is_in_use(assigned, cursor, visit.period.first) { cursor.number = 1 }
    while is_in_use(assigned, cursor, visit.period.first) { cursor.number += 1 }
    assigned.get_or_insert(cursor, []).push(visit)
  }

  assigned
}

fn joined_tracks(run: Run) -> Map<Cursor, Track> {
  var tracks = Map<Cursor, Track>()
  for cursor, visits in assign_cursors(run) {
    by_file = visits.group_by(visit => visit.trail.file[..])
    tracks[cursor] = Track.of(by_file.map((_, own) => Trail.through(own)))
  }

  tracks
}

pub fn join(take run: Run, wildcards: [Wildcard]) -> Run {
  claim if wildcards.is_empty() { identical(result, old run) }

  if wildcards.is_empty() { return run }

  run.wildcards = wildcards
  tracks = joined_tracks(run)
  run.tracks.retain((cursor, _) => wildcard.first_match(wildcards, cursor.file) is none)
  for cursor, track in take tracks { run.tracks[cursor] = track }
  run
}
