// Makes all the files that match a pattern count as one, which has the pattern for its name.
import ./runs { Run }
import ./sizes
import ./trace { Cursor }
import ./track { Track }
import ./trail { Opening, Trail }
import ./wildcard { Wildcard }

// The pattern that each matching file goes by.
type Patterns = Map<Text, Text>

// One opening of a matching file, with the cursor that the trace gives it.
data Visit { cursor: Cursor, opening: Opening }

fn is_in_use(visits: Map<Cursor, List<Visit>>, cursor: Cursor, line: Size) -> Bool {
  visits.get(cursor)?.last() is some(latest) and latest.opening.last >= line
}

// Shares the visits out among the patterns' cursors, in order of time. As with any one file, those
// that come in turn have the same cursor, and those that are open at once don't.
fn assign_cursors(run: Run, patterns: Patterns) -> Map<Cursor, List<Visit>> {
  var visits = List<Visit>()
  for cursor, track in run.tracks {
    if not patterns.has(cursor.file) { continue }
    for trail in track.trails {
      visits.append(trail.openings.map(opening => Visit { cursor, opening }))
    }
  }

  var assigned = Map<Cursor, List<Visit>>()
  for visit in visits.sorted_by(each => each.opening.first) {
    file = patterns.get(visit.cursor.file) else panic("only a matching file has visits")
    var cursor = Cursor { ..visit.cursor, file }
    if is_in_use(assigned, cursor, visit.opening.first) { cursor.number = 1 }
    while is_in_use(assigned, cursor, visit.opening.first) { cursor.number += 1 }
    assigned.get_or_insert(cursor, []).push(visit)
  }

  assigned
}

fn trail_of(run: Run, visit: Visit) -> read Trail {
  track = run.tracks.get(visit.cursor) else panic("a visit comes from a track")
  track.trail_at(visit.opening.first)
}

// Returns the trail through these visits, which are all to one file.
fn join_visits(run: Run, visits: [Visit]) -> Trail {
  require not visits.is_empty()

  var points = visits.flat_map(visit => trail_of(run, visit).points_in(visit.opening))
  points.dedup_by(point => point.offset)
  offsets = points.map(point => point.offset)
  Trail {
    points,
    openings: visits.map(visit => visit.opening),
    lowest: offsets.min() else panic("a visit has an offset"),
    highest: offsets.max() else panic("a visit has an offset"),
    first_size: trail_of(run, visits[0]).first_size,
    largest_size: visits.map(visit => trail_of(run, visit).largest_size).max()
      else panic("there's a visit"),
  }
}

// Returns the one file that stands for each pattern in a history of sizes.
fn choose_files(run: Run, patterns: Patterns) -> Set<Text> {
  opened = Set.of(run.tracks.map((cursor, _) => copy cursor.file))
  listed = Set.of(run.start.data_files.map(file => copy file.name))
  var chosen = Set<Text>()
  for _, names in patterns.keys().group_by(name => copy patterns.get(name)) {
    last = names.filter(name => opened.has(name)).max()
      else names.filter(name => listed.has(name)).max()
      else names.max()
    _ = chosen.add(last else panic("a group has a name"))
  }

  chosen
}

fn rename(edit name: Text, patterns: Patterns) {
  if patterns.get(name) is some(pattern) { name = pattern }
}

pub fn join(take run: Run, wildcards: [Wildcard]) -> Run {
  claim if wildcards.is_empty() { identical(result, old run) }

  if wildcards.is_empty() { return run }

  var patterns = Patterns()
  for name in run.names() {
    patterns[name] = wildcard.first_match(wildcards, name) else continue
  }

  finals = run.end.final_sizes.group_by(file => copy file.name)
  var tracks = Map<Cursor, Track>()
  for cursor, visits in assign_cursors(run, patterns) {
    by_file = visits.group_by(visit => copy visit.cursor.file)
    tracks[cursor] = Track.of(by_file.map((_, own) => join_visits(run, own)))
    run.joined_final_sizes[cursor] =
      by_file.keys().flat_map(name => { (finals.get(name) else []).map(file => file.size) })
  }

  chosen = choose_files(run, patterns)
  own_sizes = sizes.sizes_in(run, chosen)
  for name, pattern in patterns {
    if chosen.has(name) { run.pattern_sizes[pattern] = own_sizes.get(name) else 0 }
  }

  run.end.final_sizes.retain(file => not patterns.has(file.name))
  run.tracks.retain((cursor, _) => not patterns.has(cursor.file))
  for cursor, track in tracks { run.tracks[cursor] = track }
  for edit file in run.start.data_files { rename(edit file.name, patterns) }
  for edit name in run.end.mapped { rename(edit name, patterns) }
  run
}
