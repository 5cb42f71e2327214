// Makes all the files that match a pattern count as one, which has the pattern for its name.
import ./runs { Opening, Run, Track, Trail }
import ./sizes
import ./trace { Cursor, DataFile, Offset }
import ./wildcard { Wildcard }

// The pattern that each matching file goes by.
type Patterns = Map<Text, Text>

// One opening of a matching file, with the cursor that the trace gives it.
data Visit { cursor: Cursor, opening: Opening }

fn is_in_use(visits: Map<Cursor, List<Visit>>, cursor: Cursor, line: Size) -> Bool {
  visits.get(cursor)?.last() is some(latest) and latest.opening.last >= line
}

// Shares the visits out among the patterns' cursors, in order of time. As with any one file, those
// that come in turn have the same cursor, and those that are open at once don't.
fn assign_cursors(run: Run, patterns: Patterns) -> Map<Cursor, List<Visit>> {
  var visits = List<Visit>()
  for cursor, track in run.tracks {
    if not patterns.has(cursor.file) { continue }
    for trail in track.trails {
      visits.append(trail.openings.map(opening => Visit { cursor, opening }))
    }
  }

  var assigned = Map<Cursor, List<Visit>>()
  for visit in visits.sorted_by(each => each.opening.first) {
    file = patterns.get(visit.cursor.file) else panic("only a matching file has visits")
    var cursor = Cursor { ..visit.cursor, file }
    if is_in_use(assigned, cursor, visit.opening.first) { cursor.number = 1 }
    while is_in_use(assigned, cursor, visit.opening.first) { cursor.number += 1 }
    assigned.get_or_insert(cursor, []).push(visit)
  }

  assigned
}

fn trail_of(run: Run, visit: Visit) -> read Trail {
  track = run.tracks.get(visit.cursor) else panic("a visit comes from a track")
  track.trail_at(visit.opening.first)
}

// Returns the path through these visits, with the sizes of the last of their files by name.
fn join_visits(run: Run, visits: [Visit]) -> Trail {
  require not visits.is_empty()

  var points = visits.flat_map(visit => trail_of(run, visit).points_in(visit.opening))
  points.dedup_by(point => point.offset)
  offsets = points.map(point => point.offset)

  last = visits.max_by(visit => visit.cursor.file[..]) else panic("there's a visit")
  sized = visits.filter(visit => visit.cursor.file == last.cursor.file)
  Trail {
    points,
    openings: visits.map(visit => visit.opening),
    lowest: offsets.min() else panic("a visit has an offset"),
    highest: offsets.max() else panic("a visit has an offset"),
    first_size: trail_of(run, sized[0]).first_size,
    largest_size: sized.map(visit => trail_of(run, visit).largest_size).max()
      else panic("that file has a visit"),
  }
}

// A stride comes from every file in which its cursor moved, so any one of those can show it to be a
// buffer's. `finals` has the run's final sizes, by name.
fn sizes_moved_in(run: Run, visits: [Visit], finals: Map<Text, List<DataFile>>) -> List<Offset> {
  var found = List<Offset>()
  for visit in visits {
    trail = trail_of(run, visit)
    if trail.move_count() == 0 { continue }
    found.push(trail.largest_size)
    if visit.cursor.access is :read { continue }
    for file in finals.get(visit.cursor.file) else continue { found.push(file.size) }
  }

  found
}

// Returns the one file that each pattern takes its size from.
fn choose_files(run: Run, patterns: Patterns) -> Set<Text> {
  opened = Set.of(run.tracks.map((cursor, _) => copy cursor.file))
  listed = Set.of(run.start.data_files.map(file => copy file.name))
  var chosen = Set<Text>()
  for _, names in patterns.keys().group_by(name => copy patterns.get(name)) {
    last = names.filter(name => opened.has(name)).max()
      else names.filter(name => listed.has(name)).max()
      else names.max()
    _ = chosen.add(last else panic("a group has a name"))
  }

  chosen
}

fn rename(edit name: Text, patterns: Patterns) {
  if patterns.get(name) is some(pattern) { name = pattern }
}

pub fn join(take run: Run, wildcards: [Wildcard]) -> Run {
  claim if wildcards.is_empty() { identical(result, old run) }

  if wildcards.is_empty() { return run }

  var patterns = Patterns()
  for name in run.names() {
    patterns[name] = wildcard.first_match(wildcards, name) else continue
  }

  finals = run.end.final_sizes.group_by(file => copy file.name)
  var tracks = Map<Cursor, Track>()
  for cursor, visits in assign_cursors(run, patterns) {
    tracks[cursor] = Track.of([join_visits(run, visits)])
    run.joined_sizes[cursor] = sizes_moved_in(run, visits, finals)
  }

  chosen = choose_files(run, patterns)
  own_sizes = sizes.sizes_in(run, chosen)
  for name, pattern in patterns {
    if chosen.has(name) { run.pattern_sizes[pattern] = own_sizes.get(name) else 0 }
  }

  run.end.final_sizes.retain(file => chosen.has(file.name) or not patterns.has(file.name))
  run.tracks.retain((cursor, _) => not patterns.has(cursor.file))
  for cursor, track in tracks { run.tracks[cursor] = track }
  for edit file in run.start.data_files { rename(edit file.name, patterns) }
  for edit name in run.end.mapped { rename(edit name, patterns) }
  for edit file in run.end.final_sizes { rename(edit file.name, patterns) }
  run
}
