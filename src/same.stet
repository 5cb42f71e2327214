// Makes all the files that match a pattern count as one, which has the pattern for its name.
import ./runs { Run }
import ./sizes
import ./trace { Cursor }
import ./track { Track }
import ./trail { Trail, Visit }
import ./wildcard { Wildcard }

// The pattern that each matching file goes by.
type Patterns = Map<Text, Text>

fn is_in_use(visits: Map<Cursor, List<Visit>>, cursor: Cursor, line: Size) -> Bool {
  visits.get(cursor)?.last() is some(latest) and latest.opening.last >= line
}

// Shares the visits out among the patterns' cursors, in order of time. As with any one file, those
// that come in turn have the same cursor, and those that are open at once don't.
fn assign_cursors(run: Run, patterns: Patterns) -> Map<Cursor, List<Visit>> {
  var visits = List<(read Cursor, Visit)>()
  for cursor, track in run.tracks {
    if not patterns.has(cursor.file) { continue }
    for trail in track.trails {
      for opening in trail.openings { visits.push((cursor, Visit { trail, opening })) }
    }
  }

  visits.sort_by(((_, visit)) => visit.opening.first)

  var assigned = Map<Cursor, List<Visit>>()
  for (own, visit) in visits {
    file = patterns.get(own.file) else panic("only a matching file has visits")
    var cursor = Cursor { ..own, file }
    if is_in_use(assigned, cursor, visit.opening.first) { cursor.number = 1 }
    while is_in_use(assigned, cursor, visit.opening.first) { cursor.number += 1 }
    assigned.get_or_insert(cursor, []).push(visit)
  }

  assigned
}

// Returns the one file that stands for each pattern in a history of sizes.
fn choose_files(run: Run, patterns: Patterns) -> Set<Text> {
  opened = Set.of(run.tracks.map((cursor, _) => copy cursor.file))
  listed = Set.of(run.start.data_files.map(file => copy file.name))
  var chosen = Set<Text>()
  for _, names in patterns.keys().group_by(name => copy patterns.get(name)) {
    last = names.filter(name => opened.has(name)).max()
      else names.filter(name => listed.has(name)).max()
      else names.max()
    _ = chosen.add(last else panic("a group has a name"))
  }

  chosen
}

fn rename(edit name: Text, patterns: Patterns) {
  if patterns.get(name) is some(pattern) { name = pattern }
}

pub fn join(take run: Run, wildcards: [Wildcard]) -> Run {
  claim if wildcards.is_empty() { identical(result, old run) }

  if wildcards.is_empty() { return run }

  var patterns = Patterns()
  for name in run.names() {
    patterns[name] = wildcard.first_match(wildcards, name) else continue
  }

  finals = run.end.final_sizes.group_by(file => copy file.name)
  var tracks = Map<Cursor, Track>(), joined_final_sizes = Map<Cursor, List<trace.Offset>>()
  for cursor, visits in assign_cursors(run, patterns) {
    by_file = visits.group_by(visit => copy visit.trail.file)
    tracks[cursor] = Track.of(by_file.map((_, own) => Trail.through(own)))
    joined_final_sizes[cursor] =
      by_file.keys().flat_map(name => { (finals.get(name) else []).map(file => file.size) })
  }

  run.joined_final_sizes = joined_final_sizes
  chosen = choose_files(run, patterns)
  own_sizes = sizes.sizes_in(run, chosen)
  for name, pattern in patterns {
    if chosen.has(name) { run.pattern_sizes[pattern] = own_sizes.get(name) else 0 }
  }

  run.end.final_sizes.retain(file => not patterns.has(file.name))
  run.tracks.retain((cursor, _) => not patterns.has(cursor.file))
  for cursor, track in tracks { run.tracks[cursor] = track }
  for edit file in run.start.data_files { rename(edit file.name, patterns) }
  for edit name in run.end.mapped { rename(edit name, patterns) }
  run
}
