// Guesses what kind of job this is. Every sentence rests on findings that were confirmed.
import ./inference { Inference }
import ./motion { Motion }
import ./proposals
import ./relation { Relation }
import ./stride
import ./trace { Cursor }
import ./wording { counted, label, listed }

fn is_output(inference: Inference, cursor: Cursor) -> Bool {
  proposals.is_output(cursor, inference.split.fitting)
}

fn motion_of(inference: Inference, cursor: Cursor) -> Motion? {
  if (try inference.motion_finding(cursor)).pattern is :moves(_, motion) { motion } else { none }
}

// Returns none if the stride may be a buffer's.
fn record_size(inference: Inference, cursor: Cursor) -> Int? {
  claim if result is some(size) {
    inference.strides.get(cursor) is some(stride)
      and stride.bytes == size
      and stride.buffer_sign is none
  }

  // No usual size of buffer is ever called a record's.
  claim if result is some(size) { size < 500 and not [2, 4, 8, 16, 32, 64, 128, 256].has(size) }

  stride = try inference.strides.get(cursor)
  if stride.buffer_sign is none { stride.bytes } else { none }
}

// Returns the record size that the file's sizes suggest, if this cursor's stride gives none.
pub fn suggested_size(inference: Inference, cursor: Cursor) -> Int? {
  if record_size(inference, cursor) is not none { return none }
  try inference.record_lengths.get(cursor.file)
}

fn reads_single_records(inference: Inference, cursor: Cursor) -> Bool {
  record_size(inference, cursor) is some(size)
    and stride.is_single_step(cursor, inference.split, size)
}

fn with_records(inference: Inference, cursor: Cursor) -> Text {
  name = label(inference, cursor)
  if record_size(inference, cursor) is some(size) { return "{name} ({size}-byte records)" }
  size = suggested_size(inference, cursor) else return name
  "{name} ({size}-byte records, by its sizes)"
}

// Returns the groups of scanned inputs that advance together. Each is a leader and its followers,
// which all move while it does. Two files that only share a follower may be read in turn.
fn input_groups(inference: Inference) -> List<List<Cursor>> {
  var by_leader = Map<Cursor, List<Cursor>>()
  for finding in inference.findings {
    :related(leader, :together, follower) = finding.pattern else continue
    if is_output(inference, leader) or is_output(inference, follower) { continue }
    by_leader.get_or_insert(leader, [leader]).push(follower)
  }

  groups = by_leader.map((_, group) => group.filter(each => motion_of(inference, each) == :scan))
  groups.filter(group => {
    group.size >= 2
      and not groups.any(other => other.size > group.size and group.all(each => other.has(each)))
  })
}

fn merge_sentence(inference: Inference, group: [Cursor]) -> Text {
  inputs = listed(group.map(cursor => with_records(inference, cursor)))
  files = Set.of(group.map(cursor => copy cursor.file))
  if files.size == 1 {
    return "Probably one file compared or merged with itself: {inputs} are scanned side by side."
  }

  "Probably a merge or a match of {counted(files.size, "sorted file")}: {inputs} are scanned side "
    + "by side. Offsets can't show that they're sorted, so they may just be paired by position."
}

// Returns the inputs that advance together with an output.
fn sources(inference: Inference, output: Cursor) -> List<Cursor> {
  var inputs = List<Cursor>()
  for finding in inference.findings {
    :related(leader, :together, follower) = finding.pattern else continue
    other = if leader == output { follower } else if follower == output { leader } else { continue }
    if not is_output(inference, other) { inputs.push(other) }
  }

  inputs
}

// Whether each run that has both files rewinds one at least twice during its scan of the other.
fn repeats_during(inference: Inference, repeated: Cursor, scanned: Cursor) -> Bool {
  inference.runs.all(run => {
    track = run.tracks.get(repeated) else return true
    scan = run.tracks.get(scanned) else return true
    if scan.move_count() == 0 { return false }
    (first, last) = (scan.move(0).to.line, scan.move(scan.move_count() - 1).to.line)
    track.trails.any(trail => motion.rewinds_between(trail, first, last) >= 2)
  })
}

fn relation_sentence(
  inference: Inference,
  leader: Cursor,
  relation: Relation,
  follower: Cursor,
) -> Text? {
  driver = with_records(inference, leader)
  driven = with_records(inference, follower)
  action = match follower.access {
    :read => "a lookup"
    :write => "a write"
    :read_write => "a lookup or an update"
  }

  match relation {
    :lookup =>
      "Probably {action} in {driven} for every record of {driver}, as far as samples can tell."
    :rewind if reads_single_records(inference, leader) =>
      "Probably a nested loop: {driven} is gone through again for every record of {driver}."
    :rewind =>
      "Probably a nested loop: {driven} is gone through again whenever the job reads on in "
        + "{driver}, which may be by several records at a time."
    :together => match motion_of(inference, follower) {
      some(:jumps) => "Probably {action} in {driven} for some of the records of {driver}."
      some(:rescan) if repeats_during(inference, follower, leader) =>
        "{driven} is gone through again and again while {driver} is scanned."
      some(:rescan) =>
        "{driven} is gone through more than once, and moves while {driver} is scanned."
      else => none
    }
    :later => match (is_output(inference, leader), is_output(inference, follower)) {
      (false, true) if sources(inference, follower).is_empty() =>
        "{driver} is read before {driven} is written, as in a sort or a summary."
      (false, true) => "{driver} is read before {driven} is written."
      (false, false) => "{driver} is read first, and then {driven}."
      (true, _) => "{driver} is written before the job turns to {driven}."
    }
    :pace(_) => none
  }
}

fn output_sentence(inference: Inference, output: Cursor) -> Text? {
  if not is_output(inference, output) or motion_of(inference, output) != :scan { return none }

  inputs = sources(inference, output).map(input => label(inference, input))
  manner = if inputs.is_empty() {
    "from front to back"
  } else {
    "as the job reads {listed(inputs)}"
  }

  "{with_records(inference, output)} is written {manner}."
}

table motion_phrase(motion: Motion) -> Str {
  :scan          => "is scanned from front to back"
  :backward_scan => "is scanned from back to front"
  :rescan        => "is gone through more than once"
  :jumps         => "is used out of order"
}

// Says how a cursor moves, unless another sentence implies that.
fn motion_sentence(inference: Inference, cursor: Cursor) -> Text? {
  motion = try motion_of(inference, cursor)

  // A tie to a backward scan may have no sentence.
  is_tied = inference.findings.any(finding => {
    finding.pattern is :related(leader, relation, follower)
      and relation is not :later
      and (leader == cursor or follower == cursor)
      and [leader, follower].all(each => motion_of(inference, each) != :backward_scan)
  })

  is_implied = match motion {
    :scan => is_tied or is_output(inference, cursor)
    :rescan | :jumps => is_tied
    :backward_scan => false
  }

  if is_implied { none } else { "{with_records(inference, cursor)} {motion_phrase(motion)}." }
}

pub fn sentences(inference: Inference) -> List<Text> {
  input_groups(inference).map(group => merge_sentence(inference, group))
    + inference.findings.filter_map(finding => {
      :related(leader, relation, follower) = finding.pattern else return none
      relation_sentence(inference, leader, relation, follower)
    })
    + inference.cursors.filter_map(cursor => output_sentence(inference, cursor))
    + inference.cursors.filter_map(cursor => motion_sentence(inference, cursor))
}
