// Writes the proposed account of a job, in Markdown. Each function returns paragraphs.
import printf
import ./evidence { usual_min_trials }
import ./excerpt
import ./inference { Inference }
import ./motion { Motion }
import ./pattern { Finding }
import ./relation { Relation }
import ./runs { Run }
import ./story
import ./stride { Stride }
import ./trace { Cursor }
import ./wording { columns, counted, label, quoted, rounded, score, short_label }

fn run_row(run: Run, use: Str) -> List<Text> {
  [
    trace.file_name(run.number),
    use,
    counted(run.end.samples, "sample"),
    "`{printf.replace_control_chars(run.start.command.join(" "))}` {run.end.describe()}",
  ]
}

fn introduction(inference: Inference) -> List<Text> {
  rows = inference.split.fitting.map(run => run_row(run, "fitting"))
    + inference.split.withheld.map(run => run_row(run, "withheld"))
  var paragraphs: List<Text> = [
    "# A proposed account of the job",
    columns(rows, [:left, :left, :right]),
  ]
  if inference.split.withheld.is_empty() {
    paragraphs.push("One run leaves none to withhold, so nothing can be confirmed. Record another.")
  }

  if inference.rejected_count > 0 and not inference.split.withheld.is_empty() {
    paragraphs.push(
      "This leaves out {counted(inference.rejected_count, "pattern")} that the fitting suggested, "
        + "and the withheld samples didn't confirm."
    )
  }

  for run in inference.runs {
    if run.end.hidden_samples == 0 { continue }
    paragraphs.push(
      "In {counted(run.end.hidden_samples, "sample")} of {trace.file_name(run.number)}, "
        + "the system hid some of the job's files."
    )
  }

  paragraphs
}

fn stride_verdict(stride: Stride) -> Text {
  // Whatever the sign of a buffer is, the reader is told of it, and of nothing else.
  claim if stride.buffer_sign is some(sign) {
    result == "a possible buffer size, since {sign.reason}."
  }

  match stride.buffer_sign {
    some(sign) => "a possible buffer size, since {sign.reason}."
    none => "probably the size of a record, or of a few that are handled together."
  }
}

fn stride_paragraphs(stride: Stride) -> List<Text> {
  var meaning = "**Stride of {counted(stride.bytes, "byte")}:** {stride_verdict(stride)}"
  if stride.remainder is some(remainder) and remainder != 0 {
    meaning += " Offsets fall {counted(remainder, "byte")} past its multiples, as a header or "
    meaning += "reading ahead would make them."
  }

  var rows: List<List<Text>> = [["trace", "lines", "from", "to", "difference", "strides"]]
  for citation in stride.cited {
    move = citation.move
    rows.push([
      trace.file_name(citation.run),
      "{move.from.line}-{move.to.line}",
      "{move.from.offset}",
      "{move.to.offset}",
      "{move.distance()}",
      "{move.distance() / stride.bytes}",
    ])
  }

  [
    meaning,
    score(stride.evidence, "Differences that it divides, away from the file's ends"),
    columns(rows, [:left, :left, :right, :right, :right, :right]),
  ]
}

table motion_meaning(motion: Motion) -> Str {
  :scan          => "**Steady scan:** the offset keeps moving forward."
  :backward_scan => "**Backward scan:** the offset keeps moving backward."
  :rescan        => "**Repeated scan:** it's gone through, rewound and gone through again."
  :jumps         => "**Jumps:** the offset leaps both ways, as in lookups, or in rescans too quick to sample."
}

table motion_trials(motion: Motion) -> Str {
  :scan          => "Moves forward, to new ground"
  :backward_scan => "Moves backward, to new ground"
  :rescan        => "Large steps back that were rewinds"
  :jumps         => "Stretches with large steps both ways"
}

fn relation_meaning(leader: Str, relation: Relation, follower: Str) -> Text {
  match relation {
    :together => "**Together:** {follower} moves all the while that {leader} advances."
    :pace(pace) =>
      "**Pace:** {follower} goes about {rounded(pace)} bytes for each byte of {leader}."
    :lookup => "**Lookup:** {follower} jumps whenever {leader} advances."
    :rewind => "**Rewind:** {follower} goes back to its start whenever {leader} advances."
    :later => "**Order:** {follower} doesn't start to move until {leader} has finished."
  }
}

table relation_trials(relation: Relation) -> Str {
  :together => "Stretches in which both moved"
  :pace(_)  => "Stretches within a fifth of that pace"
  :lookup   => "Advances that had a jump of their own"
  :rewind   => "Advances that had a rewind of their own"
  :later    => "Runs in that order"
}

fn finding_paragraphs(inference: Inference, finding: Finding) -> List<Text> {
  (meaning, trials) = match finding.pattern {
    :moves(_, motion) => (copy motion_meaning(motion), motion_trials(motion))
    :related(leader, relation, follower) => (
      relation_meaning(label(inference, leader), relation, label(inference, follower)),
      relation_trials(relation),
    )
  }

  // A pace comes right after its pair's `together`, whose excerpt shows it too.
  if finding.pattern is :related(_, :pace(_), _) {
    return [meaning, score(finding.evidence, trials)]
  }

  run = inference.split.withheld[finding.example_run]
  [
    meaning,
    score(finding.evidence, trials),
    excerpt.around(inference, run, finding.pattern.cursors(), finding.example_line),
  ]
}

// A scan needn't cover its whole file, so this says how much it did in the last run that had it.
fn reach(runs: [Run], cursor: Cursor) -> Text {
  run = runs.last_where(each => each.tracks.has(cursor)) else panic("a cursor comes from a run")
  track = run.tracks.get(cursor) else panic("this run has it")
  size = run.end_sizes(cursor).max() else panic("a track has a size")
  "In {trace.file_name(run.number)}, offsets from {track.lowest.with_commas()} to "
    + "{track.highest.with_commas()} were seen, in a file of up to {counted(size, "byte")}."
}

fn file_sections(inference: Inference) -> List<Text> {
  var paragraphs = List<Text>()
  for cursor in inference.cursors {
    if not inference.explains(cursor) { continue }
    paragraphs.push("### {short_label(cursor)}, open for {cursor.access.purpose}")
    paragraphs.push(reach(inference.runs, cursor))
    match inference.motion_finding(cursor) {
      some(finding) => paragraphs.append(finding_paragraphs(inference, finding))
      none => paragraphs.push("No one way of moving through it was confirmed.")
    }

    suggested = story.suggested_size(inference, cursor)
    if inference.strides.get(cursor) is some(stride) {
      paragraphs.append(stride_paragraphs(stride))
    } else if suggested is none {
      paragraphs.push("No common stride was confirmed. Its records may vary in size.")
    } else {
      paragraphs.push("No common stride was confirmed.")
    }

    if suggested is some(size) {
      paragraphs.push("Its sizes suggest {size}-byte records: see `shape sizes`.")
    }
  }

  section("Each file", paragraphs)
}

fn relation_sections(inference: Inference) -> List<Text> {
  related = inference.findings.filter(finding => finding.pattern is :related(..))
  section("Between the files", related.flat_map(finding => finding_paragraphs(inference, finding)))
}

fn movement(runs: [Run], cursors: [Cursor]) -> Text {
  moves = runs.sum(run => cursors.sum(cursor => run.tracks.get(cursor)?.move_count() else 0))
  if moves == 0 { "never seen to move" } else { "seen to move {counted(moves, "time")}" }
}

// Returns "" for a file in the data folder.
fn outside_folder(cursor: Cursor) -> Text {
  if trace.is_outside(cursor.file) { "{cursor.file.cut_last('/').0}/" } else { "" }
}

// A sort may make thousands of work files, so beyond this many, an outside folder gets one row.
const max_rows_per_folder = 5

fn unexplained_cursor_rows(inference: Inference) -> List<List<Text>> {
  var rows = List<List<Text>>()
  unexplained = inference.cursors.filter(cursor => not inference.explains(cursor))
  for folder, cursors in unexplained.group_by(cursor => outside_folder(cursor)) {
    if folder != "" and cursors.size > max_rows_per_folder {
      files = Set.of(cursors.map(cursor => copy cursor.file))
      seen = "{counted(files.size, "file")} open here, and {movement(inference.runs, cursors)}"
      rows.push([quoted(folder), seen])
      continue
    }

    for cursor in cursors {
      seen = "open for {cursor.access.purpose}, and {movement(inference.runs, [cursor])}"
      rows.push([short_label(cursor), seen])
    }
  }

  rows
}

const stillness_caveat =
  "None of this shows that a file is unused. A job can use one without moving its offset, through "
    + "pread, pwrite or a memory mapping, or can open, read and close it between two samples."

fn unexplained_files(inference: Inference) -> List<Text> {
  var rows = unexplained_cursor_rows(inference)
  var mentioned = Set.of(inference.cursors.map(cursor => copy cursor.file))
  var mapped = Set<Text>()
  for run in inference.runs {
    for file in run.end.mapped { _ = mapped.add(run.shown_name(file)) }
  }

  for file in mapped {
    _ = mentioned.add(file)
    rows.push([quoted(file), "mapped into memory, where its use moves no offset"])
  }

  for run in inference.runs {
    for file in run.start.data_files {
      name = run.shown_name(file.name)
      if mentioned.add(name) { rows.push([quoted(name), "not open in any sample"]) }
    }
  }

  if rows.is_empty() { return [] }
  section("Files that remain unexplained", [columns(rows), stillness_caveat])
}

fn section(title: Str, take paragraphs: List<Text>) -> List<Text> {
  if not paragraphs.is_empty() { paragraphs.insert(0, "## {title}") }
  paragraphs
}

fn summary(inference: Inference) -> List<Text> {
  sentences = story.sentences(inference)
  if not sentences.is_empty() {
    return section("The job", [sentences.map(sentence => "- {sentence}").join("\n")])
  }

  section("The job", [
    "The samples don't support an account of this job. More runs, a larger input or a shorter "
      + "`--every` would give more of them.",
  ])
}

fn chart_section(inference: Inference) -> List<Text> {
  run = inference.runs.last() else return []

  // The picture may still help with a busy data file about which nothing was confirmed.
  cursors = inference.cursors.filter(cursor => {
    is_busy = (run.tracks.get(cursor)?.move_count() else 0) >= usual_min_trials
    inference.explains(cursor) or (is_busy and not trace.is_outside(cursor.file))
  })

  chart = excerpt.chart(inference, run, cursors) else return []
  section("Offsets over time", [
    "This is {trace.file_name(run.number)}, from left to right. A low bar is the start of a file, "
      + "a full one is the furthest offset seen, and a gap means that it wasn't open.",
    chart,
  ])
}

pub fn write(inference: Inference) -> Text {
  paragraphs = introduction(inference)
    + summary(inference)
    + chart_section(inference)
    + relation_sections(inference)
    + file_sections(inference)
    + unexplained_files(inference)
  paragraphs.join("\n\n") + "\n"
}
