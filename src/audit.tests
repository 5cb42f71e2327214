// Checks an account as a doubtful reader would: from its text and the traces' own lines, with no
// help from the code that wrote it.
import ./account
import ./drawn_jobs { DrawnStep }
import ./inference
import ./jobs { Typical }
import ./recount { movement_in, name_of }
import ./same
import ./simulated { Machine }
import ./simulated_accounts { wildcards_of }
import ./trace { Line }

fn number(word: Str) -> Int {
  word.replace(",", "").to_int() else panic("{word} isn't a number")
}

fn cursors_in(lines: [Line]) -> List<trace.Cursor> {
  lines.filter_map(line => if line is :cursor(cursor) { copy cursor } else { none })
}

// Returns the index of the cursor that has this name at a line of a trace, and its offset.
fn position_in(lines: [Line], line_number: Int, file: Str) -> (Int, Int)? {
  cursors = cursors_in(lines)
  :sample(sample) = lines[line_number - 1] else panic("line {line_number} isn't a sample")
  (index, offset, _) = try sample.positions.first_where(each => name_of(cursors[each.0]) == file)
  (index, offset)
}

// Checks one column of an excerpt, which has to follow one file. Each cell is a line and a word.
fn check_column(lines: [Line], file: Str, cells: [(Int, Text)]) {
  quoted = cells.first_where(cell => cell.1 != "-")
  followed = if quoted is some((line, _)) { position_in(lines, line, file)?.0 } else { none }
  for (line, word) in cells {
    expect word == match position_in(lines, line, file) {
      some((index, offset)) if index == followed or not file.contains("*") => "{offset}"
      else => "-"
    }
  }
}

// The last third of the runs are the withheld ones.
fn fitting_count(traces: [List<Line>]) -> Int { traces.size - max(traces.size / 3, 1) }

// What the paragraphs so far were about. A finding about one file has it as both of these.
data Subject { leader: Text = "", follower: Text = "", stride: Int = 0 }

fn fitted_pace(traces: [List<Line>], subject: Subject) -> F64 {
  paces = traces[..fitting_count(traces)]
    .flat_map(
      lines => recount.paces(
        movement_in(lines, subject.leader),
        movement_in(lines, subject.follower),
      )
    )
    .sorted_by(pace => pace)
  paces[paces.size / 2]
}

// Returns whether each trial passed, for each run. `trials` is the account's name for them.
fn outcomes(traces: [List<Line>], subject: Subject, trials: Str) -> List<List<Bool>> {
  pace = if trials.contains("pace") { fitted_pace(traces, subject) } else { 0.0 }
  traces.map(lines => {
    (leader, follower) = (movement_in(lines, subject.leader), movement_in(lines, subject.follower))
    match trials {
      "Differences that it divides, away from the file's ends" =>
        recount.strides(leader, subject.stride)
      "Moves forward, to new ground" => recount.scans(leader)
      "Moves backward, to new ground" => recount.backward_scans(leader)
      "Large steps back that were rewinds" => recount.rescans(leader)
      "Stretches with large steps both ways" => recount.jumps(leader)
      "Stretches in which both moved" => recount.together(leader, follower)
      "Stretches within a fifth of that pace" =>
        recount.paces(leader, follower).map(each => (each - pace).abs() < pace / 5.0)
      "Advances that had a jump of their own" => recount.lookups(leader, follower)
      "Advances that had a rewind of their own" => recount.rewinds(leader, follower)
      "Runs in that order" => recount.later(leader, follower)
      else => panic("recount.tests has no count of {trials}")
    }
  })
}

// Returns "9 of 10" or the like, after checking that those runs meet the bar for a pattern.
fn good_score(by_run: [List<Bool>], min_trials: Int) -> Text {
  all = by_run.flat_map(run => copy run)
  expect all.size >= min_trials
  for run in by_run + [all] {
    if run.size >= min_trials { expect 10 * run.count(passed => passed) >= 9 * run.size }
  }

  "{all.count(passed => passed).with_commas()} of {all.size.with_commas()}"
}

fn check_score(traces: [List<Line>], subject: Subject, trials: Str, printed: Str) {
  by_run = outcomes(traces, subject, trials)
  (fitting, withheld) = (by_run[..fitting_count(traces)], by_run[fitting_count(traces)..])
  min_trials = if trials is "Large steps back that were rewinds" | "Runs in that order" {
    1
  } else {
    8
  }

  untried = match withheld.count(run => run.is_empty()) {
    0 => ""
    1 => " 1 withheld run had no trials."
    else => panic("no test has more than two withheld runs")
  }

  expect printed
    == " {good_score(fitting, min_trials)} in the fitting, and "
      + "{good_score(withheld, min_trials)} withheld.{untried}"
}

// Returns the largest sampled size of each file that has this name in a run. If its cursor can
// write, that's followed by the size that the run left it with, if the trace has that.
fn end_sizes(lines: [Line], file: Str) -> List<Int> {
  :end(end) = lines[lines.size - 1] else panic("a trace ends with its end")
  cursors = cursors_in(lines)
  movement_in(lines, file).by_file().flat_map(own => {
    cursor = cursors[own.readings[0].index]
    finals = end.final_sizes.filter(each => each.name == cursor.file and cursor.access != :read)
    [own.largest_size()] + finals.map(each => Int(each.size))
  })
}

// No buffer would have this size, and each run's file ends where one of its records could.
fn check_record_size(traces: [List<Line>], file: Str, bytes: Int) {
  expect bytes < 500 and (bytes & (bytes - 1)) != 0
  movements = traces.map(lines => movement_in(lines, file))
  for size in traces.flat_map(lines => end_sizes(lines, file)) {
    expect size % bytes == 0
      or movements.any(
        other => other.readings.any(
          reading => reading.offset > 0 and (size - reading.offset) % bytes == 0
        )
      )
  }
}

// A file that has no section of its own is listed with the warning, and with how much it did move.
fn check_unexplained(traces: [List<Line>], text: Str) {
  (explained, rest) = text.cut_text("## Files that remain unexplained")
  for line in traces.flat_map(lines => lines.filter(each => each is :cursor(_))) {
    :cursor(cursor) = line else panic("those are cursors")
    file = name_of(cursor)

    // Unlike the real sampler, the simulated one declares a cursor that no sample may catch.
    if traces.all(lines => movement_in(lines, file).readings.is_empty()) { continue }

    moves = traces.sum(lines => movement_in(lines, file).move_count())
    if explained.contains("### {file}, ") {
      expect moves > 0
      continue
    }

    list = rest else panic("{file} is left out")
    row = list.lines().first_where(each => each.words().first() == file)
      else panic("{file} is left out")
    expect row.ends_with(match moves {
      0 => ", and never seen to move"
      1 => ", and seen to move 1 time"
      else => ", and seen to move {moves.with_commas()} times"
    })

    expect list.contains("None of this shows that a file is unused.")
  }

  expect text.count("unused") == text.count("None of this shows that a file is unused")
}

// Takes a name such as run-2.jsonl.
fn run_number(name: Str) -> Int { number(name[4..5]) }

fn is_withheld(traces: [List<Line>], name: Str) -> Bool { run_number(name) > fitting_count(traces) }

// A row of one of the account's tables, in words.
type Row = List<Str>

fn check_run(traces: [List<Line>], row: Row) {
  expect row[1] == if is_withheld(traces, row[0]) { "withheld" } else { "fitting" }
}

fn check_citation(traces: [List<Line>], subject: Subject, row: Row) {
  [name, place, from, to, difference, strides] = row else panic("a citation has six columns")
  (first, some(second)) = place.cut('-') else panic("a citation has two lines")
  lines = traces[run_number(name) - 1]
  (index, offset) = position_in(lines, number(first), subject.leader) else panic("it's closed")
  expect offset == number(from)
  expect position_in(lines, number(second), subject.leader) == (index, number(to))
  expect number(difference) == number(to) - number(from)
  expect number(strides) * subject.stride == number(difference)
}

// An excerpt is from one withheld run. Its heading is "trace", "line", "ms" and then the files.
fn check_excerpt(traces: [List<Line>], heading: Row, rows: [Row]) {
  name = rows[0][0]
  expect is_withheld(traces, name) and rows.all(row => row[0] == name and row.size == heading.size)
  for at in 3..heading.size {
    cells = rows.map(row => (number(row[1]), copy row[at]))
    check_column(traces[run_number(name) - 1], heading[at], cells)
  }
}

// Returns how many of the table's rows quote offsets. The chart and the unexplained files have
// none.
fn check_table(traces: [List<Line>], subject: Subject, rows: [Row]) -> Int {
  match rows[0] {
    ["trace", "lines", ..] => for row in rows[1..] { check_citation(traces, subject, row) }
    ["trace", ..] => check_excerpt(traces, rows[0], rows[1..])
    ["run-1.jsonl", ..] => {
      for row in rows { check_run(traces, row) }
      return 0
    }
    else => {
      expect rows.all(row => row[0].starts_with("`"))
      return 0
    }
  }

  rows.size - 1
}

fn check_reach(lines: [Line], file: Str, low: Int, high: Int, size: Int) {
  offsets = movement_in(lines, file).readings.map(reading => reading.offset)
  expect offsets.min() == low and offsets.max() == high
  expect end_sizes(lines, file).max() == size
}

// Checks each record size in the summary, where it follows its file's name.
fn check_summary(traces: [List<Line>], words: [Str]) {
  for at in 1..words.size {
    size = words[at].strip_prefix("(")?.strip_suffix("-byte") else continue
    check_record_size(traces, words[at - 1], number(size))
  }
}

// Takes note of what a heading or a finding is about.
fn Subject.follow(edit self, words: [Str]) {
  match words {
    ["###", name, ..] => self = Subject {
      leader: name.trim_suffix(","),
      follower: name.trim_suffix(","),
    }
    [
      "**Together:**" | "**Pace:**" | "**Lookup:**" | "**Rewind:**" | "**Order:**",
      follower,
      ..,
    ] => {
      leader = words.last_where(word => word.starts_with("`")) else panic("it names a leader")
      self = Subject { leader: leader.trim_suffix("."), follower }
    }
    ["**Stride", "of", bytes, ..] => @stride = number(bytes)
    else => {}
  }
}

// Checks the sizes and offsets in a line that isn't in a table.
fn check_sentence(traces: [List<Line>], subject: Subject, line: Str) {
  words = line.words().list()
  match words {
    ["**Stride", ..] if not line.contains("a possible buffer size") =>
      check_record_size(traces, subject.leader, subject.stride)
    ["In", name, "offsets", "from", low, "to", high, .., size, _] => {
      lines = traces[run_number(name) - 1]
      check_reach(lines, subject.leader, number(low), number(high), number(size))
    }
    ["-", ..] => check_summary(traces, words)
    else => {}
  }
}

// How much of an account was checked: rows of its tables, and which kinds of trial.
data Checked { rows: Int = 0, trials: Set<Text> = Set() }

fn check_account(traces: [List<Line>], text: Str) -> Checked {
  var subject = Subject {}, checked = Checked {}
  for paragraph in text.split_text("\n\n") {
    if paragraph.starts_with("    ") {
      checked.rows += check_table(traces, subject, paragraph.lines().map(row => row.words().list()))
    } else if paragraph.cut(':') is (trials, some(printed))
        and printed.contains(" in the fitting") {
      check_score(traces, subject, trials, printed)
      _ = checked.trials.add(trials)
    } else {
      subject.follow(paragraph.words().list())
      for line in paragraph.lines() { check_sentence(traces, subject, line) }
    }
  }

  expect text.count(":**") == text.count(" in the fitting, and ")  // Each finding has its score.
  check_unexplained(traces, text)
  checked
}

fn audit(job: fn(edit Machine), seed: Int, run_count: Size = 3) -> Checked {
  traces = List.filled_by(run_count, index => simulated.trace_of(index + 1, seed, job))
  wildcards = wildcards_of([recount.parts_wildcard])
  runs = List.filled_by(run_count, at => same.join(simulated.load(at + 1, traces[at]), wildcards))
  check_account(traces, account.write(inference.infer(runs)).replace(" (opening 2)", "#2"))
}

test "what's quoted and counted for a typical job is in its traces" (seed: Int) {
  job = each(Typical.all)
  expect audit(machine => job.run(edit machine), seed).rows >= 12
}

test "the typical jobs have every kind of trial counted again" {
  var trials = Set<Text>()
  for job in Typical.all {
    trials.add_all(audit(machine => job.run(edit machine), 1).trials)
  }

  expect trials.size == 10
}

test "what's counted is in the traces when one withheld run is of another job, or of none" {
  job = each(Typical.all)
  other: Typical? = if each(false, true) { each(Typical.all) } else { none }
  _ = audit(machine => {
    if machine.run_number < 6 { return job.run(edit machine) }
    if other is some(last) { last.run(edit machine) }
  }, 1, run_count: 6)
}

test "what's quoted for any job is in its traces" (steps: List<DrawnStep>, times: u8, seed: Int) {
  _ = audit(machine => drawn_jobs.repeat_steps(edit machine, steps, times), seed)
}

test "so is what's quoted for a file that's open twice, and is closed between passes" (seed: Int) {
  checked = audit(machine => {
    (outer, inner) = (machine.open("a", 60 * 80), machine.open("a", 60 * 80))
    machine.interval = 4
    while not machine.is_at_end(outer) {
      machine.close(inner)
      machine.work(10)
      machine.read(outer, 80)
      machine.work(10)
      machine.seek(inner, 0)
      machine.read_to_end(inner, 80)
    }
  }, seed)

  expect checked.rows >= 12 and checked.trials.has("Advances that had a rewind of their own")
}

test "a file's first move isn't counted as a rewind for an advance before it was opened" {
  checked = audit(machine => {
    machine.interval = 1
    orders = machine.open("orders", 40 * 80)
    for _ in 0..3 { machine.read(orders, 80) }
    prices = machine.open("prices", 10 * 40)
    machine.seek(prices, 10 * 40)
    machine.seek(prices, 0)
    while not machine.is_at_end(orders) {
      machine.read_to_end(prices, 40)
      machine.read(orders, 80)
      machine.seek(prices, 0)
    }
  }, 1)

  expect checked.trials.has("Advances that had a rewind of their own")
}

test "what's quoted and counted for a job that uses parts is in its traces" (
  records: [jobs.PartRecords; 4],
  seed: Int,
) {
  (way, access) = (each(jobs.PartsWay.all), each(trace.Access.read, :write))
  _ = audit(
    machine => jobs.parts(edit machine, records.map(count => Int(count)), way, access),
    seed,
  )
}

test "those jobs have every kind of trial counted again" {
  var trials = Set<Text>()
  for way in jobs.PartsWay.all {
    trials.add_all(audit(machine => jobs.parts(edit machine, [200, 150, 90, 300], way), 1).trials)
  }

  expect trials.size == 10
}

test "what's quoted for any use of parts is in its traces" (
  steps: List<DrawnStep>,
  times: u8,
  seed: Int,
) {
  _ = audit(machine => drawn_jobs.repeat_steps_on_parts(edit machine, steps, times), seed)
}

test "offsets can be as large as Linux allows" {
  expect audit(machine => {
    files = ["a", "b"].map(name => machine.open(name, Int.max_value()))
    for step in 0..=1000 {
      machine.seek(files[0], Int.max_value() / 1000 * step)
      machine.seek(
        files[1],
        if step % 7 == 0 { Int.max_value() } else { machine.rng.below(1 << 62) },
      )
    }
  }, 1).rows >= 12
}
