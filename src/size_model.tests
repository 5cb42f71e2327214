// Compares the report on sizes with a slow model, which works from the traces' own lines.
import random
import ./same
import ./simulated
import ./size_report
import ./trace { Access, Cursor, DataFile, Line }
import ./wildcard

// Returns what the file was open for, and its size, in each sample that has it.
fn sightings(lines: [Line], file: Str) -> List<(Access, Int)> {
  cursors = lines.filter_map(line => if line is :cursor(cursor) { copy cursor } else { none })
  var seen = List<(Access, Int)>()
  for line in lines {
    :sample(sample) = line else continue
    for (index, _, size) in sample.positions {
      if cursors[index].file == file { seen.push((cursors[index].access, size)) }
    }
  }

  seen
}

// Returns 0 for none.
fn size_in(lines: [Line], file: Str) -> Int {
  :start(start) = lines[0] else panic("a trace begins with its start")
  :end(end) = lines[lines.size - 1] else panic("a trace ends with its end")
  seen = sightings(lines, file)
  if seen.any(each => each.0 != :read) {
    if end.exit != :exited(0) or end.left_running { return 0 }
    return end.final_sizes.first_where(each => each.name == file)?.size else 0
  }

  if seen.map(each => each.1).max() is some(largest) { return largest }
  start.data_files.first_where(each => each.name == file)?.size else 0
}

fn different(numbers: [Int]) -> Int { numbers.sorted().chunks_by(number => number).size }

// `length` is 0 unless the verdict shows sizes.
data JudgedFile {
  name: Text,
  sizes: List<Int>,
  verdict: Text,
  length: Int = 0,
  has_counts: Bool = false,
}

fn judge(name: Str, sizes: [Int], boundary: Int) -> JudgedFile {
  (fitting, withheld) = (sizes[..boundary].filter(n => n > 0), sizes[boundary..].filter(n => n > 0))
  if different(fitting) < 4 or withheld.all(size => fitting.has(size)) {
    return JudgedFile { name, sizes, verdict: "too few sizes" }
  }

  var length = fitting.max() else panic("there are four")
  while not fitting.all(a => fitting.all(b => (a - b) % length == 0)) { length -= 1 }
  if length < 10 or withheld.any(a => fitting.any(b => (a - b) % length != 0)) {
    return JudgedFile { name, sizes, verdict: "no length confirmed" }
  }

  if length >= 500 or (length & (length - 1)) == 0 {
    verdict = "steps of {length.with_commas()} bytes, a possible block size"
    return JudgedFile { name, sizes, verdict, length }
  }

  more = match fitting[0] % length {
    0 => ""
    1 => ", and 1 byte more"
    else => ", and {fitting[0] % length} bytes more"
  }

  JudgedFile { name, sizes, verdict: "{length}-byte records{more}", length, has_counts: true }
}

// Returns both files' counts, for each of these runs in which they both have one.
fn pairs(own: JudgedFile, other: JudgedFile, first_run: Int, end_run: Int) -> List<(Int, Int)> {
  var counts = List<(Int, Int)>()
  for run in first_run..end_run {
    if own.has_counts and other.has_counts and own.sizes[run] > 0 and other.sizes[run] > 0 {
      counts.push((own.sizes[run] / own.length, other.sizes[run] / other.length))
    }
  }

  counts
}

fn match_line(own: JudgedFile, earlier: [JudgedFile], boundary: Int) -> Text {
  other = earlier.first_where(other => {
    both = pairs(own, other, 0, boundary)
    different(both.map(pair => pair.0 - pair.1)) == 1 and different(both.map(pair => pair.0)) >= 4
  }) else return ""

  differences = pairs(own, other, 0, own.sizes.size).map(pair => pair.0 - pair.1)
  had = pairs(own, own, 0, boundary).map(pair => pair.0)
  has_new = pairs(own, other, boundary, own.sizes.size).any(pair => not had.has(pair.0))
  if different(differences) > 1 or not has_new { return "" }
  gap = differences[0]
  ending = if gap > 0 { ", plus {gap}" } else if gap < 0 { ", less {-gap}" } else { "" }
  "  as many records as `{other.name}`{ending}\n"
}

const names: List<Text> = ["/outside", "a", "b", "c", "d"]

fn model(traces: [List<Line>], shown_names: [Text], size_of: fn([Line], Str) -> Int) -> Text {
  boundary = traces.size - if traces.size == 1 { 0 } else { max(traces.size / 3, 1) }
  files = shown_names.map(name => judge(name, traces.map(lines => size_of(lines, name)), boundary))
  var text = ""
  for at, file in files {
    if file.name == "/outside" and file.length == 0 { continue }
    text += "`{file.name}`: {file.verdict}\n"
    if file.length == 0 { continue }

    var shown = List<Text>()
    for size in file.sizes {
      count = if file.has_counts { " ({size / file.length})" } else { "" }
      shown.push(if size == 0 { "-" } else { "{size}{count}" })
    }

    text += "  fitting: {shown[..boundary].join(", ")}\n"
    text += "  withheld: {shown[boundary..].join(", ")}\n"
    text += match_line(file, files[..at], boundary)
  }

  text + "A length may be a few records. More runs on different data make that less likely.\n"
}

// How a drawn file's size follows the night's number of records.
data Layout { length: Int, header: Int, accesses: List<Access> }

fn draw_layout(edit rng: random.Rng) -> Layout {
  length = [9, 10, 30, 64, 80, 120, 499, 500, 1024][rng.below(9)]
  accesses = List.filled_by(rng.below(3), _ => Access.all[rng.below(3)])
  Layout { length, header: [0, 1, 20, 2 * length][rng.below(4)], accesses }
}

// Each source of a size is mostly right, but may be empty, a byte out or a record out.
fn draw_size(edit rng: random.Rng, layout: Layout, records: Int) -> Int {
  size = layout.header + layout.length * records
  match rng.below(40) {
    0 | 1 => 0
    2 => size + 1
    3 | 4 => size + layout.length
    else => size
  }
}

fn draw_trace(edit rng: random.Rng, layouts: [Layout], files: [Text] = names) -> List<Line> {
  records = rng.below(12)
  var start = trace.Start { command: ["job"], time: Moment.epoch(), data_files: [] }
  var end = trace.End { exit: :exited(0), samples: 2, left_running: rng.below(20) == 0 }
  if rng.below(20) == 0 { end.exit = :exited(1) }

  var cursors = List<Line>(), samples = [1, 2].map(micros => trace.Sample { micros, positions: [] })
  for at, layout in layouts {
    name = files[at]
    if name != "/outside" {
      start.data_files.push(DataFile { name, size: draw_size(edit rng, layout, records) })
    }

    if rng.below(10) > 0 {
      end.final_sizes.push(DataFile { name, size: draw_size(edit rng, layout, records) })
    }

    for number, access in layout.accesses {
      for edit sample in samples {
        if rng.below(3) == 0 { continue }
        sample.positions.push((cursors.size, 0, draw_size(edit rng, layout, records)))
      }

      cursors.push(:cursor(Cursor { file: name, access, number: number + 1 }))
    }
  }

  [Line.start(start)] + cursors + samples.map(sample => Line.sample(sample)) + [Line.end(end)]
}

fn checked_report(seed: Int, run_count: Int) -> Text {
  var rng = random.new(seed)
  layouts = names.map(_ => draw_layout(edit rng))
  traces = List.filled_by(run_count, _ => draw_trace(edit rng, layouts))
  runs = List.filled_by(run_count, index => simulated.load(index + 1, traces[index]))
  report = size_report.write(runs)
  expect report == model(traces, names, size_in)
  report
}

test "the report agrees with the model" (seed: Int) { _ = checked_report(seed, each(1..=12)) }

test "the drawn jobs reach every kind of line" {
  reports = List.filled_by(500, seed => checked_report(seed, 9)).join("")
  for part in ["too few", "no length", "block", "records\n", "1 byte more", "bytes more", ", -"] {
    expect reports.count(part) >= 10
  }

  for part in ["as `a`\n", "as `c`", "as `/outside`", ", plus", ", less", "(0)"] {
    expect reports.count(part) >= 3
  }
}

const dated_names: List<Text> = ["a.2", "b.1", "a.3", "a.1", "b.2", "c"]

// A name such as `a.*` has the size of one of its files.
fn dated_size_in(lines: [Line], name: Str) -> Int {
  :start(start) = lines[0] else panic("a trace begins with its start")
  files = dated_names.filter(file => file[0] == name[0]).sorted()
  file = files.last_where(each => not sightings(lines, each).is_empty())
    else files.last_where(each => start.data_files.any(listed => listed.name == each))
    else return 0
  size_in(lines, file)
}

fn checked_dated_report(seed: Int, run_count: Int) -> Text {
  var rng = random.new(seed)
  kinds = [0, 1, 2].map(_ => draw_layout(edit rng))
  traces = List.filled_by(run_count, _ => {
    // A wildcard's files have one kind of record, but each is used in its own way.
    layouts = dated_names.map(name => Layout {
      ..kinds[name[0] - 'a'],
      accesses: draw_layout(edit rng).accesses,
    })

    var lines = draw_trace(edit rng, layouts, dated_names)
    if edit lines[0] is :start(start) {
      start.data_files.retain(file => file.name is "a.1" | "b.1" | "c" or rng.below(2) == 0)
    }

    lines
  })

  wildcards = ["a.*", "b.*"].filter_map(text => wildcard.parse(text))
  runs = List.filled_by(run_count, at => same.join(simulated.load(at + 1, traces[at]), wildcards))
  report = size_report.write(runs)
  expect report == model(traces, ["a.*", "b.*", "c"], dated_size_in)
  report
}

test "so does the report on dated names" (seed: Int) {
  _ = checked_dated_report(seed, each(1..=12))
}

test "and those often have their sizes shown" {
  reports = List.filled_by(300, seed => checked_dated_report(seed, 9))
  expect reports.count(report => report.lines()[1].starts_with("  fitting")) >= 30
}
