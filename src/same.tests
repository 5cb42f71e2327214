import random
import ./account
import ./drawn_jobs { DrawnStep }
import ./evidence
import ./inference
import ./jobs
import ./simulated { Machine, reader, writer }
import ./simulated_accounts { account_of, story_of, wildcards_of }
import ./size_report
import ./sizes

const a_files: List<Wildcard> = wildcards_of(["a.*"])

// Samples the job after each of its operations.
fn run_of(job: fn(edit Machine)) -> Run {
  simulated.load(1, simulated.trace_of(1, 1, machine => {
    machine.interval = 1
    job(edit machine)
  }))
}

// Returns the offsets that each cursor went through in each of its files, in order of the cursors'
// names and numbers.
fn paths(run: Run) -> List<(Cursor, List<Int>)> {
  join(run, a_files).tracks
    .entry_list()
    .flat_map(entry => entry.value.trails.map(trail => {
      (copy entry.key, trail.points.map(point => Int(point.offset)))
    }))
    .sorted_by(((cursor, _)) => (cursor.file[..], Int(cursor.access), cursor.number))
}

fn second(cursor: Cursor) -> Cursor { Cursor { ..cursor, number: 2 } }

test "one matching file's track is unchanged, even across a close" {
  run = run_of(machine => {
    file = machine.open("a.1", 800)
    machine.read(file, 80)
    machine.close(file)
    machine.seek(file, 80)
    machine.read(file, 80)
  })

  expect join(run, a_files).tracks.get(reader("a.*")) == run.tracks.get(reader("a.1"))
}

test "files that are read in turn have one cursor, and each keeps its own offsets and size" {
  run = run_of(machine => {
    for (name, size) in [("a.2", 160), ("a.1", 240)] {
      file = machine.open(name, size)
      machine.read_to_end(file, 80)
      machine.close(file)
    }
  })

  expect paths(run) == [(reader("a.*"), [80, 160]), (reader("a.*"), [80, 160, 240])]
  expect join(run, a_files).end_sizes(reader("a.*")) == [160, 240]
}

test "files that are open at once are separate openings, in the order that they were opened" {
  run = run_of(machine => {
    files = ["a.2", "a.1", "b"].map(name => machine.open(name, 800))
    for at, file in files { machine.read(file, 10 * (at + 1)) }
  })

  expect paths(run)
    == [(reader("a.*"), [10]), (second(reader("a.*")), [0, 20]), (reader("b"), [0, 30])]
}

test "a reader and a writer are both first openings" {
  run = run_of(machine => {
    (input, out) = (machine.open("a.1", 800), machine.create("a.2"))
    machine.read(input, 80)
    machine.write(out, 70)
  })

  expect paths(run) == [(reader("a.*"), [80]), (writer("a.*"), [0, 70])]
}

test "a file that's reopened where it was closed hasn't moved, whatever was open in between" {
  run = run_of(machine => {
    first = machine.open("a.1", 800)
    machine.seek(first, 80)
    machine.close(first)
    other = machine.open("a.2", 800)
    machine.seek(other, 30)
    machine.close(other)
    machine.seek(first, 80)
  })

  track = join(run, a_files).tracks.get(reader("a.*")) else panic("it's tracked")
  expect track.move_count() == 0
  expect [3, 7, 9].map(line => track.trail_at(line).offset_at(line) else -1) == [80, 30, 80]
}

// A run that begins with `a.1`, `a.3` and `a.2`, whose sizes are 100, 300 and 200.
fn night(openings: [(Text, trace.Access, Int)]) -> Run {
  var run = run_of(machine => {
    for (name, access, size) in openings { _ = machine.open(name, size, access) }
    machine.work(1)
  })

  run.start.data_files = [1, 3, 2].map(day => trace.DataFile { name: "a.{day}", size: 100 * day })
  run
}

fn size_in(run: Run) -> Int? {
  runs = [join(run, a_files)]
  [history] =
    sizes.histories(sizes.reported_names(runs), evidence.split(runs)) else panic("there's one file")
  history.fitting[0]
}

test "a wildcard has the size of the last file by name that was open" {
  expect size_in(night([("a.2", :read, 20), ("a.1", :read, 900)])) == 20
  expect size_in(night([("a.1", :write, 900), ("a.2", :read, 20)])) == 20
  expect size_in(night([("a.4", :write, 40), ("a.1", :write, 900), ("a.2", :read, 70)])) == 40
}

test "or else of the last that was there, even if another was mapped" {
  var run = night([])
  run.end.mapped = [each("a.1", "a.9")]
  expect size_in(run) == 300
}

test "no other file stands in for one that has no size" {
  expect size_in(night([("a.1", :read, 100), ("a.2", :read, 0)])) is none

  var failed = night([("a.1", :read, 100), ("a.2", :write, 200)])
  failed.end.exit = :exited(1)
  expect size_in(failed) is none

  var removed = night([("a.1", :write, 100), ("a.2", :write, 200)])
  removed.end.final_sizes.retain(file => file.name == "a.1")
  expect size_in(removed) is none
}

test "a cursor has the final sizes of just the files that it had open" {
  run = join(night([("a.2", :write, 200), ("a.1", :write, 900), ("b", :write, 5)]), a_files)
  expect run.end_sizes(writer("a.*")) == [200, 200]
  expect run.end_sizes(second(writer("a.*"))) == [900, 900]
  expect run.end_sizes(writer("b")) == [5, 5]
}

test "a cursor that a run doesn't have still has a final size, unless it's a wildcard's" {
  run = join(night([("a.*", :write, 200), ("b", :write, 5)]), a_files)
  expect run.end_sizes(second(writer("b"))) == [5]
  expect run.end_sizes(second(writer("a.*"))).is_empty()
}

type PartCount = Int where 2 <= it <= 100

// Returns the records in each of some parts of very different sizes, and in an empty last one.
fn draw_parts(count: PartCount, seed: Int) -> List<Int> {
  var rng = random.new(seed)
  List.filled_by(count, _ => 60 + rng.below(6000 / count)) + [0]
}

test "any number of parts that are used in turn are one scan, and are tied like one" (
  count: PartCount,
  seed: Int,
) {
  access = each(trace.Access.read, :write)
  [sentence] = story_of(
    machine => jobs.parts(edit machine, draw_parts(count, seed), :in_turn, access),
    seed,
    joined: ["part.*"],
  ) else panic("there's one sentence")
  expect if access is :read {
    sentence.contains(
      "`orders` (120-byte records) and `part.*` (80-byte records) are scanned side by"
    )
  } else {
    sentence == "`part.*` (80-byte records) is written as the job reads `orders`."
  }
}

test "going through the same parts again is a repeated scan" (seed: Int) {
  (way, sentence) = each(
    (jobs.PartsWay.twice, "is gone through more than once, and moves while `orders`"),
    (jobs.PartsWay.for_each_order, "is gone through again for every record of `orders`"),
  )
  story =
    story_of(machine => jobs.parts(edit machine, [300, 100, 200, 0], way), seed, joined: ["part.*"])
  expect story.size == 1 and story[0].contains("`part.*` (80-byte records) {sentence}")
}

test "one new file for each order is written as the job reads the orders" (seed: Int) {
  expect story_of(
    machine => {
      orders = machine.open("orders", 100 * 80)
      for order in 0..100 {
        machine.read(orders, 80)
        invoice = machine.create("part.{order}")
        for _ in 0..100 { machine.write(invoice, 70) }
        machine.close(invoice)
      }
    },
    seed,
    joined: ["part.*"],
  ) == ["`part.*` (70-byte records) is written as the job reads `orders`."]
}

test "a quick first look at each part doesn't hide their scan" {
  expect story_of(
    machine => {
      for at in 0..20 {
        file = machine.open("part.{at}", 400 * 80)
        machine.seek(file, 400 * 80)
        machine.work(20)
        machine.seek(file, 0)
        machine.read_to_end(file, 80)
        machine.close(file)
      }
    },
    joined: ["part.*"],
  ) == ["`part.*` (80-byte records) is scanned from front to back."]
}

const uneven =
  "**Stride of 300 bytes:** a possible buffer size, since the file doesn't end on a whole stride."

test "a stride is flagged if an earlier file that it came from ends out of step" {
  (access, tail) = (each(trace.Access.all), each(0, 70))
  text = account_of(
    machine => {
      for (name, size) in [("a.1", 300 * 500 + tail), ("a.2", 300 * 400)] {
        file = machine.open(name, if access is :read { size } else { 0 }, access)
        for _ in 0..size / 300 { machine.write(file, 300) }
        machine.close(file)
        machine.resize(file, size)
      }
    },
    joined: ["a.*"],
  )

  expect text.contains(if tail == 0 { "**Stride of 300 bytes:** probably" } else { uneven })
  expect text.contains("in a file of up to {(300 * 500 + tail).with_commas()} bytes.")
}

test "or one in which its cursor never moved" {
  access = each(trace.Access.all)
  text = account_of(
    machine => {
      earlier = machine.open("a.1", 999_999, access)
      machine.work(100)
      machine.close(earlier)
      machine.read_to_end(machine.open("a.2", 300 * 400, access), 300)
    },
    joined: ["a.*"],
  )

  expect text.contains(uneven) and text.contains("of up to 999,999 bytes.")
}

test "last night's file is measured by its own samples as tonight's is written" {
  text = account_of(
    machine => {
      input = machine.open("a.{machine.run_number}", 80 * 500)
      out = machine.create("a.{machine.run_number + 1}")
      for _ in 0..500 {
        machine.read(input, 80)
        machine.write(out, 70)
      }
    },
    joined: ["a.*"],
  )

  expect text.contains(
    "- `a.*` (writing) (70-byte records) is written as the job reads `a.*` (reading).\n"
  )
  expect text.contains("up to 40,000 bytes.") and text.contains("up to 35,000 bytes.")
  expect not text.contains("buffer")
}

// Returns both answers for six runs, in which each file's name ends as `ending` says for that run.
fn answers(job: fn(edit Machine), wildcards: [Wildcard], ending: fn(Int) -> Text) -> Text {
  runs = List.filled_by(6, at => {
    var lines = simulated.trace_of(at + 1, 1, job)
    for edit line in lines {
      if edit line is :cursor(cursor) { cursor.file += ending(at) }
      if edit line is :end(end) {
        for edit file in end.final_sizes { file.name += ending(at) }
      }
    }

    join(simulated.load(at + 1, lines), wildcards)
  })

  account.write(inference.infer(runs)) + size_report.write(runs)
}

fn check_dates_change_nothing(job: fn(edit Machine)) {
  wildcards =
    wildcards_of(["a.*", "b.*", "c.*", "in.*", "out.*", "orders.*", "customers.*", "prices.*"])
  expect answers(job, wildcards, day => ".{day}") == answers(job, [], _ => ".*")
}

test "with one matching file in each run, a typical job is as if that had the wildcard's name" {
  job = each(jobs.Typical.all)
  check_dates_change_nothing(machine => job.run(edit machine))
}

test "and so is any job" (steps: List<DrawnStep>, times: u8) {
  check_dates_change_nothing(machine => {
    drawn_jobs.repeat_steps(edit machine, steps[min(machine.run_number % 2, steps.size)..], times)
  })
}

test "however many files match, each sample keeps just its own offsets" (
  steps: List<DrawnStep>,
  names: [Bool; 4],
  writes: [Bool; 4],
) {
  lines = simulated.trace_of(1, 1, machine => {
    machine.interval = 1
    for at in 0..4 {
      file = machine.open("a.{names[at]}{at / 2}", 1000, if writes[at] { :write } else { :read })
      machine.close(file)
    }

    for step in steps { drawn_jobs.take_step(edit machine, step) }
  })

  cursors = lines.filter_map(line => if line is :cursor(cursor) { copy cursor } else { none })
  run = join(simulated.load(1, lines), a_files)
  for at, line in lines {
    :sample(sample) = line else continue
    kept = run.tracks.filter_map(
      (cursor, track) => (Int(cursor.access), try track.trail_at(at + 1).offset_at(at + 1))
    )
    expect kept.sorted()
      == sample.positions.map(((index, offset, _)) => (Int(cursors[index].access), offset)).sorted()
  }

  // Each move is between two samples that show it.
  for cursor, track in run.tracks {
    expect cursor.file == "a.*"
    for trail in track.trails {
      for at, point in trail.points {
        expect lines[point.line - 1] is :sample(_) and trail.offset_at(point.line) == point.offset
        expect at == 0
          or (trail.points[at - 1].line < point.line and trail.move(at - 1).distance() != 0)
      }
    }
  }
}
