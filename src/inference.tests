import ./jobs { look_up }
import ./pattern { Pattern }
import ./simulated { Machine }

// Returns each finding in short, as in "a scan".
fn found(job: fn(edit Machine), seed: Int = 1, run_count: Size = 3) -> List<Text> {
  runs = simulated.runs(run_count, job, seed)
  infer(runs).findings.map(finding => match finding.pattern {
    :moves(cursor, motion) => "{cursor.file} {motion}"
    :related(leader, :pace(pace), follower) =>
      "{leader.file} pace {pace.to_fixed(1)} {follower.file}"
    :related(leader, relation, follower) => "{leader.file} {relation} {follower.file}"
  })
}

test "a scan" (seed: Int) {
  expect found(machine => machine.read_to_end(machine.open("a", 80_000), 80), seed) == ["a scan"]
}

test "a scan that sometimes reads ahead and seeks back is still a scan" {
  expect found(machine => {
    file = machine.open("a", 400_000)
    for line in 0..4000 {
      machine.read(file, 4096)
      machine.seek(file, line * 100)
      machine.work(20)
    }
  }) == ["a scan"]
}

test "a backward scan" (seed: Int) {
  expect found(machine => {
    file = machine.open("a", 80_000)
    machine.work(50)
    for record in reverse 0..1000 {
      machine.seek(file, record * 80)
      machine.read(file, 80)
    }
  }, seed) == ["a backward_scan"]
}

test "two passes or many are a rescan" {
  passes = each(2, 50)
  expect found(machine => {
    file = machine.open("a", 16_000)
    for _ in 0..passes {
      machine.seek(file, 0)
      machine.read_to_end(file, 80)
    }
  }) == ["a rescan"]
}

test "lookups are jumps, whether they're fast, slow, or each read a range" (seed: Int) {
  (records, work) = each((1, 0), (1, 30), (100, 0))
  expect found(machine => {
    file = machine.open("a", 110_000)
    for _ in 0..(if records == 1 { 600 } else { 200 }) {
      look_up(edit machine, file, records)
      machine.work(work)
    }
  }, seed) == ["a jumps"]
}

test "a writer that keeps updating its header isn't rescanning" {
  expect not found(machine => {
    file = machine.create("a")
    for record in 0..2000 {
      machine.seek(file, 16 + record * 80)
      machine.write(file, 80)
      machine.work(30)
      machine.seek(file, 0)
      machine.write(file, 16)
    }
  }).has("a rescan")
}

test "a few moves show nothing" {
  expect found(machine => machine.read_to_end(machine.open("a", 2400), 80)).is_empty()
}

test "a motion isn't reported if the withheld run differs, and nor is the withheld run's own" {
  runs = simulated.runs(3, machine => {
    file = machine.open("a", 110_000)
    if machine.run_number < 3 { return machine.read_to_end(file, 100) }
    for _ in 0..1000 { look_up(edit machine, file) }
  })

  inference = infer(runs)
  expect inference.findings.is_empty() and inference.rejected_count == 1
}

// Returns the findings that are about two files.
fn relations(job: fn(edit Machine), seed: Int = 1) -> List<Text> {
  found(job, seed).filter(finding => finding.words().count() > 2)
}

test "the files of a merge advance together" (seed: Int) {
  ties =
    relations(machine => jobs.merge(edit machine), seed).filter(tie => not tie.contains("pace"))
  expect ties == ["a together b", "a together out", "b together out"]
}

type RecordNumber = Int where 0 <= it <= 1500

test "wherever a job looks first, the scan that follows is found, and so are its ties" (
  looks: [RecordNumber; 4],
  reopens: Bool,
  seed: Int,
) {
  count = each(1..=4)
  findings = found(machine => {
    (a, b) = (machine.open("a", 1500 * 80), machine.open("b", 1500 * 80))
    for record in looks[..count] {
      machine.seek(a, 80 * record)
      machine.work(20)
    }

    if reopens { machine.close(a) }
    machine.seek(a, 0)
    out = machine.create("out")
    while not machine.is_at_end(a) {
      for input in [a, b] { machine.read(input, 80) }
      machine.write(out, 80)
    }
  }, seed)

  expect findings.filter(finding => not finding.contains("pace"))
    == ["a scan", "b scan", "out scan", "a together b", "a together out", "b together out"]
}

test "a first pass is just a look if its rewind is in the first tenth of the moves" {
  (first_pass, moves) = (each(2..=12), each(99, 100, 109, 110))
  expect found(machine => {
    machine.interval = 1
    file = machine.open("a", 1_000_000)
    for pass in [first_pass, moves - first_pass - 1] {
      for step in 0..=pass { machine.seek(file, 1_000_000 * step / pass) }
    }
  }) == [if first_pass < moves / 10 { "a scan" } else { "a rescan" }]
}

test "an early step back that stops short of the start leaves the ground old" {
  expect not found(machine => {
    file = machine.open("a", 1500 * 80)
    for record in [0, 1500, 750] {
      machine.seek(file, 80 * record)
      machine.work(20)
    }

    machine.read_to_end(file, 80)
  }).has("a scan")
}

test "a merge is found even if one file runs out early" {
  expect relations(machine => jobs.merge(edit machine, b_records: 600)).has("b together a")
}

test "files that are read in turn don't advance together" (seed: Int) {
  expect relations(machine => jobs.concatenate(edit machine), seed)
    == ["a together out", "a pace 1.0 out", "b together out", "b pace 1.0 out", "a later b"]
}

test "an order is defeated by a withheld run that reads the later file first, in one gulp" {
  expect not found(machine => {
    b = machine.open("b", 400 * 80)
    machine.close(b)
    a = machine.open("a", 400 * 80)
    if machine.run_number == 6 { machine.seek(b, 400 * 80) }
    machine.read_to_end(a, 80)
    machine.read_to_end(b, 80)
  }, run_count: 6).has("a later b")
}

test "an order stands just if each run keeps to it, however quickly either file is read" {
  (odd_run, is_reversed) = (each(1, 5, 6), each(false, true))
  steps = [each(80, 400 * 80), each(80, 400 * 80)]
  expect found(machine => {
    is_odd = machine.run_number == odd_run
    for at, name in if is_odd and is_reversed { ["b", "a"] } else { ["a", "b"] } {
      file = machine.open(name, 400 * 80)
      machine.read_to_end(file, if is_odd { steps[at] } else { 80 })
      machine.work(50)
      machine.close(file)
    }
  }, run_count: 6).has("a later b") == not is_reversed
}

test "a lookup for every order, whether samples are sparse or dense" (seed: Int) {
  work = each(0, 7, 40)
  expect relations(machine => jobs.lookups(edit machine, work: work), seed)
    == ["orders lookup customers"]
}

test "a lookup for a few orders isn't one for every order" {
  expect relations(machine => jobs.lookups(edit machine, one_in: 4, work: 40))
    == ["orders together customers"]
}

test "a file that's rescanned for every order, to its end or to a match" {
  stops_at_match = each(false, true)
  expect relations(machine => jobs.nested_loop(edit machine, stops_at_match))
    == ["orders rewind prices"]
}

test "rescans that keep their own time aren't tied to the other file's advances" (seed: Int) {
  expect relations(machine => {
    orders = machine.open("orders", 80_000)
    prices = machine.open("prices", 8000)
    for _ in 0..20 {
      machine.seek(prices, 0)
      while not machine.is_at_end(prices) {
        machine.read(prices, 40)
        if machine.rng.below(100) == 0 { machine.read(orders, 80) }
      }
    }
  }, seed).all(tie => tie == "orders together prices")
}

test "a relationship that only the fitting runs have isn't reported" {
  ties = relations(machine => {
    if machine.run_number < 3 { jobs.merge(edit machine) } else { jobs.concatenate(edit machine) }
  })

  expect ties == ["a together out", "b together out"]
}

test "a relationship that only the withheld run has isn't reported" {
  ties = relations(machine => {
    if machine.run_number == 3 { jobs.merge(edit machine) } else { jobs.concatenate(edit machine) }
  })

  expect ties == ["a together out", "b together out"]
}

test "a relationship falls with the motion that it was proposed for" {
  expect found(machine => {
    if machine.run_number < 3 { return jobs.lookups(edit machine) }
    orders = machine.open("orders", 80_000)
    customers = machine.open("customers", 100_000)
    for _ in 0..1000 {
      machine.read(orders, 80)
      machine.read(customers, 100)
    }
  }) == ["orders scan"]
}

test "a run that has the leader advance alone defeats a tie, whether or not the other file is open" {
  (follower, tie) =
    each(("customers", "orders lookup customers"), ("prices", "orders rewind prices"))
  (odd_run, is_open) = (each(0, 1, 5, 6), each(false, true))
  findings = found(machine => {
    if machine.run_number != odd_run {
      return if follower == "prices" {
        jobs.nested_loop(edit machine)
      } else {
        jobs.lookups(edit machine)
      }
    }

    if is_open { _ = machine.open(follower, 100_000) }
    jobs.orders_alone(edit machine)
  }, run_count: 6)

  ties = findings.filter(finding => finding.words().count() > 2)
  expect ties.size == if odd_run == 0 { 1 } else { 0 }
  expect ties.all(each => each == tie)
}

test "a merge isn't reported if a withheld run scans just one of its files" {
  lone = each("a", "b")
  expect not found(machine => {
    if machine.run_number < 6 { return jobs.merge(edit machine) }
    machine.read_to_end(machine.open(lone, 1500 * 80), 80)
  }, run_count: 6).any(finding => finding.starts_with("{lone} together"))
}

test "a withheld run that makes a single pass defeats a rescan" {
  expect found(machine => {
    file = machine.open("a", 16_000)
    for _ in 0..(if machine.run_number == 6 { 1 } else { 5 }) {
      machine.seek(file, 0)
      machine.read_to_end(file, 80)
    }
  }, run_count: 6).is_empty()
}

test "so does one that rewinds after its single pass, and reads no more" {
  expect found(machine => {
    file = machine.open("a", 16_000)
    for _ in 0..(if machine.run_number == 3 { 1 } else { 2 }) {
      machine.read_to_end(file, 80)
      machine.seek(file, 0)
    }

    machine.work(100)
  }).is_empty()
}

type HeaderRecords = Int where 0 <= it <= 20

test "a rescan takes two passes in the withheld run, whatever it reads at the start afterward" (
  header: HeaderRecords,
  reopens: Bool,
  seed: Int,
) {
  passes = each(1, 2, 3)
  expect found(machine => {
    file = machine.open("a", 400 * 80)
    for _ in 0..(if machine.run_number == 3 { passes } else { 2 }) {
      machine.read_to_end(file, 80)
      if reopens { machine.close(file) }
      machine.seek(file, 0)
      machine.work(20)
    }

    for _ in 0..header { machine.read(file, 80) }
    machine.work(20)
  }, seed).has("a rescan") == (passes > 1)
}

test "a withheld nested loop confirms neither a lookup nor jumps" (seed: Int) {
  (passes, samples_per_pass) = each((20, 15), (40, 8), (100, 10))
  expect found(machine => jobs.short_nested_loop(edit machine, passes, samples_per_pass), seed)
    == ["customers rescan", "orders scan", "orders rewind customers"]

  run_count = each(3, 6)
  expect found(machine => {
    if machine.run_number < run_count { return jobs.lookups(edit machine) }
    jobs.short_nested_loop(edit machine, passes, samples_per_pass)
  }, seed, run_count) == ["orders scan"]
}

test "nor does one that's too short to defeat the jumps confirm a lookup" {
  expect not found(machine => {
    if machine.run_number < 6 { return jobs.lookups(edit machine) }
    jobs.short_nested_loop(edit machine, passes: 10, samples_per_pass: 6)
  }, run_count: 6).has("orders lookup customers")
}

test "reading on beside the orders isn't a lookup, though that file jumps afterward" (seed: Int) {
  (first_such_run, is_backward) = (each(1, 3), each(false, true))
  findings = found(machine => {
    if machine.run_number < first_such_run { return jobs.lookups(edit machine) }
    orders = machine.open("orders", 300 * 80)
    customers = machine.open("customers", 100_000)
    for order in 0..300 {
      machine.read(orders, 80)
      machine.seek(customers, 100 * if is_backward { 300 - order } else { order })
    }

    for _ in 0..8000 { look_up(edit machine, customers) }
  }, seed)

  expect findings.has("customers jumps") and not findings.has("orders lookup customers")
}

test "lookups still count if each reads a range, or most are close together" (seed: Int) {
  reads_ranges = each(false, true)
  expect relations(machine => {
    orders = machine.open("orders", 400 * 80)
    customers = machine.open("customers", 110_000)
    while not machine.is_at_end(orders) {
      machine.read(orders, 80)
      if reads_ranges {
        look_up(edit machine, customers, records: 100)
      } else {
        machine.seek(
          customers,
          100 * machine.rng.below(if machine.rng.below(2) == 0 { 50 } else { 1000 }),
        )
        machine.work(20)
      }
    }
  }, seed) == ["orders lookup customers"]
}

test "work files with a new name in each run don't hide the order of the data files" {
  runs = simulated.runs(each(2, 3), machine => {
    machine.read_to_end(machine.open("in", 80_000), 80)
    machine.read_to_end(machine.open("/tmp/work-{machine.run_number}", 80_000), 80)
    out = machine.create("out")
    for _ in 0..1000 { machine.write(out, 80) }
  })

  order = Pattern.related(simulated.reader("in"), :later, simulated.writer("out"))
  expect infer(runs).findings.any(finding => finding.pattern == order)
}
