import ./simulated { Machine }

// Returns each finding in short, as in "a scan".
fn found(job: fn(edit Machine), seed: Int = 1) -> List<Text> {
  runs = simulated.runs(3, job, seed)
  infer(runs).findings.map(finding => match finding.pattern {
    :moves(cursor, motion) => "{cursor.file} {motion}"
  })
}

fn look_up(edit machine: Machine, file: Size, records: Int = 1) {
  machine.seek(file, 100 * machine.rng.below(1000))
  for _ in 0..records { machine.read(file, 100) }
}

test "a scan" (seed: Int) {
  expect found(machine => machine.read_to_end(machine.open("a", 80_000), 80), seed) == ["a scan"]
}

test "a scan that sometimes reads ahead and seeks back is still a scan" {
  expect found(machine => {
    file = machine.open("a", 400_000)
    for line in 0..4000 {
      machine.read(file, 4096)
      machine.seek(file, line * 100)
      machine.work(20)
    }
  }) == ["a scan"]
}

test "a backward scan" (seed: Int) {
  expect found(machine => {
    file = machine.open("a", 80_000)
    machine.work(50)
    for record in reverse 0..1000 {
      machine.seek(file, record * 80)
      machine.read(file, 80)
    }
  }, seed) == ["a backward_scan"]
}

test "two passes or many are a rescan" {
  passes = each(2, 50)
  expect found(machine => {
    file = machine.open("a", 16_000)
    for _ in 0..passes {
      machine.seek(file, 0)
      machine.read_to_end(file, 80)
    }
  }) == ["a rescan"]
}

test "lookups are jumps, whether they're fast, slow, or each read a range" (seed: Int) {
  (records, work) = each((1, 0), (1, 30), (100, 0))
  expect found(machine => {
    file = machine.open("a", 110_000)
    for _ in 0..(if records == 1 { 600 } else { 200 }) {
      look_up(edit machine, file, records)
      machine.work(work)
    }
  }, seed) == ["a jumps"]
}

test "a writer that keeps updating its header isn't rescanning" {
  expect not found(machine => {
    file = machine.create("a")
    for record in 0..2000 {
      machine.seek(file, 16 + record * 80)
      machine.write(file, 80)
      machine.work(30)
      machine.seek(file, 0)
      machine.write(file, 16)
    }
  }).has("a rescan")
}

test "a few moves show nothing" {
  expect found(machine => machine.read_to_end(machine.open("a", 2400), 80)).is_empty()
}

test "a motion isn't reported if the withheld run differs, and nor is the withheld run's own" {
  runs = simulated.runs(3, machine => {
    file = machine.open("a", 110_000)
    if machine.run_number < 3 { return machine.read_to_end(file, 100) }
    for _ in 0..1000 { look_up(edit machine, file) }
  })

  inference = infer(runs)
  expect inference.findings.is_empty() and inference.rejected_count == 1
}
