import system
import ./jobs
import ./simulated { Machine }
import ./simulated_accounts { account_of }

fn scan(edit machine: Machine, step: Int) {
  machine.read_to_end(machine.open("a", 400 * step), step)
}

test "a record size and a possible buffer size are worded differently" {
  expect account_of(machine => scan(edit machine, 80))
    .contains("**Stride of 80 bytes:** probably the size of a record")

  buffered = account_of(machine => scan(edit machine, 4096))
  expect buffered.contains("**Stride of 4,096 bytes:** a possible buffer size")
  expect not buffered.contains("size of a record")
}

test "no sign of a buffer lets a stride pass for a record size, in the summary or below it" {
  sign = each(stride.BufferSign.all)
  (step, tail) = match sign {
    :block_multiple => (each(512, 4096), 0)
    :large => (each(500, 8191), 0)
    :power_of_two => (each(2, 256), 0)
    :uneven_end => (300, 80)
  }

  account = account_of(machine => machine.read_to_end(machine.open("a", 400 * step + tail), step))
  expect account.contains(
    "**Stride of {step.with_commas()} bytes:** a possible buffer size, since {sign.reason}.\n"
  )
  expect account.contains("- `a` is scanned from front to back.\n")
  expect not account.contains("size of a record") and not account.contains("-byte records")
}

test "one run confirms nothing" {
  account = account_of(machine => scan(edit machine, 80), run_count: 1)
  expect account.contains("nothing can be confirmed") and not account.contains("**")
}

test "a file that's still, or never seen, isn't called unused" {
  var runs = simulated.runs(2, machine => {
    _ = machine.open("still", 800)
    machine.work(1000)
  })

  runs[1].start.data_files = ["still", "unseen"].map(name => trace.DataFile { name, size: 800 })

  account = write(inference.infer(runs))
  expect account.contains("`still`   open for reading, and never seen to move\n")
  expect account.contains("`unseen`  not open in any sample\n")
  expect account.contains("None of this shows that a file is unused.")
  expect account.count("unused") == 1
}

test "samples that were hidden are owned up to" {
  var runs = simulated.runs(2, machine => machine.work(1000))
  runs[1].end.hidden_samples = 7
  expect write(inference.infer(runs)).contains("In 7 samples of run-2.jsonl, the system hid")
}

test "a motion comes with its counts, and an excerpt from the withheld run" {
  account = account_of(machine => scan(edit machine, 80))
  expect account.contains("**Steady scan:**") and account.contains("Moves forward, to new ground: ")
  expect account.contains("    trace        line    ms    `a`\n    run-3.jsonl  ")
}

test "a withheld run that couldn't try a finding is owned up to" {
  idle_run = each(0, 6)
  account = account_of(machine => {
    if machine.run_number != idle_run { jobs.lookups(edit machine) }
  }, run_count: 6)

  scores = account.lines().filter(line => line.contains(" in the fitting, and "))
  ending = if idle_run == 0 { " withheld." } else { " withheld. 1 withheld run had no trials." }
  expect scores.size == 5 and scores.all(line => line.ends_with(ending))
}

test "many work files outside the data folder share a row, and data files never do" {
  account = account_of(machine => {
    for number in 0..10 {
      _ = machine.create("/tmp/work-{machine.run_number}-{number}")
      _ = machine.open("part-{number}", 10)
    }

    machine.work(100)
  })

  expect account.contains("`/tmp/`   30 files open here, and never seen to move\n")
  expect account.count("`part-") == 10
}

test "the reader and the writer of one file are told apart" {
  account = account_of(machine => {
    (input, out) = (machine.open("a", 4096 * 500), machine.open("a", 4096 * 500, :write))
    for _ in 0..500 {
      machine.read(input, 4096)
      machine.write(out, 4096)
    }
  })

  expect account.contains("- `a` (writing) is written as the job reads `a` (reading).\n")
  expect account.contains("`a` (writing) moves all the while that `a` (reading) advances.")
  expect account.contains("  `a` (reading)  `a` (writing)\n")
  expect account.contains("    `a` (reading)  |")
    and account.contains("### `a`, open for writing\n")
}

test "so are two names in Latin-1, and a name can't break out of its quotes" {
  account = account_of(machine => {
    for name in [[u8(0xe4)], [u8(0xf6)]] { _ = machine.open(system.decode_file_name(name), 10) }
    _ = machine.open("a` **b**", 10)
    machine.work(100)
  })

  expect account.contains("`\\xe4`") and account.contains("`\\xf6`")
  expect account.contains("`a\\x60 **b**`")
}

const name_parts: List<Text> = [
  "a",
  "`",
  "\\",
  "\n",
  "\t",
  "\\x0a",
  "\u{10fee4}",
  "\u{10fef6}",
  "\u{e4}",
  "\u{fffd}",
  "\u{200e}",
]

type NamePart = Int where 0 <= it < 11

data OddFile { name: [NamePart; 2], access: trace.Access }

test "no two cursors have the same label, and each name stays in its quotes" (
  odd_files: [OddFile; 6],
) {
  account = account_of(machine => {
    files = odd_files.map(each => {
      machine.open(each.name.map(part => copy name_parts[part]).join(""), 8000, each.access)
    })

    for _ in 0..50 {
      for file in files { machine.read(file, 80) }
    }
  }, run_count: 1)

  labels =
    account.lines().filter(line => line.ends_with("|")).map(row => copy row.cut('|').0.trim())
  expect Set.of(labels).size == odd_files.size
  expect labels.all(each => each.count("`") == 2)
}

test "a mapped file is listed as that" {
  var runs = simulated.runs(2, machine => machine.work(1000))
  runs[0].start.data_files = [trace.DataFile { name: "rates", size: 800 }]
  runs[1].end.mapped = ["rates"]
  account = write(inference.infer(runs))
  expect account.contains("`rates`  mapped into memory") and not account.contains("not open")
}

test "the chart shows one file after another, even from a single run" {
  account = account_of(machine => {
    for name in ["a", "b"] { machine.read_to_end(machine.open(name, 800_000), 80) }
  }, run_count: 1)

  climb = "▁▁▁▁▂▂▂▂▃▃▃▃▄▄▄▄▅▅▅▅▆▆▆▆▇▇▇▇████"
  expect account.contains(
    "    `a`  |{climb}{"█".repeat(32)}|\n    `b`  |{" ".repeat(32)}{climb}|\n"
  )
}

test "a scan that stops early says how far it got" {
  account = account_of(machine => {
    file = machine.open("a", 1_000_000)
    machine.work(100)
    for _ in 0..500 { machine.read(file, 80) }
    machine.work(100)
  })

  expect account.contains("offsets from 0 to 40,000 were seen, in a file of up to 1,000,000 bytes")
}

// How many records a file has in this run, of five on different data.
fn tonight(machine: Machine) -> Int { 400 + [0, 1, 3, 7, 4][machine.run_number - 1] }

test "a length from the sizes may equal a flagged stride, which stays flagged" {
  account = account_of(machine => {
    out = machine.create("out")
    for _ in 0..tonight(machine) { machine.write(out, 300) }
    machine.write(out, 70)
  }, run_count: 5)

  expect account.contains("- `out` (300-byte records, by its sizes) is written from front to back.")
  expect account.contains("**Stride of 300 bytes:** a possible buffer size")
  expect account.ends_with("\n\nIts sizes suggest 300-byte records: see `shape sizes`.\n")
}

test "a stride's own record size isn't replaced by a length from the sizes" {
  account = account_of(machine => {
    machine.read_to_end(machine.open("a", 160 * tonight(machine)), 80)
  }, run_count: 5)

  expect account.contains("- `a` (80-byte records) is") and not account.contains("ts sizes")
}

test "a possible block size gives the account no record size" {
  block = each(16, 256, 500, 4096)
  account = account_of(machine => {
    file = machine.open("a", block * tonight(machine))
    while not machine.is_at_end(file) { machine.read(file, 1 + machine.rng.below(block)) }
  }, run_count: 5)

  expect account.ends_with("No common stride was confirmed. Its records may vary in size.\n")
  expect not account.contains("-byte records")
}

test "a nested loop isn't for every record because of its outer file's sizes" {
  account = account_of(machine => {
    orders = machine.open("orders", 80 * (tonight(machine) - 360) + 20)
    prices = machine.open("prices", 200 * 40)
    while not machine.is_at_end(orders) {
      machine.read(orders, 80)
      machine.seek(prices, 0)
      machine.read_to_end(prices, 40)
    }
  }, run_count: 5)

  expect account.contains("the job reads on in `orders` (80-byte records, by its sizes), which may")
  expect not account.contains("every record")
}

test "each cursor on a file goes by its own stride, and an unexplained one gains nothing" {
  account = account_of(machine => {
    size = 80 * tonight(machine)
    (direct, buffered) = (machine.open("a", size), machine.open("a", size))
    _ = machine.open("still", size)
    machine.read_to_end(direct, 80)
    machine.read_to_end(buffered, 64)
  }, run_count: 5)

  expect account.contains(
    "- `a` (80-byte records) is read first, and then `a` (opening 2) (80-byte records, by its sizes)."
  )
  expect account.count("Its sizes suggest") == 1
  expect account.contains("`still`  open for reading, and never seen to move\n")
}
