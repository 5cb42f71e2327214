import ./simulated { Machine, reader, writer }

fn stride_of(job: fn(edit Machine), cursor: Cursor = reader("a"), seed: Int = 1) -> Stride? {
  runs = simulated.runs(3, job, seed)
  find(cursor, evidence.split(runs))
}

fn scan(edit machine: Machine, size: Int, step: Int, header: Int = 0) {
  file = machine.open("a", size)
  machine.read(file, header)
  machine.read_to_end(file, step)
}

type RecordSize = Int where 2 <= it <= 5000

test "a scan shows its record size and its header" (size: RecordSize, header: u8, seed: Int) {
  job_size = Int(header) + 400 * size
  stride = stride_of(machine => scan(edit machine, job_size, size, header), seed: seed)
  expect stride?.bytes == size and stride?.remainder == Int(header) % size
}

test "lookups show the record size too" {
  stride = stride_of(machine => {
    file = machine.open("a", 120 * 1000)
    for _ in 0..500 {
      machine.seek(file, 120 * machine.rng.below(1000))
      machine.read(file, 120)
    }
  }) else panic("there's a stride")

  expect stride.bytes == 120 and stride.buffer_sign is none
}

test "a written file has a stride" {
  stride = stride_of(machine => {
    file = machine.create("a")
    for _ in 0..500 { machine.write(file, 133) }
  }, writer("a"))

  expect stride?.bytes == 133 and stride?.buffer_sign is none
}

test "sizes that may be a buffer's are flagged" {
  (step, sign) = each(
    (4096, BufferSign.block_multiple),
    (8191, BufferSign.large),
    (27_920, BufferSign.large),
    (256, BufferSign.power_of_two),
    (300, BufferSign.uneven_end),
  )
  stride = stride_of(machine => scan(edit machine, 400 * step + 80, step))
  expect stride?.bytes == step and stride?.buffer_sign == sign
}

test "an uneven end in any one run flags the stride, even if that run is withheld" {
  uneven_run = each(1, 2, 3)
  stride = stride_of(machine => {
    scan(edit machine, 400 * 300 + if machine.run_number == uneven_run { 80 } else { 0 }, 300)
    machine.work(100)
  })

  expect stride?.bytes == 300 and stride?.buffer_sign == BufferSign.uneven_end
}

type Header = Int where 0 <= it < 300

// What a run's trace says of the size that it left the file with.
type FinalSize =
  | unrecorded
  | in_step(strides: u16)
  | without_header(strides: u16)
  | arbitrary(size: u32)

test "a writer's stride is flagged just if a final size is out of step, and a reader's never is" (
  access: trace.Access,
  header: Header,
  final_sizes: [FinalSize; 3],
) {
  var runs = simulated.runs(3, machine => {
    file = machine.open("a", header + 200 * 300, access)
    machine.read(file, header)
    machine.read_to_end(file, 300)
  })

  cursor = Cursor { file: "a", access }
  for edit run in runs {
    run.end.final_sizes = [trace.DataFile { name: "other", size: 7 }]
  }

  before = find(cursor, evidence.split(runs)) else panic("there's a stride")
  expect before.bytes == 300 and before.buffer_sign is none

  var is_uneven = false
  for at, final in final_sizes {
    size: Int = match final {
      :unrecorded => continue
      :in_step(strides) => header + 300 * strides
      :without_header(strides) => 300 * strides
      :arbitrary(bytes) => bytes
    }

    runs[at].end.final_sizes.push(trace.DataFile { name: "a", size })
    if size % 300 != 0 and size % 300 != header { is_uneven = true }
  }

  after = find(cursor, evidence.split(runs)) else panic("there's still a stride")
  expect (after.buffer_sign is not none) == (is_uneven and access != :read)
  expect after.evidence == before.evidence and after.cited == before.cited
}

test "one stray offset doesn't hide the stride, and isn't cited" {
  stride = stride_of(machine => {
    file = machine.open("a", 80_000)
    machine.seek(file, 7)
    machine.work(100)
    machine.seek(file, 80)
    machine.read_to_end(file, 80)
  }) else panic("there's a stride")

  expect stride.bytes == 80 and stride.evidence.withheld.failed == 1
  expect stride.cited.size == 6 and stride.cited.all(citation => citation.move.from.offset != 7)
}

test "records of many sizes have no stride" (seed: Int) {
  expect stride_of(machine => {
    file = machine.open("a", 20_000)
    while not machine.is_at_end(file) { machine.read(file, 20 + machine.rng.below(40)) }
  }, seed: seed) is none
}

test "a stride that fails on the withheld run isn't reported" {
  expect stride_of(
    machine => scan(edit machine, 80_000, if machine.run_number == 3 { 81 } else { 80 })
  ) is none
}

test "the withheld run has no say in which stride is proposed" {
  stride =
    stride_of(machine => scan(edit machine, 80_000, if machine.run_number == 3 { 160 } else { 80 }))
  expect stride?.bytes == 80
  expect stride_of(
    machine => scan(edit machine, 80_000, if machine.run_number == 3 { 40 } else { 80 })
  ) is none
}

test "a header isn't reported if the withheld run has another, however short that run is" {
  stride = stride_of(machine => {
    (header, records) = if machine.run_number == 3 { (20, 200) } else { (50, 4000) }
    scan(edit machine, header + records * 120, 120, header)
  }) else panic("there's a stride")

  expect stride.bytes == 120 and stride.remainder is none
}

test "an offset that flips between two places shows no stride" {
  expect stride_of(machine => {
    file = machine.open("a", 1000)
    for _ in 0..1000 { machine.seek(file, 100 + 300 * machine.rng.below(2)) }
  }) is none
}
