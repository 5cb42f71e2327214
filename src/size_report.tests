import ./runs { Run }
import ./simulated
import ./trace { DataFile, Offset }

// A file's size in each run. A size of -1 leaves it out of the trace's list.
type File =
  | listed(Text, List<Int>)   // It's in the data folder when the run begins.
  | read(Text, List<Int>)     // It's seen open for reading.
  | written(Text, List<Int>)  // It's seen open for writing, with 7 bytes, and has a final size.

fn runs_with(count: Size, files: [File]) -> List<Run> {
  var runs = simulated.runs(count, machine => {
    for file in files {
      if file is :read(name, sizes) { _ = machine.open(name, sizes[machine.run_number - 1]) }
      if file is :written(name, _) { _ = machine.open(name, 7, :write) }
    }

    machine.work(1)
  })

  for at, edit run in runs {
    run.start.data_files = files.filter_map(file => {
      :listed(name, sizes) = file else return none
      DataFile { name, size: try Offset.of(sizes[at]) }
    })

    run.end.final_sizes = files.filter_map(file => {
      :written(name, sizes) = file else return none
      DataFile { name, size: try Offset.of(sizes[at]) }
    })
  }

  runs
}

// Returns the report, without the line that it always ends with.
fn report(runs: [Run]) -> Text {
  last = "\nA length may be a few records. More runs on different data make that less likely.\n"
  text = write(evidence.split(runs))
  expect text.ends_with(last)
  text.trim_suffix(last)
}

test "a job with no files gets just the last line" {
  runs = runs_with(each(1, 6), [])
  expect write(evidence.split(runs)) == "{caveat}\n"
}

test "a length is confirmed only by a new size that's in step" {
  expect report(runs_with(6, [
    :listed("again", [80, 160, 400, 560, 160, 560]),
    :listed("even", [160, 320, 800, 1120, 480, 240]),
    :listed("lucky", [160, 320, 800, 1120, 480, 1120]),
    :listed("once", [80, 160, 400, 560, 240, 241]),
    :listed("three", [80, 160, 400, 160, 240, 320]),
  ])) == """
    `again`: too few sizes
    `even`: no length confirmed
    `lucky`: 160-byte records
      fitting: 160 (1), 320 (2), 800 (5), 1120 (7)
      withheld: 480 (3), 1120 (7)
    `once`: no length confirmed
    `three`: too few sizes
    """
}

test "a file outside the data folder is listed only with a length" {
  expect report(runs_with(9, [
    :listed("p", [30, 60, 120, 210, -1, -1, 60, 150, -1]),
    :listed("q`", [50, 100, 200, 350, -1, -1, 100, -1, 400]),
    :read("/lib/rates", [36, 12, 24, 108, 60, 72, 48, 48, 84]),
    :read("/lib/still", List.filled(9, 100)),
    :written("/var/log", [101, 250, 377, 512, 700, 801, 900, 955, 999]),
  ])) == """
    `/lib/rates`: 12-byte records
      fitting: 36 (3), 12 (1), 24 (2), 108 (9), 60 (5), 72 (6)
      withheld: 48 (4), 48 (4), 84 (7)
    `p`: 30-byte records
      fitting: 30 (1), 60 (2), 120 (4), 210 (7), -, -
      withheld: 60 (2), 150 (5), -
    `q\\x60`: 50-byte records
      fitting: 50 (1), 100 (2), 200 (4), 350 (7), -, -
      withheld: 100 (2), -, 400 (8)
    """
}

test "a possible block size has no counts, even outside the data folder" {
  expect report(runs_with(5, [:read("/db", [8292, 12_388, 20_580, 32_868, 16_484])])) == """
    `/db`: steps of 4,096 bytes, a possible block size
      fitting: 8292, 12388, 20580, 32868
      withheld: 16484
    """
}

test "a header alone is no records" {
  expect report(runs_with(5, [:written("a", [1, 41, 81, 161, 121])])) == """
    `a`: 40-byte records, and 1 byte more
      fitting: 1 (0), 41 (1), 81 (2), 161 (4)
      withheld: 121 (3)
    """
}
