import ./simulated
import ./trace { DataFile, Offset }

// A file's size in each run. A size of -1 leaves it out of the trace's list.
type SizedFile =
  | listed(Text, List<Int>)   // It's in the data folder when the run begins.
  | read(Text, List<Int>)     // It's seen open for reading.
  | written(Text, List<Int>)  // It's seen open for writing, with 7 bytes, and has a final size.

fn runs_with(count: Size, files: [SizedFile]) -> List<Run> {
  var runs = simulated.runs(count, machine => {
    for file in files {
      if file is :read(name, sizes) { _ = machine.open(name, sizes[machine.run_number - 1]) }
      if file is :written(name, _) { _ = machine.open(name, 7, :write) }
    }

    machine.work(1)
  })

  for at, edit run in runs {
    run.start.data_files = files.filter_map(file => {
      :listed(name, sizes) = file else return none
      DataFile { name, size: try Offset.of(sizes[at]) }
    })

    run.end.final_sizes = files.filter_map(file => {
      :written(name, sizes) = file else return none
      DataFile { name, size: try Offset.of(sizes[at]) }
    })
  }

  runs
}

// Returns the report, without the line that it always ends with.
fn report(runs: [Run]) -> Text {
  last = "\nA length may be a few records. More runs on different data make that less likely.\n"
  text = write(runs)
  expect text.ends_with(last)
  text.trim_suffix(last)
}

test "a job with no files gets just the last line" {
  runs = runs_with(each(1, 6), [])
  expect write(runs) == "{caveat}\n"
}

test "a length is confirmed only by a new size that's in step" {
  expect report(runs_with(6, [
    :listed("again", [80, 160, 400, 560, 160, 560]),
    :listed("even", [160, 320, 800, 1120, 480, 240]),
    :listed("lucky", [160, 320, 800, 1120, 480, 1120]),
    :listed("once", [80, 160, 400, 560, 240, 241]),
    :listed("three", [80, 160, 400, 160, 240, 320]),
  ])) == """
    `again`: too few sizes
    `even`: no length confirmed
    `lucky`: 160-byte records
      fitting: 160 (1), 320 (2), 800 (5), 1120 (7)
      withheld: 480 (3), 1120 (7)
    `once`: no length confirmed
    `three`: too few sizes
    """
}

test "a file outside the data folder is listed only with a length" {
  expect report(runs_with(9, [
    :listed("p", [30, 60, 120, 210, -1, -1, 60, 150, -1]),
    :listed("q`", [50, 100, 200, 350, -1, -1, 100, -1, 400]),
    :read("/lib/rates", [36, 12, 24, 108, 60, 72, 48, 48, 84]),
    :read("/lib/still", List.filled(9, 100)),
    :written("/var/log", [101, 250, 377, 512, 700, 801, 900, 955, 999]),
  ])) == """
    `/lib/rates`: 12-byte records
      fitting: 36 (3), 12 (1), 24 (2), 108 (9), 60 (5), 72 (6)
      withheld: 48 (4), 48 (4), 84 (7)
    `p`: 30-byte records
      fitting: 30 (1), 60 (2), 120 (4), 210 (7), -, -
      withheld: 60 (2), 150 (5), -
    `q\\x60`: 50-byte records
      fitting: 50 (1), 100 (2), 200 (4), 350 (7), -, -
      withheld: 100 (2), -, 400 (8)
    """
}

test "a possible block size has no counts, even outside the data folder" {
  expect report(runs_with(5, [:read("/db", [8292, 12_388, 20_580, 32_868, 16_484])])) == """
    `/db`: steps of 4,096 bytes, a possible block size
      fitting: 8292, 12388, 20580, 32868
      withheld: 16484
    """
}

test "a header alone is no records" {
  expect report(runs_with(5, [:written("a", [1, 41, 81, 161, 121])])) == """
    `a`: 40-byte records, and 1 byte more
      fitting: 1 (0), 41 (1), 81 (2), 161 (4)
      withheld: 121 (3)
    """
}

test "an output has as many records as its input, and a trailer" {
  var runs = runs_with(6, [
    :read("notes", [1001, 1502, 977, 1260, 1333, 1400]),
    :read("orders", [560, 630, 770, 980, 1400, 840]),
    :listed("codes", List.filled(6, 300)),
    :listed("rates", [41, 81, 161, 201, 121, 401]),
    :listed("report", List.filled(6, 999)),
    :written("report", [820, 900, 1060, 1300, 1780, 1140]),
  ])

  expect report(runs) == """
    `codes`: too few sizes
    `notes`: no length confirmed
    `orders`: 70-byte records
      fitting: 560 (8), 630 (9), 770 (11), 980 (14)
      withheld: 1400 (20), 840 (12)
    `rates`: 40-byte records, and 1 byte more
      fitting: 41 (1), 81 (2), 161 (4), 201 (5)
      withheld: 121 (3), 401 (10)
    `report`: 80-byte records, and 20 bytes more
      fitting: 820 (10), 900 (11), 1060 (13), 1300 (16)
      withheld: 1780 (22), 1140 (14)
      as many records as `orders`, plus 2
    """
}

test "each limit on a length, and only records are matched" {
  expect report(runs_with(5, [
    :listed("a", [18, 27, 45, 72, 36]),
    :listed("b", [20, 30, 50, 80, 40]),
    :listed("c", [256, 384, 640, 1024, 512]),
    :listed("d", [998, 1497, 2495, 3992, 1996]),
    :listed("e", [1000, 1500, 2500, 4000, 2000]),
    :listed("f", [8292, 12_388, 20_580, 32_868, 16_484]),
    :listed("g", [16, 24, 40, 64, 32]),
  ])) == """
    `a`: no length confirmed
    `b`: 10-byte records
      fitting: 20 (2), 30 (3), 50 (5), 80 (8)
      withheld: 40 (4)
    `c`: steps of 128 bytes, a possible block size
      fitting: 256, 384, 640, 1024
      withheld: 512
    `d`: 499-byte records
      fitting: 998 (2), 1497 (3), 2495 (5), 3992 (8)
      withheld: 1996 (4)
      as many records as `b`
    `e`: steps of 500 bytes, a possible block size
      fitting: 1000, 1500, 2500, 4000
      withheld: 2000
    `f`: steps of 4,096 bytes, a possible block size
      fitting: 8292, 12388, 20580, 32868
      withheld: 16484
    `g`: no length confirmed
    """
}

test "files are compared over the runs in which both have a size" {
  var runs = runs_with(9, [
    :read("input", [90, 180, 270, 450, 540, 810, 360, 630, 720]),
    :written("output", [70, 33, 170, -1, 320, 470, 0, 77, 420]),
    :written("short", [30, 31, 90, -1, 0, 270, 120, 32, 240]),
  ])

  runs[1].end.exit = :exited(1)
  runs[7].end.left_running = true
  expect report(runs) == """
    `input`: 90-byte records
      fitting: 90 (1), 180 (2), 270 (3), 450 (5), 540 (6), 810 (9)
      withheld: 360 (4), 630 (7), 720 (8)
    `output`: 50-byte records, and 20 bytes more
      fitting: 70 (1), -, 170 (3), -, 320 (6), 470 (9)
      withheld: -, -, 420 (8)
      as many records as `input`
    `short`: too few sizes
    """
}

test "only the first file that fits is tried on the withheld runs" {
  expect report(runs_with(6, [
    :listed("a", [50, 60, 80, 110, 70, 90]),
    :listed("b", [100, 120, 160, 220, 140, 200]),
    :listed("c", [150, 180, 240, 330, 210, 300]),
    :listed("d", [80, 120, 200, 320, 160, 240]),
    :listed("e", [250, 300, 400, 550, 350, 450]),
    :listed("f", [60, 120, 180, 540, 120, 240]),
    :listed("g", [70, 140, 210, 630, 140, 0]),
    :listed("h", [90, 180, 270, 810, 180, 450]),
  ])) == """
    `a`: 10-byte records
      fitting: 50 (5), 60 (6), 80 (8), 110 (11)
      withheld: 70 (7), 90 (9)
    `b`: 20-byte records
      fitting: 100 (5), 120 (6), 160 (8), 220 (11)
      withheld: 140 (7), 200 (10)
    `c`: 30-byte records
      fitting: 150 (5), 180 (6), 240 (8), 330 (11)
      withheld: 210 (7), 300 (10)
    `d`: 40-byte records
      fitting: 80 (2), 120 (3), 200 (5), 320 (8)
      withheld: 160 (4), 240 (6)
      as many records as `a`, less 3
    `e`: 50-byte records
      fitting: 250 (5), 300 (6), 400 (8), 550 (11)
      withheld: 350 (7), 450 (9)
      as many records as `a`
    `f`: 60-byte records
      fitting: 60 (1), 120 (2), 180 (3), 540 (9)
      withheld: 120 (2), 240 (4)
    `g`: too few sizes
    `h`: 90-byte records
      fitting: 90 (1), 180 (2), 270 (3), 810 (9)
      withheld: 180 (2), 450 (5)
    """
}

test "a large difference has no commas" {
  expect report(runs_with(5, [
    :listed("a", [10, 20, 30, 50, 40]),
    :listed("b", [12_010, 12_020, 12_030, 12_050, 12_040]),
  ])).ends_with("\n  as many records as `a`, plus 1200")
}
