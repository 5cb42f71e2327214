// Whole answers for jobs that go through one file several times, and scan another.
import system { FakeDisk }
import ./explain
import ./simulated { reader }
import ./small_traces { SmallTrace, Walk, records, save }

with Fs, Disk, FileInfo, FileControl = FakeDisk.new()

fn passes_of_a(passes: Size, count: Size) -> Walk {
  offsets = List.filled_by(passes, _ => records(count, 80)).flat_map(pass => copy pass)
  Walk { cursor: reader("a.dat"), size: 80 * count, offsets }
}

fn scan_of_b(count: Size, from: Size = 0) -> Walk {
  Walk { cursor: reader("b.dat"), size: 120 * count, offsets: records(count, 120), from }
}

const account_of_check_and_match = """
  # A proposed account of the job

      run-1.jsonl  fitting   40 samples  `job` exited with code 0
      run-2.jsonl  withheld  40 samples  `job` exited with code 0

  ## The job

  - `a.dat` (80-byte records) is gone through more than once, and moves while `b.dat` (120-byte records) is scanned.

  ## Offsets over time

  This is run-2.jsonl, from left to right. A low bar is the start of a file, a full one is the furthest offset seen, and a gap means that it wasn't open.

      `a.dat`  |  ▁▁▁▂▂▂▃▃▃▃▃▄▄▄▅▅▅▅▅▆▆▆▇▇▇▇▇█████▁▁▁▂▂▂▃▃▃▃▃▄▄▄▅▅▅▅▅▆▆▆▇▇▇▇▇███|
      `b.dat`  |                                  ▁▁▁▂▂▂▃▃▃▃▃▄▄▄▅▅▅▅▅▆▆▆▇▇▇▇▇███|

  ## Between the files

  **Together:** `a.dat` moves all the while that `b.dat` advances.

  Stretches in which both moved: 9 of 9 in the fitting, and 9 of 9 withheld.

      trace        line     ms  `b.dat`  `a.dat`
      run-2.jsonl    38  35.00     1800     1200
      run-2.jsonl    39  36.00     1920     1280
      run-2.jsonl    40  37.00     2040     1360
      run-2.jsonl    41  38.00     2160     1440

  ## Each file

  ### `a.dat`, open for reading

  In run-2.jsonl, offsets from 80 to 1,600 were seen, in a file of up to 1,600 bytes.

  **Repeated scan:** it's gone through, rewound and gone through again.

  Large steps back that were rewinds: 1 of 1 in the fitting, and 1 of 1 withheld.

      trace        line     ms  `a.dat`
      run-2.jsonl    22  19.00     1520
      run-2.jsonl    23  20.00     1600
      run-2.jsonl    24  21.00       80
      run-2.jsonl    25  22.00      160

  **Stride of 80 bytes:** probably the size of a record, or of a few that are handled together.

  Differences that it divides, away from the file's ends: 36 of 36 in the fitting, and 36 of 36 withheld.

      trace        lines  from    to  difference  strides
      run-1.jsonl  4-5      80   160          80        1
      run-1.jsonl  41-42  1440  1520          80        1
      run-2.jsonl  4-5      80   160          80        1
      run-2.jsonl  41-42  1440  1520          80        1

  ### `b.dat`, open for reading

  In run-2.jsonl, offsets from 120 to 2,400 were seen, in a file of up to 2,400 bytes.

  **Steady scan:** the offset keeps moving forward.

  Moves forward, to new ground: 19 of 19 in the fitting, and 19 of 19 withheld.

      trace        line     ms  `b.dat`
      run-2.jsonl    38  35.00     1800
      run-2.jsonl    39  36.00     1920
      run-2.jsonl    40  37.00     2040
      run-2.jsonl    41  38.00     2160

  **Stride of 120 bytes:** probably the size of a record, or of a few that are handled together.

  Differences that it divides, away from the file's ends: 18 of 18 in the fitting, and 18 of 18 withheld.

      trace        lines  from    to  difference  strides
      run-1.jsonl  24-25   120   240         120        1
      run-1.jsonl  41-42  2160  2280         120        1
      run-2.jsonl  24-25   120   240         120        1
      run-2.jsonl  41-42  2160  2280         120        1
  """

test "a file that's checked and then matched isn't gone through again and again" {
  for day in 1..=2 {
    save(day, SmallTrace { walks: [passes_of_a(2, 20), scan_of_b(20, from: 20)] })
  }

  expect explain.explain("t") == account_of_check_and_match + "\n"
}

const account_of_two_rewinds = """
  # A proposed account of the job

      run-1.jsonl  fitting   30 samples  `job` exited with code 0
      run-2.jsonl  withheld  30 samples  `job` exited with code 0

  ## The job

  - `a.dat` (80-byte records) is gone through again and again while `b.dat` (120-byte records) is scanned.

  ## Offsets over time

  This is run-2.jsonl, from left to right. A low bar is the start of a file, a full one is the furthest offset seen, and a gap means that it wasn't open.

      `a.dat`  |  ▁▁▂▂▃▃▃▄▄▅▅▅▅▆▆▇▇████▁▁▁▂▂▃▃▄▄▅▅▅▅▆▆▇▇▇████▁▁▂▂▃▃▄▄▅▅▅▅▅▆▆▇▇██|
      `b.dat`  |  ▁▁▁▁▁▁▁▂▂▂▂▂▂▂▂▃▃▃▃▃▃▃▃▃▄▄▄▄▄▄▅▅▅▅▅▅▅▅▅▆▆▆▆▆▆▆▆▇▇▇▇▇▇▇▇▇██████|

  ## Between the files

  **Together:** `a.dat` moves all the while that `b.dat` advances.

  Stretches in which both moved: 14 of 14 in the fitting, and 14 of 14 withheld.

      trace        line     ms  `b.dat`  `a.dat`
      run-2.jsonl    18  15.00     1800      400
      run-2.jsonl    19  16.00     1920      480
      run-2.jsonl    20  17.00     2040      560
      run-2.jsonl    21  18.00     2160      640

  ## Each file

  ### `a.dat`, open for reading

  In run-2.jsonl, offsets from 80 to 800 were seen, in a file of up to 800 bytes.

  **Repeated scan:** it's gone through, rewound and gone through again.

  Large steps back that were rewinds: 2 of 2 in the fitting, and 2 of 2 withheld.

      trace        line     ms  `a.dat`
      run-2.jsonl    22  19.00      720
      run-2.jsonl    23  20.00      800
      run-2.jsonl    24  21.00       80
      run-2.jsonl    25  22.00      160

  **Stride of 80 bytes:** probably the size of a record, or of a few that are handled together.

  Differences that it divides, away from the file's ends: 24 of 24 in the fitting, and 24 of 24 withheld.

      trace        lines  from   to  difference  strides
      run-1.jsonl  4-5      80  160          80        1
      run-1.jsonl  31-32   640  720          80        1
      run-2.jsonl  4-5      80  160          80        1
      run-2.jsonl  31-32   640  720          80        1

  ### `b.dat`, open for reading

  In run-2.jsonl, offsets from 120 to 3,600 were seen, in a file of up to 3,600 bytes.

  **Steady scan:** the offset keeps moving forward.

  Moves forward, to new ground: 29 of 29 in the fitting, and 29 of 29 withheld.

      trace        line     ms  `b.dat`
      run-2.jsonl    18  15.00     1800
      run-2.jsonl    19  16.00     1920
      run-2.jsonl    20  17.00     2040
      run-2.jsonl    21  18.00     2160

  **Stride of 120 bytes:** probably the size of a record, or of a few that are handled together.

  Differences that it divides, away from the file's ends: 28 of 28 in the fitting, and 28 of 28 withheld.

      trace        lines  from    to  difference  strides
      run-1.jsonl  4-5     120   240         120        1
      run-1.jsonl  31-32  3360  3480         120        1
      run-2.jsonl  4-5     120   240         120        1
      run-2.jsonl  31-32  3360  3480         120        1
  """

test "one that's rewound twice during the scan is" {
  for day in 1..=2 {
    save(day, SmallTrace { walks: [passes_of_a(3, 10), scan_of_b(30)] })
  }

  expect explain.explain("t") == account_of_two_rewinds + "\n"
}

const account_of_late_scan = """
  # A proposed account of the job

      run-1.jsonl  fitting   30 samples  `job` exited with code 0
      run-2.jsonl  withheld  30 samples  `job` exited with code 0

  ## The job

  - `a.dat` (80-byte records) is gone through more than once, and moves while `b.dat` (120-byte records) is scanned.

  ## Offsets over time

  This is run-2.jsonl, from left to right. A low bar is the start of a file, a full one is the furthest offset seen, and a gap means that it wasn't open.

      `a.dat`  |  ▁▁▂▂▃▃▃▄▄▅▅▅▅▆▆▇▇████▁▁▁▂▂▃▃▄▄▅▅▅▅▆▆▇▇▇████▁▁▂▂▃▃▄▄▅▅▅▅▅▆▆▇▇██|
      `b.dat`  |                              ▁▁▁▁▂▂▂▂▃▃▃▃▃▄▄▄▄▅▅▅▅▆▆▆▆▇▇▇▇▇████|

  ## Between the files

  **Together:** `a.dat` moves all the while that `b.dat` advances.

  Stretches in which both moved: 14 of 14 in the fitting, and 8 of 8 withheld.

      trace        line     ms  `b.dat`  `a.dat`
      run-2.jsonl    31  28.00     1800      640
      run-2.jsonl    32  29.00     1920      720
      run-2.jsonl    33  30.00     2040      800

  ## Each file

  ### `a.dat`, open for reading

  In run-2.jsonl, offsets from 80 to 800 were seen, in a file of up to 800 bytes.

  **Repeated scan:** it's gone through, rewound and gone through again.

  Large steps back that were rewinds: 2 of 2 in the fitting, and 2 of 2 withheld.

      trace        line     ms  `a.dat`
      run-2.jsonl    22  19.00      720
      run-2.jsonl    23  20.00      800
      run-2.jsonl    24  21.00       80
      run-2.jsonl    25  22.00      160

  **Stride of 80 bytes:** probably the size of a record, or of a few that are handled together.

  Differences that it divides, away from the file's ends: 24 of 24 in the fitting, and 24 of 24 withheld.

      trace        lines  from   to  difference  strides
      run-1.jsonl  4-5      80  160          80        1
      run-1.jsonl  31-32   640  720          80        1
      run-2.jsonl  4-5      80  160          80        1
      run-2.jsonl  31-32   640  720          80        1

  ### `b.dat`, open for reading

  In run-2.jsonl, offsets from 120 to 2,040 were seen, in a file of up to 2,040 bytes.

  **Steady scan:** the offset keeps moving forward.

  Moves forward, to new ground: 29 of 29 in the fitting, and 16 of 16 withheld.

      trace        line     ms  `b.dat`
      run-2.jsonl    31  28.00     1800
      run-2.jsonl    32  29.00     1920
      run-2.jsonl    33  30.00     2040

  **Stride of 120 bytes:** probably the size of a record, or of a few that are handled together.

  Differences that it divides, away from the file's ends: 28 of 28 in the fitting, and 15 of 15 withheld.

      trace        lines  from    to  difference  strides
      run-1.jsonl  4-5     120   240         120        1
      run-1.jsonl  31-32  3360  3480         120        1
      run-2.jsonl  17-18   120   240         120        1
      run-2.jsonl  31-32  1800  1920         120        1
  """

test "unless one run has just one of those rewinds during the scan" {
  save(1, SmallTrace { walks: [passes_of_a(3, 10), scan_of_b(30)] })
  save(2, SmallTrace { walks: [passes_of_a(3, 10), scan_of_b(17, from: 13)] })
  expect explain.explain("t") == account_of_late_scan + "\n"
}
