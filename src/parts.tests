// Whole answers for runs that use several files of one pattern.
import system { FakeDisk }
import ./explain
import ./simulated { reader, writer }
import ./small_traces { SmallTrace, Walk, records, save }

with Fs, Disk, FileInfo, FileControl = FakeDisk.new()

fn account_of(walks: [Walk], final_sizes: small_traces.Sizes = []) -> Text {
  for day in 1..=2 { save(day, SmallTrace { walks, final_sizes }) }
  explain.explain("t", ["part.*"])
}

const account_of_parts_in_turn = """
  # A proposed account of the job

      run-1.jsonl  fitting   27 samples  `job` exited with code 0
      run-2.jsonl  withheld  27 samples  `job` exited with code 0

  ## The job

  - `part.*` (80-byte records) is scanned from front to back.

  ## Offsets over time

  This is run-2.jsonl, from left to right. A low bar is the start of a file, a full one is the furthest offset seen, and a gap means that it wasn't open.

      `part.*`  |  ▁▁▁▂▂▂▂▃▃▃▃▃▄▄▄▄▄▅▅▅▅▅▆▆▆▆▇▇▇▇▇█████▁▁▂▂▂▂▂▃▃▃▃▃▄▄▄▄▄▅▅▅▅▆▆▆▆▆|

  ## Each file

  ### `part.*`, open for reading

  In run-2.jsonl, offsets from 0 to 1,200 were seen, in a file of up to 1,280 bytes.

  **Steady scan:** the offset keeps moving forward.

  Moves forward, to new ground: 24 of 24 in the fitting, and 24 of 24 withheld.

      trace        line     ms  `part.*`
      run-2.jsonl    20  16.00        80
      run-2.jsonl    21  17.00       160
      run-2.jsonl    22  18.00       240
      run-2.jsonl    23  19.00       320

  **Stride of 80 bytes:** probably the size of a record, or of a few that are handled together.

  Differences that it divides, away from the file's ends: 23 of 23 in the fitting, and 23 of 23 withheld.

      trace        lines  from   to  difference  strides
      run-1.jsonl  5-6      80  160          80        1
      run-1.jsonl  28-29   720  800          80        1
      run-2.jsonl  5-6      80  160          80        1
      run-2.jsonl  28-29   720  800          80        1
  """

test "parts that are read in turn are one scan, even if the last is empty" {
  expect account_of([
    Walk { cursor: reader("part.1"), size: 1280, offsets: records(15, 80) },
    Walk { cursor: reader("part.2"), size: 880, offsets: records(11, 80), from: 15 },
    Walk { cursor: reader("part.3"), size: 0, offsets: [0], from: 26 },
  ]) == account_of_parts_in_turn + "\n"
}

const account_of_glimpses = """
  # A proposed account of the job

      run-1.jsonl  fitting   12 samples  `job` exited with code 0
      run-2.jsonl  withheld  12 samples  `job` exited with code 0

  ## The job

  The samples don't support an account of this job. More runs, a larger input or a shorter `--every` would give more of them.

  ## Files that remain unexplained

      `part.*`  open for reading, and never seen to move

  None of this shows that a file is unused. A job can use one without moving its offset, through pread, pwrite or a memory mapping, or can open, read and close it between two samples.
  """

test "parts that are each seen once never move, however their offsets line up" {
  expect account_of(List.filled_by(12, at => Walk {
    cursor: reader("part.{(at + 1).zero_pad(2)}"),
    size: 1600,
    offsets: [80 * (at + 1)],
    from: at,
  })) == account_of_glimpses + "\n"
}

const account_of_two_outputs = """
  # A proposed account of the job

      run-1.jsonl  fitting   20 samples  `job` exited with code 0
      run-2.jsonl  withheld  20 samples  `job` exited with code 0

  ## The job

  - `part.*` (70-byte records) is written from front to back.
  - `part.*` (opening 2) (333-byte records) is written from front to back.

  ## Offsets over time

  This is run-2.jsonl, from left to right. A low bar is the start of a file, a full one is the furthest offset seen, and a gap means that it wasn't open.

      `part.*`              |   ▁▁▁▁▁▁▁▂▂▂▂▂▂▃▃▃▃▃▃▃▃▃▃▄▄▄▄▄▄▅▅▅▅▅▅▅▅▅▅▆▆▆▆▆▆▇▇▇▇▇▇▇▇▇▇██████|
      `part.*` (opening 2)  |   ▁▁▁▁▁▁▁▂▂▂▂▂▂▃▃▃▃▃▃▃▃▃▃▄▄▄▄▄▄▅▅▅▅▅▅▅▅▅▅▆▆▆▆▆▆▇▇▇▇▇▇▇▇▇▇██████|

  ## Between the files

  **Together:** `part.*` (opening 2) moves all the while that `part.*` advances.

  Stretches in which both moved: 9 of 9 in the fitting, and 9 of 9 withheld.

      trace        line     ms  `part.*`  `part.*` (opening 2)
      run-2.jsonl    18  15.00      1050                  4995
      run-2.jsonl    19  16.00      1120                  5328
      run-2.jsonl    20  17.00      1190                  5661
      run-2.jsonl    21  18.00      1260                  5994

  **Pace:** `part.*` (opening 2) goes about 4.8 bytes for each byte of `part.*`.

  Stretches within a fifth of that pace: 9 of 9 in the fitting, and 9 of 9 withheld.

  ## Each file

  ### `part.*`, open for writing

  In run-2.jsonl, offsets from 70 to 1,400 were seen, in a file of up to 1,540 bytes.

  **Steady scan:** the offset keeps moving forward.

  Moves forward, to new ground: 19 of 19 in the fitting, and 19 of 19 withheld.

      trace        line     ms  `part.*`
      run-2.jsonl    18  15.00      1050
      run-2.jsonl    19  16.00      1120
      run-2.jsonl    20  17.00      1190
      run-2.jsonl    21  18.00      1260

  **Stride of 70 bytes:** probably the size of a record, or of a few that are handled together.

  Differences that it divides, away from the file's ends: 18 of 18 in the fitting, and 18 of 18 withheld.

      trace        lines  from    to  difference  strides
      run-1.jsonl  4-5      70   140          70        1
      run-1.jsonl  21-22  1260  1330          70        1
      run-2.jsonl  4-5      70   140          70        1
      run-2.jsonl  21-22  1260  1330          70        1

  ### `part.*` (opening 2), open for writing

  In run-2.jsonl, offsets from 333 to 6,660 were seen, in a file of up to 7,326 bytes.

  **Steady scan:** the offset keeps moving forward.

  Moves forward, to new ground: 19 of 19 in the fitting, and 19 of 19 withheld.

      trace        line     ms  `part.*` (opening 2)
      run-2.jsonl    18  15.00                  4995
      run-2.jsonl    19  16.00                  5328
      run-2.jsonl    20  17.00                  5661
      run-2.jsonl    21  18.00                  5994

  **Stride of 333 bytes:** probably the size of a record, or of a few that are handled together.

  Differences that it divides, away from the file's ends: 18 of 18 in the fitting, and 18 of 18 withheld.

      trace        lines  from    to  difference  strides
      run-1.jsonl  4-5     333   666         333        1
      run-1.jsonl  21-22  5994  6327         333        1
      run-2.jsonl  4-5     333   666         333        1
      run-2.jsonl  21-22  5994  6327         333        1
  """

test "two parts that are written at once each have their own final size" {
  expect account_of(
    [
      Walk { cursor: writer("part.a"), offsets: records(20, 70) },
      Walk { cursor: writer("part.b"), offsets: records(20, 333) },
    ],
    final_sizes: [("part.a", 1540), ("part.b", 7326)],
  ) == account_of_two_outputs + "\n"
}
