// Whole accounts of small traces, which are written out as `record` would save them.
import system { FakeDisk }

with Fs, Disk, FileInfo, FileControl = FakeDisk.new()

// `more` is any further fields of the end line.
fn save_run(number: Int, cursors: [Text], positions: [Text], more: Str = "") {
  var lines: List<Text> = [
    `{"start":{"command":["job"],"time":"2027-01-0` + "{number}" + `T00:00:00Z","data_files":[]}}`,
  ]
  for cursor in cursors { lines.push(`{"cursor":` + cursor + "}") }
  for at, each in positions {
    lines.push(`{"sample":{"micros":` + "{1000 * (at + 1)}" + `,"positions":[` + each + "]}}")
  }

  counts = `"samples":` + "{positions.size}" + `,"hidden_samples":0,"mapped":[]`
  lines.push(`{"end":{"exit":{"exited":0},` + counts + more + "}}")
  io.make_folders("traces")
  io.save("traces/run-{number}.jsonl", lines.join("\n") + "\n")
}

test "a run that left work running says so in its row" {
  save_run(1, [`{"file":"a","access":"read","number":1}`], ["[0,0,10]"], `,"left_running":true`)
  expect explain("traces").contains(
    "\n    run-1.jsonl  fitting  1 sample  `job` exited with code 0, and left work running\n"
  )
}

const written = [
  [600, 1500, 2400, 3000, 3900, 4800, 5400, 6300, 7200, 7800, 8700, 9600],
  [900, 1200, 1500, 2400, 2700, 3000, 3900, 4200, 4500, 5400, 5700, 6000],
]

// Explains two runs that write `out` 300 bytes at a time.
fn account_of_output(final_sizes: [Int], header: Int = 0) -> Text {
  for at, offsets in written {
    more = match final_sizes.get(at) {
      some(size) => `,"final_sizes":[{"name":"out","size":` + "{size}" + "}]"
      none => ""
    }

    positions = offsets.map(offset => "[0,{header + offset},{header + offset}]")
    save_run(at + 1, [`{"file":"out","access":"write","number":1}`], positions, more)
  }

  explain("traces")
}

const without_final_sizes = """
  # A proposed account of the job

      run-1.jsonl  fitting   12 samples  `job` exited with code 0
      run-2.jsonl  withheld  12 samples  `job` exited with code 0

  ## The job

  - `out` (300-byte records) is written from front to back.

  ## Offsets over time

  This is run-2.jsonl, from left to right. A low bar is the start of a file, a full one is the furthest offset seen, and a gap means that it wasn't open.

      `out`  |     ▂▂▂▂▂▂▂▂▂▂▂▃▃▃▃▃▄▄▄▄▄▄▄▄▄▄▄▅▅▅▅▅▆▆▆▆▆▆▆▆▆▆▆▇▇▇▇▇███████████|

  ## Each file

  ### `out`, open for writing

  In run-2.jsonl, offsets from 900 to 6,000 were seen, in a file of up to 6,000 bytes.

  **Steady scan:** the offset keeps moving forward.

  Moves forward, to new ground: 11 of 11 in the fitting, and 11 of 11 withheld.

      trace        line     ms  `out`
      run-2.jsonl     9   7.00   3900
      run-2.jsonl    10   8.00   4200
      run-2.jsonl    11   9.00   4500
      run-2.jsonl    12  10.00   5400

  **Stride of 300 bytes:** probably the size of a record, or of a few that are handled together.

  Differences that it divides, away from the file's ends: 10 of 10 in the fitting, and 10 of 10 withheld.

      trace        lines  from    to  difference  strides
      run-1.jsonl  5-6    2400  3000         600        2
      run-1.jsonl  12-13  7800  8700         900        3
      run-2.jsonl  3-4     900  1200         300        1
      run-2.jsonl  12-13  5400  5700         300        1
  """
  + "\n"

test "a trace without final sizes is explained by its sampled ones" {
  expect account_of_output([]) == without_final_sizes
}

test "an output that ends out of step has its stride flagged, and nothing else changes" {
  expect account_of_output([10_270, 6600])
    == without_final_sizes
      .replace("`out` (300-byte records) is", "`out` is")
      .replace("up to 6,000 bytes", "up to 6,600 bytes")
      .replace(
        "probably the size of a record, or of a few that are handled together.",
        "a possible buffer size, since the file doesn't end on a whole stride.",
      )
}

test "a final size may have a header" {
  account = account_of_output([10_520, 6320], header: 20)
  expect account.contains("- `out` (300-byte records) is written from front to back.\n")
  expect account.contains("from 920 to 6,020 were seen, in a file of up to 6,320 bytes.\n")
  expect account.contains("handled together. Offsets fall 20 bytes past its multiples")
}

// Each run's steps through three cursors, in records. Each cursor repeats its three steps.
const steps = [[[2, 3, 3], [2, 1, 2], [2, 2, 1]], [[3, 1, 1], [3, 2, 3], [3, 3, 2]]]

// Explains two runs that scan these cursors side by side, and returns the summary.
fn summary_of_scans(cursors: [Text]) -> Text {
  for at, run in steps {
    var offsets = List.filled_by(cursors.size, index => 700 * index), positions = List<Text>()
    for sample in 0..17 {
      for index in 0..cursors.size { offsets[index] += 70 * run[index][sample % 3] }
      positions.push(
        List.filled_by(cursors.size, index => "[{index},{offsets[index]},14000]").join(",")
      )
    }

    save_run(at + 1, cursors, positions)
  }

  explain("traces").lines().filter(line => line.starts_with("- ")).join("\n")
}

const two_openings: List<Text> = [
  `{"file":"a","access":"read","number":1}`,
  `{"file":"a","access":"read","number":2}`,
]

test "one file that's scanned through two openings isn't called two" {
  expect summary_of_scans(two_openings)
    == "- Probably one file compared or merged with itself: `a` (70-byte records) and `a` (opening "
      + "2) (70-byte records) are scanned side by side."
}

test "nor is it counted twice beside another" {
  expect summary_of_scans(two_openings + [`{"file":"b","access":"read","number":1}`])
    == "- Probably a merge or a match of 2 sorted files: `a` (70-byte records), `a` (opening 2) "
      + "(70-byte records) and `b` (70-byte records) are scanned side by side. Offsets can't show "
      + "that they're sorted, so they may just be paired by position."
}
