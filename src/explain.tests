// Whole accounts of small traces, which are written out as `record` would save them.
import system { FakeDisk }
import ./simulated { reader, writer }
import ./small_traces { SmallTrace, Walk, expected, save }
import ./trace { Cursor, Offset }

with Fs, Disk, FileInfo, FileControl = FakeDisk.new()

test "a run that left work running says so in its row" {
  save(1, SmallTrace {
    walks: [Walk { cursor: reader("a"), size: 10, offsets: [0] }],
    left_running: true,
  })

  expect explain("t").contains(
    "\n    run-1.jsonl  fitting  1 sample  `job` exited with code 0, and left work running\n"
  )
}

const written = [
  [600, 1500, 2400, 3000, 3900, 4800, 5400, 6300, 7200, 7800, 8700, 9600],
  [900, 1200, 1500, 2400, 2700, 3000, 3900, 4200, 4500, 5400, 5700, 6000],
]

// Explains two runs that write `out` 300 bytes at a time.
fn account_of_output(final_sizes: [Offset; 2], header: Offset = 0) -> Text {
  for at, offsets in written {
    save(at + 1, SmallTrace {
      walks: [Walk { cursor: writer("out"), offsets: offsets.map(offset => header + offset) }],
      final_sizes: [("out", final_sizes[at])],
    })
  }

  explain("t")
}

// The same two runs, as `record` saved them before it had final sizes. Never write these afresh.
const older_traces = embed "older_traces/"

test "older traces still open, and are explained by their sampled sizes" {
  io.make_folders("t")
  for (name, lines) in older_traces { io.save("t/{name}", lines) }
  expect explain("t") == expected("output_without_final_sizes")
}

test "an output that ends out of step has its stride flagged, and nothing else changes" {
  expect account_of_output([10_270, 6600])
    == expected("output_without_final_sizes")
      .replace("`out` (300-byte records) is", "`out` is")
      .replace("up to 6,000 bytes", "up to 6,600 bytes")
      .replace(
        "probably the size of a record, or of a few that are handled together.",
        "a possible buffer size, since the file doesn't end on a whole stride.",
      )
}

test "a final size may have a header" {
  account = account_of_output([10_520, 6320], header: 20)
  expect account.contains("- `out` (300-byte records) is written from front to back.\n")
  expect account.contains("from 920 to 6,020 were seen, in a file of up to 6,320 bytes.\n")
  expect account.contains("handled together. Offsets fall 20 bytes past its multiples")
}

// Each run's steps through three cursors, in records. Each cursor repeats its three steps.
const steps = [[[2, 3, 3], [2, 1, 2], [2, 2, 1]], [[3, 1, 1], [3, 2, 3], [3, 3, 2]]]

// Explains two runs that scan these cursors side by side, and returns the summary.
fn summary_of_scans(cursors: [Cursor]) -> Text {
  for at, run in steps {
    walks = List.filled_by(cursors.size, index => {
      var offset = 700 * index
      offsets = List.filled_by(17, sample => {
        offset += 70 * run[index][sample % 3]
        Offset(offset)
      })

      Walk { cursor: cursors[index], size: 14_000, offsets }
    })

    save(at + 1, SmallTrace { walks })
  }

  explain("t").lines().filter(line => line.starts_with("- ")).join("\n")
}

const two_openings: List<Cursor> = [reader("a"), Cursor { ..reader("a"), number: 2 }]

test "one file that's scanned through two openings isn't called two" {
  expect summary_of_scans(two_openings)
    == "- Probably one file compared or merged with itself: `a` (70-byte records) and `a` (opening "
      + "2) (70-byte records) are scanned side by side."
}

test "nor is it counted twice beside another" {
  expect summary_of_scans(two_openings + [reader("b")])
    == "- Probably a merge or a match of 2 sorted files: `a` (70-byte records), `a` (opening 2) "
      + "(70-byte records) and `b` (70-byte records) are scanned side by side. Offsets can't show "
      + "that they're sorted, so they may just be paired by position."
}

// In each run, the offsets of `a`, which has a buffer, `b`, which hasn't, and `c`, which has no
// stride.
const nightly_offsets = [
  [
    [8192, 16384, 24576, 28672, 32768, 36864, 45056, 49152, 53248, 57344, 65536, 69632],
    [280, 350, 490, 560, 700, 910, 1120, 1260, 1330, 1470, 1680, 1820],
    [39, 122, 190, 272, 347, 424, 473, 496, 585, 632, 655, 738],
  ],
  [
    [8192, 16384, 24576, 28672, 36864, 45056, 53248, 61440, 69632, 73728, 77824, 81920],
    [140, 210, 420, 630, 840, 1050, 1120, 1260, 1400, 1610, 1680, 1820],
    [41, 100, 147, 187, 257, 333, 356, 416, 503, 545, 568, 610],
  ],
  [
    [8192, 12288, 16384, 24576, 28672, 36864, 40960, 49152, 53248, 61440, 69632, 77824],
    [280, 420, 630, 770, 840, 980, 1190, 1400, 1470, 1540, 1750, 1890],
    [100, 180, 201, 291, 371, 410, 449, 470, 495, 549, 618, 694],
  ],
  [
    [8192, 16384, 20480, 28672, 32768, 40960, 45056, 49152, 57344, 65536, 69632, 77824],
    [210, 350, 420, 630, 700, 840, 980, 1190, 1260, 1400, 1610, 1820],
    [44, 83, 105, 162, 248, 290, 337, 390, 431, 498, 561, 612],
  ],
  [
    [12288, 16384, 20480, 28672, 36864, 40960, 49152, 57344, 61440, 65536, 69632, 73728],
    [280, 420, 490, 630, 840, 910, 1050, 1120, 1330, 1400, 1470, 1540],
    [76, 127, 161, 212, 245, 292, 335, 364, 440, 460, 507, 564],
  ],
]

const nightly_sizes = [
  [160000, 7000, 2705],
  [160080, 7140, 2795],
  [160240, 7420, 2975],
  [160560, 7980, 3335],
  [160320, 7560, 3065],
]

test "a file's sizes give the record size that its stride doesn't" {
  for at, offsets in nightly_offsets {
    walks = List.filled_by(3, file => Walk {
      cursor: reader(["a", "b", "c"][file]),
      size: nightly_sizes[at][file],
      offsets: offsets[file].map(offset => Offset(offset)),
    })

    save(at + 1, SmallTrace { listed: [], walks })
  }

  expect explain("t") == expected("records_by_sizes")
}
