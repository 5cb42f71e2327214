// Whole answers of `explain` and `sizes`, for small traces. A new one goes here, under its subject,
// and a whole account goes in accounts/.
import system { FakeDisk }
import ./simulated { reader, writer }
import ./small_traces { SmallTrace, Walk, records, save }
import ./trace { Cursor, Offset }

with Fs, Disk, FileInfo, FileControl = FakeDisk.new()

const accounts = embed "accounts/"

// Returns the whole account that's kept in accounts/NAME.md.
fn expected(name: Str) -> Text {
  (_, text) = accounts.first_where(file => file.0 == "{name}.md") else panic("there's no {name}.md")
  text.utf8() else panic("an account is text")
}

// Explains two runs that are alike.
fn account_of_two(run: SmallTrace, joined: [Text] = []) -> Text {
  for day in 1..=2 { save(day, run) }
  explain("t", joined)
}

// Runs and their traces.

test "a run that left work running says so in its row" {
  save(1, SmallTrace {
    walks: [Walk { cursor: reader("a"), size: 10, offsets: [0] }],
    left_running: true,
  })

  expect explain("t").contains(
    "\n    run-1.jsonl  fitting  1 sample  `job` exited with code 0, and left work running\n"
  )
}

fn work_files(day: Int) -> List<Walk> {
  List.filled_by(3, at => Walk { cursor: writer("/work/w{day}{at}"), offsets: [0, 70], from: at })
}

test "a killed run shows how it ended and what was hidden, and work files share a row" {
  save(1, SmallTrace { walks: work_files(1) })
  save(2, SmallTrace {
    listed: [("codes", 90)],
    walks: work_files(2),
    exit: :killed(9),
    hidden_samples: 2,
  })

  expect explain("t") == expected("killed_with_work_files")
}

test "a trace that's cut short is refused" {
  for day in 1..=2 {
    save(day, SmallTrace {
      walks: [Walk { cursor: reader("a"), size: 800, offsets: records(3, 80) }],
    })
  }

  io.save("t/run-2.jsonl", io.read_text("t/run-2.jsonl").cut_text(`{"end"`).0)
  answer = explain("t") catch e { "{e}" }
  expect answer.contains("run 2, line 6: the trace stops before its end")
}

// The runs of `account_of_output`, as `record` saved them before it had final sizes. They stand for
// the traces that users already have, so leave them as they are if the format changes.
const older_traces = embed "older_traces/"

test "older traces still open, and are explained by their sampled sizes" {
  io.make_folders("t")
  for (name, lines) in older_traces { io.save("t/{name}", lines) }
  expect explain("t") == expected("output_without_final_sizes")
}

// Strides and record sizes.

const written = [
  [600, 1500, 2400, 3000, 3900, 4800, 5400, 6300, 7200, 7800, 8700, 9600],
  [900, 1200, 1500, 2400, 2700, 3000, 3900, 4200, 4500, 5400, 5700, 6000],
]

// Explains two runs that write `out` 300 bytes at a time.
fn account_of_output(final_sizes: [Offset; 2], header: Offset = 0) -> Text {
  for at, offsets in written {
    save(at + 1, SmallTrace {
      walks: [Walk { cursor: writer("out"), offsets: offsets.map(offset => header + offset) }],
      final_sizes: [("out", final_sizes[at])],
    })
  }

  explain("t")
}

test "an output that ends out of step has its stride flagged, and nothing else changes" {
  expect account_of_output([10_270, 6600])
    == expected("output_without_final_sizes")
      .replace("`out` (300-byte records) is", "`out` is")
      .replace("up to 6,000 bytes", "up to 6,600 bytes")
      .replace(
        "probably the size of a record, or of a few that are handled together.",
        "a possible buffer size, since the file doesn't end on a whole stride.",
      )
}

test "a final size may have a header" {
  account = account_of_output([10_520, 6320], header: 20)
  expect account.contains("- `out` (300-byte records) is written from front to back.\n")
  expect account.contains("from 920 to 6,020 were seen, in a file of up to 6,320 bytes.\n")
  expect account.contains("handled together. Offsets fall 20 bytes past its multiples")
}

// In each run, the offsets of `a`, which has a buffer, `b`, which hasn't, and `c`, which has no
// stride.
const nightly_offsets = [
  [
    [8192, 16384, 24576, 28672, 32768, 36864, 45056, 49152, 53248, 57344, 65536, 69632],
    [280, 350, 490, 560, 700, 910, 1120, 1260, 1330, 1470, 1680, 1820],
    [39, 122, 190, 272, 347, 424, 473, 496, 585, 632, 655, 738],
  ],
  [
    [8192, 16384, 24576, 28672, 36864, 45056, 53248, 61440, 69632, 73728, 77824, 81920],
    [140, 210, 420, 630, 840, 1050, 1120, 1260, 1400, 1610, 1680, 1820],
    [41, 100, 147, 187, 257, 333, 356, 416, 503, 545, 568, 610],
  ],
  [
    [8192, 12288, 16384, 24576, 28672, 36864, 40960, 49152, 53248, 61440, 69632, 77824],
    [280, 420, 630, 770, 840, 980, 1190, 1400, 1470, 1540, 1750, 1890],
    [100, 180, 201, 291, 371, 410, 449, 470, 495, 549, 618, 694],
  ],
  [
    [8192, 16384, 20480, 28672, 32768, 40960, 45056, 49152, 57344, 65536, 69632, 77824],
    [210, 350, 420, 630, 700, 840, 980, 1190, 1260, 1400, 1610, 1820],
    [44, 83, 105, 162, 248, 290, 337, 390, 431, 498, 561, 612],
  ],
  [
    [12288, 16384, 20480, 28672, 36864, 40960, 49152, 57344, 61440, 65536, 69632, 73728],
    [280, 420, 490, 630, 840, 910, 1050, 1120, 1330, 1400, 1470, 1540],
    [76, 127, 161, 212, 245, 292, 335, 364, 440, 460, 507, 564],
  ],
]

const nightly_sizes = [
  [160000, 7000, 2705],
  [160080, 7140, 2795],
  [160240, 7420, 2975],
  [160560, 7980, 3335],
  [160320, 7560, 3065],
]

test "a file's sizes give the record size that its stride doesn't" {
  for at, offsets in nightly_offsets {
    walks = List.filled_by(3, file => Walk {
      cursor: reader(["a", "b", "c"][file]),
      size: nightly_sizes[at][file],
      offsets: offsets[file].map(offset => Offset(offset)),
    })

    save(at + 1, SmallTrace { listed: [], walks })
  }

  expect explain("t") == expected("records_by_sizes")
}

// Files that are scanned side by side.

// Each run's steps through three cursors, in records. Each cursor repeats its three steps.
const steps = [[[2, 3, 3], [2, 1, 2], [2, 2, 1]], [[3, 1, 1], [3, 2, 3], [3, 3, 2]]]

// Explains two runs that scan these cursors side by side, and returns the summary.
fn summary_of_scans(cursors: [Cursor]) -> Text {
  for at, run in steps {
    walks = List.filled_by(cursors.size, index => {
      var offset = 700 * index
      offsets = List.filled_by(17, sample => {
        offset += 70 * run[index][sample % 3]
        Offset(offset)
      })

      Walk { cursor: cursors[index], size: 14_000, offsets }
    })

    save(at + 1, SmallTrace { walks })
  }

  explain("t").lines().filter(line => line.starts_with("- ")).join("\n")
}

const two_openings: List<Cursor> = [reader("a"), Cursor { ..reader("a"), number: 2 }]

test "one file that's scanned through two openings isn't called two" {
  expect summary_of_scans(two_openings)
    == "- Probably one file compared or merged with itself: `a` (70-byte records) and `a` (opening "
      + "2) (70-byte records) are scanned side by side."
}

test "nor is it counted twice beside another" {
  expect summary_of_scans(two_openings + [reader("b")])
    == "- Probably a merge or a match of 2 sorted files: `a` (70-byte records), `a` (opening 2) "
      + "(70-byte records) and `b` (70-byte records) are scanned side by side. Offsets can't show "
      + "that they're sorted, so they may just be paired by position."
}

test "a look at a trailer doesn't hide a merge" {
  walks = [
    Walk { cursor: reader("a.dat"), size: 2400, offsets: [2400] + records(30, 80) },
    Walk { cursor: reader("b.dat"), size: 3600, offsets: records(30, 120), from: 1 },
  ]

  expect account_of_two(SmallTrace { walks }) == expected("look_at_trailer")
}

test "a quick first pass doesn't hide the input of an output" {
  walks = [
    Walk { cursor: reader("orders.dat"), size: 2400, offsets: [1200, 2400] + records(30, 80) },
    Walk { cursor: writer("out"), offsets: records(30, 133), from: 2 },
  ]

  expect account_of_two(SmallTrace { walks, final_sizes: [("out", 3990)] })
    == expected("quick_first_pass")
}

// Files that are gone through more than once, or out of order.

fn passes_of_a(passes: Size, count: Size) -> Walk {
  offsets = List.filled_by(passes, _ => records(count, 80)).flat_map(pass => copy pass)
  Walk { cursor: reader("a.dat"), size: 80 * count, offsets }
}

fn scan_of_b(count: Size, from: Size = 0) -> Walk {
  Walk { cursor: reader("b.dat"), size: 120 * count, offsets: records(count, 120), from }
}

test "a file that's checked and then matched isn't gone through again and again" {
  walks = [passes_of_a(2, 20), scan_of_b(20, from: 20)]
  expect account_of_two(SmallTrace { walks }) == expected("check_and_match")
}

test "one that's rewound twice during the scan is" {
  walks = [passes_of_a(3, 10), scan_of_b(30)]
  expect account_of_two(SmallTrace { walks }) == expected("two_rewinds")
}

test "unless one run has just one of those rewinds during the scan" {
  save(1, SmallTrace { walks: [passes_of_a(3, 10), scan_of_b(30)] })
  save(2, SmallTrace { walks: [passes_of_a(3, 10), scan_of_b(17, from: 13)] })
  expect explain("t") == expected("late_scan")
}

test "a nested loop has a pass for every record" {
  walks = [
    Walk {
      cursor: reader("orders"),
      size: 960,
      offsets: List.filled_by(88, at => 80 * (at / 8 + 1)),
    },
    Walk {
      cursor: reader("prices"),
      size: 360,
      offsets: List.filled_by(88, at => 40 * (at % 8 + 1)),
    },
  ]

  expect account_of_two(SmallTrace { walks }) == expected("nested_loop")
}

const looked_up = [
  1, 49, 74, 76, 55, 11, 41, 48, 32, 90, 28, 40, 29, 92, 35, 52, 46, 17, 62, 84, 83, 59, 12, 39, 43,
  24, 79, 14, 23, 9, 69, 9, 23, 14, 79, 24, 43, 39, 12, 59, 83, 84, 62, 17, 46, 52, 35, 92, 29, 40,
  28, 90, 32, 48, 41, 11, 55, 76, 74, 49, 1, 27, 30, 10, 64,
]

test "a lookup has a jump for every record" {
  walks = [
    Walk { cursor: reader("orders"), size: 5280, offsets: records(65, 80) },
    Walk {
      cursor: reader("customers"),
      size: 12_000,
      offsets: looked_up.map(record => 120 * record),
    },
  ]

  expect account_of_two(SmallTrace { walks }) == expected("lookup")
}

test "a file that's read backward and then written has an order" {
  walks = [
    Walk { cursor: reader("a"), size: 3328, offsets: records(12, 256).reversed() },
    Walk { cursor: writer("a"), offsets: records(12, 600), from: 12 },
  ]

  expect account_of_two(SmallTrace { walks, final_sizes: [("a", 7200)] })
    == expected("backward_then_written")
}

// Accounts under `--same`.

// A file that's seen just once, at its start.
fn glimpse(cursor: Cursor, size: Offset) -> Walk { Walk { cursor, size, offsets: [0] } }

test "dated inputs and reports are explained as two files" {
  var listed = List<(Text, Offset)>()
  for day in 1..=2 {
    (orders, report, count) = ("orders.0{day}.dat", "report.0{day}.out", 20 + day)
    listed.push((orders, 80 * count))
    save(day, SmallTrace {
      command: ["job", orders],
      listed: listed.sorted(),
      walks: [
        Walk { cursor: reader(orders), size: 80 * count, offsets: records(17, 80) },
        Walk { cursor: writer(report), offsets: records(17, 133) },
      ],
      final_sizes: [(report, 133 * count)],
    })

    listed.push((report, 133 * count))
  }

  expect explain("t", ["orders.*.dat", "report.*.out"]) == expected("dated_names")
}

test "a wildcard has one row among the unexplained files" {
  for day in 1..=2 {
    save(day, SmallTrace {
      listed: List.filled_by(day, at => ("index.{at + 1}", 50))
        + List.filled_by(day + 1, at => ("old.{at}", 5))
        + [("parms.{day}", 9)],
      walks: [glimpse(writer("/x/log.{day}"), 0), glimpse(reader("parms.{day}"), 9)],
      mapped: ["index.{day}"],
      final_sizes: [("/x/log.{day}", 0)],
    })
  }

  expect explain("t", ["/x/log.*", "parms.*", "index.*", "old.*"])
    == expected("dated_names_unexplained")
}

fn account_of_parts(walks: [Walk]) -> Text { account_of_two(SmallTrace { walks }, ["part.*"]) }

test "parts that are read in turn are one scan, even if the last is empty" {
  expect account_of_parts([
    Walk { cursor: reader("part.1"), size: 1280, offsets: records(15, 80) },
    Walk { cursor: reader("part.2"), size: 880, offsets: records(11, 80), from: 15 },
    Walk { cursor: reader("part.3"), size: 0, offsets: [0], from: 26 },
  ]) == expected("parts_in_turn")
}

test "parts that are each seen once never move, however their offsets line up" {
  expect account_of_parts(List.filled_by(12, at => Walk {
    cursor: reader("part.{(at + 1).zero_pad(2)}"),
    size: 1600,
    offsets: [80 * (at + 1)],
    from: at,
  })) == expected("parts_seen_once")
}

test "a part that's taken up again goes on from where it was left" {
  offsets = records(12, 80)
  expect account_of_parts([
    Walk { cursor: reader("part.1"), size: 1040, offsets: offsets[..6] },
    Walk { cursor: reader("part.2"), size: 560, offsets: offsets[..6], from: 6 },
    Walk { cursor: reader("part.1"), size: 1040, offsets: offsets[6..], from: 12 },
  ]) == expected("part_taken_up_again")
}

test "parts that are gone through twice aren't gone through again and again" {
  parts = List.filled_by(6, turn => Walk {
    cursor: reader("part.{turn % 3 + 1}"),
    size: 1680,
    offsets: records(6, 80).map(offset => offset + 560 * (turn % 3)),
    from: 6 * turn,
  })

  expect account_of_parts(
    parts + [Walk { cursor: reader("b"), size: 4440, offsets: records(36, 120) }]
  ) == expected("parts_twice")
}

test "two parts that are written at once each have their own final size" {
  run = SmallTrace {
    walks: [
      Walk { cursor: writer("part.a"), offsets: records(20, 70) },
      Walk { cursor: writer("part.b"), offsets: records(20, 333) },
    ],
    final_sizes: [("part.a", 1540), ("part.b", 7326)],
  }

  expect account_of_two(run, ["part.*"]) == expected("parts_written_at_once")
}

// Reports on sizes under `--same`.

test "the sizes of dated inputs and reports give their records" {
  var earlier = List<(Text, Offset)>()
  for at, count in [10, 11, 13, 16, 20, 14] {
    orders: (Text, Offset) = ("orders.0{at + 1}.dat", 80 * count)
    report: (Text, Offset) = ("report.0{at + 1}.out", 133 * (count + 2))
    save(at + 1, SmallTrace {
      listed: [orders] + earlier,
      walks: [glimpse(reader(orders.0), orders.1), glimpse(writer(report.0), 7)],
      final_sizes: [report],
    })

    earlier.append([orders, report])
  }

  expect sizes("t", ["orders.*.dat", "report.*.out"])
    == """
      `orders.*.dat`: 80-byte records
        fitting: 800 (10), 880 (11), 1040 (13), 1280 (16)
        withheld: 1600 (20), 1120 (14)
      `report.*.out`: 133-byte records
        fitting: 1596 (12), 1729 (13), 1995 (15), 2394 (18)
        withheld: 2926 (22), 2128 (16)
        as many records as `orders.*.dat`, plus 2
      A length may be a few records. More runs on different data make that less likely.
      """
      + "\n"
}

test "a size comes from the last file that was open, or else the last that was there" {
  feeds = [660, 780, 960, 1200, 1500, 1200]
  masters = [1350, 1500, 1650, 1950, 2400, 3000, 2100]
  rates = [640, 120, 680, 80, 400, 400]
  var earlier: List<(Text, Offset)> = [("feed.99", 7)]
  for day in 1..=6 {
    feed: (Text, Offset) = ("feed.0{day}", feeds[day - 1])
    master: (Text, Offset) = ("master.0{day - 1}", masters[day - 1])
    earlier.push(("rates.0{day}", rates[day - 1]))
    save(day, SmallTrace {
      listed: [feed, master] + earlier,
      walks: [
        glimpse(reader(feed.0), feed.1),
        glimpse(reader(master.0), master.1),
        glimpse(writer("master.0{day}"), 7),
      ],
      final_sizes: [("master.0{day}", masters[day])],
    })

    earlier.append([feed, master])
  }

  expect sizes("t", ["feed.*", "master.*", "rates.*"])
    == """
      `feed.*`: 60-byte records
        fitting: 660 (11), 780 (13), 960 (16), 1200 (20)
        withheld: 1500 (25), 1200 (20)
      `master.*`: 150-byte records
        fitting: 1500 (10), 1650 (11), 1950 (13), 2400 (16)
        withheld: 3000 (20), 2100 (14)
      `rates.*`: 40-byte records
        fitting: 640 (16), 120 (3), 680 (17), 80 (2)
        withheld: 400 (10), 400 (10)
      A length may be a few records. More runs on different data make that less likely.
      """
      + "\n"
}

test "a wildcard takes just the whole names that it matches, and is ordered like any other" {
  names = "01/rates 02/rates a/b/rates in..dat in.1.dat in.1.dat.bak in.2.dat in.x/y.dat inX1.dat "
    + "in.old.1.dat"
  save(1, SmallTrace { listed: names.words().map(name => (copy name, 5)) })
  expect sizes("t", ["in.old.*.dat", "in.*.dat", "*/rates"])
    == """
      `*/rates`: too few sizes
      `a/b/rates`: too few sizes
      `in.*.dat`: too few sizes
      `in..dat`: too few sizes
      `in.1.dat.bak`: too few sizes
      `in.old.*.dat`: too few sizes
      `in.x/y.dat`: too few sizes
      `inX1.dat`: too few sizes
      A length may be a few records. More runs on different data make that less likely.
      """
      + "\n"
}

test "a wildcard may match a name from any part of a trace" {
  save(1, SmallTrace {
    listed: [("a1", 5)],
    walks: [Walk { cursor: reader("b1"), offsets: [] }],
    mapped: ["c1"],
    final_sizes: [("d1", 5)],
  })

  expect sizes("t", ["a*", "b*", "c*", "d*"]).starts_with("`a*`: too few sizes\n`c*`: ")
}

test "a copy of a trace can't confirm it by having a file renamed" {
  save(1, SmallTrace { listed: [("a.1", 5)] })
  io.save("t/run-2.jsonl", io.read_text("t/run-1.jsonl").replace("a.1", "a.2"))
  expect sizes("t").starts_with("`a.1`: too few sizes\n`a.2`: ")

  answer = sizes("t", ["a.*"]) catch e { "{e}" }
  expect answer.contains("run 2 is a copy of run 1")
}
