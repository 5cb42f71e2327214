// Whole answers for jobs whose files have dated names.
import io
import system { FakeDisk }
import ./explain
import ./simulated { reader, writer }
import ./small_traces { SmallTrace, Walk, expected, records, save }
import ./trace { Cursor, Offset }

with Fs, Disk, FileInfo, FileControl = FakeDisk.new()

// A file that's seen just once, at its start.
fn glimpse(cursor: Cursor, size: Offset) -> Walk { Walk { cursor, size, offsets: [0] } }

test "dated inputs and reports are explained as two files" {
  var listed = List<(Text, Offset)>()
  for day in 1..=2 {
    (orders, report, count) = ("orders.0{day}.dat", "report.0{day}.out", 20 + day)
    listed.push((orders, 80 * count))
    save(day, SmallTrace {
      command: ["job", orders],
      listed: listed.sorted(),
      walks: [
        Walk { cursor: reader(orders), size: 80 * count, offsets: records(17, 80) },
        Walk { cursor: writer(report), offsets: records(17, 133) },
      ],
      final_sizes: [(report, 133 * count)],
    })

    listed.push((report, 133 * count))
  }

  expect explain.explain("t", ["orders.*.dat", "report.*.out"]) == expected("dated_names")
}

test "and their sizes give their records" {
  var earlier = List<(Text, Offset)>()
  for at, count in [10, 11, 13, 16, 20, 14] {
    orders: (Text, Offset) = ("orders.0{at + 1}.dat", 80 * count)
    report: (Text, Offset) = ("report.0{at + 1}.out", 133 * (count + 2))
    save(at + 1, SmallTrace {
      listed: [orders] + earlier,
      walks: [glimpse(reader(orders.0), orders.1), glimpse(writer(report.0), 7)],
      final_sizes: [report],
    })

    earlier.append([orders, report])
  }

  expect explain.sizes("t", ["orders.*.dat", "report.*.out"])
    == """
      `orders.*.dat`: 80-byte records
        fitting: 800 (10), 880 (11), 1040 (13), 1280 (16)
        withheld: 1600 (20), 1120 (14)
      `report.*.out`: 133-byte records
        fitting: 1596 (12), 1729 (13), 1995 (15), 2394 (18)
        withheld: 2926 (22), 2128 (16)
        as many records as `orders.*.dat`, plus 2
      A length may be a few records. More runs on different data make that less likely.
      """
      + "\n"
}

test "a size comes from the last file that was open, or else the last that was there" {
  feeds = [660, 780, 960, 1200, 1500, 1200]
  masters = [1350, 1500, 1650, 1950, 2400, 3000, 2100]
  rates = [640, 120, 680, 80, 400, 400]
  var earlier: List<(Text, Offset)> = [("feed.99", 7)]
  for day in 1..=6 {
    feed: (Text, Offset) = ("feed.0{day}", feeds[day - 1])
    master: (Text, Offset) = ("master.0{day - 1}", masters[day - 1])
    earlier.push(("rates.0{day}", rates[day - 1]))
    save(day, SmallTrace {
      listed: [feed, master] + earlier,
      walks: [
        glimpse(reader(feed.0), feed.1),
        glimpse(reader(master.0), master.1),
        glimpse(writer("master.0{day}"), 7),
      ],
      final_sizes: [("master.0{day}", masters[day])],
    })

    earlier.append([feed, master])
  }

  expect explain.sizes("t", ["feed.*", "master.*", "rates.*"])
    == """
      `feed.*`: 60-byte records
        fitting: 660 (11), 780 (13), 960 (16), 1200 (20)
        withheld: 1500 (25), 1200 (20)
      `master.*`: 150-byte records
        fitting: 1500 (10), 1650 (11), 1950 (13), 2400 (16)
        withheld: 3000 (20), 2100 (14)
      `rates.*`: 40-byte records
        fitting: 640 (16), 120 (3), 680 (17), 80 (2)
        withheld: 400 (10), 400 (10)
      A length may be a few records. More runs on different data make that less likely.
      """
      + "\n"
}

test "a pattern takes just the whole names that it matches, and is ordered like any other" {
  names = "01/rates 02/rates a/b/rates in..dat in.1.dat in.1.dat.bak in.2.dat in.x/y.dat inX1.dat "
    + "in.old.1.dat"
  save(1, SmallTrace { listed: names.words().map(name => (copy name, 5)) })
  expect explain.sizes("t", ["in.old.*.dat", "in.*.dat", "*/rates"])
    == """
      `*/rates`: too few sizes
      `a/b/rates`: too few sizes
      `in.*.dat`: too few sizes
      `in..dat`: too few sizes
      `in.1.dat.bak`: too few sizes
      `in.old.*.dat`: too few sizes
      `in.x/y.dat`: too few sizes
      `inX1.dat`: too few sizes
      A length may be a few records. More runs on different data make that less likely.
      """
      + "\n"
}

test "a pattern has one row among the unexplained files" {
  for day in 1..=2 {
    save(day, SmallTrace {
      listed: List.filled_by(day, at => ("index.{at + 1}", 50))
        + List.filled_by(day + 1, at => ("old.{at}", 5))
        + [("parms.{day}", 9)],
      walks: [glimpse(writer("/x/log.{day}"), 0), glimpse(reader("parms.{day}"), 9)],
      mapped: ["index.{day}"],
      final_sizes: [("/x/log.{day}", 0)],
    })
  }

  expect explain.explain("t", ["/x/log.*", "parms.*", "index.*", "old.*"])
    == expected("dated_names_unexplained")
}

test "a pattern may match a name from any part of a trace" {
  save(1, SmallTrace {
    listed: [("a1", 5)],
    walks: [Walk { cursor: reader("b1"), offsets: [] }],
    mapped: ["c1"],
    final_sizes: [("d1", 5)],
  })

  expect explain.sizes("t", ["a*", "b*", "c*", "d*"]).starts_with("`a*`: too few sizes\n`c*`: ")
}

test "a copy of a trace can't confirm it by having a file renamed" {
  save(1, SmallTrace { listed: [("a.1", 5)] })
  io.save("t/run-2.jsonl", io.read_text("t/run-1.jsonl").replace("a.1", "a.2"))
  expect explain.sizes("t").starts_with("`a.1`: too few sizes\n`a.2`: ")

  answer = explain.sizes("t", ["a.*"]) catch e { "{e}" }
  expect answer.contains("run 2 is a copy of run 1")
}
