// Whole answers for jobs that go through one file several times, and scan another.
import system { FakeDisk }
import ./explain
import ./simulated { reader }
import ./small_traces { SmallTrace, Walk, expected, records, save }

with Fs, Disk, FileInfo, FileControl = FakeDisk.new()

fn passes_of_a(passes: Size, count: Size) -> Walk {
  offsets = List.filled_by(passes, _ => records(count, 80)).flat_map(pass => copy pass)
  Walk { cursor: reader("a.dat"), size: 80 * count, offsets }
}

fn scan_of_b(count: Size, from: Size = 0) -> Walk {
  Walk { cursor: reader("b.dat"), size: 120 * count, offsets: records(count, 120), from }
}

test "a file that's checked and then matched isn't gone through again and again" {
  for day in 1..=2 {
    save(day, SmallTrace { walks: [passes_of_a(2, 20), scan_of_b(20, from: 20)] })
  }

  expect explain.explain("t") == expected("check_and_match")
}

test "one that's rewound twice during the scan is" {
  for day in 1..=2 {
    save(day, SmallTrace { walks: [passes_of_a(3, 10), scan_of_b(30)] })
  }

  expect explain.explain("t") == expected("two_rewinds")
}

test "unless one run has just one of those rewinds during the scan" {
  save(1, SmallTrace { walks: [passes_of_a(3, 10), scan_of_b(30)] })
  save(2, SmallTrace { walks: [passes_of_a(3, 10), scan_of_b(17, from: 13)] })
  expect explain.explain("t") == expected("late_scan")
}
