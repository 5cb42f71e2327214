// Whole answers for jobs that take a quick look at a file before they scan it.
import system { FakeDisk }
import ./explain
import ./simulated { reader, writer }
import ./small_traces { SmallTrace, Walk, expected, records, save }

with Fs, Disk, FileInfo, FileControl = FakeDisk.new()

test "a look at a trailer doesn't hide a merge" {
  for day in 1..=2 {
    save(day, SmallTrace {
      walks: [
        Walk { cursor: reader("a.dat"), size: 2400, offsets: [2400] + records(30, 80) },
        Walk { cursor: reader("b.dat"), size: 3600, offsets: records(30, 120), from: 1 },
      ],
    })
  }

  expect explain.explain("t") == expected("look_at_trailer")
}

test "a quick first pass doesn't hide the input of an output" {
  for day in 1..=2 {
    save(day, SmallTrace {
      walks: [
        Walk { cursor: reader("orders.dat"), size: 2400, offsets: [1200, 2400] + records(30, 80) },
        Walk { cursor: writer("out"), offsets: records(30, 133), from: 2 },
      ],
      final_sizes: [("out", 3990)],
    })
  }

  expect explain.explain("t") == expected("quick_first_pass")
}
