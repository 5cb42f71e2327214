// Whole answers for runs that use several files of one pattern.
import system { FakeDisk }
import ./explain
import ./simulated { reader, writer }
import ./small_traces { SmallTrace, Walk, expected, records, save }

with Fs, Disk, FileInfo, FileControl = FakeDisk.new()

fn account_of(walks: [Walk], final_sizes: small_traces.Sizes = []) -> Text {
  for day in 1..=2 { save(day, SmallTrace { walks, final_sizes }) }
  explain.explain("t", ["part.*"])
}

test "parts that are read in turn are one scan, even if the last is empty" {
  expect account_of([
    Walk { cursor: reader("part.1"), size: 1280, offsets: records(15, 80) },
    Walk { cursor: reader("part.2"), size: 880, offsets: records(11, 80), from: 15 },
    Walk { cursor: reader("part.3"), size: 0, offsets: [0], from: 26 },
  ]) == expected("parts_in_turn")
}

test "parts that are each seen once never move, however their offsets line up" {
  expect account_of(List.filled_by(12, at => Walk {
    cursor: reader("part.{(at + 1).zero_pad(2)}"),
    size: 1600,
    offsets: [80 * (at + 1)],
    from: at,
  })) == expected("parts_seen_once")
}

test "two parts that are written at once each have their own final size" {
  expect account_of(
    [
      Walk { cursor: writer("part.a"), offsets: records(20, 70) },
      Walk { cursor: writer("part.b"), offsets: records(20, 333) },
    ],
    final_sizes: [("part.a", 1540), ("part.b", 7326)],
  ) == expected("parts_written_at_once")
}
