// A size of 0 stands for none.
fn verdict_of(fitting: [Int], withheld: [Int]) -> Verdict {
  judge(History {
    file: "a",
    fitting: fitting.map(size => FileSize.of(size)),
    withheld: withheld.map(size => FileSize.of(size)),
  })
}

test "a length takes 4 different fitting sizes, and a new withheld one" {
  expect verdict_of([80, 160, 400, 560], [0, 160, 240]) == :records(80, 0)
  expect verdict_of([80, 160, 400, 160, 0], [240, 320]) == :too_few_sizes
  expect verdict_of([80, 160, 400, 560], [160, 560, 0]) == :too_few_sizes
  expect verdict_of([80, 160, 400, 560], []) == :too_few_sizes
  expect verdict_of([], [80]) == :too_few_sizes
}

test "one withheld size that's out of step defeats a length, and isn't used to refit it" {
  expect verdict_of([80, 160, 400, 560], [240, 241]) == :unconfirmed
  expect verdict_of([160, 320, 800, 1120], [480, 240]) == :unconfirmed
  expect verdict_of([4096, 8192, 12_288, 16_384], [100]) == :unconfirmed
}

test "a length is too short, a block's or a record's by its size alone" {
  bytes = each(1..=1100)
  verdict = verdict_of([8, 2, 5, 3].map(count => count * bytes + 7), [4 * bytes + 7])
  if bytes < 10 {
    expect verdict == :unconfirmed
  } else if bytes >= 500 or [16, 32, 64, 128, 256].has(bytes) {
    expect verdict == :blocks(bytes)
  } else {
    expect verdict == :records(bytes, 7)
  }
}

test "a header of more than a record leaves over only its last part" {
  expect verdict_of([1060, 820, 1300, 900], [20]) == :records(80, 20)
}

test "sizes can be as large as Linux allows" {
  most = Int.max_value()
  expect verdict_of([most, 7, most - 10, 27], [17]) == :records(10, 7)
}
