import ./simulated

fn tally(passed: Size, failed: Size) -> Tally { Tally { passed, failed } }

test "the last third of the runs is withheld" {
  (count, withheld) = each((0, 0), (1, 0), (2, 1), (3, 1), (5, 1), (6, 2))
  runs = simulated.runs(count, _ => {})
  expect split(runs).withheld.size == withheld
}

test "the bar is nine in ten of enough trials" {
  expect holds([tally(9, 1)], 8) and holds([tally(4, 0), tally(4, 0)], 8)
  expect not holds([tally(8, 1)], 8) and not holds([tally(7, 0)], 8) and not holds([], 1)
}

test "a long run that agrees can't outvote one that clearly doesn't" {
  expect not holds([tally(1000, 0), tally(0, 8)], 8)
  expect holds([tally(1000, 0), tally(0, 1)], 8)
}

test "a perfect fit confirms nothing without withheld trials" {
  expect confirm([tally(1000, 0)], [], 1) is none
  expect confirm([tally(1000, 0)], [tally(0, 0)], 1) is none
}
