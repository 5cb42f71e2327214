// A count of -1 stands for none.
fn file(name: Str, fitting: [Int], withheld: [Int]) -> Counts {
  Counts {
    file: name,
    fitting: fitting.map(count => Count.of(count)),
    withheld: withheld.map(count => Count.of(count)),
  }
}

test "a file that shares fewer than 4 different counts is passed over" {
  own = file("c", [1, 2, 3, 3, 5], [4])
  few = file("a", each([1, 2, 3, 3, -1], [-1, -1, -1, -1, -1]), [4])
  expect find_match(own, [few]) is none
  expect find_match(own, [few, file("b", [0, 1, 2, -1, 4], [3])])
    == Match { other: "b", difference: 1 }
}

test "a count isn't new if the file had it in a fitting run that the other wasn't in" {
  other = file("a", [1, 2, 3, 4, -1], [5, -1])
  expect find_match(file("b", [1, 2, 3, 4, 5], [5, 6]), [other]) is none
  expect find_match(file("b", [1, 2, 3, 4, 6], [5, 6]), [other])?.difference == 0
}

test "files that share no withheld run don't match" {
  expect find_match(file("b", [1, 2, 3, 4], [5, -1]), [file("a", [1, 2, 3, 4], [-1, 5])]) is none
}

test "nor do files whose difference changes to another constant" {
  expect find_match(file("b", [1, 2, 3, 4], [6, 7]), [file("a", [1, 2, 3, 4], [5, 6])]) is none
}
