// Finds files that have as many records as each other, give or take a constant.
import ./length { Count, Verdict, min_different_sizes }
import ./sizes { History }

// A file's number of records in each run, on each side of the split.
pub data Counts { file: Text, fitting: List<Count?>, withheld: List<Count?> }

pub fn of(history: History, verdict: Verdict) -> Counts? {
  if verdict is not :records(..) { return none }
  Counts {
    file: history.file,
    fitting: history.fitting.map(size => verdict.count(try size)),
    withheld: history.withheld.map(size => verdict.count(try size)),
  }
}

// A file has `difference` more records than the one called `other`.
pub data Match { other: Text, difference: Int }

// Returns a file's counts in just the runs where the other file has one too.
fn shared(own: [Count?], other: [Count?]) -> List<Count> {
  var counts = List<Count>()
  for at, count in own {
    if count is some(known) and other[at] is not none { counts.push(known) }
  }

  counts
}

// Returns the difference between two files' counts, if it's the same in all the runs that have
// both.
fn constant_difference(own: [Count?], other: [Count?]) -> Int? {
  var constant: Int? = none
  for at, count in own {
    difference = (count else continue) - (other[at] else continue)
    if constant is some(before) and before != difference { return none }
    constant = difference
  }

  constant
}

// Returns the first of these files that matches in the fitting runs, and its difference.
fn fit(own: Counts, earlier: [Counts]) -> (Size, Int)? {
  for index, other in earlier {
    difference = constant_difference(own.fitting, other.fitting) else continue
    if Set.of(shared(own.fitting, other.fitting)).size >= min_different_sizes {
      return (index, difference)
    }
  }

  none
}

// Only one file is tried on the withheld runs, or they would have a part in choosing it.
pub fn find_match(own: Counts, earlier: [Counts]) -> Match? {
  (index, difference) = try fit(own, earlier)
  other = earlier[index]
  if constant_difference(own.withheld, other.withheld) != difference { return none }
  if shared(own.withheld, other.withheld).all(count => own.fitting.has(count)) { return none }
  Match { other: other.file, difference }
}
