// Finds files that have as many records as each other, give or take a constant.
import ./length { Count, Verdict, min_different_sizes }
import ./sizes { History }

// A file's number of records in each run, on each side of the split.
pub data Counts { file: Text, fitting: List<Count?>, withheld: List<Count?> }

pub fn of(history: History, verdict: Verdict) -> Counts? {
  if verdict is not :records(..) { return none }
  Counts {
    file: history.file,
    fitting: history.fitting.map(size => verdict.count(try size)),
    withheld: history.withheld.map(size => verdict.count(try size)),
  }
}

// A file has `difference` more records than the one called `other`.
pub data Match { other: Text, difference: Int }

// Returns a file's counts in just the runs where the other file has one too.
fn shared(own: [Count?], other: [Count?]) -> List<Count> {
  claim every count in result {
    any at in 0..own.size { own[at] == count and other.get(at) is some(some(_)) }
  }

  var counts = List<Count>()
  for at, count in own {
    if count is some(known) and other[at] is not none { counts.push(known) }
  }

  counts
}

spec fn differs_by(own: [Count?], other: [Count?], difference: Int) -> Bool {
  every at in 0..own.size {
    if own[at] is some(count) and other.get(at) is some(some(theirs)) {
      count - theirs == difference
    }
  }
}

// Returns the difference between two files' counts, if it's the same in all the runs that have
// both.
fn constant_difference(own: [Count?], other: [Count?]) -> Int? {
  claim if result is some(difference) { differs_by(own, other, difference) }

  var constant: Int? = none
  for at, count in own {
    invariant every difference: Int {
      if constant is none or constant == difference { differs_by(own[..at], other, difference) }
    }

    difference = (count else continue) - (other[at] else continue)
    if constant is some(before) and before != difference { return none }
    constant = difference
  }

  constant
}

// Returns the first of these files that matches in the fitting runs, and its difference.
fn fit(own: [Count?], earlier: [Counts]) -> (Size, Int)? {
  claim if result is some((index, difference)) {
    index < earlier.size and differs_by(own, earlier[index].fitting, difference)
  }

  for index, other in earlier {
    difference = constant_difference(own, other.fitting) else continue
    if Set.of(shared(own, other.fitting)).size >= min_different_sizes { return (index, difference) }
  }

  none
}

// A withheld run in which both files have counts gives this one a count that no fitting run did.
spec fn is_tried_on_new_count(own: Counts, other: Counts) -> Bool {
  any at in 0..own.withheld.size {
    own.withheld[at] is not none
      and other.withheld.get(at) is some(some(_))
      and not own.fitting.has(own.withheld[at])
  }
}

// Only one file is tried on the withheld runs, or they would have a part in choosing it.
pub fn find_match(own: Counts, earlier: [Counts]) -> Match? {
  // A match is with the one file that was fitted, and holds in every run that has both.
  claim if result is some(found) {
    fit(own.fitting, earlier) is some((index, difference))
      and found.other == earlier[index].file
      and found.difference == difference
      and differs_by(own.fitting, earlier[index].fitting, difference)
      and differs_by(own.withheld, earlier[index].withheld, difference)
      and is_tried_on_new_count(own, earlier[index])
  }

  (index, difference) = try fit(own.fitting, earlier)
  other = earlier[index]
  if constant_difference(own.withheld, other.withheld) != difference { return none }
  if shared(own.withheld, other.withheld).all(count => own.fitting.has(count)) { return none }
  Match { other: other.file, difference }
}
