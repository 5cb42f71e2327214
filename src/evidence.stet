// Decides which runs are withheld, and whether a pattern held on them.
import ./runs { Run }

// Whole runs are withheld, since neighboring samples of one run are too alike to check each other.
pub type Split { pub readonly fitting: [Run], pub readonly withheld: [Run] }

// Withholds the last third of the runs, and at least one unless there's only one.
pub fn split(runs: [Run]) -> Split {
  // Each run is on exactly one side, and given two runs, neither side is empty.
  claim result.fitting.size + result.withheld.size == runs.size
  claim identical(result.fitting, runs[..result.fitting.size])
  claim identical(result.withheld, runs[result.fitting.size..])
  claim if runs.size >= 2 { result.fitting.size >= 1 and result.withheld.size >= 1 }

  withheld_count = if runs.size < 2 { 0 } else { max(runs.size / 3, 1) }
  boundary = runs.size - withheld_count
  Split { fitting: runs[..boundary], withheld: runs[boundary..] }
}

// How a pattern fared in the trials that could have shown it to be false.
pub data Tally { passed: Size = 0, failed: Size = 0 }

pub fn Tally.trials(self) -> Int { @passed + @failed }

// Sampling misses some events, so one trial in ten may fail.
fn Tally.is_good(self) -> Bool { @passed >= 9 * @failed }

fn total(tallies: [Tally]) -> Tally {
  Tally { passed: tallies.sum(tally => tally.passed), failed: tallies.sum(tally => tally.failed) }
}

// A pattern's trials in one run. `example` is a line of the trace at which one of them passed.
pub data Trials { tally: Tally = Tally {}, example: Size? = none }

pub fn Trials.add(edit self, passed: Bool, line: Size) {
  if not passed {
    @tally.failed += 1
    return
  }

  // Changing the example at each power of two leaves one from well into the run.
  @tally.passed += 1
  if (@tally.passed & (@tally.passed - 1)) == 0 { @example = line }
}

// How many trials it takes to rule out luck, for most patterns.
pub const usual_min_trials = 8

pub type MinTrials = Int where it >= 1

pub spec fn nine_in_ten(passed: Int, failed: Int) -> Bool { 10 * passed >= 9 * (passed + failed) }

// Takes a tally for each run. A long run that agrees can't outvote one that clearly doesn't.
pub spec fn meets_the_bar(tallies: [Tally], min_trials: Int) -> Bool {
  passed = tallies.sum(tally => tally.passed)
  failed = tallies.sum(tally => tally.failed)
  passed + failed >= min_trials and nine_in_ten(passed, failed) and every tally in tallies {
    if tally.passed + tally.failed >= min_trials { nine_in_ten(tally.passed, tally.failed) }
  }
}

pub fn holds(tallies: [Tally], min_trials: MinTrials) -> Bool {
  claim result == meets_the_bar(tallies, min_trials)

  all = total(tallies)
  all.trials() >= min_trials
    and all.is_good()
    and tallies.all(tally => tally.trials() < min_trials or tally.is_good())
}

// Whatever the account reports carries one of these, and only `confirm` can make one.
pub type Evidence {
  pub readonly fitting: Tally,
  pub readonly withheld: Tally,
  pub readonly untried_runs: Size,  // The withheld runs that had no trials.
}
  claim @withheld.passed >= 1 and nine_in_ten(@withheld.passed, @withheld.failed)

pub spec fn is_total(sum: Tally, tallies: [Tally]) -> Bool {
  sum.passed == tallies.sum(tally => tally.passed)
    and sum.failed == tallies.sum(tally => tally.failed)
}

// Each side's counts are its own, and no run is left out of them.
pub spec fn Evidence.counts(self, fitting: [Tally], withheld: [Tally]) -> Bool {
  is_total(@fitting, fitting)
    and is_total(@withheld, withheld)
    and @untried_runs == withheld.count(tally => tally.passed + tally.failed == 0)
}

pub fn confirm(fitting: [Tally], withheld: [Tally], min_trials: MinTrials) -> Evidence? {
  claim (result is not none)
    == (meets_the_bar(fitting, min_trials) and meets_the_bar(withheld, min_trials))
  claim if result is some(evidence) { evidence.counts(fitting, withheld) }

  if not holds(fitting, min_trials) or not holds(withheld, min_trials) { return none }
  untried_runs = withheld.count(tally => tally.trials() == 0)
  Evidence { fitting: total(fitting), withheld: total(withheld), untried_runs }
}
