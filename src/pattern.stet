// A pattern is a statement about a job that its runs could show to be false.
import ./evidence { Evidence, MinTrials, Split, Tally, Trials }
import ./motion { Motion }
import ./relation { Relation }
import ./runs { Run }
import ./trace { Cursor }
import ./track { Track }

pub type Pattern = moves(Cursor, Motion) | related(leader: Cursor, Relation, follower: Cursor)

pub fn Pattern.cursors(self) -> List<Cursor> {
  match self {
    :moves(cursor, _) => [cursor]
    :related(leader, _, follower) => [leader, follower]
  }
}

fn Pattern.min_trials(self) -> MinTrials {
  match self {
    :moves(_, motion) => motion.min_trials
    :related(_, relation, _) => relation.min_trials()
  }
}

fn Pattern.trials(self, run: Run) -> Trials {
  match self {
    :moves(cursor, motion) => motion.trials(run.tracks.get(cursor) else return Trials {})
    :related(leader, relation, follower) => {
      led = run.tracks.get(leader) else return Trials {}

      // The leader's advances are trials even in a run that doesn't have the follower.
      match run.tracks.get(follower) {
        some(followed) => relation.trials(led, followed)
        none => relation.trials(led, Track.still())
      }
    }
  }
}

pub fn Pattern.tallies(self, runs: [Run]) -> List<Tally> { runs.map(run => @trials(run).tally) }

pub fn Pattern.holds_on(self, runs: [Run]) -> Bool { evidence.holds(@tallies(runs), @min_trials()) }

// A pattern that held on the withheld runs. One of them shows it at `example_line`.
pub type Finding {
  pub readonly pattern: Pattern,
  pub readonly evidence: Evidence,
  pub readonly example_run: Size,  // An index into the withheld runs.
  pub readonly example_line: Size,
}

fn Pattern.example(self, runs: [Run]) -> (Size, Size)? {
  for index, run in runs {
    if @trials(run).example is some(line) { return (index, line) }
  }

  none
}

pub fn confirm(take pattern: Pattern, split: Split) -> Finding? {
  claim (result is not none)
    == (old pattern.holds_on(split.fitting) and old pattern.holds_on(split.withheld))
  claim if result is some(finding) { identical(finding.pattern, old pattern) }
  claim if result is some(finding) {
    finding.evidence.counts(
      finding.pattern.tallies(split.fitting),
      finding.pattern.tallies(split.withheld),
    )
  }

  fitting = pattern.tallies(split.fitting)
  withheld = pattern.tallies(split.withheld)
  confirmed = try evidence.confirm(fitting, withheld, pattern.min_trials())
  (example_run, example_line) = pattern.example(split.withheld) else panic("a trial has passed")
  Finding { pattern, evidence: confirmed, example_run, example_line }
}
