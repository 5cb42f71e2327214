// All that a set of runs shows.
import ./evidence { Split }
import ./motion { Motion }
import ./pattern { Finding, Pattern }
import ./runs { Run }
import ./stride { Stride }
import ./trace { Cursor }

pub type Inference {
  pub readonly runs: [Run],
  pub readonly split: Split,
  pub readonly cursors: List<Cursor>,  // Those of every run, by name.
  pub readonly strides: Map<Cursor, Stride>,
  pub readonly findings: List<Finding>,
  pub readonly rejected_count: Size,  // The patterns that were proposed, and then not confirmed.
}

fn cursors_of(runs: [Run]) -> List<Cursor> {
  var cursors = Set<Cursor>()
  for run in runs { cursors.extend(run.tracks.keys()) }
  cursors.keys().sorted_by(cursor => (cursor.file[..], Int(cursor.access), cursor.number))
}

// This is never given a withheld run, so those have no say in what's proposed.
fn propose(fitting: [Run]) -> List<Pattern> {
  cursors_of(fitting).filter_map(cursor => {
    Motion.all
      .map(motion => Pattern.moves(cursor, motion))
      .first_where(each => each.holds_on(fitting))
  })
}

pub fn infer(runs: [Run]) -> Inference {
  // Every pattern that's reported held on the withheld runs.
  claim every finding in result.findings { finding.pattern.holds_on(result.split.withheld) }

  split = evidence.split(runs)
  var strides = Map<Cursor, Stride>()
  for cursor in cursors_of(split.fitting) {
    strides[cursor] = stride.find(cursor, split) else continue
  }

  proposed = propose(split.fitting)
  findings = proposed.filter_map(each => pattern.confirm(each, split))
  rejected_count = proposed.size - findings.size
  Inference { runs, split, cursors: cursors_of(runs), strides, findings, rejected_count }
}

// Returns the finding about how this cursor moves.
pub fn Inference.motion_finding(self, cursor: Cursor) -> read Finding? {
  @findings.first_where(finding => finding.pattern.cursors() == [cursor])
}

// Whether anything was confirmed about this cursor.
pub fn Inference.explains(self, cursor: Cursor) -> Bool {
  @strides.has(cursor) or @motion_finding(cursor) is not none
}
