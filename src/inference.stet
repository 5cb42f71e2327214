// All that a set of runs shows.
import ./evidence { Split }
import ./length { Length }
import ./pattern { Finding, Pattern }
import ./proposals
import ./runs { Run }
import ./sizes
import ./stride { Stride }
import ./trace { Cursor }

pub type Inference {
  pub readonly runs: [Run],
  pub readonly split: Split,
  pub readonly cursors: List<Cursor>,  // Those of every run, by name.
  pub readonly strides: Map<Cursor, Stride>,
  pub readonly record_lengths: Map<Text, Length>,  // What each file's sizes suggest.
  pub readonly findings: List<Finding>,
  pub readonly rejected_count: Size,  // The patterns that were proposed, and then not confirmed.
}

fn cursors_of(runs: [Run]) -> List<Cursor> {
  var cursors = Set<Cursor>()
  for run in runs { cursors.extend(run.tracks.keys()) }
  cursors.keys().sorted_by(cursor => (cursor.file[..], Int(cursor.access), cursor.number))
}

// A relation was proposed because of how its cursors move, so it falls if those motions do.
fn without_unfounded(take findings: List<Finding>) -> List<Finding> {
  claim every kept in result {
    any finding in old findings { identical(kept, finding) }
  }

  var movers = Set<Cursor>()
  for finding in findings {
    if finding.pattern is :moves(cursor, _) { _ = movers.add(cursor) }
  }

  findings.filter(finding => finding.pattern.cursors().all(cursor => movers.has(cursor)))
}

fn confirm_each(proposed: [Pattern], split: Split) -> List<Finding> {
  claim every finding in result { finding.pattern.holds_on(split.withheld) }
  claim every finding in result {
    any each in proposed { identical(each, finding.pattern) }
  }

  claim every finding in result {
    finding.evidence.counts(
      finding.pattern.tallies(split.fitting),
      finding.pattern.tallies(split.withheld),
    )
  }

  without_unfounded(proposed.filter_map(each => pattern.confirm(each, split)))
}

fn record_lengths(cursors: [Cursor], split: Split) -> Map<Text, Length> {
  claim every _, bytes in result { not length.could_be_block(bytes) }

  var lengths = Map<Text, Length>()
  for history in sizes.histories(Set.of(cursors.map(cursor => copy cursor.file)), split) {
    if length.judge(history) is :records(bytes, _) { lengths[history.file] = bytes }
  }

  lengths
}

pub fn infer(runs: [Run]) -> Inference {
  // Every pattern that's reported held on the withheld runs.
  claim every finding in result.findings { finding.pattern.holds_on(result.split.withheld) }

  // The withheld runs had no part in finding it.
  claim every finding in result.findings {
    any proposed in proposals.propose(cursors_of(result.split.fitting), result.split.fitting) {
      identical(proposed, finding.pattern)
    }
  }

  // The counts that come with it are those of its own trials, on each side.
  claim every finding in result.findings {
    finding.evidence.counts(
      finding.pattern.tallies(result.split.fitting),
      finding.pattern.tallies(result.split.withheld),
    )
  }

  // Each stride is the one that was found for its own cursor.
  claim every cursor, shown in result.strides {
    identical(stride.find(cursor, result.split), shown)
  }

  // No possible block size is kept as a record's length.
  claim every _, bytes in result.record_lengths { not length.could_be_block(bytes) }

  claim identical(result.split, evidence.split(runs))

  split = evidence.split(runs)
  var strides = Map<Cursor, Stride>()
  for cursor in cursors_of(split.fitting) {
    strides[cursor] = stride.find(cursor, split) else continue
  }

  proposed = proposals.propose(cursors_of(split.fitting), split.fitting)
  findings = confirm_each(proposed, split)
  rejected_count = proposed.size - findings.size
  cursors = cursors_of(runs)
  Inference {
    runs,
    split,
    cursors,
    strides,
    record_lengths: record_lengths(cursors, split),
    findings,
    rejected_count,
  }
}

// Returns the finding about how this cursor moves.
pub fn Inference.motion_finding(self, cursor: Cursor) -> read Finding? {
  @findings.first_where(finding => finding.pattern.cursors() == [cursor])
}

// Whether anything was confirmed about this cursor.
pub fn Inference.explains(self, cursor: Cursor) -> Bool {
  @strides.has(cursor) or @motion_finding(cursor) is not none
}

// Whether this cursor's file was opened for another purpose too.
pub fn Inference.has_other_access(self, cursor: Cursor) -> Bool {
  first = @cursors.partition_point(other => other.file < cursor.file)
  end = @cursors.partition_point(other => other.file <= cursor.file)
  @cursors[first..end].any(other => other.access != cursor.access)
}
