// All that a set of runs shows.
import ./evidence { Split }
import ./runs { Run }
import ./stride { Stride }
import ./trace { Cursor }

pub type Inference {
  pub readonly runs: [Run],
  pub readonly split: Split,
  pub readonly cursors: List<Cursor>,  // Those of every run, by name.
  pub readonly strides: Map<Cursor, Stride>,
}

fn cursors_of(runs: [Run]) -> List<Cursor> {
  var cursors = Set<Cursor>()
  for run in runs { cursors.extend(run.tracks.keys()) }
  cursors.keys().sorted_by(cursor => (cursor.file[..], Int(cursor.access), cursor.number))
}

pub fn infer(runs: [Run]) -> Inference {
  split = evidence.split(runs)
  var strides = Map<Cursor, Stride>()
  for cursor in cursors_of(split.fitting) {
    strides[cursor] = stride.find(cursor, split) else continue
  }

  Inference { runs, split, cursors: cursors_of(runs), strides }
}

// Whether anything was confirmed about this cursor.
pub fn Inference.explains(self, cursor: Cursor) -> Bool { @strides.has(cursor) }
