// Saves small traces, whose every offset is written out, in the folder `t`.
import io
import ./trace { Cursor, DataFile, Line, Offset }

// A cursor that's open from sample `from`, counting from 0, and has an offset in each sample. Its
// file has `size`, or else grows with its offset. A cursor that's reopened has several walks.
pub data Walk { cursor: Cursor, offsets: List<Offset>, size: Offset? = none, from: Size = 0 }

// Returns the offset after each of `count` records.
pub fn records(count: Size, bytes: Offset) -> List<Offset> {
  List.filled_by(count, at => bytes * (at + 1))
}

pub type Sizes = List<(Text, Offset)>

// `listed` is what the data folder has as the run begins. By default that's the files that it
// reads.
pub data SmallTrace {
  command: List<Text> = ["job"],
  listed: Sizes? = none,
  walks: List<Walk> = [],
  exit: trace.Exit = :exited(0),
  hidden_samples: Size = 0,
  mapped: List<Text> = [],
  final_sizes: Sizes = [],
  left_running: Bool = false,
}

fn data_files(sizes: Sizes) -> List<DataFile> {
  sizes.map(((name, size)) => DataFile { name, size })
}

fn SmallTrace.inputs(self) -> Sizes {
  read = @walks.filter(walk => walk.cursor.access is :read)
  Set.of(read.filter_map(walk => (copy walk.cursor.file, try walk.size))).keys()
}

fn SmallTrace.samples(self, cursors: [Cursor]) -> List<trace.Sample> {
  count = @walks.map(walk => walk.from + walk.offsets.size).max() else 0
  var samples = List.filled_by(count, at => trace.Sample { micros: 1000 * (at + 1), positions: [] })
  for walk in @walks {
    index = cursors.find(walk.cursor) else panic("each walk's cursor is declared")
    for at, offset in walk.offsets {
      samples[walk.from + at].positions.push((index, offset, walk.size else offset))
    }
  }

  samples
}

// Saves t/run-DAY.jsonl.
pub fn save(day: Size, run: SmallTrace) {
  cursors = Set.of(run.walks.map(walk => copy walk.cursor)).keys()
  samples = run.samples(cursors)
  start = trace.Start {
    command: run.command,
    time: Moment.from_seconds(day),
    data_files: data_files(run.listed else run.inputs()),
  }

  end = trace.End {
    exit: run.exit,
    samples: samples.size,
    hidden_samples: run.hidden_samples,
    mapped: run.mapped,
    final_sizes: data_files(run.final_sizes),
    left_running: run.left_running,
  }

  lines = [Line.start(start)]
    + cursors.map(cursor => Line.cursor(cursor))
    + samples.map(sample => Line.sample(sample))
    + [Line.end(end)]
  io.make_folders("t")
  io.save("t/run-{day}.jsonl", lines.map(line => line.encode()).join(""))
}
