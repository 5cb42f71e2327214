// Saves small traces whose every offset is written out.
import io
import ./trace { Cursor, DataFile, Line, Offset }

// A cursor that's open from sample `from`, counting from 0, and has an offset in each sample.
// `size` is the size of an input, or the final size of an output, which grows with its offset.
pub data Walk { cursor: Cursor, size: Offset, offsets: List<Offset>, from: Size = 0 }

// Returns the offset after each of `count` records.
pub fn records(count: Size, bytes: Offset) -> List<Offset> {
  List.filled_by(count, at => bytes * (at + 1))
}

// Saves t/run-DAY.jsonl.
pub fn save(day: Size, walks: [Walk]) {
  var inputs = List<DataFile>(), outputs = List<DataFile>(), samples = List<trace.Sample>()
  for index, walk in walks {
    file = DataFile { name: walk.cursor.file, size: walk.size }
    if walk.cursor.access is :read { inputs.push(file) } else { outputs.push(file) }
    while samples.size < walk.from + walk.offsets.size {
      samples.push(trace.Sample { micros: 1000 * (samples.size + 1), positions: [] })
    }

    for at, offset in walk.offsets {
      size = if walk.cursor.access is :read { walk.size } else { offset }
      samples[walk.from + at].positions.push((index, offset, size))
    }
  }

  start = trace.Start { command: ["job"], time: Moment.from_seconds(day), data_files: inputs }
  end = trace.End { exit: :exited(0), samples: samples.size, final_sizes: outputs }
  lines = [Line.start(start)]
    + walks.map(walk => Line.cursor(walk.cursor))
    + samples.map(sample => Line.sample(sample))
    + [Line.end(end)]
  io.make_folders("t")
  io.save("t/run-{day}.jsonl", lines.map(line => line.encode()).join(""))
}
