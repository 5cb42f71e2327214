// Runs made-up jobs under a made-up sampler, so that tests know what the job really did.
import random
import ./loader { Loader }
import ./runs { Run }
import ./trace { Access, Cursor, Line, Offset }

pub fn reader(file: Str) -> Cursor { Cursor { file, access: :read } }
pub fn writer(file: Str) -> Cursor { Cursor { file, access: :write } }

// Each operation takes one microsecond, and a sample is taken about every `interval` of them.
pub type Machine {
  pub run_number: Size,
  pub interval: Int = 10,
  pub rng: random.Rng,
  pub readonly lines: List<Line>,
  positions: List<(Size, Offset, Offset)> = [],
  closed: Set<Size> = Set(),
  now: Int = 0,
  next_sample: Int = 0,
  samples: Size = 0,
}

pub fn Machine.open(edit self, file: Str, size: Offset, access: Access = :read) -> Size {
  index = @positions.size
  number = 1
    + @lines.count(line => line is :cursor(other) and other.file == file and other.access == access)
  @lines.push(:cursor(Cursor { file, access, number }))
  @positions.push((index, 0, size))
  index
}

pub fn Machine.create(edit self, file: Str) -> Size { @open(file, 0, :write) }

// A file stays closed until its next seek, read or write.
pub fn Machine.close(edit self, file: Size) {
  @hide(file)
  @work(1)
}

// Closes a file in no time, so that no sample comes before the next operation.
pub fn Machine.hide(edit self, file: Size) { _ = @closed.add(file) }

pub fn Machine.resize(edit self, file: Size, size: Offset) { @positions[file].2 = size }

pub fn Machine.offset(self, file: Size) -> Offset { @positions[file].1 }

pub fn Machine.is_at_end(self, file: Size) -> Bool { @offset(file) >= @positions[file].2 }

pub fn Machine.work(edit self, micros: Int) {
  @now += micros
  while @next_sample <= @now {
    positions = @positions.filter(position => not @closed.has(position.0))
    @lines.push(:sample(trace.Sample { micros: @next_sample, positions }))
    @samples += 1
    @next_sample += 1 + @interval / 2 + @rng.below(@interval)
  }
}

pub fn Machine.seek(edit self, file: Size, offset: Offset) {
  _ = @closed.swap_remove(file)
  @positions[file].1 = offset
  @work(1)
}

pub fn Machine.read(edit self, file: Size, bytes: Int) {
  @seek(file, min(@offset(file) + bytes, @positions[file].2))
}

pub fn Machine.read_to_end(edit self, file: Size, bytes: Int) {
  while not @is_at_end(file) { @read(file, bytes) }
}

pub fn Machine.write(edit self, file: Size, bytes: Int) {
  @positions[file].2 = max(@positions[file].2, @offset(file) + bytes)
  @read(file, bytes)
}

fn Machine.final_sizes(self) -> List<trace.DataFile> {
  var sizes = Map<Text, Offset>()
  cursors = @lines.filter_map(line => if line is :cursor(cursor) { copy cursor } else { none })
  for index, cursor in cursors {
    if cursor.access != :read { sizes[cursor.file] = @positions[index].2 }
  }

  sizes.map((name, size) => trace.DataFile { name, size })
}

// Returns the lines of one run's trace.
pub fn trace_of(run_number: Size, seed: Int, job: fn(edit Machine)) -> List<Line> {
  start = trace.Start { command: ["job"], time: Moment.from_seconds(run_number), data_files: [] }
  rng = random.new(seed *% 1000 +% run_number)
  var machine = Machine { run_number, rng, lines: [:start(start)] }
  job(edit machine)
  end = trace.End { exit: :exited(0), samples: machine.samples, final_sizes: machine.final_sizes() }
  machine.lines + [:end(end)]
}

pub fn load(number: Size, lines: [Line]) -> Run {
  var loader = Loader.new()
  {
    for line in lines { loader.add(line) }
    loader.finish(number)
  } catch e {
    panic("a simulated trace is valid: {e.problem}")
  }
}

pub fn runs(count: Size, job: fn(edit Machine), seed: Int = 1) -> List<Run> {
  List.filled_by(count, index => load(index + 1, trace_of(index + 1, seed, job)))
}
