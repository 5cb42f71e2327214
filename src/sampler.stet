// Turns snapshots of descriptors, which come and go, into a trace of cursors.
must only panic explicitly  // A panic while the job runs would kill it.

import ./data_folder { DataFolder }
import ./procfs { Descriptor, OpenFile }
import ./trace { Cursor, Line, Offset }

// The descriptor that stands for a cursor, and the offset that the trace gives it.
data Holder { file: OpenFile, cursor: Cursor, offset: Offset }

pub type Sampler {
  data: DataFolder,
  indexes: Map<Cursor, Size> = Map(),
  holders: Map<Descriptor, Holder> = Map(),
  deleted_files: Map<(Int, Int), Int> = Map(),  // Numbers them, by device and inode.
  last_positions: List<(Size, Offset, Offset)> = [],
  mapped: Set<Text> = Set(),
  written: Map<Text, OpenFile> = Map(),  // The last file that was open for writing, by its name.
  samples: Size = 0,
  hidden_samples: Size = 0,
}

pub fn Sampler.new(take data: DataFolder) -> Sampler { Sampler { data } }

fn is_same_use(a: OpenFile, b: OpenFile) -> Bool {
  a.stat.is_same_file(b.stat) and a.info.access == b.info.access
}

// Takes readings of two descriptors in turn. They look separate if they never agree, and either one
// stands still or one stays ahead.
fn look_separate(readings: [Offset]) -> Bool {
  var is_still = [true, true], stays_ahead = true
  for at in 1..readings.size {
    if readings[at] == readings[at - 1] { return false }
    if at < 2 { continue }
    if readings[at] != readings[at - 2] { is_still[at % 2] = false }
    if (readings[at] > readings[at - 1]) == (readings[at - 1] > readings[at - 2]) {
      stays_ahead = false
    }
  }

  is_still[0] or is_still[1] or stays_ahead
}

// One offset that jumps at random looks separate for this long less than once in a billion tries.
const readings_to_separate = 48

// Descriptors share one offset after a dup or a fork, and /proc doesn't say which do. Two reads of
// a shared offset can differ too, if the job is moving it, and it may well come back to one place.
fn have_separate_offsets(a: OpenFile, b: OpenFile) -> Bool {
  var readings = List<Offset>()
  for turn in 0..readings_to_separate {
    offset = if turn % 2 == 0 { a.current_offset() } else { b.current_offset() }

    // One that has just been closed or reused shows nothing either way.
    readings.push(offset else return false)
    if not look_separate(readings) { return false }
  }

  true
}

fn Sampler.name_of(edit self, file: OpenFile) -> Text {
  if file.path is some(path) { return @data.name_of(path) }
  if @data.former_name(file.stat) is some(name) { return name }
  next = @deleted_files.size + 1
  "(deleted file {@deleted_files.get_or_insert((file.stat.device, file.stat.inode), next)})"
}

// Returns the cursor that this descriptor had in the last sample, if it's still on that file.
fn Sampler.kept_cursor(self, file: OpenFile) -> Cursor? {
  before = try @holders.get(file.descriptor)
  is_kept = is_same_use(before.file, file) and (file.path is none or file.path == before.file.path)
  if is_kept { before.cursor } else { none }
}

// Linux shows a descriptor that appends at 0 until its first write, though that goes to the file's
// end. So a job that keeps reopening a report would seem to keep going back to its start.
fn Sampler.offset_of(self, file: OpenFile, cursor: Cursor) -> Offset {
  if not file.info.appends or file.info.offset > 0 { return file.info.offset }

  // A first opening has nowhere to go back from.
  if not @indexes.has(cursor) { return 0 }
  if @holders.get(file.descriptor) is some(before) and before.cursor == cursor {
    // One that has stayed at 0 may never write, while other programs make the file grow.
    if before.offset == 0 { return 0 }

    // One that was reading in the middle of the file has really gone back.
    if file.info.access is :read_write and before.offset < before.file.stat.size { return 0 }
  }

  file.stat.size
}

// Returns a holder for each separate offset among these files.
fn Sampler.assign_cursors(edit self, files: [OpenFile]) -> List<Holder> {
  var holders = List<Holder>(), newcomers = List<OpenFile>()
  for file in files {
    match @kept_cursor(file) {
      some(cursor) => holders.push(Holder { file, cursor, offset: @offset_of(file, cursor) })
      none => newcomers.push(file)
    }
  }

  for file in newcomers {
    is_shared = holders.any(other => {
      is_same_use(other.file, file) and not have_separate_offsets(other.file, file)
    })

    if is_shared { continue }

    var cursor = Cursor { file: @name_of(file), access: file.info.access }
    while holders.any(other => other.cursor == cursor) { cursor.number += 1 }
    if cursor.access != :read and file.path is not none { @written[cursor.file] = file }
    holders.push(Holder { file, cursor, offset: @offset_of(file, cursor) })
  }

  holders
}

// Listing a process's mappings is slow, and they tend to last.
const samples_per_look_at_mappings = 32

// Samples these processes and their descendants, and returns the lines to add to the trace.
pub fn Sampler.sample(edit self, roots: [Int], micros: trace.Micros) -> List<Line> {
  seen = procfs.snapshot(roots, @samples % samples_per_look_at_mappings == 0)
  @samples += 1
  if seen.is_partial { @hidden_samples += 1 }
  for path in seen.mapped_paths {
    name = @data.name_of(path)
    if not trace.is_outside(name) { _ = @mapped.add(name) }
  }

  holders = @assign_cursors(seen.files)
  var lines = List<Line>(), positions = List<(Size, Offset, Offset)>()
  for holder in holders {
    next = @indexes.size
    index = @indexes.get_or_insert(holder.cursor, next)
    if index == next { lines.push(:cursor(holder.cursor)) }
    positions.push((index, holder.offset, holder.file.stat.size))
  }

  positions.sort()
  if positions != @last_positions { lines.push(:sample(trace.Sample { micros, positions })) }
  @last_positions = positions
  @holders = Map.of(holders, holder => (holder.file.descriptor, holder))
  lines
}

pub fn Sampler.end(self, exit: trace.Exit) -> trace.End {
  trace.End {
    exit,
    samples: @samples,
    hidden_samples: @hidden_samples,
    mapped: @mapped.keys(),
    final_sizes: @written.filter_map((name, file) => trace.DataFile {
      name,
      size: try file.current_size(),
    }),
  }
}
