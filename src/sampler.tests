import file_details
import io
import random
import system { FakeDisk }
import ./fake_proc { add_process, close, open, seek }

with Fs, Disk, FileInfo, FileControl = FakeDisk.new()

// The job is process 10, whose child is 11.
fn new_sampler() -> Sampler {
  add_process(10, children: "11 ")
  add_process(11)
  io.make_folders("/data")
  Sampler.new(data_folder.list("/data", "/data"))
}

// Takes a sample, and shows each of its lines in short.
fn Sampler.next(edit self) -> List<Text> {
  @sample([10], 0).map(line => match line {
    :cursor(cursor) => "{cursor.file} {cursor.access} {cursor.number}"
    :sample(sample) => sample.positions.map(((index, offset, _)) => "{index}@{offset}").join(" ")
    :start(_) | :end(_) => panic("a sample has neither")
  })
}

test "only changes are written" {
  var sampler = new_sampler()
  open(10, 3, "a", 80)
  expect sampler.next() == ["a read 1", "0@80"]
  expect sampler.next().is_empty()
  seek(10, 3, 160)
  expect sampler.next() == ["0@160"]
  close(10, 3)
  expect sampler.next() == [""]
  expect sampler.end(:exited(0)) == trace.End { exit: :exited(0), samples: 4 }
}

test "a file keeps its cursor when it's reopened, and a reused descriptor doesn't" {
  var sampler = new_sampler()
  open(10, 3, "a", 80)
  expect sampler.next() == ["a read 1", "0@80"]
  close(10, 3)
  open(10, 3, "b", 7)
  open(11, 5, "a", 0)
  expect sampler.next() == ["b read 1", "0@0 1@7"]
}

test "an inherited descriptor is one cursor, and a second opening is another" {
  var sampler = new_sampler()
  open(10, 3, "a", 80)
  open(11, 0, "a", 80)
  expect sampler.next() == ["a read 1", "0@80"]
  seek(11, 0, 400)
  expect sampler.next() == ["a read 2", "0@80 1@400"]
  seek(11, 0, 80)
  expect sampler.next() == ["0@80 1@80"]
}

// Opens one file in both processes, and returns what a snapshot shows of each.
fn open_in_both() -> (OpenFile, OpenFile) {
  _ = new_sampler()
  for pid in [10, 11] {
    open(pid, 3, "a", 80)
    fake_proc.show_inode(pid, 3)
  }

  files = procfs.snapshot([10]).files
  (files[0], files[1])
}

test "a shared offset that moves between readings is still one cursor" {
  (a, b) = open_in_both()
  for offset in [80, 160, 240, 320] {
    Fs.read.answer_next(:ok(copy "pos: {offset}\nflags: 0\nino: {a.stat.inode}".bytes))
  }

  expect not have_separate_offsets(a, b)
}

type Way = still | scanning | jumping | revisiting

// Returns the offset at a step, where each step is one reading of either descriptor.
fn Way.offset(self, step: Int, edit rng: random.Rng) -> Int {
  match self {
    :still => 40_040
    :scanning => 80 * step
    :jumping => 80 * rng.below(1000)
    :revisiting => 80 * rng.below(2) * rng.below(1000)
  }
}

// Answers each reading of a descriptor with the next of these offsets, however few are taken.
type MovingOffsets { offsets: List<Int>, inode: Int, readings: Size = 0 }

MovingOffsets is Fs {
  fn read(edit self, _at: system.At, _max_bytes: Int) -> Fs.read {
    @readings += 1
    :ok(copy "pos: {@offsets[@readings - 1]}\nflags: 0\nino: {@inode}".bytes)
  }

  forward begin, write, list, list_with_stat, stat_path, prefetch, mkdir, mkdir_above, rename
  forward remove
}

// Whether two descriptors are called separate, if readings of them in turn give these offsets.
fn are_called_separate(offset_at: fn(Int) -> Int) -> Bool {
  (a, b) = open_in_both()
  with Fs = MovingOffsets { offsets: List.filled_by(100, offset_at), inode: a.stat.inode } {
    have_separate_offsets(a, b)
  }
}

test "a shared offset is one cursor, however it moves" (way: Way, seed: Int) {
  var rng = random.new(seed)
  expect not are_called_separate(step => way.offset(step, edit rng))
}

test "two offsets are told apart if one is still, or keeps ahead of the other" (seed: Int) {
  var rng = random.new(seed)
  (way, side) = (each(Way.scanning, Way.jumping, Way.revisiting), each(0, 1))
  is_ahead = each(false, true)
  expect are_called_separate(step => {
    if step % 2 == side { return way.offset(step, edit rng) }
    if is_ahead { 80_000 + 80 * step } else { Way.still.offset(step, edit rng) }
  })
}

test "a descriptor that has gone on to another file isn't a second opening of the first" {
  (a, b) = open_in_both()
  seek(11, 3, 7)
  fake_proc.show_inode(11, 3)
  expect have_separate_offsets(a, b)

  close(11, 3)
  open(11, 3, "b", 7)
  fake_proc.show_inode(11, 3)
  expect not have_separate_offsets(a, b)
}

// Takes a sample, and returns each cursor's index and offset.
fn Sampler.offsets(edit self) -> List<(Size, Offset)> {
  _ = @sample([10], 0)
  @last_positions.map(((index, offset, _)) => (index, offset))
}

const append_flag = 0o2000

fn flags_for(access: trace.Access, more: Int = 0) -> Text {
  "0{(Int(access) | more).to_radix(8, 1)}"
}

type AppenderStep = reopen(is_child: Bool) | write(is_child: Bool) | close(is_child: Bool) | sample

test "a file that's only appended to is never seen to step back, or to pass its end" (
  steps: List<AppenderStep>,
) {
  access = each(trace.Access.write, :read_write)
  flags = flags_for(access, append_flag)
  var sampler = new_sampler(), size = 800, open_in = Set<Int>(), furthest = Map<Size, Offset>()
  for step in steps {
    :reopen(is_child) | :write(is_child) | :close(is_child) = step else {
      for (index, offset) in sampler.offsets() {
        expect (furthest.get(index) else 0) <= offset <= size
        furthest[index] = offset
      }

      continue
    }

    // One that can read, and isn't at the end, may really seek. So such a file has one writer.
    pid = if is_child and access is :write { 11 } else { 10 }
    if step is :write(_) and open_in.has(pid) {
      size += 10
      io.open_to_write("/data/a").resize(size)
      seek(pid, 3, size, flags)
    } else {
      if open_in.swap_remove(pid) { close(pid, 3) }
      if step is not :close(_) and open_in.add(pid) { open(pid, 3, "a", 0, flags) }
    }
  }
}

test "any other descriptor is recorded where it is" (offsets: List<u8>) {
  (access, more) = each(
    (trace.Access.read, 0),
    (trace.Access.read, append_flag),
    (trace.Access.write, 0),
    (trace.Access.read_write, 0),
  )

  var sampler = new_sampler()
  for at, offset in [800] + offsets.map(each => 400 * (Int(each) % 3)) {
    open(10 + at % 2, 3, "a", offset, flags_for(access, more))
    expect sampler.offsets() == [(0, offset)]
    close(10 + at % 2, 3)
  }
}

test "so is an appender that reads here and there" {
  flags = flags_for(:read_write, append_flag)
  var sampler = new_sampler()
  open(10, 3, "a", 0, flags)
  for offset in [0, 0, 80, 0, 800, 160, 0] {
    seek(10, 3, offset, flags)
    expect sampler.offsets() == [(0, offset)]
  }
}

test "an appender that never writes isn't moved by another program's writes" {
  var sampler = new_sampler()
  open(10, 3, "a", 0, flags_for(each(trace.Access.write, :read_write), append_flag))
  for size in [800, 810, 820] {
    io.open_to_write("/data/a").resize(size)
    expect sampler.offsets() == [(0, 0)]
  }
}

test "a file that's deleted while it's open keeps its name" {
  var sampler = new_sampler()
  open(10, 3, "work", 80)
  expect sampler.next() == ["work read 1", "0@80"]
  deleted = procfs.snapshot([10]).files.map(file => OpenFile { ..file, path: none })
  expect sampler.assign_cursors(deleted).map(holder => copy holder.cursor.file) == ["work"]

  sampler.holders.clear()
  expect sampler.assign_cursors(deleted).map(holder => copy holder.cursor.file)
    == ["(deleted file 1)"]
}

test "a deleted file is given a data file's name just if it is that file" {
  io.make_folders("/data/sub")
  names = ["a", "b", "sub/c"]
  for name in names { io.save(system.any_path("/data/{name}"), "12345") }
  var sampler = new_sampler()

  name = each(names)
  file_details.make_symlink(system.any_path("/data/{name}"), "/proc/10/fd/3")
  seek(10, 3, 0)
  var file = OpenFile { ..procfs.snapshot([10]).files[0], path: none }

  // A work file may get the inode of a data file that has been removed.
  is_reused = each(false, true)
  if is_reused { file.stat.modified.seconds += 1 }

  expect sampler.assign_cursors([file])[0].cursor.file
    == if is_reused { "(deleted file 1)" } else { name }
}

type Fate = grown | emptied | removed | replaced | hidden

test "a file has a final size just if it was open for writing, and is still there to be seen" {
  (access, fate) = (each(trace.Access.all), each(Fate.all))
  var sampler = new_sampler()
  for number in [3, 4] { open(11, number, "a", number, flags: "0{Int(access)}") }

  _ = sampler.next()
  for number in [3, 4] { close(11, number) }
  _ = sampler.next()

  match fate {
    :grown => io.open_to_write("/data/a").resize(870)
    :emptied => io.open_to_write("/data/a").resize(0)
    :removed => io.remove("/data/a")
    :replaced => io.save("/data/a", "another file")
    :hidden => FileInfo.stat.answer_next(:failed(:denied))
  }

  expect sampler.end(:exited(0)).final_sizes == match fate {
    :grown if access != :read => [trace.DataFile { name: "a", size: 870 }]
    :emptied if access != :read => [trace.DataFile { name: "a", size: 0 }]
    else => []
  }
}

test "data files that are mapped into memory are noted, and libraries aren't" {
  var sampler = new_sampler()
  io.save(
    "/proc/11/maps",
    """
      7f00-7f01 r--s 00000000 fe:00 12      /data/rate table
      7f01-7f02 r-xp 00000000 fe:00 13      /usr/lib/libc.so.6
      7f02-7f03 rw-p 00000000 00:00 0       [stack]
      """,
  )
  _ = sampler.next()
  expect sampler.end(:exited(0)).mapped == ["rate table"]
}
