// What Linux's /proc says about a running job. The job isn't paused, so a process or a descriptor
// can vanish between any two calls here, and is then left out.
must only panic explicitly  // A panic while the job runs would kill it.

import io
import system
import ./trace { Access, Offset }

pub data Descriptor { pid: Int, number: Int }

// What /proc/PID/fdinfo/N holds. Linux gives the inode from 5.14. `appends` says that every write
// goes to the file's end.
pub data Info { offset: Offset, access: Access, inode: u64?, appends: Bool = false }

// A regular file that's open. `path` is none once the file has been deleted.
pub data OpenFile { descriptor: Descriptor, stat: io.Stat, path: Text?, info: Info }
  where stat.size >= 0

// `is_partial` says that a live process was hidden, as a set-user-ID program is.
pub data Snapshot {
  files: List<OpenFile> = [],
  mapped_paths: List<Text> = [],
  is_partial: Bool = false,
}

const access_mode_bits = 0o3
const append_flag = 0o2000         // O_APPEND
const path_only_flag = 0o10000000  // O_PATH

fn field(text: Str, name: Str) -> Str? {
  for line in text.split('\n') {
    if line.cut(':') is (key, some(value)) and key == name { return value.trim() }
  }

  none
}

// Returns none for a descriptor that can't be read or written through, or whose offset is negative,
// as a few of the kernel's own files allow.
fn parse_info(text: Str) -> Info? {
  offset = try Offset.of(try (try field(text, "pos")).to_int())
  flags = try (try field(text, "flags")).parse_digits(8)
  if (flags & path_only_flag) != 0 { return none }

  access: Access = match flags & access_mode_bits {
    0 => :read
    1 => :write
    2 => :read_write
    else => return none
  }

  appends = access is not :read and (flags & append_flag) != 0
  Info { offset, access, inode: field(text, "ino")?.to_u64(), appends }
}

fn Descriptor.info(self) -> Info? { parse_info(io.read_text("/proc/{@pid}/fdinfo/{@number}")) }

// A path that can't be looked at, or that's missing from this program's view, shows nothing.
fn leads_elsewhere(path: Str, stat: io.Stat) -> Bool {
  found = io.stat(system.any_path(path)) catch io.Error { reason: :denied, .. } { none }
  found is some(other) and not other.is_same_file(stat)
}

fn Descriptor.open_file(self) -> OpenFile? {
  link: Path = "/proc/{@pid}/fd/{@number}"
  before = try io.stat(link.any_links())
  if before.kind != :file { return none }

  path: Text? = io.real_path(link.any_links()) catch io.Error { reason: :missing, .. } { none }
  info = try @info()

  // The job may have closed this number and reused it for another file, whose offset we'd then
  // give to the first.
  stat = try io.stat(link.any_links())
  if not stat.is_same_file(before) { return none }
  if info.inode is some(inode) and inode != u64.wrap(stat.inode) { return none }

  // It may even have gone to another file and back, and the path is then that other file's.
  if path is some(name) and leads_elsewhere(name, stat) { return none }

  if stat.size < 0 { return none }  // A trace can't hold that, any more than a negative offset.
  OpenFile { descriptor: self, stat, path, info }
}

// Reads the offset again. Returns none if the descriptor has been closed or reused since.
pub fn OpenFile.current_offset(self) -> Offset? {
  info = try (@descriptor.info() catch _ { none })
  if info.inode == @info.inode { info.offset } else { none }
}

// Returns the file's size now, or none if it's no longer at its path or can't be looked at.
pub fn OpenFile.current_size(self) -> Offset? {
  stat = try (io.stat(system.any_path(try @path)) catch _ { none })
  if stat.kind == :file and stat.is_same_file(@stat) { Offset.of(stat.size) } else { none }
}

fn list_numbers(folder: Path) -> List<Int> {
  io.list_names(folder).filter_map(name => name.to_int()).sorted()
}

// Linux lists each child under the thread that started it.
fn thread_children(pid: Int, thread: Int) -> List<Int> {
  io.read_text("/proc/{pid}/task/{thread}/children").words().filter_map(word => word.to_int())
}

// A line of /proc/PID/maps has five fields without a slash, and then a file's path, if there is
// one.
fn mapped_paths(pid: Int) -> List<Text> {
  io.read("/proc/{pid}/maps")
    .split('\n')
    .filter_map(line => { system.decode_file_name(line[try line.find('/')..]) })
}

// A process's group, and the foreground group of its terminal, if it has one.
pub data Groups { own: Int, foreground: Int? }

// /proc/PID/stat has the program's name in brackets, which may hold anything, and then the state,
// the parent, the group, the session, the terminal and its foreground group, or -1 for none.
fn parse_groups(stat: [u8]) -> Groups? {
  fields = (try stat.cut_last(')').1).words().map(word => word.to_int())
  [_, _, some(own), _, _, some(foreground), ..] = fields else return none
  Groups { own, foreground: if foreground < 0 { none } else { foreground } }
}

// `process` is an id, or "self". Returns none if it has gone, or is hidden.
pub fn groups(process: Str) -> Groups? {
  parse_groups(io.read("/proc/{process}/stat") catch _ { return none })
}

// Fails unless this system has a /proc that lists children.
pub fn check_available() { _ = io.read("/proc/thread-self/children") }

// A process that's exiting refuses to show its files too, but has lost its command line.
fn is_alive(pid: Int) -> Bool {
  command_line = io.read("/proc/{pid}/cmdline") catch e { return e.reason is :denied }
  not command_line.is_empty()
}

fn Snapshot.note_failure(edit self, pid: Int, failure: io.Error) {
  if failure.reason is not :missing and is_alive(pid) { @is_partial = true }
}

// Against a job that does nothing but reopen a file, as many as half of all tries can be refused.
const max_tries = 32

// A descriptor that's closed in the middle of a call is reported as denied, and so is a process
// that's just starting a program. Unlike a real refusal, that doesn't last.
fn insist<T: Owned>(look: fn() -> T fails io.Error) -> T {
  for _ in 1..max_tries {
    return look() catch e {
      if e.reason is :missing { fail e }
      continue
    }
  }

  look()
}

// Threads share their descriptors and mappings, but /proc only shows those under the id of one that
// hasn't ended. That's usually the first, whose id is the process's.
fn live_thread(pid: Int, threads: [Int]) -> Int {
  if threads.size == 1 or is_alive(pid) { return pid }
  threads.first_where(thread => is_alive(thread)) else pid
}

fn Snapshot.add_files(edit self, pid: Int, with_mappings: Bool) {
  for number in insist(() => list_numbers("/proc/{pid}/fd")) {
    file = insist(() => Descriptor { pid, number }.open_file()) catch e {
      @note_failure(pid, e)
      continue
    }

    @files.push(file else continue)
  }

  if with_mappings { @mapped_paths.append(insist(() => mapped_paths(pid))) }
}

// Adds a process's files, and returns its children.
fn Snapshot.add_process(edit self, pid: Int, with_mappings: Bool) -> List<Int> {
  threads = insist(() => list_numbers("/proc/{pid}/task"))
  live = live_thread(pid, threads)
  @add_files(live, with_mappings) catch e { @note_failure(live, e) }

  threads.flat_map(thread => {
    insist(() => thread_children(pid, thread)) catch io.Error { reason: :missing, .. } { [] }
  })
}

// Returns the regular files that these processes and their descendants have open, parents first.
pub fn snapshot(roots: [Int], with_mappings: Bool = false) -> Snapshot {
  var seen = Snapshot {}, waiting = Deque<Int>()
  for pid in roots { waiting.push_back(pid) }
  while waiting.pop_front() is some(pid) {
    children = seen.add_process(pid, with_mappings) catch e {
      seen.note_failure(pid, e)
      continue
    }

    for child in children { waiting.push_back(child) }
  }

  seen
}
