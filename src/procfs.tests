import file_details
import system { FakeDisk }
import ./fake_proc { add_process, open }

with Fs, Disk, FileInfo, FileControl = FakeDisk.new()

fn positions(pid: Int) -> List<Text> {
  snapshot([pid]).files.map(file => "{file.path else "?"} {file.info.access} {file.info.offset}")
}

test "fdinfo gives the offset, the access and the inode" {
  expect parse_info("pos:\t32\nflags:\t02102001\nmnt_id:\t32\nino:\t737\n")
    == Info { offset: 32, access: :write, inode: 737, appends: true }
  expect parse_info("pos:\t0\nflags:\t02\n") == Info { offset: 0, access: :read_write, inode: none }
  expect parse_info(each("", "pos:\t-8\nflags:\t0\n", "pos:\t0\nflags:\t010000000\n")) is none
}

test "stat gives the process group and the terminal's, whatever the program is called" {
  name = each("job", "a) S 1 2 3 4 5 (")
  expect parse_groups("9 ({name}) S 7 8 6 34816 5 0\n") == Groups { own: 8, foreground: 5 }
  expect parse_groups("9 ({name}) S 7 8 6 0 -1 0\n") == Groups { own: 8, foreground: none }
  expect parse_groups("") is none
}

test "a snapshot covers descendants, and passes over one that has exited" {
  add_process(10, children: "11 12 ")
  add_process(12, children: "13 ")
  add_process(13)
  add_process(99)
  open(10, 3, "a", 80)
  open(13, 1, "b", 160, flags: "0100001")
  open(99, 3, "other", 240)
  expect positions(10) == ["/data/a read 80", "/data/b write 160"]
  expect not snapshot([10]).is_partial
}

test "a process's files and children are seen once, as long as any of its threads is alive" {
  add_process(10)
  add_process(20)
  fake_proc.add_thread(10, 11)
  fake_proc.add_thread(10, 12, children: "20 ")
  open(20, 3, "b", 160)

  survivors = each(1..8)  // A bit for each thread.
  for bit, thread in [10, 11, 12] {
    if (survivors >> bit) % 2 == 1 {
      open(thread, 3, "a", 80)
    } else {
      fake_proc.end_thread(thread)
      if each(false, true) { Fs.denied.push("/proc/{thread}/fd") }  // As it is for all but root.
    }
  }

  expect positions(10) == ["/data/a read 80", "/data/b read 160"] and not snapshot([10]).is_partial
}

test "only regular files count" {
  add_process(10)
  file_details.make_symlink("/proc", "/proc/10/fd/3")
  fake_proc.seek(10, 3, 0)
  expect positions(10).is_empty()
}

test "an offset that belongs to another inode isn't given to this file" {
  add_process(10)
  open(10, 3, "a", 80)
  io.save("/proc/10/fdinfo/3", "pos:\t80\nflags:\t0\nino:\t987654321\n")
  expect positions(10).is_empty()
}

test "a live process that can't be read makes the snapshot partial" {
  add_process(10)
  Fs.denied = ["/proc/10/fd"]
  expect snapshot([10]).is_partial

  io.save("/proc/10/cmdline", "")
  expect not snapshot([10]).is_partial
}

test "a descriptor that's refused as it's closed or reopened doesn't count as hidden" {
  add_process(10)
  open(10, 3, "a", 80)
  for _ in 0..each(1, 20) { Disk.real_path.answer_next(:failed(:denied)) }

  is_closed = each(false, true)
  if is_closed { Fs.read.answer_next(:failed(:missing)) }

  seen = snapshot([10])
  expect not seen.is_partial and seen.files.size == if is_closed { 0 } else { 1 }
}

test "a process that's refused for a moment doesn't count as hidden" {
  add_process(10)
  open(10, 3, "a", 80)
  Fs.list.answer_next(:failed(:denied))
  seen = snapshot([10])
  expect not seen.is_partial and seen.files.size == 1
}

test "a descriptor that's always refused is hidden, and the others are still sampled" {
  add_process(10)
  open(10, 3, "a", 80)
  open(10, 4, "b", 160)
  Fs.denied = ["/proc/10/fdinfo/3"]
  expect snapshot([10]).is_partial and positions(10) == ["/data/b read 160"]
}

// A job that swaps the files on descriptors 3 and 4, between some of the calls that look at them.
// `switches` has a bit for each chance to do that, from the lowest.
type SwitchingJob { switches: Int }

fn SwitchingJob.step(edit self) {
  if @switches % 2 == 1 {
    for folder in ["fd", "fdinfo"] {
      for (from, to) in [(3, 9), (4, 3), (9, 4)] {
        renamed = Fs.rename(:path("/proc/10/{folder}/{from}"), :path("/proc/10/{folder}/{to}"))
        expect renamed is :done
      }
    }
  }

  @switches /= 2
}

SwitchingJob is FileInfo {
  fn stat(edit self, at: system.At, follow: Bool) -> FileInfo.stat {
    @step()
    answer = FileInfo.stat(at, follow)
    @step()
    answer
  }

  forward stat_of, id_of, open_parent, read_folder, read_names, read_link_in, disk_space
  forward get_attribute, read_attributes, check_access, has_writer_in, real_path_of, take_cause
  forward forget_causes, are_new_files_private
}

SwitchingJob is Fs {
  fn read(edit self, at: system.At, max_bytes: Int) -> Fs.read {
    @step()
    Fs.read(at, max_bytes)
  }

  forward begin, write, list, list_with_stat, stat_path, prefetch, mkdir, mkdir_above, rename
  forward remove
}

fn expect_no_mix_up(switches: Int, shows_inodes: Bool) {
  add_process(10)
  open(10, 3, "a", 1000)
  open(10, 4, "b", 7)
  if shows_inodes {
    for number in [3, 4] { fake_proc.show_inode(10, number) }
  }

  are_deleted = each(false, true)
  if are_deleted { Disk.real_path.answer_next(:failed(:missing)) }

  var at_stats = SwitchingJob { switches: switches / 2 }
  var at_reads = SwitchingJob { switches: switches % 2 }
  var seen: OpenFile? = none
  with Fs = edit at_reads, FileInfo = edit at_stats {
    seen = Descriptor { pid: 10, number: 3 }.open_file()
  }

  // The fake disk's calls have to pass through the job, or it would never get its chance.
  if switches == 2 { expect seen?.info.offset == 7 }
  if switches == 0 { expect seen is not none }
  file = seen else return
  name = if file.info.offset == 1000 { "a" } else { "b" }
  expect file.stat == io.stat("/data/{name}")
  expect (file.path else "deleted") == if are_deleted { "deleted" } else { "/data/{name}" }
}

test "an offset never goes to the wrong file, however often its descriptor is reused" {
  expect_no_mix_up(each(0..128), shows_inodes: true)
}

test "nor does it before Linux 5.14, if the descriptor is reused once in a sample" {
  expect_no_mix_up(1 << each(0..7), shows_inodes: false)
}
