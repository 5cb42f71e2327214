import file_details
import system { FakeDisk }
import ./fake_proc { add_process, open }

with Fs, Disk, FileInfo, FileControl = FakeDisk.new()

fn positions(pid: Int) -> List<Text> {
  snapshot(pid).files.map(file => "{file.path else "?"} {file.info.access} {file.info.offset}")
}

test "fdinfo gives the offset, the access and the inode" {
  expect parse_info("pos:\t32\nflags:\t02102001\nmnt_id:\t32\nino:\t737\n")
    == Info { offset: 32, access: :write, inode: 737 }
  expect parse_info("pos:\t0\nflags:\t02\n") == Info { offset: 0, access: :read_write, inode: none }
  expect parse_info(each("", "pos:\t-8\nflags:\t0\n", "pos:\t0\nflags:\t010000000\n")) is none
}

test "a snapshot covers descendants, and passes over one that has exited" {
  add_process(10, children: "11 12 ")
  add_process(12, children: "13 ")
  add_process(13)
  add_process(99)
  open(10, 3, "a", 80)
  open(13, 1, "b", 160, flags: "0100001")
  open(99, 3, "other", 240)
  expect positions(10) == ["/data/a read 80", "/data/b write 160"]
  expect not snapshot(10).is_partial
}

test "only regular files count" {
  add_process(10)
  file_details.make_symlink("/proc", "/proc/10/fd/3")
  fake_proc.seek(10, 3, 0)
  expect positions(10).is_empty()
}

test "an offset that belongs to another inode isn't given to this file" {
  add_process(10)
  open(10, 3, "a", 80)
  io.save("/proc/10/fdinfo/3", "pos:\t80\nflags:\t0\nino:\t987654321\n")
  expect positions(10).is_empty()
}

test "a live process that can't be read makes the snapshot partial" {
  add_process(10)
  Fs.denied = ["/proc/10/fd"]
  expect snapshot(10).is_partial

  io.save("/proc/10/cmdline", "")
  expect not snapshot(10).is_partial
}

test "a descriptor that's refused as it's closed or reopened doesn't count as hidden" {
  add_process(10)
  open(10, 3, "a", 80)
  for _ in 0..each(1, 20) { Disk.real_path.answer_next(:failed(:denied)) }

  is_closed = each(false, true)
  if is_closed { Fs.read.answer_next(:failed(:missing)) }

  seen = snapshot(10)
  expect not seen.is_partial and seen.files.size == if is_closed { 0 } else { 1 }
}

test "a process that's refused for a moment doesn't count as hidden" {
  add_process(10)
  open(10, 3, "a", 80)
  Fs.list.answer_next(:failed(:denied))
  seen = snapshot(10)
  expect not seen.is_partial and seen.files.size == 1
}

test "a descriptor that's always refused is hidden, and the others are still sampled" {
  add_process(10)
  open(10, 3, "a", 80)
  open(10, 4, "b", 160)
  Fs.denied = ["/proc/10/fdinfo/3"]
  expect snapshot(10).is_partial and positions(10) == ["/data/b read 160"]
}
