// Builds a /proc on a test's fake disk.
import file_details
import io
import system

pub fn add_process(pid: Int, children: Str = "") {
  io.make_folders("/proc/{pid}/fd")
  io.make_folders("/proc/{pid}/fdinfo")
  io.make_folders("/proc/{pid}/task/{pid}")
  io.save("/proc/{pid}/task/{pid}/children", children)
  io.save("/proc/{pid}/cmdline", "job")
  io.save("/proc/{pid}/maps", "")
}

pub fn seek(pid: Int, number: Int, offset: Int, flags: Str = "0100000") {
  io.save("/proc/{pid}/fdinfo/{number}", "pos:\t{offset}\nflags:\t{flags}\nmnt_id:\t28\n")
}

// Opens /data/NAME, which is given 800 bytes if it's new.
pub fn open(pid: Int, number: Int, name: Str, offset: Int, flags: Str = "0100000") {
  io.make_folders("/data")
  if not io.exists("/data/{name}") { io.save("/data/{name}", "x".repeat(800)) }
  file_details.make_symlink(system.any_path("/data/{name}"), "/proc/{pid}/fd/{number}")
  seek(pid, number, offset, flags)
}

// Adds the line that Linux has given since 5.14.
pub fn show_inode(pid: Int, number: Int) {
  link: Path = "/proc/{pid}/fd/{number}"
  stat = io.stat(link.any_links()) else panic("it's open")
  io.append_lines("/proc/{pid}/fdinfo/{number}", "ino:\t{stat.inode}\n")
}

pub fn close(pid: Int, number: Int) {
  io.remove("/proc/{pid}/fd/{number}")
  io.remove("/proc/{pid}/fdinfo/{number}")
}

// A thread has a folder of its own too, though /proc doesn't list it.
pub fn add_thread(pid: Int, thread: Int, children: Str = "") {
  add_process(thread)
  io.make_folders("/proc/{pid}/task/{thread}")
  io.save("/proc/{pid}/task/{thread}/children", children)
}

// Leaves a thread with no command line, as Linux does from when it starts to exit.
pub fn end_thread(thread: Int) { io.save("/proc/{thread}/cmdline", "") }
