// The folder of unexplained files. Naming them relative to it lets runs on different copies of the
// data be compared.
must only panic explicitly  // A panic while the job runs would kill it.

import io
import ./trace { DataFile }

pub type DataFolder {
  real_path: Text,
  // /proc reports where a link leads, so this has each link's name, by its target's real path.
  links: Map<Text, Text> = Map(),
  pub readonly files: List<DataFile> = [],
  listed: Map<(Int, Int), (Text, io.Stat)> = Map(),  // Each of `files`, by device and inode.
}

// Returns the rest of `path`, if that's below `folder`.
fn below(path: Str, folder: Str) -> Str? {
  (try path.strip_prefix(folder.trim_suffix("/"))).strip_prefix("/")
}

fn DataFolder.add(edit self, entry: io.WalkEntry, traces_path: Str) {
  stat = io.stat(entry.path.any_links()) else return
  path = io.real_path(entry.path.any_links())
  if below(path, traces_path) is some(name) and trace.run_number(name) is not none { return }

  if entry.stat.kind == :link {
    // A second name for a file that's listed anyway would look as if it were never opened.
    if @name_of(path) != path { return }
    @links[path] = entry.name
  }

  if stat.kind != :file { return }
  size = trace.Offset.of(stat.size) else panic("a file's size isn't negative")
  @files.push(DataFile { name: entry.name, size })
  @listed[(stat.device, stat.inode)] = (entry.name, stat)
}

// A part that can't be read, such as lost+found, needn't stop the job from being recorded.
fn warn(failure: io.Error) {
  Log.line("shape: left out of the list of data files: {failure}")
}

// The traces in the folder `traces` are left out, in case that's inside this one.
pub fn list(folder: Path, traces: Path) -> DataFolder {
  var data = DataFolder { real_path: io.real_path(folder) }
  traces_path = io.real_path(traces)
  for entry in io.walk(folder, _ => true, (_, failure) => warn(failure)) {
    data.add(entry, traces_path) catch failure { warn(failure) }
  }

  data
}

// Returns what a trace calls the file with this real path.
pub fn DataFolder.name_of(self, path: Str) -> Text {
  if below(path, @real_path) is some(name) { return name }
  if @links.get(path) is some(name) { return name }
  for target, name in @links {
    if below(path, target) is some(rest) { return "{name}/{rest}" }
  }

  path
}

// Returns the name that a deleted file was listed by. A new file can be given a removed one's
// inode, so it has to be unchanged too.
pub fn DataFolder.former_name(self, stat: io.Stat) -> Text? {
  (name, listed) = try @listed.get((stat.device, stat.inode))
  if listed == stat { name } else { none }
}
