// Adds traces to a folder, and never replaces one.
must only panic explicitly  // A panic here could lose a run that has just been recorded.

import error
import io
import ./trace

// Makes the folder if it's missing, and keeps other recorders out, since they'd share one draft.
pub fn lock(traces: Path) -> io.Lock {
  io.make_folders(traces)
  io.lock("{traces}/", wait: 0s) catch io.Error { reason: :busy, .. } {
    fail error.other("another recorder is using that folder of traces")
  }
}

fn next_run_number(traces: Path) -> Int {
  (io.list_names(traces).filter_map(name => trace.run_number(name)).max() else 0) + 1
}

// A run is saved under this name, which no trace has, until it's given its number.
pub fn draft_in(traces: Path) -> Path { "{traces}/.next-run" }

// Gives the draft the next name, and returns that. The lock only keeps out other recorders, and a
// trace may be copied in at any time.
pub fn publish(draft: Path, traces: Path) -> Text {
  var number = next_run_number(traces)
  loop {
    name = trace.file_name(number)
    io.rename_new(draft, "{traces}/{name}") catch io.Error { reason: :exists, .. } {
      number += 1
      continue
    }

    return name
  }
}
