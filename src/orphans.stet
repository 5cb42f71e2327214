// The job's processes that have lost their parent. Linux makes those the recorder's children,
// whatever session they're in, so all of a job is below its command or below one of them.
must only panic explicitly  // A panic while the job runs would kill it.

import error
import system

// `bystanders` are the children that the recorder had before the job began, such as the `tee` of a
// shell's `2> >(tee log)`. That one doesn't end until the recorder has.
pub type Orphans { bystanders: Set<Int> }

// Call this before the job starts.
pub fn Orphans.adopt() -> Orphans {
  if Exec.adopt_orphans() is :failed(cause) { fail cannot_follow(cause) }
  match Exec.adopted() {
    :ok(pids) => Orphans { bystanders: Set.of(pids) }
    :failed(cause) => fail cannot_follow(cause)
  }
}

fn cannot_follow(cause: system.FsError) -> error.Error {
  error.other("the job's background work can't be followed: {cause}")
}

// Frees the ids of those that have ended, as init would have, and returns whether there were any.
pub fn Orphans.reap(edit self) -> Bool {
  var has_reaped = false
  while Exec.reap() is :exited(pid, _) | :killed(pid, _) {
    _ = @bystanders.swap_remove(pid)  // One of the job's processes may get this id next.
    has_reaped = true
  }

  has_reaped
}

// Returns the ids of those that are running, or none if the system won't say just now.
pub fn Orphans.running(self) -> List<Int>? {
  :ok(pids) = Exec.adopted() else return none
  pids.filter(pid => not @bystanders.has(pid))
}

// Call this once the command has ended. One that ends while they're being listed may have left a
// child that the list missed, so an empty list only counts if there's then nothing to reap.
pub fn Orphans.have_all_ended(edit self) -> Bool {
  loop {
    is_empty = @running()?.is_empty() == true
    if not @reap() or not is_empty { return is_empty }
  }
}
