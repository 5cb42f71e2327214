// Runs a job once, and waits for all of its processes.
must only panic explicitly  // A panic while the job runs would kill it.

import error
import exec
import io
import ./orphans { Orphans }
import ./stop_requests { StopRequests }
import ./trace { Exit }

// `words` is the program and then its arguments.
pub data Job { words: List<Text>, input: Path?, data: Path, interval: Duration }
  where words.size > 0

fn Job.start(self) -> exec.Child {
  // The job shares this program's terminal and descriptors, as if the shell had started it.
  options = exec.Start {
    input: if @input is some(path) { :file(path, :read) } else { :inherit },
    output: :inherit,
    error: :inherit,
    group: :inherit,
    passes_inherited_fds: true,
  }

  match exec.start(exec.any_program(@words[0], @words[1..]), options) {
    :started(child) => child
    :not_runnable => fail error.other("{@words[0]} can't be run")
    :failed(cause) => fail error.other("{@words[0]} didn't start: {cause}")
  }
}

fn wait_for_exit(child: exec.Child) -> Exit {
  match exec.wait_for_end(child) {
    :exited(code) => :exited(code)
    :killed(signal) => :killed(signal)
    :gone | :timed_out => panic("the job is waited for once, with no time limit")
  }
}

fn pass_on(edit stops: StopRequests, child: exec.Child) {
  while stops.next_to_pass_on(Exec.pid(child)) is some(signal) {
    if Exec.signal(child, signal, false) is :failed(cause) {
      Log.line("shape: a signal couldn't be passed to the job: {cause}")
    }
  }
}

// However long the interval is, a signal or the job's end is noticed within this time.
const longest_sleep = 50ms

// The wait varies at random, or a job with a steady beat could always be caught at the same step.
fn pause(interval: Duration, should_wake: fn() -> Bool) {
  var left = interval / 2 + interval / 100 * Random.below(100)
  loop {
    _ = Timer.sleep(min(left, longest_sleep))
    left -= longest_sleep
    if should_wake() or left <= 0s { return }
  }
}

pub data Ending { exit: Exit, left_running: Bool }

// Runs the job until all its processes have ended, or until its command has and the recorder has
// been asked to stop. Meanwhile `sample` is given the processes that all the others descend from.
pub fn run_job(job: Job, edit stops: StopRequests, sample: fn([Int])) -> Ending {
  claim if succeeds and result.left_running { stops.first is not none }

  var orphans = Orphans.adopt()
  child = job.start()
  while not Exec.has_ended(child) {
    sample([Exec.pid(child)] + (orphans.running() else []))
    pause(job.interval, () => {
      pass_on(edit stops, child)
      _ = orphans.reap()
      Exec.has_ended(child)
    })
  }

  exit = wait_for_exit(child)
  var has_announced = false
  while not orphans.have_all_ended() {
    if stops.has_come() { return Ending { exit, left_running: true } }
    if not has_announced { io.print_error(waiting_message) }
    has_announced = true
    sample(orphans.running() else [])
    pause(job.interval, () => stops.has_come() or orphans.have_all_ended())
  }

  Ending { exit, left_running: false }
}

const waiting_message =
  "shape: waiting for work that the job left in the background; to stop without it, press Ctrl-C "
    + "or send the recorder SIGTERM"
