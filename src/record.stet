// Runs a job, and saves a trace of each run.
must only panic explicitly  // A panic while the job runs would kill it.

import error
import exec
import io
import sockets
import unix { SignalKind }
import ./data_folder
import ./orphans { Orphans }
import ./procfs
import ./sampler { Sampler }
import ./trace { Exit, Line }
import ./wording { counted }

// `words` is the program and then its arguments.
pub data Job { words: List<Text>, input: Path?, data: Path, interval: Duration }
  where words.size > 0

fn Job.start(self) -> exec.Child {
  // The job shares this program's terminal and descriptors, as if the shell had started it.
  options = exec.Start {
    input: if @input is some(path) { :file(path, :read) } else { :inherit },
    output: :inherit,
    error: :inherit,
    group: :inherit,
    passes_inherited_fds: true,
  }

  match exec.start(exec.any_program(@words[0], @words[1..]), options) {
    :started(child) => child
    :not_runnable => fail error.other("{@words[0]} can't be run")
    :failed(cause) => fail error.other("{@words[0]} didn't start: {cause}")
  }
}

fn wait_for_exit(child: exec.Child) -> Exit {
  match exec.wait_for_end(child) {
    :exited(code) => :exited(code)
    :killed(signal) => :killed(signal)
    :gone | :timed_out => panic("the job is waited for once, with no time limit")
  }
}

// The recorder catches all the signals that it can, since dying of one would kill the job with no
// chance to clean up. Ctrl-Z only suspends them both.
fn signals_to_catch() -> List<SignalKind> {
  SignalKind.all.filter(signal => signal.can_be_received and signal != :tstp)
}

// How the recorder stands to a terminal, which sends Ctrl-C and Ctrl-\ to every process of its
// foreground group, whatever their streams are.
type Seat = no_terminal | background | at_terminal

fn current_seat() -> Seat {
  if Terminal.is_terminal(:input) or Terminal.is_terminal(:error) { return :at_terminal }
  groups = procfs.groups("self") else return :no_terminal
  foreground = groups.foreground else return :no_terminal
  if foreground == groups.own { :at_terminal } else { :background }
}

// A command may start a process group of its own, as `timeout` does.
fn has_left_group(child: exec.Child) -> Bool {
  procfs.groups("{Exec.pid(child)}") is some(groups) and groups.own != procfs.groups("self")?.own
}

// Signals that ask the recorder to stop. The command is given those, and recording ends when it
// does. Any other is dropped: if it was sent to the whole process group, the job has it already.
type StopRequests { queue: read sockets.SignalQueue, seat: Seat, first: SignalKind? = none }

fn StopRequests.next(edit self) -> SignalKind? {
  while @queue.next(wait: 0s) is some(signal) {
    if signal is :int | :quit | :term | :hup {
      @first = @first else signal
      return signal
    }
  }

  none
}

fn StopRequests.has_come(edit self) -> Bool { (@first else @next()) is not none }

fn StopRequests.pass_on(edit self, child: exec.Child) {
  loop {
    request = @next()

    // A recorder that has been at the terminal stays there. The same key may end a script that
    // started it, and the shell then takes the terminal back before the signal is noticed here.
    if @seat is :background { @seat = current_seat() }
    signal = request else return

    // The terminal has already sent these to the job, which may take a second one as more urgent.
    if signal is :int | :quit and @seat is :at_terminal and not has_left_group(child) { continue }
    if Exec.signal(child, signal, false) is :failed(cause) {
      Log.line("shape: a signal couldn't be passed to the job: {cause}")
    }
  }
}

// However long the interval is, a signal or the job's end is noticed within this time.
const longest_sleep = 50ms

// The wait varies at random, or a job with a steady beat could always be caught at the same step.
fn pause(interval: Duration, should_wake: fn() -> Bool) {
  var left = interval / 2 + interval / 100 * Random.below(100)
  loop {
    _ = Timer.sleep(min(left, longest_sleep))
    left -= longest_sleep
    if should_wake() or left <= 0s { return }
  }
}

data Ending { exit: Exit, left_running: Bool }

// Runs the job until all its processes have ended, or until its command has and the recorder has
// been asked to stop. Meanwhile `sample` is given the processes that all the others descend from.
fn run_job(job: Job, edit stops: StopRequests, sample: fn([Int])) -> Ending {
  claim if succeeds and result.left_running { stops.first is not none }

  var orphans = Orphans.adopt()
  child = job.start()
  while not Exec.has_ended(child) {
    sample([Exec.pid(child)] + (orphans.running() else []))
    pause(job.interval, () => {
      stops.pass_on(child)
      _ = orphans.reap()
      Exec.has_ended(child)
    })
  }

  exit = wait_for_exit(child)
  var has_announced = false
  while not orphans.have_all_ended() {
    if stops.has_come() { return Ending { exit, left_running: true } }
    if not has_announced { io.print_error(waiting_message) }
    has_announced = true
    sample(orphans.running() else [])
    pause(job.interval, () => stops.has_come() or orphans.have_all_ended())
  }

  Ending { exit, left_running: false }
}

const waiting_message =
  "shape: waiting for work that the job left in the background; to stop without it, press Ctrl-C "
    + "or send the recorder SIGTERM"

// Runs the job, and passes each line of its trace to `add`.
fn watch(
  job: Job,
  take data: data_folder.DataFolder,
  edit stops: StopRequests,
  add: fn([u8]) fails io.Error,
) -> trace.End {
  // Once the job has started, it's waited for, whether or not its trace can be saved.
  claim after exec.start returned :started(_) { exec.wait_for_end called }

  start = trace.Start { command: job.words, time: Clock.now(), data_files: data.files }
  add(Line.start(start).encode())

  var sampler = Sampler.new(data), unsaved: io.Error? = none
  began = Clock.monotonic()
  ending = run_job(job, edit stops, roots => {
    if unsaved is not none { return }
    micros =
      trace.Micros.of((Clock.monotonic() - began).micros()) else panic("this clock never goes back")
    for line in sampler.sample(roots, micros) {
      add(line.encode()) catch failure {
        // Failing now would kill the job, which may be halfway through changing its files.
        Log.line("shape: the trace can't be saved, but the job is left to finish")
        unsaved = failure
        return
      }
    }
  })

  if unsaved is some(failure) { fail failure }
  end = trace.End { ..sampler.end(ending.exit), left_running: ending.left_running }
  add(Line.end(end).encode())
  end
}

fn next_run_number(traces: Path) -> Int {
  (io.list_names(traces).filter_map(name => trace.run_number(name)).max() else 0) + 1
}

// A run is saved under this name, which no trace has, until it's given its number.
fn draft_in(traces: Path) -> Path { "{traces}/.next-run" }

// Gives the draft the next name, and returns that. The lock only keeps out other recorders, and a
// trace may be copied in at any time.
fn publish(draft: Path, traces: Path) -> Text {
  var number = next_run_number(traces)
  loop {
    name = trace.file_name(number)
    io.rename_new(draft, "{traces}/{name}") catch io.Error { reason: :exists, .. } {
      number += 1
      continue
    }

    return name
  }
}

pub type Outcome = recorded | job_failed | stopped(SignalKind)

fn record_runs(job: Job, traces: Path, count: Int, queue: sockets.SignalQueue) -> Outcome {
  var stops = StopRequests { queue, seat: current_seat() }
  draft = draft_in(traces)
  for _ in 0..count {
    data = data_folder.list(job.data, traces)
    if stops.next() is some(signal) { return :stopped(signal) }

    var ending: trace.End? = none
    io.save_with(draft, add => ending = watch(job, data, edit stops, add))
    end = ending else panic("a trace is only saved once its run has ended")
    name = publish(draft, traces)
    io.print_error("shape: {name}: {counted(end.samples, "sample")}; the job {end.describe()}")

    if (stops.first else stops.next()) is some(signal) { return :stopped(signal) }
    if end.exit != :exited(0) { return :job_failed }
  }

  :recorded
}

// Adds `count` runs to the folder `traces`, but stops after one that fails or is interrupted.
pub fn record(job: Job, traces: Path, count: Int) -> Outcome {
  procfs.check_available()
  if job.input is some(input) and not io.exists(input) { fail io.error(input, :missing) }
  io.make_folders(traces)

  // Two recorders would share one draft.
  _lock = io.lock("{traces}/", wait: 0s) catch io.Error { reason: :busy, .. } {
    fail error.other("another recorder is using that folder of traces")
  }

  sockets.receive_signals(signals_to_catch(), queue => record_runs(job, traces, count, queue))
}
