// Records runs of a job: samples each one as it goes, and saves its trace.
must only panic explicitly  // A panic while the job runs would kill it.

import exec
import io
import sockets
import unix { SignalKind }
import ./data_folder
import ./procfs
import ./runner { Job }
import ./sampler { Sampler }
import ./stop_requests { StopRequests }
import ./trace { Line }
import ./trace_folder
import ./wording { counted }

// Runs the job, and passes each line of its trace to `add`.
fn watch(
  job: Job,
  take data: data_folder.DataFolder,
  edit stops: StopRequests,
  add: fn([u8]) fails io.Error,
) -> trace.End {
  // Once the job has started, it's waited for, whether or not its trace can be saved.
  claim after exec.start returned :started(_) { exec.wait_for_end called }

  start = trace.Start { command: job.words, time: Clock.now(), data_files: data.files }
  add(Line.start(start).encode())

  var sampler = Sampler.new(data), unsaved: io.Error? = none
  began = Clock.monotonic()
  ending = runner.run_job(job, edit stops, roots => {
    if unsaved is not none { return }
    micros =
      trace.Micros.of((Clock.monotonic() - began).micros()) else panic("this clock never goes back")
    for line in sampler.sample(roots, micros) {
      add(line.encode()) catch failure {
        // Failing now would kill the job, which may be halfway through changing its files.
        Log.line("shape: the trace can't be saved, but the job is left to finish")
        unsaved = failure
        return
      }
    }
  })

  if unsaved is some(failure) { fail failure }
  end = trace.End { ..sampler.end(ending.exit), left_running: ending.left_running }
  add(Line.end(end).encode())
  end
}

pub type Outcome = recorded | job_failed | stopped(SignalKind)

fn record_runs(job: Job, traces: Path, count: Int, queue: sockets.SignalQueue) -> Outcome {
  var stops = StopRequests.new(queue)
  draft = trace_folder.draft_in(traces)
  for _ in 0..count {
    data = data_folder.list(job.data, traces)
    if stops.check() is some(signal) { return :stopped(signal) }

    var ending: trace.End? = none
    io.save_with(draft, add => ending = watch(job, data, edit stops, add))
    end = ending else panic("a trace is only saved once its run has ended")
    name = trace_folder.publish(draft, traces)
    io.print_error("shape: {name}: {counted(end.samples, "sample")}; the job {end.describe()}")

    if stops.check() is some(signal) { return :stopped(signal) }
    if end.exit != :exited(0) { return :job_failed }
  }

  :recorded
}

// Adds `count` runs to the folder `traces`, but stops after one that fails or is interrupted.
pub fn record(job: Job, traces: Path, count: Int) -> Outcome {
  procfs.check_available()
  if job.input is some(input) and not io.exists(input) { fail io.error(input, :missing) }
  _lock = trace_folder.lock(traces)
  sockets.receive_signals(
    stop_requests.signals_to_catch(),
    queue => record_runs(job, traces, count, queue),
  )
}
