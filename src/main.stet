import cli
import exec
import io
import sockets
import unix
import ./explain
import ./orphans
import ./record
import ./runner
import ./trace_folder

// Works out how a program uses its data files, by sampling its position in each of them.
type Shape =
  | record(program: cli.Setting, arguments: cli.Rest, Record)  // run a job, and save its trace
  | explain(traces: cli.File, Names)  // print an account of the job, from a folder of traces
  | sizes(traces: cli.File, Names)  // print the record lengths that the files' sizes suggest

type RunCount = Int where it >= 1, "has to be at least 1"

data Record {
  data: cli.File,            // the folder of files that the job uses
  traces: cli.File,          // the folder to add the traces to
  runs: RunCount = 1,        // how many times to run the job
  interval: Duration = 1ms,  // the average wait between samples
  input: cli.File?,          // a file to open afresh as each run's standard input
}

data Names {
  same: List<cli.AnyText>,  // count the files that match as one, as in 'orders.*.dat'
}

fn Names.wildcards(self) -> List<Text> { @same.map(wildcard => wildcard.text()) }

Shape is cli.Cli
Names is cli.Cli { same as "--same PATTERN" }

Record is cli.Cli {
  data as "--data FOLDER"
  traces as "--traces FOLDER"
  interval as "--every TIME"
}

// Only the draft is ever saved over, and it only becomes a trace once it has been saved whole.
claim before io.save_with(path, _, _) { last trace_folder.draft_in(_) returned path }
claim before io.rename_new(from, _, _) { last io.save_with(from, _, _) returned _ }

// Apart from the job itself, nothing else changes a file, so no trace is replaced or removed.
claim never uses files except [
  files.read,
  io.make_folders,
  io.lock,
  io.save_with,
  io.rename_new,
  exec.start,
]

// The job is never paused or killed by a signal of the recorder's own. It only gets one that the
// recorder has just been sent, and only if that's a request to stop.
claim before Exec.signal(_, signal, _) { last sockets.SignalQueue.next returned some(signal) }
claim before Exec.signal(_, signal, _) { signal is :int | :quit | :term | :hup }
claim never uses unix.ProcessControl

// Only the command gets that signal. Nothing here can signal or kill the work that it leaves
// behind.
claim before Exec.signal(_, _, to_group) { not to_group }
claim before exec.start(_, options) { options.group is :inherit }
claim never uses Exec.signal_adopted
claim never uses Exec.take_adopted

// No run starts until each earlier one's command, and then all that it left behind, has ended.
claim before exec.start(_, _) {
  after exec.start returned :started(_) { exec.wait_for_end called }
}

claim before exec.start(_, _) {
  after exec.wait_for_end returned _ { orphans.Orphans.have_all_ended returned true }
}

const job_failed: u8 = 1
const could_not_work: u8 = 2

fn run(command: Shape) -> u8 {
  match command {
    :record(program, arguments, options) => {
      job = runner.Job {
        words: [copy program.text()] + arguments.texts(),
        input: options.input?.path(),
        data: options.data.path(),
        interval: options.interval,
      }

      match record.record(job, options.traces.path(), options.runs) {
        :recorded => 0
        :job_failed => job_failed
        :stopped(signal) => {
          Signals.exit_with_signal(signal)
          signal.exit_code()
        }
      }
    }
    :explain(traces, names) => {
      io.write_stdout(explain.explain(traces.path(), names.wildcards()))
      0
    }
    :sizes(traces, names) => {
      io.write_stdout(explain.sizes(traces.path(), names.wildcards()))
      0
    }
  }
}

fn main() -> u8 {
  command = cli.read<Shape>("shape") catch e { return cli.report(e) }
  run(command) catch e { io.report(could_not_work, "shape: {e}") }
}
