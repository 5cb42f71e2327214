import ./simulated
import ./trace { Access, DataFile }

// A run in which `a` begins with 100 bytes, is sampled at these sizes, and is left with 900.
fn run_with(openings: [(Access, Offset)]) -> Run {
  var run = simulated.load(1, simulated.trace_of(1, 1, machine => {
    for (access, size) in openings { _ = machine.open("a", size, access) }
    machine.work(100)
  }))

  run.start.data_files = [DataFile { name: "a", size: 100 }]
  run.end.final_sizes = [DataFile { name: "a", size: 900 }]
  run
}

fn size_in(run: Run) -> Int? {
  runs = [run]
  histories(reported_names(runs), evidence.split(runs))[0].fitting[0]
}

test "a file that's never seen open has the size that it began with" {
  expect size_in(run_with([])) == 100
}

test "one that's only read has the largest size that any of its openings showed" {
  expect size_in(run_with([(:read, 50), (:read, 70), (:read, 60)])) == 70
}

test "one that can be written has its final size, even if it's read too" {
  access = each(Access.write, :read_write)
  expect size_in(run_with([(access, 2000)])) == 900
  expect size_in(run_with([(access, 50), (:read, 2000)])) == 900
}

test "an output has no size if the trace lacks its final one" {
  var run = run_with([(:read, 70), (:write, 50)])
  run.end.final_sizes = []
  expect size_in(run) is none
}

test "a job that didn't finish gives its outputs no size, and its other files keep theirs" {
  (exit, left_running) =
    each<(trace.Exit, Bool)>((:exited(1), false), (:killed(9), false), (:exited(0), true))
  var runs = [run_with([(:write, 50)]), run_with([(:read, 70)]), run_with([])]
  for edit run in runs { run.end = trace.End { ..run.end, exit, left_running } }
  expect runs.map(run => size_in(run) else -1) == [-1, 70, 100]
}

test "zero counts as none, and no other size stands in for it" {
  var runs = [run_with([]), run_with([(:read, 0)]), run_with([(:write, 50)])]
  runs[0].start.data_files[0].size = 0
  runs[2].end.final_sizes[0].size = 0
  expect runs.all(run => size_in(run) is none)
}

test "every file of any run has a history, in order of name" {
  var runs = simulated.runs(3, machine => {
    if machine.run_number == 2 { _ = machine.open("/b", 20) }
    machine.work(100)
  })

  runs[0].end.mapped = ["mapped"]
  runs[2].start.data_files = [DataFile { name: "a", size: 10 }]
  runs[2].end.mapped = ["a"]
  expect histories(reported_names(runs), evidence.split(runs)) == [
    History { file: "/b", fitting: [none, 20], withheld: [none] },
    History { file: "a", fitting: [none, none], withheld: [10] },
    History { file: "mapped", fitting: [none, none], withheld: [none] },
  ]
}
