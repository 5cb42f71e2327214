// These tests run the real main on a simulated machine, where a job opens no files.
import exec { Orphan, Script }
import sim
import server/scenarios {
  CommandResult, HostProcess, read_file, run_command, start_command, wait, write_file,
}

with scenarios

const record_job = "record --data data --traces traces --every 100ms"

fn with_tool(scene: fn()) {
  scenarios.run(main, autostart: false, () => {
    write_file("data/orders.dat", "12345")
    write_file("/proc/thread-self/children", "")
    Exec.register("job", Script { steps: [:sleep(1s)] })
    Exec.register("failing", Script { code: 4 })
    Exec.register("absent", Script { runnable: false })
    scene()
  })
}

fn is_whole(trace: Str) -> Bool {
  text = read_file(trace) else return false
  text.starts_with(`{"start":`)
    and text.ends_with("}}\n")
    and text.lines().last()?.starts_with(`{"end":`) == true
}

test "each run adds a trace, and the job gets its own arguments" {
  with_tool(() => {
    result = run_command("{record_job} --runs 2 job --runs 9")
    expect result.exit_code == 0
    expect Exec.calls == [["job", "--runs", "9"], ["job", "--runs", "9"]]
    first = read_file("traces/run-1.jsonl") else panic("it was saved")
    expect first.contains(`"data_files":[{"name":"orders.dat","size":5}]`)

    expect run_command("{record_job} job").stderr.starts_with("shape: run-3.jsonl: ")
    expect read_file("traces/run-1.jsonl") == first
  })
}

test "a job that fails keeps its trace, and isn't run again" {
  with_tool(() => {
    result = run_command("{record_job} --runs 3 failing")
    expect result.exit_code == 1 and result.stderr.ends_with("the job exited with code 4\n")
    expect Exec.calls.size == 1 and read_file("traces/run-1.jsonl") is not none
  })
}

test "a job that can't start leaves no trace" {
  with_tool(() => {
    expect run_command("{record_job} absent")
      == CommandResult { exit_code: 2, stderr: "shape: \"absent\" can't be run\n" }
    expect run_command("record --data nowhere --traces traces job").exit_code == 2
    expect run_command("{record_job} --input nothing job").stderr
      == "shape: \"nothing\": no such file or folder\n"
    expect Exec.calls == [["absent"]] and read_file("traces/run-1.jsonl") is none
  })
}

test "a second recorder is refused while the first has the folder" {
  with_tool(() => {
    first = start_command("{record_job} job")
    wait(500ms)
    second = run_command("{record_job} job")
    expect second.exit_code == 2 and second.stderr.contains("another recorder")
    expect first.wait_for_exit(1m) == 0
    expect Exec.calls.size == 1
  })
}

test "a recorder that's killed leaves no half of a trace" {
  with_tool(() => {
    recorder = start_command("{record_job} job")
    wait(500ms)
    recorder.signal(:kill)
    _ = recorder.wait_for_exit(1m)
    expect read_file("traces/run-1.jsonl") is none
    expect run_command("{record_job} job").stderr.starts_with("shape: run-1.jsonl: ")
  })
}

test "a trace that's copied into the folder during a run isn't overwritten" {
  with_tool(() => {
    recorder = start_command("{record_job} job")
    wait(500ms)
    write_file("traces/run-1.jsonl", "from another machine")
    expect recorder.wait_for_exit(1m) == 0
    expect read_file("traces/run-1.jsonl") == "from another machine"
    expect recorder.stderr().starts_with("shape: run-2.jsonl: ") and is_whole("traces/run-2.jsonl")
  })
}

test "nor is one that arrives between any two of the recorder's file operations" {
  with_tool(() => {
    operation = each(1..=80)
    (result, was_copied) = sim.pause_at_file_operation(
      operation,
      1m,
      () => run_command("record --data data --traces traces --every 1h job"),
      _ => {
        is_free = read_file("traces/run-1.jsonl") is none
        if is_free { write_file("traces/run-1.jsonl", "copied") }
        is_free
      },
    )

    if operation == 80 { expect was_copied is none }  // So no operation was left out.
    expect result.exit_code == 0
    if was_copied == true { expect read_file("traces/run-1.jsonl") == "copied" }
    expect is_whole(if was_copied == true { "traces/run-2.jsonl" } else { "traces/run-1.jsonl" })
  })
}

test "whatever fails, the old traces stay as they were, and a new one is whole or missing" {
  with_tool(() => {
    expect run_command("{record_job} job").exit_code == 0
    first = read_file("traces/run-1.jsonl")
    result = simulate(() => run_command("record --data data --traces traces --every 1h job"))

    expect read_file("traces/run-1.jsonl") == first
    expect is_whole("traces/run-2.jsonl")
      or (read_file("traces/run-2.jsonl") is none and result.exit_code != 0)
    expect run_command("{record_job} job").exit_code == 0
    expect run_command("explain traces").exit_code == 0
  })
}

test "the job gets no signal unless the recorder does" {
  with_tool(() => {
    expect run_command("{record_job} job").exit_code == 0
    expect Exec.signals.is_empty()
  })
}

test "a request to stop goes to the job, whose run is recorded to its end and is the last" {
  with_tool(() => {
    Exec.register("stubborn", Script { steps: [:sleep(3s)], ignores_signals: true })
    recorder = start_command("{record_job} --runs 3 stubborn")
    wait(500ms)
    recorder.signal(:term)
    expect recorder.wait_for_exit(1m) == 143
    expect Exec.signals == [:term] and Exec.calls.size == 1
    expect recorder.stderr().ends_with("the job exited with code 0\n")
  })
}

test "no signal that can be caught cuts a run short, and only a request to stop reaches the job" {
  signal = each(unix.SignalKind.all.filter(kind => kind.can_be_received and kind != :tstp))
  with_tool(() => {
    Exec.register("stubborn", Script { steps: [:sleep(10s)], ignores_signals: true })
    recorder = start_command("{record_job} --runs 2 stubborn")
    wait(500ms)
    recorder.signal(signal)
    exit_code = recorder.wait_for_exit(1m)
    expect is_whole("traces/run-1.jsonl") and recorder.stderr().contains("exited with code 0")
    if signal is :int | :quit | :term | :hup {
      expect exit_code == signal.exit_code() and Exec.signals == [signal]
    } else {
      expect exit_code == 0 and Exec.signals.is_empty() and is_whole("traces/run-2.jsonl")
    }
  })
}

test "Ctrl-C at a terminal isn't sent to the job a second time" {
  with_tool(() => {
    recorder = start_command("{record_job} job", has_terminal: true)
    wait(500ms)
    recorder.signal(:int)
    expect recorder.wait_for_exit(1m) == 130
    expect Exec.signals.is_empty()
  })
}

// Starts a recorder, whose first run leaves a process in the background.
fn start_with_orphan(arguments: Str) -> HostProcess {
  recorder = start_command("{record_job} {arguments}")
  wait(500ms)
  Exec.orphans = [Orphan { pid: 77, is_running: true }]
  recorder
}

test "a run lasts until its background work has ended, and keeps the command's exit" {
  with_tool(() => {
    recorder = start_with_orphan("--runs 2 job")
    wait(1m)
    expect Exec.calls.size == 1 and read_file("traces/run-1.jsonl") is none

    Exec.orphans = [Orphan { pid: 77, code: 9 }]
    expect recorder.wait_for_exit(2s) == 0 and Exec.calls.size == 2 and Exec.orphans.is_empty()
    expect recorder.stderr().count("waiting") == 1 and not recorder.stderr().contains("left work")
  })
}

test "a request to stop ends the wait, whenever it comes, and the work is left running" {
  (signal, is_early) = (each(unix.SignalKind.int, :quit, :term, :hup), each(false, true))
  with_tool(() => {
    recorder = start_with_orphan("--runs 2 job")
    if not is_early { wait(1m) }
    recorder.signal(signal)
    expect recorder.wait_for_exit(1s) == signal.exit_code() and Exec.calls.size == 1
    expect Exec.signals == if is_early { [signal] } else { [] }
    expect Exec.orphans.size == 1 and Exec.orphans[0].is_running
    expect recorder.stderr().contains("waiting") == not is_early
    expect read_file("traces/run-1.jsonl")?.contains(`"left_running":true`) == true
    expect run_command("explain traces").stdout.contains(", and left work running\n")
  })
}

test "no other signal ends the wait" {
  with_tool(() => {
    recorder = start_with_orphan("job")
    wait(1m)
    recorder.signal(each(unix.SignalKind.usr1, :alrm, :chld))
    wait(1m)
    expect read_file("traces/run-1.jsonl") is none
    Exec.orphans = []
    expect recorder.wait_for_exit(1s) == 0
  })
}

test "explain reads what record saved" {
  with_tool(() => {
    expect run_command("{record_job} --runs 2 job").exit_code == 0
    result = run_command("explain traces")
    expect result.exit_code == 0 and result.stdout.contains("run-2.jsonl  withheld")
    expect result.stdout.contains("`orders.dat`  not open in any sample")
  })
}

test "sizes reads what record saved" {
  with_tool(() => {
    for count in [1, 2, 5, 7, 3] {
      write_file("data/orders.dat", "x".repeat(120 * count))
      expect run_command("{record_job} job").exit_code == 0
    }

    result = run_command("sizes traces")
    expect result.exit_code == 0
      and result.stdout.lines()[..3] == [
        "`orders.dat`: 120-byte records",
        "  fitting: 120 (1), 240 (2), 600 (5), 840 (7)",
        "  withheld: 360 (3)",
      ]
  })
}

test "explain and sizes refuse an empty folder, a copied trace and a damaged one" {
  command = each("explain", "sizes")
  with_tool(() => {
    expect run_command("{command} data")
      == CommandResult { exit_code: 2, stderr: "shape: that folder has no traces\n" }

    _ = run_command("{record_job} job")
    first = read_file("traces/run-1.jsonl") else panic("it was saved")
    write_file("traces/run-2.jsonl", first)
    expect run_command("{command} traces")
      == CommandResult { exit_code: 2, stderr: "shape: run 2 is a copy of run 1\n" }

    write_file("traces/run-2.jsonl", first.lines()[0])
    expect run_command("{command} traces") == CommandResult {
      exit_code: 2,
      stderr: "shape: run 2, line 2: the trace stops before its end\n",
    }
  })
}

// Records five nights, each of which adds a file of orders.
fn record_dated_orders() {
  for day, count in [1, 2, 5, 7, 3] {
    write_file("data/orders.0{day + 1}.dat", "x".repeat(120 * count))
    expect run_command("{record_job} job").exit_code == 0
  }
}

test "dated names count as one file, and their traces are left as they were" {
  with_tool(() => {
    record_dated_orders()
    before = [1, 2, 3, 4, 5].map(number => read_file("traces/run-{number}.jsonl"))
    expect run_command("sizes --same 'orders.*.dat' traces").stdout.lines()[..3] == [
      "`orders.*.dat`: 120-byte records",
      "  fitting: 120 (1), 240 (2), 600 (5), 840 (7)",
      "  withheld: 360 (3)",
    ]

    account = run_command("explain --same 'orders.*.dat' traces --same '*s.dat'").stdout
    expect account.contains("`orders.*.dat`  not open in any sample\n")
    expect account.contains("`*s.dat`        not open in any sample\n")
    expect account.count("orders") == 1
    expect [1, 2, 3, 4, 5].map(number => read_file("traces/run-{number}.jsonl")) == before
  })
}

test "a wildcard is refused unless it has one star, and matches some name" {
  command = each("explain", "sizes")
  (wildcard, problem) = each(
    ("orders.01.dat", "doesn't have exactly one *"),
    ("*.*.dat", "doesn't have exactly one *"),
    ("", "doesn't have exactly one *"),
    ("invoice.*.dat", "matches no name in any trace"),
    ("-a \"b\\*", "matches no name in any trace"),
    ("jo*", "matches no name in any trace"),
  )

  with_tool(() => {
    record_dated_orders()
    expect run_command("{command} --same 'orders.*.dat' --same '{wildcard}' traces")
      == CommandResult { exit_code: 2, stderr: "shape: the pattern '{wildcard}' {problem}\n" }
  })
}

test "but not if only one run has a match, or an earlier wildcard takes all its names" {
  with_tool(() => {
    record_dated_orders()
    result =
      run_command("sizes --same '*5.dat' --same 'ord*' --same 'orders.*' --same 'ord*' traces")
    expect result.exit_code == 0
    expect result.stdout.lines()[..2] == ["`*5.dat`: too few sizes", "`ord*`: too few sizes"]
  })
}

test "a long interval doesn't delay the end of a run" {
  with_tool(() => {
    recorder = start_command("record --data data --traces traces --every 1h job")
    expect recorder.wait_for_exit(2s) == 0
  })
}
