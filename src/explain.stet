// Reads a folder of traces, and returns the account or the report on sizes.
import error
import io
import system
import ./account
import ./inference
import ./runs { Damage, Loader, Run }
import ./size_report
import ./trace

fn load_run(traces: Path, number: Size) -> Run {
  name = trace.file_name(number)
  var loader = Loader.new()
  {
    io.reader("{traces}/{name}").each_line(line => loader.add_encoded(line))
    loader.finish(number)
  } catch Damage(damage) {
    fail error.other("run {number}, line {damage.line}: {system.unquoted_line(damage.problem)}")
  }
}

fn is_copy(a: Run, b: Run) -> Bool { a.start == b.start and a.times == b.times }

fn load_runs(traces: Path) -> List<Run> {
  numbers = io.list_names(traces).filter_map(name => trace.run_number(name)).sorted()
  if numbers.is_empty() { fail error.other("that folder has no traces") }

  var runs = List<Run>()
  for number in numbers {
    run = load_run(traces, number)

    // A copy of a fitting run would confirm whatever was fitted to it.
    if runs.first_where(other => is_copy(other, run)) is some(original) {
      fail error.other("run {number} is a copy of run {original.number}")
    }

    runs.push(run)
  }

  runs
}

pub fn explain(traces: Path) -> Text {
  runs = load_runs(traces)
  account.write(inference.infer(runs))
}

pub fn sizes(traces: Path) -> Text { size_report.write(load_runs(traces)) }
