// Reads a folder of traces, and returns the account or the report on sizes.
import error
import io
import system
import ./account
import ./inference
import ./loader { Damage, Loader }
import ./runs { Run }
import ./same
import ./size_report
import ./trace
import ./wildcard { Wildcard }

fn load_run(traces: Path, number: Size) -> Run {
  name = trace.file_name(number)
  var loader = Loader.new()
  {
    io.reader("{traces}/{name}").each_line(line => loader.add_encoded(line))
    loader.finish(number)
  } catch Damage(damage) {
    fail error.other("run {number}, line {damage.line}: {system.unquoted_line(damage.problem)}")
  }
}

fn shown_listing(run: Run) -> List<(Str, Int)> {
  run.start.data_files.map(file => (run.shown_name(file.name), file.size))
}

fn is_copy(a: Run, b: Run) -> Bool {
  a.start.time == b.start.time
    and a.start.command == b.start.command
    and a.times == b.times
    and shown_listing(a) == shown_listing(b)
}

// To the user, a wildcard is a "pattern".
fn refusal(wildcard: Str, problem: Str) -> error.Error {
  error.other("the pattern '{system.unquoted_line(wildcard)}' {system.unquoted_line(problem)}")
}

fn parse_wildcard(text: Str) -> Wildcard {
  wildcard.parse(text) else fail refusal(text, "doesn't have exactly one *")
}

// `joined` has the arguments of `--same`. All the files that match one of them count as one.
fn load_runs(traces: Path, joined: [Text]) -> List<Run> {
  wildcards = joined.map(text => parse_wildcard(text))
  numbers = io.list_names(traces).filter_map(name => trace.run_number(name)).sorted()
  if numbers.is_empty() { fail error.other("that folder has no traces") }

  var runs = List<Run>(), unmatched = copy wildcards
  for number in numbers {
    loaded = load_run(traces, number)
    unmatched.retain(each => not loaded.names_in_trace().any(name => each.matches(name)))
    run = same.join(loaded, wildcards)

    // A copy of a fitting run would confirm whatever was fitted to it.
    if runs.first_where(other => is_copy(other, run)) is some(original) {
      fail error.other("run {number} is a copy of run {original.number}")
    }

    runs.push(run)
  }

  if unmatched.first() is some(first) { fail refusal(first.text, "matches no name in any trace") }
  runs
}

pub fn explain(traces: Path, joined: [Text] = []) -> Text {
  claim never uses files except [files.read]

  runs = load_runs(traces, joined)
  account.write(inference.infer(runs))
}

pub fn sizes(traces: Path, joined: [Text] = []) -> Text {
  claim never uses files except [files.read]

  size_report.write(load_runs(traces, joined))
}
