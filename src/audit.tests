// Checks an account as a doubtful reader would: from its text and the traces' own lines, with no
// help from the code that wrote it.
import ./account
import ./inference
import ./jobs
import ./simulated { Machine }
import ./trace { Line, Offset }

fn number(word: Str) -> Int {
  word.replace(",", "").to_int() else panic("{word} isn't a number")
}

// Returns a file's offset at a line of a trace, as the account would print it.
fn offset_in(lines: [Line], line_number: Int, file: Str) -> Text {
  files = lines.filter_map(line => if line is :cursor(cursor) { "`{cursor.file}`" } else { none })
  :sample(sample) = lines[line_number - 1] else panic("line {line_number} isn't a sample")
  position = sample.positions.first_where(each => files[each.0] == file) else return "-"
  "{position.1}"
}

// Returns how many rows of the account's tables it checked.
fn audit(job: fn(edit Machine), seed: Int) -> Int {
  traces = List.filled_by(3, index => simulated.trace_of(index + 1, seed, job))
  runs = List.filled_by(3, index => simulated.load(index + 1, traces[index]))
  text = account.write(inference.infer(runs))

  var file = "", stride = 0, heading = List<Str>(), checked = 0
  for line in text.lines() {
    words = line.words().list()
    match words {
      ["###", name, ..] => file = copy name.trim_suffix(",")
      ["**Stride", "of", bytes, ..] => {
        stride = number(bytes)
        if stride % 512 == 0 { expect line.contains("a possible buffer size") }
      }
      ["trace", ..] => heading = words
      [name, place, ..] if name.starts_with("run-") and not heading.is_empty() => {
        lines = traces[number(name[4..5]) - 1]
        if place.cut('-') is (first, some(second)) {
          expect words[2] == offset_in(lines, number(first), file)
          expect words[3] == offset_in(lines, number(second), file)
          difference = number(words[3]) - number(words[2])
          expect number(words[4]) == difference and number(words[5]) * stride == difference
        } else {
          expect name == "run-3.jsonl"
          for at in 3..words.size {
            expect words[at] == offset_in(lines, number(place), heading[at])
          }
        }

        checked += 1
      }
      else => {}
    }
  }

  expect text.count("unused") == text.count("None of this shows that a file is unused")
  checked
}

test "what's quoted for a typical job is in its traces" (seed: Int) {
  kind = each(0..4)
  checked = audit(
    machine => match kind {
      0 => jobs.merge(edit machine, b_records: 600)
      1 => jobs.concatenate(edit machine)
      2 => jobs.lookups(edit machine, work: 10)
      else => jobs.nested_loop(edit machine, stops_at_match: true)
    },
    seed,
  )
  expect checked >= 12
}

type File = Int where 0 <= it < 3

type Step =
  | advance(File, u16)
  | retreat(File, u16)
  | seek(File, Offset)
  | jump(File, u16)
  | resize(File, Offset)

fn take_step(edit machine: Machine, step: Step) {
  match step {
    :advance(file, bytes) => machine.seek(file, machine.offset(file).checked_add(bytes) else 0)
    :retreat(file, bytes) =>
      machine.seek(file, Offset.of(machine.offset(file) - bytes) else (1 << 30))
    :seek(file, offset) => machine.seek(file, offset)
    :jump(file, bytes) => machine.seek(file, bytes * machine.rng.below(1000))
    :resize(file, size) => machine.resize(file, size)
  }
}

fn repeat_steps(edit machine: Machine, steps: [Step], times: Int) {
  for name in ["a", "b"] { _ = machine.open(name, 1 << 40) }
  _ = machine.create("c")
  machine.interval = 3
  for _ in 0..times {
    for step in steps { take_step(edit machine, step) }
  }
}

test "what's quoted for any job is in its traces" (steps: List<Step>, times: u8, seed: Int) {
  _ = audit(machine => repeat_steps(edit machine, steps, times), seed)
}

test "offsets can be as large as Linux allows" {
  expect audit(machine => {
    files = ["a", "b"].map(name => machine.open(name, Int.max_value()))
    for step in 0..=1000 {
      machine.seek(files[0], Int.max_value() / 1000 * step)
      machine.seek(
        files[1],
        if step % 7 == 0 { Int.max_value() } else { machine.rng.below(1 << 62) },
      )
    }
  }, 1) >= 12
}
