// The format of a trace: what was seen in one run of a job, as one JSON value on each line.
import json { Json }

// A position in a file or a file's size, in bytes.
pub type Offset = Int where it >= 0
pub type Micros = Int where it >= 0

pub table Access | purpose: Str {
  read           | "reading"
  write          | "writing"
  read_write     | "reading and writing"
}

// One position that the job keeps in a file. It's the same cursor after the file is reopened, and
// in another run. A file that's open twice at once has a second cursor, whose `number` is 2.
//
// `file` is relative to the data folder if it's inside it, and is otherwise absolute.
pub data Cursor { file: Text, access: Access, number: Size = 1 }

pub fn is_outside(file: Str) -> Bool { file.starts_with("/") }

pub data DataFile { name: Text, size: Offset }
pub data Start { command: List<Text>, time: Moment, data_files: List<DataFile> }

// Each position is a cursor's index, its offset, and the size of its file. A sample that's the
// same as the one before isn't written.
pub data Sample { micros: Micros, positions: List<(Size, Offset, Offset)> }

pub type Exit = exited(Int) | killed(Int)

// `samples` counts those that weren't written too. In `hidden_samples` of them, the system refused
// to show one of the job's processes. `mapped` has the data files that were seen mapped into
// memory, and `final_sizes` the files that were seen open for writing and were still there at the
// end. `exit` is the command's own, and `left_running` says that the recorder was stopped before
// the work that the command left behind had ended.
pub data End {
  exit: Exit,
  samples: Size,
  hidden_samples: Size = 0,
  mapped: List<Text> = [],
  final_sizes: List<DataFile> = [],
  left_running: Bool = false,
}

// A trace has one `start` first and one `end` last. Cursors are indexed from 0, in the order of
// their `cursor` lines.
pub type Line = start(Start) | cursor(Cursor) | sample(Sample) | end(End)

pub Line is Json { is_saved = true }

pub fn Line.encode(self) -> Text { "{json.encode(self)}\n" }

fn Exit.describe(self) -> Text {
  match self {
    :exited(code) => "exited with code {code}"
    :killed(signal) => "was killed by signal {signal}"
  }
}

pub fn End.describe(self) -> Text {
  "{@exit.describe()}{if @left_running { ", and left work running" } else { "" }}"
}

pub fn file_name(run_number: Int) -> Text { "run-{run_number}.jsonl" }

// Returns none for a name that `file_name` wouldn't give.
pub fn run_number(name: Str) -> Size? {
  digits = try (try name.strip_prefix("run-")).strip_suffix(".jsonl")
  number = try Size.of(try digits.to_int())
  if file_name(number) == name { number } else { none }
}

expect run_number("run-12.jsonl") == 12
expect run_number(each("run-012.jsonl", "run--1.jsonl", "run-.jsonl", "run-1.jsonl.tmp")) is none
