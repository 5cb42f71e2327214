// Small pieces of the account's English.
import system
import unicode
import ./evidence { Evidence }
import ./inference { Inference }
import ./trace { Cursor }

// The job chooses its files' names, which could otherwise forge lines, drive the terminal or end
// their quotes. Unlike a placeholder, an escape keeps two names apart.
pub fn quoted(name: Str) -> Text {
  var text = "`"
  for char in name.chars {
    if char.is_unsafe_to_print() or char is '`' | '\\' {
      for byte in system.raw_name_bytes("{char}") { text.add("\\x{Int(byte).hex(2)}") }
    } else {
      text.push_char(char)
    }
  }

  text + "`"
}

// For a heading or a row that goes on to say what the file is open for.
pub fn short_label(cursor: Cursor) -> Text {
  name = quoted(cursor.file)
  if cursor.number == 1 { name } else { "{name} (opening {cursor.number})" }
}

// Returns a name that no other cursor has.
pub fn label(inference: Inference, cursor: Cursor) -> Text {
  if not inference.has_other_access(cursor) { return short_label(cursor) }
  "{short_label(cursor)} ({cursor.access.purpose})"
}

pub fn counted(count: Int, noun: Str) -> Text {
  "{count.with_commas()} {noun}{if count == 1 { "" } else { "s" }}"
}

// Keeps two significant digits of a small positive number.
pub fn rounded(number: F64) -> Text {
  number.to_fixed((1.0 - number.log10().floor()).to_int_clamped(0, 20))
}

// Joins items as in "a, b and c".
pub fn listed(items: [Text]) -> Text {
  last = items.last() else return ""
  if items.size == 1 { last } else { "{items[..items.size - 1].join(", ")} and {last}" }
}

// `trials` says what was counted, as in "moves that went forward".
pub fn score(evidence: Evidence, trials: Str) -> Text {
  [fitting, withheld] = [evidence.fitting, evidence.withheld].map(tally => {
    "{tally.passed.with_commas()} of {tally.trials().with_commas()}"
  }) else panic("there are two tallies")

  counts = "{trials}: {fitting} in the fitting, and {withheld} withheld."
  if evidence.untried_runs == 0 { return counts }
  "{counts} {counted(evidence.untried_runs, "withheld run")} had no trials."
}

// Lines up columns, and indents them so that Markdown keeps them lined up.
pub fn columns(rows: [List<Text>], alignments: [unicode.Align] = []) -> Text {
  unicode.format_table(rows, alignments).lines().map(line => "    {line}").join("\n")
}

expect listed(["a"]) == "a" and listed(["a", "b", "c"]) == "a, b and c"
expect counted(1, "byte") == "1 byte" and counted(4096, "byte") == "4,096 bytes"
expect quoted("a\n# b") == "`a\\x0a# b`"
expect [0.0123, 1.0, 26.4, 512.0].map(rounded) == ["0.012", "1.0", "26", "512"]
