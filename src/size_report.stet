// Writes what each file's sizes say about its records.
import ./counts { Counts, Match }
import ./evidence
import ./length { Verdict }
import ./runs { Run }
import ./sizes { FileSize }
import ./trace
import ./wording { counted, quoted }

fn describe(verdict: Verdict) -> Text {
  claim if verdict is :blocks(bytes) {
    result == "steps of {counted(bytes, "byte")}, a possible block size"
  }

  match verdict {
    :too_few_sizes => "too few sizes"
    :unconfirmed => "no length confirmed"
    :blocks(bytes) => "steps of {counted(bytes, "byte")}, a possible block size"
    :records(bytes, 0) => "{bytes}-byte records"
    :records(bytes, extra) => "{bytes}-byte records, and {counted(extra, "byte")} more"
  }
}

fn size_list(sizes: [FileSize?], verdict: Verdict) -> Text {
  sizes
    .map(each => {
      size = each else return "-"
      if verdict.count(size) is some(count) { "{size} ({count})" } else { "{size}" }
    })
    .join(", ")
}

fn describe_match(found: Match) -> Text {
  same = "as many records as {quoted(found.other)}"
  if found.difference == 0 { return same }
  "{same}, {if found.difference > 0 { "plus" } else { "less" }} {found.difference.abs()}"
}

const caveat = "A length may be a few records. More runs on different data make that less likely."

pub fn write(runs: [Run]) -> Text {
  var text = "", earlier = List<Counts>()
  for history in sizes.histories(sizes.reported_names(runs), evidence.split(runs)) {
    verdict = length.judge(history)
    has_length = verdict is :blocks(_) | :records(..)
    if trace.is_outside(history.file) and not has_length { continue }

    text.add("{quoted(history.file)}: {describe(verdict)}\n")
    if not has_length { continue }
    text.add("  fitting: {size_list(history.fitting, verdict)}\n")
    text.add("  withheld: {size_list(history.withheld, verdict)}\n")

    own = counts.of(history, verdict) else continue
    if counts.find_match(own, earlier) is some(found) { text.add("  {describe_match(found)}\n") }
    earlier.push(own)
  }

  "{text}{caveat}\n"
}
