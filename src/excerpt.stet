// Shows parts of a trace, in support of a finding.
import unicode
import ./inference { Inference }
import ./runs { Run }
import ./trace { Cursor }
import ./track { Track }
import ./wording { columns, label }

const points_each_side = 2

// Returns a table of the cursors' offsets, at their last moves before `line` and their first from
// it on. Each column keeps to the file that its cursor had then, or two files' offsets would read
// as a move. A dash means that the file hadn't been seen yet, or was closed.
pub fn around(inference: Inference, run: Run, cursors: [Cursor], line: Size) -> Text {
  trails = cursors.map(cursor => {
    track = run.tracks.get(cursor) else panic("a trial saw it in this run")
    track.trail_at(line)
  })

  var lines = List<Size>()
  for trail in trails {
    before = trail.points_through(line - 1)
    lines.extend(trail.points[..before].last_items(points_each_side).map(point => point.line))
    lines.extend(trail.points[before..].first_items(points_each_side).map(point => point.line))
  }

  lines.sort()
  lines.dedup()

  var rows: List<List<Text>> = [["trace", "line", "ms"]]
  rows[0].append(cursors.map(cursor => label(inference, cursor)))
  for shown in lines {
    milliseconds = F64(run.micros_at(shown)) / 1000.0
    var row: List<Text> = [trace.file_name(run.number), "{shown}", milliseconds.to_fixed(2)]
    for trail in trails {
      row.push(if trail.offset_at(shown) is some(offset) { "{offset}" } else { "-" })
    }

    rows.push(row)
  }

  columns(rows, List.filled_by(rows[0].size, at => if at == 0 {
    unicode.Align.left
  } else {
    :right
  }))
}

const chart_width = 64
const bars: List<Text> = ["▁", "▂", "▃", "▄", "▅", "▆", "▇", "█"]

fn bar(track: Track, line: Size) -> Text {
  offset = track.trail_at(line).offset_at(line) else return " "
  fraction = F64(offset) / F64(max(track.highest, 1))
  bars[(fraction * F64(bars.size)).to_int_clamped(0, bars.size - 1)]
}

// Draws each cursor's offset at even intervals through a run. Returns none if it has none of them.
pub fn chart(inference: Inference, run: Run, cursors: [Cursor]) -> Text? {
  duration = F64(run.micros_at(run.times.size))
  lines = List.filled_by(chart_width, column => {
    time = duration * (F64(column) + 0.5) / F64(chart_width)
    run.times.partition_point(micros => F64(micros) <= time)
  })

  rows = cursors.filter_map(cursor => {
    track = try run.tracks.get(cursor)
    row: List<Text> = [label(inference, cursor), "|{lines.map(line => bar(track, line)).join("")}|"]
    row
  })

  if rows.is_empty() { none } else { columns(rows) }
}
