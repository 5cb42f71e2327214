import ./trail { OpenPeriod, Point, Trail }

const start = `{"start":{"command":["job"],"time":"2027-01-09T10:00:00Z","data_files":[]}}`
const cursor = `{"cursor":{"file":"a.dat","access":"read"}}`
const end = `{"end":{"exit":{"exited":0},"samples":9}}`

fn sample(micros: Int, positions: Str) -> Text {
  `{"sample":{"micros":` + "{micros}" + `,"positions":[` + positions + "]}}"
}

fn load(lines: [Text]) -> Run {
  var loader = Loader.new()
  for line in lines { loader.add_encoded(line) }
  loader.finish(1)
}

test "a track keeps each change of offset, with its line, even across a close" {
  run = load([
    start,
    cursor,
    sample(10, "[0,80,800]"),
    sample(20, "[0,80,880]"),
    sample(30, ""),
    sample(40, "[0,0,880]"),
    end,
  ])

  track = run.tracks.get(Cursor { file: "a.dat", access: :read }) else panic("it's tracked")
  [trail] = track.trails else panic("it has one file")
  expect trail == Trail {
    file: "a.dat",
    points: [Point { line: 3, offset: 80 }, Point { line: 6, offset: 0 }],
    periods: [OpenPeriod { first: 3, last: 4 }, OpenPeriod { first: 6, last: 6 }],
    lowest: 0,
    highest: 80,
    first_size: 800,
    largest_size: 880,
  }

  expect track.move(0).distance() == -80
  expect [2, 3, 4, 5, 6].map(line => trail.offset_at(line) else -1) == [-1, 80, 80, -1, 0]
  expect run.micros_at(6) == 40
}

test "a trace that's cut short anywhere is refused" {
  lines: List<Text> = [start, cursor, sample(10, "[0,80,800]"), end]
  whole = lines.join("\n")
  expect load(whole[..each(0..whole.size)].lines().map(line => copy line)) fails Damage { .. }
}

test "damage is reported at its line" {
  one = sample(10, "[0,80,800]")
  expect load([cursor]) fails Damage { line: 1, .. }
  expect load([start, start]) fails Damage { line: 2, .. }
  expect load([start, one]) fails Damage { line: 2, .. }
  expect load([start, end, cursor]) fails Damage { line: 3, .. }
  expect load([start, cursor, sample(10, "[0,-1,800]")]) fails Damage { line: 3, .. }
  expect load([start, cursor, sample(10, "[0,1,800],[0,2,800]")]) fails Damage { line: 3, .. }

  expect load([start, cursor, one, sample(9, "")]) fails Damage { line: 4, .. }
  expect load([start, cursor, cursor, sample(1, "[0,1,9],[1,2,9]"), end]) fails Damage { .. }
}

test "any line reads back as it was written" (line: trace.Line) {
  expect json.decode<trace.Line>(line.encode()) == line
}
