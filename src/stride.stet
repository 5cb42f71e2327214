// Finds the step that a cursor's offsets have in common.
import ./evidence { Evidence, Split, Tally, usual_min_trials }
import ./runs { Run }
import ./trace { Cursor }
import ./track { TrackMove }
import ./trail { Move }

pub type StrideBytes = Int where it >= 2

// A difference between two offsets, in the run with this number.
pub data Citation { run: Size, move: Move }

// Why a stride may come from buffering, and not from the file's records.
pub table BufferSign | reason: Str {
  block_multiple     | "it's a multiple of 512 bytes, as most buffers are"
  large              | "it's large enough to be a buffer, or a block of smaller records"
  power_of_two       | "it's a power of two, so it may just be a factor of a buffer's size"
  uneven_end         | "the file doesn't end on a whole stride"
}

// Offsets can't tell a buffer from a record of the same size, so this errs toward doubt.
const smallest_usual_buffer = 500

// `remainder` is how far past a multiple of the stride the offsets fall, if they agree on that.
pub type Stride {
  pub readonly bytes: StrideBytes,
  pub readonly remainder: Int?,
  pub readonly buffer_sign: BufferSign?,
  pub readonly cited: List<Citation>,
  pub readonly evidence: Evidence,
}
  claim every citation in @cited {
    (citation.move.to.offset - citation.move.from.offset) % @bytes == 0
  }
  claim if @bytes >= 500 or 512 % @bytes == 0 { @buffer_sign is not none }

fn buffer_sign(bytes: StrideBytes, ends_evenly: Bool) -> BufferSign? {
  if bytes % 512 == 0 { return :block_multiple }
  if bytes >= smallest_usual_buffer { return :large }
  if 512 % bytes == 0 { return :power_of_two }
  if ends_evenly { none } else { :uneven_end }
}

// Whether a buffer or a block could have this size, wherever the file ends.
pub fn is_usual_buffer_size(bytes: StrideBytes) -> Bool {
  claim result == (bytes >= 500 or [2, 4, 8, 16, 32, 64, 128, 256].has(bytes))

  buffer_sign(bytes, true) is not none
}

// Leaves out moves to or from either end of the file, since a header or a last short read can put
// those out of step.
fn inner_moves(run: Run, cursor: Cursor) -> List<Move> {
  track = run.tracks.get(cursor) else return []
  var moves = List<Move>()
  moves.reserve(track.move_count())
  track.each_move((TrackMove { move, trail, .. }) => {
    if [move.from, move.to].all(point => 0 < point.offset < trail.largest_size) { moves.push(move) }
  })

  moves
}

fn common_divisor(moves: [Move]) -> Int {
  var divisor = 0
  for move in moves { divisor = divisor.gcd(move.distance()) }
  divisor
}

fn tally(moves: [Move], bytes: StrideBytes) -> Tally {
  claim result.passed == moves.count(move => (move.to.offset - move.from.offset) % bytes == 0)
  claim result.passed + result.failed == moves.size

  passed = moves.count(move => move.distance() % bytes == 0)
  Tally { passed, failed: moves.size - passed }
}

// An offset that only flips between two places has a common difference, but shows no stride.
fn visits_enough_places(moves_by_run: [List<Move>]) -> Bool {
  var places = Set<Int>()
  for moves in moves_by_run {
    for move in moves {
      _ = places.add(move.to.offset)
      if places.size >= usual_min_trials { return true }
    }
  }

  false
}

const moves_per_candidate = 8
const max_candidates = 16

// Returns the largest stride that fits. One stray offset spoils the common divisor of all the
// moves, so the commonest divisors of short stretches are tried too.
fn propose(moves_by_run: [List<Move>]) -> StrideBytes? {
  if not visits_enough_places(moves_by_run) { return none }

  var votes = Map<Int, Int>(), overall = 0
  for moves in moves_by_run {
    for stretch in moves.chunks(moves_per_candidate) {
      divisor = common_divisor(stretch)
      votes.increment(divisor)
      overall = overall.gcd(divisor)
    }
  }

  ranked = votes.entry_list().sorted_by(vote => -vote.value)
  candidates = ranked.first_items(max_candidates).map(vote => vote.key) + [overall]
  candidates
    .filter_map(candidate => StrideBytes.of(candidate))
    .filter(
      bytes => evidence.holds(moves_by_run.map(moves => tally(moves, bytes)), usual_min_trials)
    )
    .max()
}

// Cites the shortest and the last of the differences that the stride divides.
fn cite(run: Run, moves: [Move], bytes: StrideBytes) -> List<Citation> {
  claim every citation in result {
    (citation.move.to.offset - citation.move.from.offset) % bytes == 0
  }

  divided = moves.filter(move => move.distance() % bytes == 0)
  shortest = divided.min_by(move => move.distance().abs()) else return []
  last = divided[divided.size - 1]
  first_citation = Citation { run: run.number, move: shortest }
  if last == shortest { return [first_citation] }
  [first_citation, Citation { run: run.number, move: last }]
}

fn count_moves(runs: [Run], cursor: Cursor, passes: fn(Move) -> Bool) -> List<Tally> {
  runs.map(run => {
    moves = inner_moves(run, cursor)
    passed = moves.count(passes)
    Tally { passed, failed: moves.size - passed }
  })
}

// Counts the offsets that fall this far past a multiple of the stride.
fn remainder_tallies(
  runs: [Run],
  cursor: Cursor,
  bytes: StrideBytes,
  remainder: Int,
) -> List<Tally> {
  count_moves(runs, cursor, move => move.to.offset % bytes == remainder)
}

// Returns the commonest remainder in the fitting runs, if it holds on the withheld ones too.
fn usual_remainder(split: Split, cursor: Cursor, bytes: StrideBytes) -> Int? {
  var counts = Map<Int, Int>()
  for run in split.fitting {
    for move in inner_moves(run, cursor) { counts.increment(move.to.offset % bytes) }
  }

  commonest = (try counts.entry_list().max_by(entry => entry.value)).key
  _ = try evidence.confirm(
    remainder_tallies(split.fitting, cursor, bytes, commonest),
    remainder_tallies(split.withheld, cursor, bytes, commonest),
    usual_min_trials,
  )

  commonest
}

fn ends_evenly(runs: [Run], cursor: Cursor, bytes: StrideBytes, remainder: Int?) -> Bool {
  runs.all(run => {
    run.end_sizes(cursor).all(size => size % bytes == 0 or size % bytes == remainder)
  })
}

// The size is a whole number of records, after any header.
spec fn Stride.fills(self, size: Int) -> Bool { size % @bytes == 0 or @remainder == size % @bytes }

// In each of these runs, the stride fills each of the cursor's files at its largest sampled size.
spec fn fills_sampled_sizes(runs: [Run], cursor: Cursor, stride: Stride) -> Bool {
  every run in runs {
    if run.tracks.get(cursor) is some(track) {
      every trail in track.trails { stride.fills(trail.largest_size) }
    }
  }
}

// It fills each size that one of these runs left one of the cursor's files with.
spec fn fills_final_sizes(runs: [Run], cursor: Cursor, stride: Stride) -> Bool {
  every run in runs {
    every final in run.end.final_sizes {
      if run.stands_for(cursor, final.name) { stride.fills(final.size) }
    }
  }
}

pub fn tallies(runs: [Run], cursor: Cursor, bytes: StrideBytes) -> List<Tally> {
  runs.map(run => tally(inner_moves(run, cursor), bytes))
}

pub fn fit(cursor: Cursor, fitting: [Run]) -> StrideBytes? {
  propose(fitting.map(run => inner_moves(run, cursor)))
}

// Fits a stride to the fitting runs, and returns it if it holds on the withheld ones.
pub fn find(cursor: Cursor, split: Split) -> Stride? {
  claim if result is some(stride) {
    fit(cursor, split.fitting) == stride.bytes
      and evidence.meets_the_bar(tallies(split.withheld, cursor, stride.bytes), 8)
      and stride.evidence.counts(
        tallies(split.fitting, cursor, stride.bytes),
        tallies(split.withheld, cursor, stride.bytes),
      )
  }

  // A header has to hold on each side too, and neither can outvote the other.
  claim if result is some(stride) and stride.remainder is some(header) {
    evidence.meets_the_bar(remainder_tallies(split.fitting, cursor, stride.bytes, header), 8)
      and evidence.meets_the_bar(remainder_tallies(split.withheld, cursor, stride.bytes, header), 8)
  }

  claim if result is some(stride) and stride.buffer_sign is none {
    fills_sampled_sizes(split.fitting, cursor, stride)
      and fills_sampled_sizes(split.withheld, cursor, stride)
  }

  // An output's last write is seldom sampled, so its final size has to be in step too.
  claim if result is some(stride) and stride.buffer_sign is none and cursor.access is not :read {
    fills_final_sizes(split.fitting, cursor, stride)
      and fills_final_sizes(split.withheld, cursor, stride)
  }

  bytes = try fit(cursor, split.fitting)
  confirmed = try evidence.confirm(
    tallies(split.fitting, cursor, bytes),
    tallies(split.withheld, cursor, bytes),
    usual_min_trials,
  )

  remainder = usual_remainder(split, cursor, bytes)
  is_even = ends_evenly(split.fitting, cursor, bytes, remainder)
    and ends_evenly(split.withheld, cursor, bytes, remainder)

  var cited = List<Citation>()
  for run in split.fitting { cited.append(cite(run, inner_moves(run, cursor), bytes)) }
  for run in split.withheld { cited.append(cite(run, inner_moves(run, cursor), bytes)) }

  Stride { bytes, remainder, buffer_sign: buffer_sign(bytes, is_even), cited, evidence: confirmed }
}

// Whether the cursor advances by just this many bytes at a time, on both sides of the split.
pub fn is_single_step(cursor: Cursor, split: Split, bytes: Int) -> Bool {
  [split.fitting, split.withheld].all(runs => {
    evidence.holds(count_moves(runs, cursor, move => move.distance() == bytes), usual_min_trials)
  })
}
