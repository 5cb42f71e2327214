// Finds the step that a file's sizes have in common.
import ./sizes { FileSize, History }
import ./stride

// Sizes are too likely to share a shorter length by chance.
const shortest_length = 10

pub type Length = Int where it >= shortest_length

// `extra` is what each size has left over, as from a header.
pub type Verdict = too_few_sizes | unconfirmed | blocks(Length) | records(Length, extra: Int)

pub type Count = Int where it >= 0

// Returns how many records a file of this size has, or none if it isn't known to have records.
pub fn Verdict.count(self, size: FileSize) -> Count? {
  claim (result is not none) == (self is :records(..))

  if self is :records(bytes, _) { size / bytes } else { none }
}

// How many different sizes it takes to fit a length, or a match between two files.
pub const min_different_sizes = 4

fn different(sizes: [FileSize?]) -> Set<FileSize> {
  claim every size: FileSize { result.has(size) == sizes.has(size) }

  Set.of(sizes.filter_map(size => size))
}

fn common_step(sizes: [FileSize], first: FileSize) -> Int {
  claim result >= 0
  claim if result > 0 {
    every size in sizes { size % result == first % result }
  }

  var step = 0
  for size in sizes { step = step.gcd(size - first) }
  step
}

spec fn is_in_step(sizes: [FileSize?], bytes: Int, extra: Int) -> Bool {
  every each in sizes {
    if each is some(size) { size % bytes == extra }
  }
}

// Every size, on both sides, has the same amount left over.
spec fn has_step(history: History, bytes: Int, extra: Int) -> Bool {
  is_in_step(history.fitting, bytes, extra) and is_in_step(history.withheld, bytes, extra)
}

pub spec fn could_be_block(bytes: Int) -> Bool { bytes >= 500 or [16, 32, 64, 128, 256].has(bytes) }

pub fn judge(history: History) -> Verdict {
  claim if result is :records(bytes, extra) { has_step(history, bytes, extra) }
  claim if result is :blocks(bytes) {
    any extra: Int { has_step(history, bytes, extra) }
  }

  claim if result is :records(bytes, _) { not could_be_block(bytes) }
  claim if result is :blocks(bytes) { could_be_block(bytes) }

  // Nothing is confirmed just by sizes that the fitting already had.
  claim if result is not :too_few_sizes {
    any size in history.withheld { size is not none and not history.fitting.has(size) }
  }

  (fitting, withheld) = (different(history.fitting), different(history.withheld))

  // A size that the fitting had is in step with whatever was fitted to it.
  if fitting.size < min_different_sizes or fitting.has_all(withheld) { return :too_few_sizes }

  sizes = fitting.keys()
  length = Length.of(common_step(sizes, sizes[0])) else return :unconfirmed
  extra = sizes[0] % length
  if withheld.any(size => size % length != extra) { return :unconfirmed }
  prove has_step(history, length, extra)
  if stride.is_usual_buffer_size(length) { :blocks(length) } else { :records(length, extra) }
}
