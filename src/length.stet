// Finds the step that a file's sizes have in common.
import ./sizes { FileSize, History }
import ./stride

// Sizes are too likely to share a shorter length by chance.
const shortest_length = 10

pub type Length = Int where it >= shortest_length

// `extra` is what each size has left over, as from a header.
pub type Verdict = too_few_sizes | unconfirmed | blocks(Length) | records(Length, extra: Int)

pub type Count = Int where it >= 0

// Returns how many records a file of this size has, or none if it isn't known to have records.
pub fn Verdict.count(self, size: FileSize) -> Count? {
  if self is :records(bytes, _) { size / bytes } else { none }
}

// How many different sizes it takes to fit a length, or a match between two files.
pub const min_different_sizes = 4

fn different(sizes: [FileSize?]) -> Set<FileSize> { Set.of(sizes.filter_map(size => size)) }

fn common_step(sizes: [FileSize], first: FileSize) -> Int {
  var step = 0
  for size in sizes { step = step.gcd(size - first) }
  step
}

pub fn judge(history: History) -> Verdict {
  (fitting, withheld) = (different(history.fitting), different(history.withheld))

  // A size that the fitting had is in step with whatever was fitted to it.
  if fitting.size < min_different_sizes or fitting.has_all(withheld) { return :too_few_sizes }

  sizes = fitting.keys()
  length = Length.of(common_step(sizes, sizes[0])) else return :unconfirmed
  extra = sizes[0] % length
  if withheld.any(size => size % length != extra) { return :unconfirmed }
  if stride.is_usual_buffer_size(length) { :blocks(length) } else { :records(length, extra) }
}
