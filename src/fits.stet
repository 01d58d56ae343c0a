// The ways in which two dumps fit together, and the rule that a join needs just one.
import ./lengths { Lengths }

// `forward` has the overlaps in which the first dump is the earlier one, and `backward` the others.
// A way to fit is given as an offset: how far after the first dump's start the second one starts.
pub data Fits { first_size: Size, second_size: Size, forward: Lengths, backward: Lengths }

pub fn Fits.is_empty(self) -> Bool { @forward.is_empty() and @backward.is_empty() }

pub fn Fits.allows(self, offset: Int) -> Bool {
  if not (-@second_size <= offset <= @first_size) { return false }
  @forward.has(@first_size - offset) or @backward.has(@second_size + offset)
}

// Returns the offset at which the dumps fit, unless they also fit at another, in either order.
pub fn Fits.only_offset(self) -> Int? {
  claim if result is some(offset) {
    every other: Int { other == offset or not @allows(other) }
  }

  claim if result is some(offset) {
    @forward.has(@first_size - offset) or @backward.has(@second_size + offset)
  }

  if @backward.is_empty() { return @first_size - try @forward.only() }
  offset = (try @backward.only()) - @second_size
  if @forward.is_empty() { return offset }

  // Dumps with the same bytes overlap in both orders, but that's one way to fit.
  if @forward.only() == some(@first_size - offset) { offset } else { none }
}
