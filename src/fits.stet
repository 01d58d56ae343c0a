// The ways in which two dumps fit together, and the rule that a join needs just one.
import ./lengths { Lengths }
import ./overlap { is_overlap }

// With `second` starting `offset` bytes after the start of `first`, the end of one is exactly the
// start of the other, for at least `min_overlap` bytes.
pub spec fn fits_at(first: [u8], second: [u8], offset: Int, min_overlap: Int) -> Bool {
  (forward, backward) = (first.size - offset, second.size + offset)
  (forward >= min_overlap and is_overlap(first, second, forward))
    or (backward >= min_overlap and is_overlap(second, first, backward))
}

// The spec's condition for a join: the dumps fit at this offset, and at no other.
pub spec fn fits_only_at(first: [u8], second: [u8], offset: Int, min_overlap: Int) -> Bool {
  fits_at(first, second, offset, min_overlap) and every other: Int {
    other == offset or not fits_at(first, second, other, min_overlap)
  }
}

pub spec fn never_fit(first: [u8], second: [u8], min_overlap: Int) -> Bool {
  every n: Int {
    n < min_overlap or not (is_overlap(first, second, n) or is_overlap(second, first, n))
  }
}

// `forward` has the overlaps in which the first dump is the earlier one, and `backward` the others.
// A way to fit is given as an offset: how far after the first dump's start the second one starts.
pub data Fits { first_size: Size, second_size: Size, forward: Lengths, backward: Lengths }

// These are all the overlaps of the two dumps that are long enough, and no others.
pub spec fn Fits.describes(self, first: [u8], second: [u8], min_overlap: Int) -> Bool {
  @first_size == first.size
    and @second_size == second.size
    and (every n: Int {
      @forward.has(n) == (n >= min_overlap and is_overlap(first, second, n))
    })
    and (every n: Int {
      @backward.has(n) == (n >= min_overlap and is_overlap(second, first, n))
    })
}

pub fn Fits.is_empty(self) -> Bool { @forward.is_empty() and @backward.is_empty() }

// Visits the pair both ways round, with the earlier dump, the later one, and the overlaps of the
// one's end with the other's start. `first` and `second` are whatever stands for the two dumps.
pub inline fn Fits.each_direction<T>(self, first: T, second: T, visit: fn(T, T, Lengths)) {
  visit(first, second, @forward)
  visit(second, first, @backward)
}

pub fn Fits.allows(self, offset: Int) -> Bool {
  if not (-@second_size <= offset <= @first_size) { return false }
  @forward.has(@first_size - offset) or @backward.has(@second_size + offset)
}

pub fn Fits.shared_at(self, offset: Int) -> Int { shared_size(@first_size, @second_size, offset) }

// How many bytes two dumps share, if the second starts `offset` bytes after the first.
pub fn shared_size(first_size: Size, second_size: Size, offset: Int) -> Int {
  min(first_size, offset + second_size) - max(0, offset)
}

// Returns the dump that starts later at an offset, or `second` if they start together. What the two
// share is the start of that one.
pub fn later_of(first: Int, second: Int, offset: Int) -> Int {
  if offset < 0 { first } else { second }
}

// Returns the offset at which the dumps fit, unless they also fit at another, in either order.
pub fn Fits.only_offset(self) -> Int? {
  claim if result is some(offset) {
    every other: Int { other == offset or not @allows(other) }
  }

  claim if result is some(offset) {
    @forward.has(@first_size - offset) or @backward.has(@second_size + offset)
  }

  if @backward.is_empty() { return @first_size - try @forward.only() }
  offset = (try @backward.only()) - @second_size
  if @forward.is_empty() { return offset }

  // Dumps with the same bytes overlap in both orders, but that's one way to fit.
  if @forward.only() == some(@first_size - offset) { offset } else { none }
}

// `allows` is true of just the offsets at which the dumps' bytes fit.
pub proof fn allows_each_fit(fits: Fits, first: [u8], second: [u8], min_overlap: Int) {
  require fits.describes(first, second, min_overlap)
  claim every offset: Int {
    fits.allows(offset) == fits_at(first, second, offset, min_overlap)
  }
}

// `only_offset` gives an offset if the dumps' bytes fit there and nowhere else, and only then.
pub proof fn finds_the_only_fit(
  fits: Fits,
  first: [u8],
  second: [u8],
  min_overlap: Int,
  offset: Int,
) {
  require fits.describes(first, second, min_overlap)
  claim (fits.only_offset() is some(found) and found == offset)
    == fits_only_at(first, second, offset, min_overlap)
}
