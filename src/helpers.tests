// Helpers for several modules' tests.
import ./filler { filler_lengths }
import ./fits { Fits }
import ./overlap { overlap_lengths }
import ./roster { Ruling }
import ./stitch { Evidence, Piece }

pub fn fits_of(first: [u8], second: [u8], min_overlap: Size) -> Fits {
  Fits {
    first_size: first.size,
    second_size: second.size,
    forward: overlap_lengths(first, second, min_overlap),
    backward: overlap_lengths(second, first, min_overlap),
  }
}

pub fn ruling_of(withdraw: [Int] = [], restore: [Int] = []) -> Ruling {
  Ruling { withdraw: copy withdraw, restore: copy restore, reason: "typo", at: Moment.epoch() }
}

// The dumps are already unrolled, and are numbered from 1.
pub fn evidence_of(dumps: [Text], min_overlap: Size) -> Evidence {
  var evidence = Evidence {}
  for index, dump in dumps {
    evidence.pieces[index + 1] = Piece { size: dump.size, sha256: dump, identity: dump }
    evidence.filler[index + 1] = filler_lengths(dump)
    for other in 0..index {
      fits = fits_of(dumps[other], dump, min_overlap)
      if not fits.is_empty() { evidence.fits[(other + 1, index + 1)] = fits }
    }
  }

  evidence
}

// A plain model: slides `second` along `first`, and lists each offset at which enough bytes are
// shared and all of them match. Neither dump may stick out on both sides of the other.
pub fn plain_offsets(first: [u8], second: [u8], min_overlap: Size) -> List<Int> {
  var offsets = List<Int>()
  for offset in -second.size..=first.size {
    (start, end) = (max(0, offset), min(first.size, offset + second.size))
    is_inside = offset * (offset + second.size - first.size) < 0
    if end - start < min_overlap or is_inside { continue }
    if first[start..end] == second[start - offset..end - offset] { offsets.push(offset) }
  }

  offsets
}

// A plain model: whether what two dumps share at this offset is a pattern that comes at least
// twice.
pub fn shares_filler(first: [u8], second: [u8], offset: Int) -> Bool {
  shared = first[max(0, offset)..min(first.size, offset + second.size)]
  for period in 1..=shared.size / 2 {
    if shared[period..] == shared[..shared.size - period] { return true }
  }

  false
}

// A dump's recorded bytes, and whether nothing can have come before them.
pub data Unrolled { bytes: List<u8>, is_first: Bool = false }

fn Unrolled.backward(self) -> Unrolled { Unrolled { bytes: @bytes.reversed() } }

// Whether it puts bytes before a dump that hadn't wrapped, to start `b` this far after `a`.
pub fn is_before_first(a: Unrolled, b: Unrolled, offset: Int) -> Bool {
  (offset > 0 and b.is_first) or (offset < 0 and a.is_first)
}

// Where `later` starts, if it can go on from the end of `earlier` at their longest overlap.
fn follows_at(earlier: Unrolled, later: Unrolled, min_overlap: Size) -> Int? {
  offset = try plain_offsets(earlier.bytes, later.bytes, min_overlap)
    .first_where(offset => offset >= 0 and offset + later.bytes.size >= earlier.bytes.size)
  if is_before_first(earlier, later, offset) { return none }
  if offset + later.bytes.size > earlier.bytes.size { offset } else { none }
}

fn has_rival_after(
  earlier: Unrolled,
  later: Unrolled,
  dumps: [Unrolled],
  min_overlap: Size,
) -> Bool {
  start = follows_at(earlier, later, min_overlap) else return false
  dumps.any(other => {
    follows_at(earlier, other, min_overlap) is some(at)
      and at <= start
      and not plain_offsets(other.bytes, later.bytes, min_overlap).has(start - at)
  })
}

// A plain model: whether another dump could take the place of `a` or of `b` in their join. It
// shares at least as many bytes with the one, and doesn't agree with the other.
pub fn has_rival(a: Unrolled, b: Unrolled, dumps: [Unrolled], min_overlap: Size) -> Bool {
  (back_a, back_b, backs) = (a.backward(), b.backward(), dumps.map(dump => dump.backward()))
  has_rival_after(a, b, dumps, min_overlap)
    or has_rival_after(b, a, dumps, min_overlap)
    or has_rival_after(back_a, back_b, backs, min_overlap)
    or has_rival_after(back_b, back_a, backs, min_overlap)
}

// The low `size` bits of `number`, as a's and b's. Such dumps often overlap by chance.
pub fn spelled(number: Int, size: Size) -> Text {
  List.filled_by(size, i => if (number >> i) % 2 == 0 { u8('a') } else { u8('b') }).utf8_lossy()
}
