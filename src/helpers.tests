// Helpers for several modules' tests.
import ./filler { filler_lengths }
import ./fits { Fits }
import ./overlap { overlap_lengths }
import ./stitch { Evidence, Piece }

pub fn fits_of(first: [u8], second: [u8], min_overlap: Size) -> Fits {
  Fits {
    first_size: first.size,
    second_size: second.size,
    forward: overlap_lengths(first, second, min_overlap),
    backward: overlap_lengths(second, first, min_overlap),
  }
}

// The dumps are already unrolled, and are numbered from 1.
pub fn evidence_of(dumps: [Text], min_overlap: Size) -> Evidence {
  var evidence = Evidence {}
  for index, dump in dumps {
    evidence.pieces[index + 1] = Piece { size: dump.size, sha256: dump, identity: dump }
    evidence.filler[index + 1] = filler_lengths(dump)
    for other in 0..index {
      fits = fits_of(dumps[other], dump, min_overlap)
      if not fits.is_empty() { evidence.fits[(other + 1, index + 1)] = fits }
    }
  }

  evidence
}

// A plain model: slides `second` along `first`, and lists each offset at which enough bytes are
// shared and all of them match. Neither dump may stick out on both sides of the other.
pub fn plain_offsets(first: [u8], second: [u8], min_overlap: Size) -> List<Int> {
  var offsets = List<Int>()
  for offset in -second.size..=first.size {
    (start, end) = (max(0, offset), min(first.size, offset + second.size))
    is_inside = offset * (offset + second.size - first.size) < 0
    if end - start < min_overlap or is_inside { continue }
    if first[start..end] == second[start - offset..end - offset] { offsets.push(offset) }
  }

  offsets
}

// A plain model: whether what two dumps share at this offset is a pattern that comes at least
// twice.
pub fn shares_filler(first: [u8], second: [u8], offset: Int) -> Bool {
  shared = first[max(0, offset)..min(first.size, offset + second.size)]
  for period in 1..=shared.size / 2 {
    if shared[period..] == shared[..shared.size - period] { return true }
  }

  false
}

// Where `later` starts, if it goes on from the end of `earlier` at their longest overlap.
fn follows_at(earlier: [u8], later: [u8], min_overlap: Size) -> Int? {
  offset = try plain_offsets(earlier, later, min_overlap)
    .first_where(offset => offset >= 0 and offset + later.size >= earlier.size)
  if offset + later.size > earlier.size { offset } else { none }
}

fn has_rival_after(earlier: [u8], later: [u8], dumps: [List<u8>], min_overlap: Size) -> Bool {
  start = follows_at(earlier, later, min_overlap) else return false
  dumps.any(other => {
    follows_at(earlier, other, min_overlap) is some(at)
      and at <= start
      and not plain_offsets(other, later, min_overlap).has(start - at)
  })
}

// A plain model: whether another dump could take the place of `a` or of `b` in their join. It
// shares at least as many bytes with the one, and doesn't agree with the other.
pub fn has_rival(a: [u8], b: [u8], dumps: [List<u8>], min_overlap: Size) -> Bool {
  (back_a, back_b, backs) = (a.reversed(), b.reversed(), dumps.map(dump => dump.reversed()))
  has_rival_after(a, b, dumps, min_overlap)
    or has_rival_after(b, a, dumps, min_overlap)
    or has_rival_after(back_a, back_b, backs, min_overlap)
    or has_rival_after(back_b, back_a, backs, min_overlap)
}

// The low `size` bits of `number`, as a's and b's. Such dumps often overlap by chance.
pub fn spelled(number: Int, size: Size) -> Text {
  List.filled_by(size, i => if (number >> i) % 2 == 0 { u8('a') } else { u8('b') }).utf8_lossy()
}
