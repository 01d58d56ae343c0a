// Rules out overlaps without reading the stored dumps, so that an upload needn't go through all of
// its truck's bytes.
//
// Each dump keeps hashes of its first and last W bytes, where W is the required overlap and each
// doubling of it. If an overlap with a new dump has from W to 2W - 1 bytes, then it contains the
// old dump's W bytes, and so a rolling hash finds them in the new dump's first or last 2W - 1. A
// false match only costs time, since the bytes are then compared.
import ./filler { filler_lengths, filler_limit, lists_filler, start_is_enough }
import ./lengths { Lengths }
import ./overlap { is_overlap }

part proofs/fingerprints

// These are stored, so `base` and `hash_of` can't change without computing them again.
pub data Fingerprints {
  heads: List<u64>,
  tails: List<u64>,

  // The lengths, up to `filler_limit`, at which the dump's start is filler. They spare a history
  // from reading its bytes. Dumps that were stored before filler was refused have none.
  filler: Lengths? = none,
}

const base: u64 = 0x9e37_79b9_7f4a_7c15

// The number that has these bytes as its digits in `base`.
spec fn number_of(bytes: [u8]) -> Int {
  claim result >= 0

  last = bytes.last() else return 0
  number_of(bytes[..bytes.size - 1]) * base + last
}

spec fn hashed(bytes: [u8]) -> Int { number_of(bytes) % (1 << 64) }

spec fn width_at(level: Int, min_overlap: Int) -> Int {
  if level <= 0 { min_overlap } else { 2 * width_at(level - 1, min_overlap) }
}

// These are the hashes of both ends of `recorded`, at every width that it has room for. Any filler
// lengths are those of its start.
pub spec fn Fingerprints.describes(self, recorded: [u8], min_overlap: Int) -> Bool {
  has_true_filler = if @filler is some(lengths) {
    lists_filler(lengths, recorded, min_overlap)
  } else {
    true
  }

  has_true_filler and every level: Size {
    width = width_at(level, min_overlap)
    if 0 <= width <= recorded.size {
      level < @heads.size
        and level < @tails.size
        and @heads[level] == hashed(recorded[..width])
        and @tails[level] == hashed(recorded[recorded.size - width..])
    }
  }
}

fn hash_of(bytes: [u8]) -> u64 {
  claim result == hashed(bytes)

  var hash: u64 = 0
  for at, byte in bytes {
    invariant hash == hashed(bytes[..at])

    hash = hash *% base +% u64(byte)
  }

  hash
}

fn widths(size: Size, min_overlap: Size) -> List<Int> {
  require min_overlap > 0
  claim every level, width in result { width == width_at(level, min_overlap) and 0 < width <= size }
  claim width_at(result.size, min_overlap) > size

  var all = List<Int>(), width: Int = min_overlap
  while width <= size {
    all.push(width)
    width *= 2
  }

  all
}

pub fn Fingerprints.of(recorded: [u8], min_overlap: Size) -> Fingerprints {
  claim result.describes(recorded, min_overlap)

  all = widths(recorded.size, min_overlap)
  lengths = filler_lengths(recorded.first_items(filler_limit(min_overlap)))
  proof start_is_enough(lengths, recorded, min_overlap)
  Fingerprints {
    heads: all.map(width => hash_of(recorded.first_items(width))),
    tails: all.map(width => hash_of(recorded.last_items(width))),
    filler: lengths,
  }
}

// `found` has each of `wanted` that is the hash of some `width` bytes in `bytes[..end]`.
spec fn has_hashes(found: Set<u64>, bytes: [u8], end: Int, width: Size, wanted: Set<u64>) -> Bool {
  every at in width..min(end, bytes.size) + 1 {
    every hash in wanted { hash != hashed(bytes[at - width..at]) or found.has(hash) }
  }
}

// Returns those of `wanted` that are the hash of some `width` bytes in `bytes`.
fn find_hashes(bytes: [u8], width: Size, wanted: Set<u64>) -> Set<u64> {
  claim has_hashes(result, bytes, bytes.size, width, wanted)

  var found = Set<u64>()
  if wanted.is_empty() { return found }

  // What the oldest byte has been multiplied by when it leaves the window.
  var weight: u64 = 1
  for count in 0..width {
    invariant weight == Int(base).power(count) % (1 << 64)

    weight = weight *% base
  }

  var hash = hash_of(bytes[..width])
  if wanted.has(hash) { found.add(hash) }
  for at in width..bytes.size {
    invariant hash == hashed(bytes[at - width..at])
    invariant has_hashes(found, bytes, at, width, wanted)

    proof hash_rolls(bytes, at, width, hash, weight)
    hash = hash *% base +% u64(bytes[at]) -% weight *% u64(bytes[at - width])
    if wanted.has(hash) { found.add(hash) }
  }

  found
}

// No overlap is longer than this: `forward` if the old dump is the earlier, and else `backward`.
pub data Limits { forward: Size = 0, backward: Size = 0 }

// No overlap of `min_overlap` to `longest` bytes is over the limits.
pub spec fn Limits.allow(
  self,
  stored: [u8],
  recorded: [u8],
  min_overlap: Int,
  longest: Int,
) -> Bool {
  every n in min_overlap..longest + 1 {
    (n <= @forward or not is_overlap(stored, recorded, n))
      and (n <= @backward or not is_overlap(recorded, stored, n))
  }
}

// The same, whichever stored dump has the fingerprints `other`.
pub spec fn Limits.is_safe(
  self,
  other: Fingerprints,
  recorded: [u8],
  min_overlap: Int,
  longest: Int,
) -> Bool {
  every stored: List<u8> {
    if other.describes(stored, min_overlap) { @allow(stored, recorded, min_overlap, longest) }
  }
}

// Returns the limits for a new dump and each of the old ones.
pub fn overlap_limits(others: [Fingerprints], recorded: [u8], min_overlap: Size) -> List<Limits> {
  claim result.size == others.size
  claim every i, other in others {
    result[i].is_safe(other, recorded, min_overlap, recorded.size)
  }

  var limits = List.filled(others.size, Limits {})
  for level, width in widths(recorded.size, min_overlap) {
    // The overlaps that are shorter than this width are already within the limits.
    invariant limits.size == others.size and every i, other in others {
      limits[i].is_safe(other, recorded, min_overlap, width_at(level, min_overlap) - 1)
    }

    longest = min(2 * width - 1, recorded.size)
    wanted_tails = Set.of(others.filter_map(other => other.tails.get(level)))
    wanted_heads = Set.of(others.filter_map(other => other.heads.get(level)))
    tails = find_hashes(recorded.first_items(longest), width, wanted_tails)
    heads = find_hashes(recorded.last_items(longest), width, wanted_heads)
    proof overlaps_show_their_tails(recorded, width, longest, wanted_tails, tails)
    proof overlaps_show_their_heads(recorded, width, longest, wanted_heads, heads)
    for index, other in others {
      invariant every i in 0..others.size {
        limits[i].is_safe(
          others[i],
          recorded,
          min_overlap,
          if i < index { longest } else { width - 1 },
        )
      }

      prove if other.tails.get(level) is some(tail) { wanted_tails.has(tail) }
      prove if other.heads.get(level) is some(head) { wanted_heads.has(head) }
      if other.tails.get(level) is some(tail) and tails.has(tail) {
        limits[index].forward = longest
      }

      if other.heads.get(level) is some(head) and heads.has(head) {
        limits[index].backward = longest
      }
    }
  }

  limits
}
