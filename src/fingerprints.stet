// Rules out overlaps without reading the stored dumps, so that an upload needn't go through all of
// its truck's bytes.
//
// Each dump keeps hashes of its first and last W bytes, where W is the required overlap and each
// doubling of it. If an overlap with a new dump has from W to 2W - 1 bytes, then it contains the
// old dump's W bytes, and so a rolling hash finds them in the new dump's first or last 2W - 1. A
// false match only costs time, since the bytes are then compared.

// These are stored, so `base` and `hash_of` can't change without computing them again.
pub data Fingerprints { heads: List<u64>, tails: List<u64> }

const base: u64 = 0x9e37_79b9_7f4a_7c15

fn hash_of(bytes: [u8]) -> u64 {
  var hash: u64 = 0
  for byte in bytes { hash = hash *% base +% u64(byte) }
  hash
}

fn widths(size: Size, min_overlap: Size) -> List<Int> {
  require min_overlap > 0

  var all = List<Int>(), width: Int = min_overlap
  while width <= size {
    all.push(width)
    width *= 2
  }

  all
}

pub fn Fingerprints.of(recorded: [u8], min_overlap: Size) -> Fingerprints {
  all = widths(recorded.size, min_overlap)
  Fingerprints {
    heads: all.map(width => hash_of(recorded.first_items(width))),
    tails: all.map(width => hash_of(recorded.last_items(width))),
  }
}

// Returns those of `wanted` that are the hash of some `width` bytes in `bytes`.
fn find_hashes(bytes: [u8], width: Size, wanted: Set<u64>) -> Set<u64> {
  var found = Set<u64>()
  if wanted.is_empty() { return found }

  // What the oldest byte has been multiplied by when it leaves the window.
  var weight: u64 = 1
  for _ in 0..width { weight = weight *% base }

  var hash = hash_of(bytes[..width])
  if wanted.has(hash) { found.add(hash) }
  for at in width..bytes.size {
    hash = hash *% base +% u64(bytes[at]) -% weight *% u64(bytes[at - width])
    if wanted.has(hash) { found.add(hash) }
  }

  found
}

// No overlap is longer than this: `forward` if the old dump is the earlier, and else `backward`.
pub data Limits { forward: Size = 0, backward: Size = 0 }

// Returns the limits for a new dump and each of the old ones.
pub fn overlap_limits(others: [Fingerprints], recorded: [u8], min_overlap: Size) -> List<Limits> {
  var limits = List.filled(others.size, Limits {})
  for level, width in widths(recorded.size, min_overlap) {
    longest = min(2 * width - 1, recorded.size)
    tails = find_hashes(
      recorded.first_items(longest),
      width,
      Set.of(others.filter_map(other => other.tails.get(level))),
    )
    heads = find_hashes(
      recorded.last_items(longest),
      width,
      Set.of(others.filter_map(other => other.heads.get(level))),
    )
    for index, other in others {
      if other.tails.get(level) is some(tail) and tails.has(tail) {
        limits[index].forward = longest
      }

      if other.heads.get(level) is some(head) and heads.has(head) {
        limits[index].backward = longest
      }
    }
  }

  limits
}
