part of fingerprints

proof fn first_digit(bytes: [u8]) {
  require bytes.size > 0
  claim number_of(bytes) == bytes[0] * Int(base).power(bytes.size - 1) + number_of(bytes[1..])

  if bytes.size > 1 { first_digit(bytes[..bytes.size - 1]) }
}

// Moving the window on by a byte gives the hash of the new window.
proof fn hash_rolls(bytes: [u8], at: Int, width: Int, hash: u64, weight: u64) {
  require 0 <= width <= at < bytes.size
  require hash == hashed(bytes[at - width..at]), weight == Int(base).power(width) % (1 << 64)
  claim hash *% base +% u64(bytes[at]) -% weight *% u64(bytes[at - width])
    == hashed(bytes[at + 1 - width..at + 1])

  both = bytes[at - width..at + 1]
  first_digit(both)
  prove (weight * bytes[at - width]) % (1 << 64)
    == (Int(base).power(width) * bytes[at - width]) % (1 << 64)
}

// An overlap of `width` to `longest` bytes ends with the earlier dump's last `width`.
proof fn overlaps_show_their_tails(
  later: [u8],
  width: Size,
  longest: Size,
  wanted: Set<u64>,
  found: Set<u64>,
) {
  require longest <= later.size, has_hashes(found, later[..longest], longest, width, wanted)
  claim every earlier: List<u8> {
    every n in width..longest + 1 {
      if is_overlap(earlier, later, n) {
        every hash in wanted {
          hash != hashed(earlier[earlier.size - width..]) or found.has(hash)
        }
      }
    }
  }
}

// It also starts with the later dump's first `width`.
proof fn overlaps_show_their_heads(
  earlier: [u8],
  width: Size,
  longest: Size,
  wanted: Set<u64>,
  found: Set<u64>,
) {
  require longest <= earlier.size,
    has_hashes(found, earlier[earlier.size - longest..], longest, width, wanted)
  claim every later: List<u8> {
    every n in width..longest + 1 {
      if is_overlap(earlier, later, n) {
        every hash in wanted { hash != hashed(later[..width]) or found.has(hash) }
      }
    }
  } by {
    end = longest - n + width
    prove later[..width] == earlier[earlier.size - longest..][end - width..end]
  }
}
