part of hashes

proof fn first_digit(bytes: [u8]) {
  require bytes.size > 0
  claim number_of(bytes) == bytes[0] * Int(base).power(bytes.size - 1) + number_of(bytes[1..])

  if bytes.size > 1 { first_digit(bytes[..bytes.size - 1]) }
}

// Moving the window on by a byte gives the hash of the new window.
proof fn hash_rolls(bytes: [u8], at: Int, width: Int, hash: u64, weight: u64) {
  require 0 <= width <= at < bytes.size
  require hash == hashed(bytes[at - width..at]), weight == Int(base).power(width) % (1 << 64)
  claim hash *% base +% u64(bytes[at]) -% weight *% u64(bytes[at - width])
    == hashed(bytes[at + 1 - width..at + 1])

  both = bytes[at - width..at + 1]
  first_digit(both)
  prove (weight * bytes[at - width]) % (1 << 64)
    == (Int(base).power(width) * bytes[at - width]) % (1 << 64)
}
