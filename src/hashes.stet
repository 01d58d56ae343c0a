// A rolling hash. Given the hash of a window of bytes, it takes one step to get that of the window
// a byte further on, however wide they are.
//
// Fingerprints are stored, so `base` and `hash_of` can't change without computing them again.

part proofs/hashes

const base: u64 = 0x9e37_79b9_7f4a_7c15

// The number that has these bytes as its digits in `base`.
spec fn number_of(bytes: [u8]) -> Int {
  claim result >= 0

  last = bytes.last() else return 0
  number_of(bytes[..bytes.size - 1]) * base + last
}

pub spec fn hashed(bytes: [u8]) -> Int { number_of(bytes) % (1 << 64) }

pub fn hash_of(bytes: [u8]) -> u64 {
  claim result == hashed(bytes)

  var hash: u64 = 0
  for at, byte in bytes {
    invariant hash == hashed(bytes[..at])

    hash = hash *% base +% u64(byte)
  }

  hash
}

// The hash of the bytes from `start` up to `stop`.
pub data Window { start: Size, stop: Size, hash: u64 }

// Slides over `bytes` a byte at a time. `stop` and `hash` are those of the next window.
pub type Windows {
  pub readonly bytes: [u8],
  pub readonly width: Size,
  pub readonly stop: Size,
  hash: u64,
  weight: u64,
} where width <= stop
  claim @weight == Int(base).power(@width) % (1 << 64)
  claim @stop > @bytes.size or @hash == hashed(@bytes[@stop - @width..@stop])

// Goes through each window of `width` bytes, from the first to the last.
pub fn windows(bytes: [u8], width: Size) -> Windows {
  claim result.bytes == bytes and result.width == width and result.stop == width

  Windows { bytes, width, stop: width, hash: hash_of(bytes[..width]), weight: weight_at(width) }
}

pub Windows is Iterator {
  inline fn next(edit self) -> Window? {
    claim (result is none) == (old @stop > @bytes.size)
    claim if result is some(window) {
      window.stop == old @stop
        and window.start == window.stop - @width
        and window.hash == hashed(@bytes[window.start..window.stop])
        and @stop == window.stop + 1
    }

    if @stop > @bytes.size { return none }
    window = Window { start: @stop - @width, stop: @stop, hash: @hash }
    if @stop < @bytes.size { @hash = rolled(@hash, @bytes, @stop, @width, @weight) }
    @stop += 1
    window
  }
}

// What the oldest byte has been multiplied by when it leaves a window of `width` bytes.
fn weight_at(width: Size) -> u64 {
  claim result == Int(base).power(width) % (1 << 64)

  var weight: u64 = 1
  for count in 0..width {
    invariant weight == Int(base).power(count) % (1 << 64)

    weight = weight *% base
  }

  weight
}

// Given the hash of the `width` bytes before `at`, returns that of those one byte further on.
fn rolled(hash: u64, bytes: [u8], at: Size, width: Size, weight: u64) -> u64 {
  proved require width <= at < bytes.size
  proved require hash == hashed(bytes[at - width..at]), weight == Int(base).power(width) % (1 << 64)
  claim result == hashed(bytes[at + 1 - width..at + 1])

  proof hash_rolls(bytes, at, width, hash, weight)
  hash *% base +% u64(bytes[at]) -% weight *% u64(bytes[at - width])
}
