// Finds every way in which the end of one dump is exactly the start of another.
import ./lengths { Lengths }

// The last `length` bytes of `earlier` are the first `length` bytes of `later`.
pub spec fn is_overlap(earlier: [u8], later: [u8], length: Int) -> Bool {
  0 <= length <= earlier.size
    and length <= later.size
    and every i in 0..length { earlier[earlier.size - length + i] == later[i] }
}

// The first `count` bytes of `pattern` are in `text` at `at`.
spec fn starts_at(text: [u8], at: Int, pattern: [u8], count: Int) -> Bool {
  0 <= at
    and 0 <= count <= pattern.size
    and at + count <= text.size
    and every i in 0..count { text[at + i] == pattern[i] }
}

// The repeat of `pattern`'s start that's at `at` doesn't go on past `count` bytes.
spec fn stops_at(pattern: [u8], at: Int, count: Int) -> Bool {
  pattern.get(at + count) != pattern.get(count)
}

// Returns how many bytes of `pattern` are in `text` at `at`, given that the first `known` are.
fn match_size(text: [u8], at: Size, pattern: [u8], known: Size) -> Size {
  proved require starts_at(text, at, pattern, known)
  claim starts_at(text, at, pattern, result)
  claim at + result == text.size or result == pattern.size or text[at + result] != pattern[result]

  var count = known
  while at + count < text.size and count < pattern.size and text[at + count] == pattern[count] {
    count += 1
  }

  count
}

// For each position in `pattern`, how many of its own first bytes are repeated there.
pub fn repeats_of(pattern: [u8]) -> List<u32> {
  require pattern.size <= u32.max_value()
  claim result.size == pattern.size
  claim every at in 0..result.size { starts_at(pattern, at, pattern, result[at]) }
  claim every at in 1..result.size { stops_at(pattern, at, result[at]) }

  var repeats = List.filled(pattern.size, u32(0)), start = 0, end = 0
  for at in 1..pattern.size {
    invariant every i in 0..repeats.size { starts_at(pattern, i, pattern, repeats[i]) }
    invariant start <= at and starts_at(pattern, start, pattern, end - start)

    known = if at < end { min(Int(repeats[at - start]), end - at) } else { 0 }
    count = match_size(pattern, at, pattern, known)
    repeats[at] = u32(count)
    if at + count > end {
      start = at
      end = at + count
    }
  }

  repeats
}

// Returns the length of each overlap that has at least `min_overlap` bytes.
//
// This is the Z algorithm, which takes linear time even if the bytes are all alike.
// `earlier[start..end]` is the match that reaches furthest so far, and a position inside it begins
// as the same position in `later` does, so those bytes aren't compared again.
pub fn overlap_lengths(earlier: [u8], later: [u8], min_overlap: Size) -> Lengths {
  require min_overlap > 0, later.size <= u32.max_value()
  claim every n: Int {
    result.has(n) == (n >= min_overlap and is_overlap(earlier, later, n))
  }

  repeats = repeats_of(later)
  var lengths = Lengths.empty(), start = 0, end = 0
  for at in 0..earlier.size {
    invariant start <= at and starts_at(earlier, start, later, end - start)
    invariant every n: Int {
      lengths.has(n)
        == (n > earlier.size - at and n >= min_overlap and is_overlap(earlier, later, n))
    }

    known = if at < end { min(Int(repeats[at - start]), end - at) } else { 0 }
    count = match_size(earlier, at, later, known)
    if at + count > end {
      start = at
      end = at + count
    }

    if at + count == earlier.size and count >= min_overlap { lengths.add(count) }
  }

  lengths
}
