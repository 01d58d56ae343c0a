import random
import ./overlap { overlap_lengths }

const text = "The quick brown fox jumps over the lazy dog, 0123456789 TIMES."

test "an overlap of any length is within its limit, and the limit is less than twice that" {
  (min_overlap, length) = (each(3, 4), each(4..=30))
  (earlier, later) = (text[..30], text[30 - length..60 - length])
  forward = overlap_limits([Fingerprints.of(earlier, min_overlap)], later, min_overlap)[0].forward
  backward = overlap_limits([Fingerprints.of(later, min_overlap)], earlier, min_overlap)[0].backward
  expect length <= forward < 2 * length and length <= backward < 2 * length
}

test "dumps that share nothing needn't be read" {
  expect overlap_limits([Fingerprints.of(text[..30], 4)], text[30..60], 4) == [Limits {}]
}

// Each `source` has ten byte values of its own, so that two never agree by chance.
fn drawn_bytes(edit rng: random.Rng, source: Int, size: Size) -> List<u8> {
  List.filled_by(size, _ => u8(100 + 10 * source + rng.below(10)))
}

// New data and idle in any order, cut anywhere. Runs of idle may touch, and often have the same
// lengths. The data may be a single byte, and may have the same byte at each end, as records do.
fn drawn_dump(edit rng: random.Rng, source: Int, patterns: [List<u8>]) -> List<u8> {
  var bytes = List<u8>()
  while bytes.size < 2000 {
    if rng.below(2) == 0 {
      edge = ["", ";"][rng.below(2)]
      record = drawn_bytes(edit rng, source, [1, 2, 9, 300][rng.below(4)])
      bytes.append(concat([edge, record, edge]))
    } else {
      pattern = patterns[rng.below(patterns.size)]
      (length, phase) = ([256, 512, 300 + rng.below(2000)][rng.below(3)], rng.below(pattern.size))
      for i in 0..length { bytes.push(pattern[(phase + i) % pattern.size]) }
    }
  }

  cuts = [0, 0, 1, 2, rng.below(300)]
  copy bytes[cuts[rng.below(5)]..bytes.size - cuts[rng.below(5)]]
}

fn longest_overlap(earlier: [u8], later: [u8], min_overlap: Size) -> Int {
  overlap_lengths(earlier, later, min_overlap).summary()?.longest else 0
}

// An upload reads and compares as many bytes of each stored dump as its limits allow.
test "idle doesn't make an upload read more of a dump than it overlaps" (seed: u64) {
  var rng = random.new(seed)
  min_overlap = [8, 11, 16][rng.below(3)]
  patterns = List.filled_by(2, _ => drawn_bytes(edit rng, 12, 1 + rng.below(min_overlap / 2)))
  dumps = List.filled_by(12, source => drawn_dump(edit rng, source, patterns))
  stored = dumps.map(dump => Fingerprints.of(dump, min_overlap))
  for new in dumps {
    for index, limits in overlap_limits(stored, new, min_overlap) {
      for (limit, longest) in [
        (limits.forward, longest_overlap(dumps[index], new, min_overlap)),
        (limits.backward, longest_overlap(new, dumps[index], min_overlap)),
      ] {
        expect longest <= limit < 2 * max(longest, min_overlap)
      }
    }
  }
}

test "a dump that was stored without its idle still has all its overlaps within its limits" (
  seed: u64,
) {
  var rng = random.new(seed)
  patterns = [drawn_bytes(edit rng, 12, 1 + rng.below(4))]
  recording = drawn_dump(edit rng, 0, patterns)
  (earlier, later) = (recording[..800], recording[rng.below(600)..][..800])
  stored = [earlier, later].map(dump => {
    Fingerprints { heads, tails, filler, .. } = Fingerprints.of(dump, 8)
    Fingerprints { heads, tails, filler }
  })

  longest = longest_overlap(earlier, later, 8)
  expect overlap_limits(stored, later, 8)[0].forward >= longest
  expect overlap_limits(stored, earlier, 8)[1].backward >= longest
}
