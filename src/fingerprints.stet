// Rules out overlaps without reading the stored dumps, so that an upload needn't go through all of
// its truck's bytes.
//
// Each dump keeps hashes of its first and last W bytes, where W is the required overlap and each
// doubling of it. If an overlap with a new dump has from W to 2W - 1 bytes, then it contains the
// old dump's W bytes, and so a rolling hash finds them in the new dump's first or last 2W - 1. A
// false match only costs time, since the bytes are then compared.
//
// But idle matches any idle, and would have every dump read. So a dump also keeps where the idle
// near each end is, and more hashes just past it. Those have to be found in the right places too.
import ./ends { End }
import ./filler { filler_lengths, filler_limit, lists_filler, start_is_enough }
import ./hashes { Window, hash_of, hashed, windows }
import ./idle { Edge, Idle, survey }
import ./lengths { Lengths }
import ./overlap { is_overlap }

part proofs/fingerprints

pub data Fingerprints {
  heads: List<u64>,
  tails: List<u64>,

  // The lengths, up to `filler_limit`, at which the dump's start is filler. They spare a history
  // from reading its bytes. Dumps that were stored before filler was refused have none.
  filler: Lengths? = none,

  // Dumps that were stored before idle was looked for have none of these.
  size: Size? = none,
  near_head: Landmarks = Landmarks {},
  near_tail: Landmarks = Landmarks {},
}

// What tells one end of a dump from others that have the same idle.
pub data Landmarks { idles: List<Idle> = [], marks: List<Mark> = [] }

// The hash of the `width` bytes that come before `depth`.
pub data Mark { depth: Size, width: Size, hash: u64 }

// The mark of the bytes at the very end, for a level's width.
fn Fingerprints.first_mark(self, end: End, level: Int, width: Size) -> Mark? {
  hash = match end {
    :head => try @heads.get(level)
    :tail => try @tails.get(level)
  }

  Mark { depth: width, width, hash }
}

fn Fingerprints.near(self, end: End) -> read Landmarks {
  match end {
    :head => @near_head
    :tail => @near_tail
  }
}

spec fn width_at(level: Int, min_overlap: Int) -> Int {
  if level <= 0 { min_overlap } else { 2 * width_at(level - 1, min_overlap) }
}

// These are the hashes of both ends of `recorded`, at every width that it has room for. Any filler
// lengths are those of its start, and any size and landmarks are its own.
pub spec fn Fingerprints.describes(self, recorded: [u8], min_overlap: Int) -> Bool {
  has_true_filler = if @filler is some(lengths) {
    lists_filler(lengths, recorded, min_overlap)
  } else {
    true
  }

  has_true_landmarks = (@size is none or @size == some(recorded.size))
    and @near_head.describes(recorded, :head)
    and @near_tail.describes(recorded, :tail)

  has_true_filler and has_true_landmarks and every level: Size {
    width = width_at(level, min_overlap)
    if 0 <= width <= recorded.size {
      level < @heads.size
        and level < @tails.size
        and @heads[level] == hashed(recorded[..width])
        and @tails[level] == hashed(recorded[recorded.size - width..])
    }
  }
}

spec fn Landmarks.describes(self, recorded: [u8], end: End) -> Bool {
  opaque
  (every idle in @idles { idle.describes(recorded, end) })
    and every mark in @marks { mark.describes(recorded, end) }
}

spec fn Mark.describes(self, recorded: [u8], end: End) -> Bool {
  @width <= @depth <= recorded.size and @hash == hashed(end.window(recorded, @depth, @width))
}

fn widths(size: Size, min_overlap: Size) -> List<Int> {
  require min_overlap > 0
  claim every level, width in result { width == width_at(level, min_overlap) and 0 < width <= size }
  claim width_at(result.size, min_overlap) > size

  var all = List<Int>(), width: Int = min_overlap
  while width <= size {
    all.push(width)
    width *= 2
  }

  all
}

pub fn Fingerprints.of(recorded: [u8], min_overlap: Size) -> Fingerprints {
  claim result.describes(recorded, min_overlap)

  all = widths(recorded.size, min_overlap)
  lengths = filler_lengths(recorded.first_items(filler_limit(min_overlap)))
  proof start_is_enough(lengths, recorded, min_overlap)
  Fingerprints {
    heads: all.map(width => hash_of(recorded.first_items(width))),
    tails: all.map(width => hash_of(recorded.last_items(width))),
    filler: lengths,
    size: recorded.size,
    near_head: Landmarks.of(recorded, :head, min_overlap),
    near_tail: Landmarks.of(recorded, :tail, min_overlap),
  }
}

fn Landmarks.of(recorded: [u8], end: End, min_overlap: Size) -> Landmarks {
  claim result.describes(recorded, end)

  found = survey(recorded, end, min_overlap)
  var marks = List<Mark>()
  for width in widths(recorded.size, min_overlap) {
    depths = found.depths.filter(depth => width < depth < 2 * width)
    if depths.max() is some(deepest) {
      marks.append(marks_at(end.cut(recorded, deepest), end, width, Set.of(depths)))
    }
  }

  Landmarks { idles: found.idles, marks }
}

// Returns the marks at these depths. It takes one pass, since each mark may be half of the dump
// wide.
fn marks_at(bytes: [u8], end: End, width: Size, depths: Set<Size>) -> List<Mark> {
  claim every mark in result { mark.describes(bytes, end) }

  var marks = List<Mark>()
  for Window { depth, hash } in windows(bytes, end, width) {
    if depths.has(depth) { marks.push(Mark { depth, width, hash }) }
  }

  marks
}

// The least and the greatest depth of the new dump's windows that have some hash.
data Sighting { nearest: Size, farthest: Size }

// Returns where each of `wanted` is the hash of some `width` bytes in `bytes`.
fn find_hashes(bytes: [u8], end: End, width: Size, wanted: Set<u64>) -> Map<u64, Sighting> {
  claim has_sightings(result, wanted, bytes, end, width, bytes.size)

  var found = Map<u64, Sighting>()
  if wanted.is_empty() { return found }

  for Window { depth, hash } in windows(bytes, end, width) {
    invariant every each in width..bytes.size + 1 {
      _rest.has(each) or is_sighted(found, wanted, hashed(end.window(bytes, each, width)), each)
    }

    if wanted.has(hash) {
      edit seen = found.get_or_insert(hash, Sighting { nearest: depth, farthest: depth })
      seen = Sighting { nearest: min(seen.nearest, depth), farthest: max(seen.farthest, depth) }
    }
  }

  found
}

// The length of the overlap that lays the mark's window on the new dump's window at `depth`. Each
// depth reaches across that window from its own end of the overlap, so the width is in both.
fn Mark.overlap_at(self, depth: Size) -> Int { @depth + depth - @width }

// Returns the longest overlap, up to `limit`, that would put the mark's bytes where the new dump
// has them, or that's too short to reach its depth.
fn Mark.lowered(self, limit: Int, found: Map<u64, Sighting>) -> Int {
  claim every n in result + 1..limit + 1 { not @admits(found, n) }

  too_short = min(limit, @depth - 1)
  seen = found.get(@hash) else return too_short
  if limit < @overlap_at(seen.nearest) { return too_short }
  max(too_short, min(limit, @overlap_at(seen.farthest)))
}

// No overlap is longer than this: `forward` if the old dump is the earlier, and else `backward`.
pub data Limits { forward: Size = 0, backward: Size = 0 }

// No overlap of `min_overlap` to `longest` bytes is over the limits.
pub spec fn Limits.allow(
  self,
  stored: [u8],
  recorded: [u8],
  min_overlap: Int,
  longest: Int,
) -> Bool {
  every n in min_overlap..longest + 1 {
    (n <= @forward or not is_overlap(stored, recorded, n))
      and (n <= @backward or not is_overlap(recorded, stored, n))
  }
}

// The same, whichever stored dump has the fingerprints `other`.
pub spec fn Limits.is_safe(
  self,
  other: Fingerprints,
  recorded: [u8],
  min_overlap: Int,
  longest: Int,
) -> Bool {
  every stored: List<u8> {
    if other.describes(stored, min_overlap) { @allow(stored, recorded, min_overlap, longest) }
  }
}

// Returns the limits for a new dump and each of the old ones.
pub fn overlap_limits(others: [Fingerprints], recorded: [u8], min_overlap: Size) -> List<Limits> {
  claim result.size == others.size
  claim every i, other in others {
    result[i].is_safe(other, recorded, min_overlap, recorded.size)
  }

  forward = limits_at(:tail, others, recorded, min_overlap)
  backward = limits_at(:head, others, recorded, min_overlap)
  List.filled_by(others.size, i => Limits { forward: forward[i], backward: backward[i] })
}

// Returns the longest overlap that the new dump may have with this end of each old one.
fn limits_at(end: End, others: [Fingerprints], recorded: [u8], min_overlap: Size) -> List<Size> {
  claim result.size == others.size
  claim every i, other in others {
    every n in min_overlap..recorded.size + 1 {
      n <= result[i] or not other.may_overlap(end, recorded, min_overlap, n)
    }
  }

  var limits = List<Size>.filled(others.size, 0), edge = Edge.new(recorded, end.facing())
  for level, width in widths(recorded.size, min_overlap) {
    // The overlaps that are shorter than this width are already within the limits.
    invariant edge.bytes == recorded and edge.end == end.facing()
    invariant limits.size == others.size and every i, other in others {
      every n in min_overlap..width_at(level, min_overlap) {
        n <= limits[i] or not other.may_overlap(end, recorded, min_overlap, n)
      }
    }

    longest = min(2 * width - 1, recorded.size)
    wanted = wanted_hashes(end, others, level, width)
    found = find_hashes(end.facing().cut(recorded, longest), end.facing(), width, wanted)
    for index, other in others {
      invariant limits.size == others.size and every i in 0..others.size {
        every n in min_overlap..if i < index { 2 * width } else { width } {
          n <= limits[i] or not others[i].may_overlap(end, recorded, min_overlap, n)
        }
      }

      proof overlaps_are_admitted(
        other, end, recorded, min_overlap, level, width, longest, wanted, found,
      )
      if other.longest_admitted(end, level, width, longest, found, edit edge) is some(limit) {
        limits[index] = limit
      }
    }
  }

  limits
}

// Returns the longest overlap from `width` to `longest` that the fingerprints don't rule out.
fn Fingerprints.longest_admitted(
  self,
  end: End,
  level: Int,
  width: Size,
  longest: Size,
  found: Map<u64, Sighting>,
  edit edge: Edge,
) -> Size? {
  proved require edge.end == end.facing()
  claim if result is some(length) { length >= width }
  claim every n in width..longest + 1 {
    n <= (result else -1) or not @admits(end, level, width, found, edge.bytes, n)
  }

  first = try @first_mark(end, level, width)
  var limit = first.lowered(min(longest, @size else longest), found)

  // Each rule may lower the limit to a length that another rules out.
  while limit >= width {
    // Every longer overlap has been ruled out.
    invariant every n in limit + 1..longest + 1 {
      not @admits(end, level, width, found, edge.bytes, n)
    }

    lower = first.lowered(@near(end).lowered(limit, width, found, edit edge), found)
    if lower == limit { return limit }
    limit = lower
  }

  none
}

fn wanted_hashes(end: End, others: [Fingerprints], level: Int, width: Size) -> Set<u64> {
  claim every other in others { other.is_among(result, end, level, width) }

  var wanted = Set<u64>()
  for other in others {
    if other.first_mark(end, level, width) is some(mark) { wanted.add(mark.hash) }
    spec before = wanted
    for at, mark in other.near(end).marks {
      invariant every hash in before { wanted.has(hash) }
      invariant every each in other.near(end).marks[..at] {
        each.width != width or wanted.has(each.hash)
      }

      if mark.width == width { wanted.add(mark.hash) }
    }
  }

  wanted
}

// Lowers the limit by each idle, and by each mark of the width that `found` is for.
fn Landmarks.lowered(
  self,
  limit: Int,
  width: Size,
  found: Map<u64, Sighting>,
  edit edge: Edge,
) -> Int {
  claim every n in result + 1..limit + 1 { not @admits(width, found, edge.bytes, edge.end, n) }

  var lowest = limit
  for mark in @marks {
    if mark.width == width { lowest = mark.lowered(lowest, found) }
  }

  for idle in @idles { lowest = idle.lowered(lowest, edit edge) }
  lowest
}
