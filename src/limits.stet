// Works out from a stored dump's fingerprints how long its overlap with a new dump could be. So an
// upload reads only that much of each stored dump, and none of most.
//
// It takes each width W of the fingerprints in turn. An overlap of W to 2W - 1 bytes contains the
// stored dump's W outermost bytes, so their hash has to be in the 2W - 1 bytes at the new dump's
// facing end. A false match only costs time, since the bytes are then compared.
//
// Each part of the fingerprints *admits* some lengths of overlap, and rules out the rest. A
// `limit_by_` function lowers a limit past the lengths that its part rules out. Its claim names the
// spec function in proofs/limits.stet that says which those are:
//
// - `limit_by_mark` and `mark_admits` are for one mark.
// - `limit_by_idle` and `idle_admits` are for one idle.
// - `limit_by_landmarks` and `landmarks_admit` are for all the marks and idles near one end.
//
// `longest_admitted` applies them all until none lowers the limit, and `fingerprints_admit` is its
// spec. The proof `overlaps_are_admitted` shows that true fingerprints admit every real overlap.
import ./ends { End }
import ./fingerprints { Fingerprints, Landmarks, Mark, width_at, widths }
import ./hashes { Window, hashed, windows }
import ./idle { Idle, pattern_end, repeats }
import ./overlap { is_overlap }

part proofs/limits

// No overlap is longer than this: `forward` if the old dump is the earlier, and else `backward`.
pub data Limits { forward: Size = 0, backward: Size = 0 }

// No overlap of `min_overlap` to `longest` bytes is over the limits.
pub spec fn Limits.allow(
  self,
  stored: [u8],
  recorded: [u8],
  min_overlap: Int,
  longest: Int,
) -> Bool {
  every n in min_overlap..longest + 1 {
    (n <= @forward or not is_overlap(stored, recorded, n))
      and (n <= @backward or not is_overlap(recorded, stored, n))
  }
}

// The same, whichever stored dump has the fingerprints `other`.
pub spec fn Limits.is_safe(
  self,
  other: Fingerprints,
  recorded: [u8],
  min_overlap: Int,
  longest: Int,
) -> Bool {
  every stored: List<u8> {
    if other.describes(stored, min_overlap) { @allow(stored, recorded, min_overlap, longest) }
  }
}

// Returns the limits for a new dump and each of the old ones.
pub fn overlap_limits(others: [Fingerprints], recorded: [u8], min_overlap: Size) -> List<Limits> {
  claim result.size == others.size
  claim every i, other in others {
    result[i].is_safe(other, recorded, min_overlap, recorded.size)
  }

  forward = limits_at(:tail, others, recorded, min_overlap)
  backward = limits_at(:head, others, recorded, min_overlap)
  List.filled_by(others.size, i => Limits { forward: forward[i], backward: backward[i] })
}

// Returns the longest overlap that the new dump may have with this end of each old one.
fn limits_at(end: End, others: [Fingerprints], recorded: [u8], min_overlap: Size) -> List<Size> {
  claim result.size == others.size
  claim every i, other in others {
    every n in min_overlap..recorded.size + 1 {
      n <= result[i] or not may_overlap(other, end, recorded, min_overlap, n)
    }
  }

  var limits = List<Size>.filled(others.size, 0), edge = Edge.new(recorded, end.facing())
  for level, width in widths(recorded.size, min_overlap) {
    // The overlaps that are shorter than this width are already within the limits.
    invariant edge.bytes == recorded and edge.end == end.facing()
    invariant limits.size == others.size and every i, other in others {
      every n in min_overlap..width_at(level, min_overlap) {
        n <= limits[i] or not may_overlap(other, end, recorded, min_overlap, n)
      }
    }

    longest = min(2 * width - 1, recorded.size)
    wanted = wanted_hashes(end, others, level, width)
    found = find_hashes(end.facing().cut(recorded, longest), end.facing(), width, wanted)
    for index, other in others {
      invariant limits.size == others.size and every i in 0..others.size {
        every n in min_overlap..if i < index { 2 * width } else { width } {
          n <= limits[i] or not may_overlap(others[i], end, recorded, min_overlap, n)
        }
      }

      proof overlaps_are_admitted(
        other, end, recorded, min_overlap, level, width, longest, wanted, found,
      )
      if longest_admitted(other, end, level, width, longest, found, edit edge) is some(limit) {
        limits[index] = limit
      }
    }
  }

  limits
}

// Returns the hashes of the stored dumps' marks at one level, which are looked for all at once.
fn wanted_hashes(end: End, others: [Fingerprints], level: Int, width: Size) -> Set<u64> {
  claim every other in others { is_among(other, result, end, level, width) }

  var wanted = Set<u64>()
  for other in others {
    if other.first_mark(end, level, width) is some(mark) { wanted.add(mark.hash) }
    spec before = wanted
    for at, mark in other.near(end).marks {
      invariant every hash in before { wanted.has(hash) }
      invariant every each in other.near(end).marks[..at] {
        each.width != width or wanted.has(each.hash)
      }

      if mark.width == width { wanted.add(mark.hash) }
    }
  }

  wanted
}

// The least and the greatest depth of the new dump's windows that have some hash.
data Sighting { nearest: Size, farthest: Size }

// Returns where each of `wanted` is the hash of some `width` bytes in `bytes`.
fn find_hashes(bytes: [u8], end: End, width: Size, wanted: Set<u64>) -> Map<u64, Sighting> {
  claim has_sightings(result, wanted, bytes, end, width, bytes.size)

  var found = Map<u64, Sighting>()
  if wanted.is_empty() { return found }

  for Window { start, stop, hash } in windows(bytes, width) {
    invariant every depth in width..bytes.size + 1 {
      (if end is :head { depth } else { bytes.size - depth + width }) >= _rest.stop
        or is_sighted(found, wanted, hashed(end.window(bytes, depth, width)), depth)
    }

    if wanted.has(hash) {
      depth = end.depth_of(start, stop, bytes.size)
      edit seen = found.get_or_insert(hash, Sighting { nearest: depth, farthest: depth })
      seen = Sighting { nearest: min(seen.nearest, depth), farthest: max(seen.farthest, depth) }
    }
  }

  found
}

// Returns the longest overlap from `width` to `longest` that the fingerprints don't rule out.
fn longest_admitted(
  other: Fingerprints,
  end: End,
  level: Int,
  width: Size,
  longest: Size,
  found: Map<u64, Sighting>,
  edit edge: Edge,
) -> Size? {
  proved require edge.end == end.facing()
  claim if result is some(length) { length >= width }
  claim every n in width..longest + 1 {
    n <= (result else -1) or not fingerprints_admit(other, end, level, width, found, edge.bytes, n)
  }

  first = try other.first_mark(end, level, width)
  var limit = limit_by_mark(first, min(longest, other.size else longest), found)

  // Each rule may lower the limit to a length that another rules out.
  while limit >= width {
    // Every longer overlap has been ruled out.
    invariant every n in limit + 1..longest + 1 {
      not fingerprints_admit(other, end, level, width, found, edge.bytes, n)
    }

    by_landmarks = limit_by_landmarks(other.near(end), limit, width, found, edit edge)
    lower = limit_by_mark(first, by_landmarks, found)
    if lower == limit { return limit }
    limit = lower
  }

  none
}

// Lowers the limit by each idle, and by each mark of the width that `found` is for.
fn limit_by_landmarks(
  landmarks: Landmarks,
  limit: Int,
  width: Size,
  found: Map<u64, Sighting>,
  edit edge: Edge,
) -> Int {
  claim every n in result + 1..limit + 1 {
    not landmarks_admit(landmarks, width, found, edge.bytes, edge.end, n)
  }

  var lowest = limit
  for mark in landmarks.marks {
    if mark.width == width { lowest = limit_by_mark(mark, lowest, found) }
  }

  for idle in landmarks.idles { lowest = limit_by_idle(idle, lowest, edit edge) }
  lowest
}

// Returns the longest overlap, up to `limit`, that would put the mark's bytes where the new dump
// has them, or that's too short to reach its depth.
fn limit_by_mark(mark: Mark, limit: Int, found: Map<u64, Sighting>) -> Int {
  claim every n in result + 1..limit + 1 { not mark_admits(mark, found, n) }

  too_short = min(limit, mark.depth - 1)
  seen = found.get(mark.hash) else return too_short
  if limit < overlap_at(mark, seen.nearest) { return too_short }
  max(too_short, min(limit, overlap_at(mark, seen.farthest)))
}

// The length of the overlap that lays the mark's window on the new dump's window at `depth`. Each
// depth reaches across that window from its own end of the overlap, so the width is in both.
fn overlap_at(mark: Mark, depth: Size) -> Int { mark.depth + depth - mark.width }

// Lowers a limit on an overlap's length. One that stops inside the idle needs the new dump to have
// as much of that pattern at its own edge.
fn limit_by_idle(idle: Idle, limit: Int, edit edge: Edge) -> Int {
  claim every n in result + 1..limit + 1 { not idle_admits(idle, edge.bytes, edge.end, n) }

  if idle.near < limit <= idle.far {
    min(limit, idle.near + edge.reach(idle.period))
  } else {
    limit
  }
}

// One end of a new dump. `reaches` remembers how far in it keeps to each period, since thousands of
// stored dumps may ask.
type Edge { bytes: [u8], end: End, reaches: Map<Size, Size> }
  claim every period, reach in @reaches {
    every depth: Int {
      depth <= reach or not repeats(@bytes, @end, 0, depth, period)
    }
  }

fn Edge.new(bytes: [u8], end: End) -> Edge { Edge { bytes, end, reaches: Map() } }

fn Edge.reach(edit self, period: Size) -> Size {
  claim every depth: Int {
    depth <= result or not repeats(@bytes, @end, 0, depth, period)
  }

  if @reaches.get(period) is some(known) { return known }
  reach = pattern_end(@bytes, @end, 0, period)
  @reaches[period] = reach
  reach
}
