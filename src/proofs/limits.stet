part of limits

// If `hash` is wanted, then `found` says that it was seen at `depth`.
spec fn is_sighted(found: Map<u64, Sighting>, wanted: Set<u64>, hash: Int, depth: Int) -> Bool {
  every each in wanted {
    each != hash or (found.get(each) is some(seen) and seen.nearest <= depth <= seen.farthest)
  }
}

// That's so of every `width` bytes, among the `longest` at this end.
spec fn has_sightings(
  found: Map<u64, Sighting>,
  wanted: Set<u64>,
  bytes: [u8],
  end: End,
  width: Int,
  longest: Int,
) -> Bool {
  every depth in width..longest + 1 {
    is_sighted(found, wanted, hashed(end.window(bytes, depth, width)), depth)
  }
}

// The mark doesn't rule out an overlap of `length` bytes, given where its bytes were seen.
spec fn mark_admits(mark: Mark, found: Map<u64, Sighting>, length: Int) -> Bool {
  length < mark.depth
    or (found.get(mark.hash) is some(seen)
      and seen.nearest <= length - mark.depth + mark.width <= seen.farthest)
}

// The idle doesn't rule out an overlap of `length` bytes at the `facing` end of a new dump.
spec fn idle_admits(idle: Idle, new: [u8], facing: End, length: Int) -> Bool {
  not (idle.near < length <= idle.far) or repeats(new, facing, 0, length - idle.near, idle.period)
}

// No idle rules out that overlap, and nor does any mark of the width that `found` is for.
spec fn landmarks_admit(
  landmarks: Landmarks,
  width: Size,
  found: Map<u64, Sighting>,
  new: [u8],
  facing: End,
  length: Int,
) -> Bool {
  (every mark in landmarks.marks { mark.width != width or mark_admits(mark, found, length) })
    and every idle in landmarks.idles { idle_admits(idle, new, facing, length) }
}

// Nothing in the fingerprints rules out an overlap of `length` bytes at this end.
spec fn fingerprints_admit(
  other: Fingerprints,
  end: End,
  level: Int,
  width: Size,
  found: Map<u64, Sighting>,
  new: [u8],
  length: Int,
) -> Bool {
  length <= (other.size else length)
    and other.first_mark(end, level, width) is some(first)
    and mark_admits(first, found, length)
    and landmarks_admit(other.near(end), width, found, new, end.facing(), length)
}

// Some dump with these fingerprints has an overlap of `length` bytes with the new one, at this end.
spec fn may_overlap(
  other: Fingerprints,
  end: End,
  new: [u8],
  min_overlap: Int,
  length: Int,
) -> Bool {
  any stored: List<u8> {
    other.describes(stored, min_overlap) and end.overlaps(stored, new, length)
  }
}

// `wanted` has the hash of each of the marks of one width at this end.
spec fn is_among(other: Fingerprints, wanted: Set<u64>, end: End, level: Int, width: Size) -> Bool {
  (if other.first_mark(end, level, width) is some(first) { wanted.has(first.hash) } else { true })
    and every mark in other.near(end).marks { mark.width != width or wanted.has(mark.hash) }
}

// An overlap that reaches a mark's depth puts the mark's bytes in the new dump, where they're seen.
proof fn mark_is_seen(
  mark: Mark,
  stored: [u8],
  end: End,
  new: [u8],
  n: Int,
  longest: Int,
  wanted: Set<u64>,
  found: Map<u64, Sighting>,
) {
  require mark.describes(stored, end), end.overlaps(stored, new, n), n <= longest
  require wanted.has(mark.hash),
    has_sightings(found, wanted, new, end.facing(), mark.width, longest)
  claim mark_admits(mark, found, n)

  if n >= mark.depth {
    prove end.window(stored, mark.depth, mark.width)
      == end.facing().window(new, n - mark.depth + mark.width, mark.width)
  }
}

// So true fingerprints never rule out a real overlap.
proof fn overlaps_are_admitted(
  other: Fingerprints,
  end: End,
  new: [u8],
  min_overlap: Int,
  level: Size,
  width: Size,
  longest: Int,
  wanted: Set<u64>,
  found: Map<u64, Sighting>,
) {
  require width == width_at(level, min_overlap), is_among(other, wanted, end, level, width)
  require has_sightings(found, wanted, new, end.facing(), width, longest)
  claim every stored: List<u8> {
    every n in width..longest + 1 {
      if other.describes(stored, min_overlap) and end.overlaps(stored, new, n) {
        fingerprints_admit(other, end, level, width, found, new, n)
      }
    }
  } by {
    prove every mark in other.near(end).marks {
      if mark.width == width { mark_admits(mark, found, n) }
    } by {
      mark_is_seen(mark, stored, end, new, n, longest, wanted, found)
    }
  }
}
