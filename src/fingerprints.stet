// The fingerprints that are stored with a dump, and how they're made. limits.stet searches them.
//
// A dump keeps hashes of its first and last W bytes, where W is the required overlap and each
// doubling of it. Each such width is a *level*, and the required overlap is level 0.
//
// But idle matches any idle, so those hashes can't tell apart dumps that end in it. A dump
// therefore also keeps *landmarks*: where the idle near each end is, and more hashes just past it.
import ./ends { End }
import ./filler { filler_lengths, filler_limit, lists_filler, start_is_enough }
import ./hashes { Window, hash_of, hashed, windows }
import ./idle { Idle, survey }
import ./lengths { Lengths }

pub data Fingerprints {
  // The hashes of the dump's first bytes and of its last, for each level.
  heads: List<u64>,
  tails: List<u64>,

  // The lengths, up to `filler_limit`, at which the dump's start is filler. They spare a history
  // from reading its bytes. Dumps that were stored before filler was refused have none.
  filler: Lengths? = none,

  // Dumps that were stored before idle was looked for have none of these.
  size: Size? = none,
  near_head: Landmarks = Landmarks {},
  near_tail: Landmarks = Landmarks {},
}

// What tells one end of a dump from others that have the same idle.
pub data Landmarks { idles: List<Idle> = [], marks: List<Mark> = [] }

// The hash of a window of `width` bytes, whose far side is `depth` bytes in from the dump's end.
pub data Mark { depth: Size, width: Size, hash: u64 }

pub spec fn width_at(level: Int, min_overlap: Int) -> Int {
  if level <= 0 { min_overlap } else { 2 * width_at(level - 1, min_overlap) }
}

// These are the hashes of both ends of `recorded`, at every width that it has room for. Any filler
// lengths are those of its start, and any size and landmarks are its own.
pub spec fn Fingerprints.describes(self, recorded: [u8], min_overlap: Int) -> Bool {
  has_true_filler = if @filler is some(lengths) {
    lists_filler(lengths, recorded, min_overlap)
  } else {
    true
  }

  has_true_landmarks = (@size is none or @size == some(recorded.size))
    and @near_head.describes(recorded, :head)
    and @near_tail.describes(recorded, :tail)

  has_true_filler and has_true_landmarks and every level: Size {
    width = width_at(level, min_overlap)
    if 0 <= width <= recorded.size {
      level < @heads.size
        and level < @tails.size
        and @heads[level] == hashed(recorded[..width])
        and @tails[level] == hashed(recorded[recorded.size - width..])
    }
  }
}

pub spec fn Landmarks.describes(self, recorded: [u8], end: End) -> Bool {
  opaque
  (every idle in @idles { idle.describes(recorded, end) })
    and every mark in @marks { mark.describes(recorded, end) }
}

pub spec fn Mark.describes(self, recorded: [u8], end: End) -> Bool {
  @width <= @depth <= recorded.size and @hash == hashed(end.window(recorded, @depth, @width))
}

pub fn Fingerprints.of(recorded: [u8], min_overlap: Size) -> Fingerprints {
  claim result.describes(recorded, min_overlap)

  all = widths(recorded.size, min_overlap)
  lengths = filler_lengths(recorded.first_items(filler_limit(min_overlap)))
  proof start_is_enough(lengths, recorded, min_overlap)
  Fingerprints {
    heads: all.map(width => hash_of(recorded.first_items(width))),
    tails: all.map(width => hash_of(recorded.last_items(width))),
    filler: lengths,
    size: recorded.size,
    near_head: Landmarks.of(recorded, :head, min_overlap),
    near_tail: Landmarks.of(recorded, :tail, min_overlap),
  }
}

fn Landmarks.of(recorded: [u8], end: End, min_overlap: Size) -> Landmarks {
  claim result.describes(recorded, end)

  found = survey(recorded, end, min_overlap)
  var marks = List<Mark>()
  for width in widths(recorded.size, min_overlap) {
    // A mark goes with the level that's the widest to fit before its depth.
    depths = found.depths.filter(depth => width < depth < 2 * width)
    if depths.max() is some(deepest) {
      marks.append(marks_at(end.cut(recorded, deepest), end, width, Set.of(depths)))
    }
  }

  Landmarks { idles: found.idles, marks }
}

// Returns the marks at these depths. It takes one pass, since each mark may be half of the dump
// wide.
fn marks_at(bytes: [u8], end: End, width: Size, depths: Set<Size>) -> List<Mark> {
  claim every mark in result { mark.describes(bytes, end) }

  var marks = List<Mark>()
  for Window { start, stop, hash } in windows(bytes, width) {
    depth = end.depth_of(start, stop, bytes.size)
    if depths.has(depth) { marks.push(Mark { depth, width, hash }) }
  }

  marks
}

// Returns the width of each level that fits in a dump of `size` bytes.
pub fn widths(size: Size, min_overlap: Size) -> List<Int> {
  require min_overlap > 0
  claim every level, width in result { width == width_at(level, min_overlap) and 0 < width <= size }
  claim width_at(result.size, min_overlap) > size

  var all = List<Int>(), width: Int = min_overlap
  while width <= size {
    all.push(width)
    width *= 2
  }

  all
}

// The mark of the bytes at the very end, for a level's width.
pub fn Fingerprints.first_mark(self, end: End, level: Int, width: Size) -> Mark? {
  hash = match end {
    :head => try @heads.get(level)
    :tail => try @tails.get(level)
  }

  Mark { depth: width, width, hash }
}

pub fn Fingerprints.near(self, end: End) -> read Landmarks {
  match end {
    :head => @near_head
    :tail => @near_tail
  }
}
