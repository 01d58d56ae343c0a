// The two ends of a dump. A depth counts bytes in from one of them, so that what's true of both is
// written once.
import ./overlap { is_overlap }

pub type End = head | tail

// The end of another dump that this one can overlap.
pub fn End.facing(self) -> End {
  match self {
    :head => :tail
    :tail => :head
  }
}

// The `length` bytes at this end of `stored` are those at the facing end of `new`.
pub spec fn End.overlaps(self, stored: [u8], new: [u8], length: Int) -> Bool {
  match self {
    :head => is_overlap(new, stored, length)
    :tail => is_overlap(stored, new, length)
  }
}

// The `width` bytes that come before `depth`, in the order that they were recorded.
pub spec fn End.window(self, bytes: [u8], depth: Int, width: Int) -> [u8] {
  if not (0 <= width <= depth <= bytes.size) { return [] }
  match self {
    :head => bytes[depth - width..depth]
    :tail => bytes[bytes.size - depth..bytes.size - depth + width]
  }
}

pub fn End.byte(self, bytes: [u8], depth: Int) -> u8 {
  match self {
    :head => bytes[depth]
    :tail => bytes[bytes.size - 1 - depth]
  }
}

// The bytes up to a depth, in the order that they were recorded.
pub fn End.cut(self, bytes: [u8], depth: Size) -> [u8] {
  match self {
    :head => bytes[..depth]
    :tail => bytes[bytes.size - depth..]
  }
}

// The depth of the far side of the bytes from `start` up to `stop`, in a dump of `size` bytes.
pub fn End.depth_of(self, start: Size, stop: Size, size: Size) -> Size {
  match self {
    :head => stop
    :tail => size - start
  }
}
