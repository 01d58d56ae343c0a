// The two ends of a dump. A depth counts bytes in from one of them, so that what's true of both is
// written once.

pub type End = head | tail

// The end of another dump that this one can overlap.
pub fn End.facing(self) -> End {
  match self {
    :head => :tail
    :tail => :head
  }
}

pub fn End.byte(self, bytes: [u8], depth: Int) -> u8 {
  match self {
    :head => bytes[depth]
    :tail => bytes[bytes.size - 1 - depth]
  }
}

// The bytes up to a depth, in the order that they were recorded.
pub fn End.cut(self, bytes: [u8], depth: Size) -> [u8] {
  match self {
    :head => bytes[..depth]
    :tail => bytes[bytes.size - depth..]
  }
}

// The depth just past the offsets from `start` up to `stop`, in a dump of `size` bytes.
pub fn End.depth_past(self, start: Size, stop: Size, size: Size) -> Size {
  match self {
    :head => stop
    :tail => size - start
  }
}
