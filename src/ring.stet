// The layout of a circular recorder.

// A recorder of `size` bytes, whose next byte goes at `write_position`. Until it has wrapped, the
// bytes from there on were never written.
pub data Ring { size: Size, write_position: Size, has_wrapped: Bool }
  where write_position < size and (has_wrapped or write_position > 0)

pub fn Ring.recorded_size(self) -> Size {
  if @has_wrapped { @size } else { @write_position }
}

// Where the recorder keeps the byte that was written `offset` bytes after its oldest.
pub spec fn Ring.position_of(self, offset: Int) -> Int {
  if @has_wrapped { (@write_position + offset) % @size } else { offset }
}

// The positions from `start` up to `end`.
pub data Span { start: Size, end: Size } where start <= end

// Returns where the recorded bytes from `start` up to `end` are kept. The second span has any that
// come after the ring's seam.
pub fn Ring.locate(self, start: Size, end: Size) -> (Span, Span) {
  require start <= end <= @recorded_size()
  claim result.0.end - result.0.start + result.1.end - result.1.start == end - start
  claim every at in result.0.start..result.0.end { at == @position_of(start + at - result.0.start) }
  claim every at in result.1.start..result.1.end { at == @position_of(end - result.1.end + at) }

  oldest = if @has_wrapped { @write_position } else { 0 }
  (first, upto) = (oldest + start, oldest + end)
  (
    Span { start: min(first, @size), end: min(upto, @size) },
    Span { start: max(first - @size, 0), end: max(upto - @size, 0) },
  )
}

// Returns what a dump of this ring recorded, oldest byte first.
pub fn Ring.unroll(self, dump: [u8]) -> List<u8> {
  require dump.size == @size
  claim result.size == @recorded_size()
  claim every offset, byte in result { byte == dump[@position_of(offset)] }

  if @has_wrapped {
    concat([dump[@write_position..], dump[..@write_position]])
  } else {
    copy dump[..@write_position]
  }
}
