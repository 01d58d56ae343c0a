// The layout of a circular recorder.

// A recorder of `size` bytes, whose next byte goes at `write_position`. Until it has wrapped, the
// bytes from there on were never written.
pub data Ring { size: Size, write_position: Size, has_wrapped: Bool }
  where write_position < size and (has_wrapped or write_position > 0)
