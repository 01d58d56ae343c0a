// Finds the idle near one end of a dump, which any other idle of the same pattern looks like.
// Idle is a run of filler, as a recorder writes while its truck stands still.
import ./ends { End }
import ./overlap { repeats_of }

// From depth `near` up to `far`, the dump repeats a pattern of `period` bytes.
pub data Idle { near: Size, far: Size, period: Size }

// From depth `near` up to `far`, each byte after the first `period` equals the one that far before.
pub spec fn repeats(bytes: [u8], end: End, near: Int, far: Int, period: Int) -> Bool {
  0 <= near and 0 <= period and far <= bytes.size and every depth in near + period..far {
    match end {
      :head => bytes[depth] == bytes[depth - period]
      :tail => bytes[bytes.size - 1 - depth] == bytes[bytes.size - 1 - depth + period]
    }
  }
}

pub spec fn Idle.describes(self, bytes: [u8], end: End) -> Bool {
  repeats(bytes, end, @near, @far, @period)
}

// Returns the depth at which the bytes from `near` on stop repeating their first `period`.
pub fn pattern_end(bytes: [u8], end: End, near: Size, period: Size) -> Size {
  claim repeats(bytes, end, near, result, period)
  claim every depth: Int {
    depth <= result or not repeats(bytes, end, near, depth, period)
  }

  var far = min(near + period, bytes.size)
  while far < bytes.size and end.byte(bytes, far) == end.byte(bytes, far - period) { far += 1 }
  far
}

// Returns the length of the shortest pattern that `bytes` is made of, if that comes at least twice.
fn shortest_period(bytes: [u8]) -> Size? {
  // The bytes have a period if their own start comes again there, and goes on to their end.
  matched = repeats_of(bytes)
  for period in 1..=bytes.size / 2 {
    if period + matched[period] == bytes.size { return period }
  }

  none
}

// Returns the idle that has the `min_overlap` bytes before `depth`, if those are filler.
fn idle_before(bytes: [u8], end: End, depth: Size, min_overlap: Size) -> Idle? {
  claim if result is some(idle) { idle.describes(bytes, end) }

  // The first cut drops the bytes past `depth`, and the second keeps the deepest of the rest.
  window = end.facing().cut(end.cut(bytes, depth), min_overlap)
  period = try shortest_period(window)

  // The idle may go on past the window, on either side.
  var near = depth - min_overlap
  while near > 0 and end.byte(bytes, near - 1) == end.byte(bytes, near - 1 + period) { near -= 1 }
  Idle { near, far: pattern_end(bytes, end, near, period), period }
}

// `depths` are those past each idle at which the dump needs a fingerprint.
pub data Survey { idles: List<Idle> = [], depths: List<Size> = [] }

// Goes in from the end by doubling steps, which start again at one byte past each idle. So the last
// depth before any point has at least half of the bytes since the idle.
pub fn survey(bytes: [u8], end: End, min_overlap: Size) -> Survey {
  claim every idle in result.idles { idle.describes(bytes, end) }

  // The steps count from `origin`, which is the far side of the last idle that was listed.
  var found = Survey {}, origin: Int = 0, step: Int = min_overlap, shortest: Int = min_overlap
  while origin + step <= bytes.size {
    // Further on, the usual fingerprints are as close together.
    if step <= origin { found.depths.push(origin + step) }
    if step >= min_overlap
        and idle_before(bytes, end, origin + step, min_overlap) is some(idle)
        and idle.far - idle.near >= shortest {
      found.idles.push(idle)
      (origin, step) = (idle.far, 1)

      // A truck may pause after every record, and this keeps the list short.
      shortest *= 2
    } else {
      step *= 2
    }
  }

  found
}
