// Finds the idle near one end of a dump, which any other idle of the same pattern looks like.
import ./ends { End }
import ./overlap { repeats_of }

// From depth `near` up to `far`, the dump repeats a pattern of `period` bytes.
pub data Idle { near: Size, far: Size, period: Size }

// Returns the depth at which the bytes from `near` on stop repeating their first `period`.
fn pattern_end(bytes: [u8], end: End, near: Size, period: Size) -> Size {
  var far = min(near + period, bytes.size)
  while far < bytes.size and end.byte(bytes, far) == end.byte(bytes, far - period) { far += 1 }
  far
}

// Returns the idle that has the `min_overlap` bytes before `depth`, if those are filler.
fn idle_before(bytes: [u8], end: End, depth: Size, min_overlap: Size) -> Idle? {
  var near = depth - min_overlap
  repeats = repeats_of(end.facing().cut(end.cut(bytes, depth), min_overlap))
  var period = 1
  while 2 * period <= min_overlap and period + repeats[period] < min_overlap { period += 1 }
  if 2 * period > min_overlap { return none }

  while near > 0 and end.byte(bytes, near - 1) == end.byte(bytes, near - 1 + period) { near -= 1 }
  Idle { near, far: pattern_end(bytes, end, near, period), period }
}

// `depths` are those past each idle at which the dump needs a fingerprint.
pub data Survey { idles: List<Idle> = [], depths: List<Size> = [] }

// Goes in from the end by doubling steps, which start again at one byte past each idle. So the last
// depth before any point has at least half of the bytes since the idle.
pub fn survey(bytes: [u8], end: End, min_overlap: Size) -> Survey {
  var found = Survey {}, edge: Int = 0, step: Int = min_overlap, shortest: Int = min_overlap
  while edge + step <= bytes.size {
    // Further on, the usual fingerprints are as close together.
    if step <= edge { found.depths.push(edge + step) }
    if step >= min_overlap
        and idle_before(bytes, end, edge + step, min_overlap) is some(idle)
        and idle.far - idle.near >= shortest {
      found.idles.push(idle)
      (edge, step) = (idle.far, 1)

      // A truck may pause after every record, and this keeps the list short.
      shortest *= 2
    } else {
      step *= 2
    }
  }

  found
}

// One end of a new dump. `reaches` remembers how far in it keeps to each period, since thousands of
// stored dumps may ask.
pub type Edge { bytes: [u8], end: End, reaches: Map<Size, Size> }

pub fn Edge.new(bytes: [u8], end: End) -> Edge { Edge { bytes, end, reaches: Map() } }

fn Edge.reach(edit self, period: Size) -> Size {
  if @reaches.get(period) is some(known) { return known }
  reach = pattern_end(@bytes, @end, 0, period)
  @reaches[period] = reach
  reach
}

// Lowers a limit on an overlap's length. One that stops inside the idle needs the new dump to have
// as much of that pattern at its own edge.
pub fn Idle.lowered(self, limit: Int, edit edge: Edge) -> Int {
  if @near < limit <= @far { min(limit, @near + edge.reach(@period)) } else { limit }
}
