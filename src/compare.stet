// Compares a new dump with those that its truck already has.
import ./fingerprints { Limits, overlap_limits }
import ./fits { Fits }
import ./overlap { overlap_lengths }
import ./state { Link, State }

// Returns how the truck's dumps after number `after` fit with `recorded`, an unrolled new dump.
pub fn find_links(state: State, truck: Str, after: Int, recorded: [u8]) -> List<Link> {
  others = state.fingerprints.all().under(truck).after((truck, after)).values()
  var links = List<Link>()
  for index, limits in overlap_limits(others, recorded, state.truck(truck).min_overlap) {
    if limits == Limits {} { continue }
    dump = after + 1 + index
    fits = find_fits(state, truck, dump, recorded, limits)
    if not fits.is_empty() { links.push(Link { dump, fits }) }
  }

  links
}

// Reads only as much of each end of the stored dump as could overlap.
fn find_fits(state: State, truck: Str, dump: Int, recorded: [u8], limits: Limits) -> Fits {
  min_overlap = state.truck(truck).min_overlap
  size = state.ring(truck, dump).recorded_size()
  (forward, backward) = (min(limits.forward, size), min(limits.backward, size))
  tail = state.read_recorded(truck, dump, size - forward, size)
  head = state.read_recorded(truck, dump, 0, backward)
  Fits {
    first_size: size,
    second_size: recorded.size,
    forward: overlap_lengths(tail, recorded[..forward], min_overlap),
    backward: overlap_lengths(recorded.last_items(backward), head, min_overlap),
  }
}
