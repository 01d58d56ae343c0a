// Compares a new dump with those that its truck already has.
import ./fits { Fits }
import ./overlap { overlap_lengths }
import ./state { Link, State }

// Returns how the truck's dumps after number `after` fit with `recorded`, an unrolled new dump.
pub fn find_links(state: State, truck: Str, after: Int, recorded: [u8]) -> List<Link> {
  min_overlap = state.truck(truck).min_overlap
  var links = List<Link>()
  for (key, dump) in state.dumps.all().under(truck).after((truck, after)).to_list() {
    size = dump.ring.recorded_size()
    other = state.read_recorded(truck, key.1, 0, size)
    fits = Fits {
      first_size: size,
      second_size: recorded.size,
      forward: overlap_lengths(other, recorded, min_overlap),
      backward: overlap_lengths(recorded, other, min_overlap),
    }

    if not fits.is_empty() { links.push(Link { dump: key.1, fits }) }
  }

  links
}
