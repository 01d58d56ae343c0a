// Compares a new dump with those that its truck already has.
import ./fingerprints { Fingerprints, Limits, overlap_limits }
import ./fits { Fits, never_fit }
import ./overlap { is_overlap, overlap_lengths }
import ./state { Link, State }

// How a new dump fits with each of its truck's first `count` dumps. Only comparing raises `count`.
pub type Comparison { pub readonly count: Size = 0, pub readonly links: List<Link> = [] }

pub fn Comparison.empty() -> Comparison {
  claim result.count == 0 and result.links.is_empty()

  Comparison {}
}

// Adds the rest of the truck's dumps. `recorded` is the new dump, unrolled.
pub fn Comparison.caught_up(self, state: State, truck: Str, recorded: [u8]) -> Comparison {
  claim if succeeds { result.count == state.count_of(truck) }
  claim if succeeds
      and state.has_true_fingerprints(truck)
      and @count <= result.count
      and state.are_all_links(truck, @count, recorded, @links) {
    state.are_all_links(truck, result.count, recorded, result.links)
  }

  Comparison {
    count: state.dump_count(truck),
    links: @links + find_links(state, truck, @count, recorded),
  }
}

// Returns how the truck's dumps after number `after` fit with `recorded`.
fn find_links(state: State, truck: Str, after: Size, recorded: [u8]) -> List<Link> {
  spec required = state.min_overlap_of(truck)
  claim if succeeds and state.has_true_fingerprints(truck) {
    every link in result {
      after < link.dump <= state.count_of(truck)
        and link.fits.describes(state.recorded(truck, link.dump), recorded, required)
    }
  }

  claim if succeeds and state.has_true_fingerprints(truck) {
    every dump: Int {
      if after < dump <= state.count_of(truck) {
        (any link in result { link.dump == dump })
          or never_fit(state.recorded(truck, dump), recorded, required)
      }
    }
  }

  (dumps, others) = fingerprints_after(state, truck, after)
  var links = List<Link>()
  for index, limits in overlap_limits(others, recorded, state.truck(truck).min_overlap) {
    invariant not state.has_true_fingerprints(truck) or every i in 0..index {
      (any link in links { link.dump == dumps[i] })
        or never_fit(state.recorded(truck, dumps[i]), recorded, required)
    }

    dump = dumps[index]
    if limits == Limits {} { continue }
    fits = find_fits(state, truck, dump, recorded, limits)
    if not fits.is_empty() { links.push(Link { dump, fits }) }
  }

  links
}

// Returns the numbers of the truck's dumps after number `after`, and the fingerprints of each.
fn fingerprints_after(state: State, truck: Str, after: Int) -> (List<Int>, List<Fingerprints>) {
  claim result.0.size == result.1.size
  claim every i, dump in result.0 {
    dump > after and state.fingerprints.row((truck, dump)) == result.1[i]
  }

  claim every dump: Int {
    if dump > after and state.fingerprints.row((truck, dump)) is not none { result.0.has(dump) }
  }

  var dumps = List<Int>(), all = List<Fingerprints>()
  for row in state.fingerprints.all().under(truck).after((truck, after)) {
    invariant dumps.size == all.size
    invariant every i, dump in dumps {
      dump > after and state.fingerprints.row((truck, dump)) == all[i]
    }

    invariant every dump: Int {
      if dump > after and state.fingerprints.row((truck, dump)) is not none {
        dumps.has(dump) or _rest.rows_left().has((truck, dump))
      }
    }

    dumps.push(row.key().1)
    all.push(row.value())
  }

  (dumps, all)
}

// Reads only as much of each end of the stored dump as could overlap.
fn find_fits(state: State, truck: Str, dump: Int, recorded: [u8], limits: Limits) -> Fits {
  spec stored = state.recorded(truck, dump)
  spec required = state.min_overlap_of(truck)
  claim if succeeds and limits.allow(stored, recorded, required, recorded.size) {
    result.describes(stored, recorded, required)
  }

  min_overlap = state.truck(truck).min_overlap
  size = state.ring(truck, dump).recorded_size()
  (forward, backward) = (min(limits.forward, size), min(limits.backward, size))
  tail = state.read_recorded(truck, dump, size - forward, size)
  head = state.read_recorded(truck, dump, 0, backward)

  // The tail has every forward overlap that's within the limit.
  proof ends_are_enough(stored, recorded, forward)

  // And the head has every backward one.
  proof ends_are_enough(recorded, stored, backward)
  Fits {
    first_size: size,
    second_size: recorded.size,
    forward: overlap_lengths(tail, recorded[..forward], min_overlap),
    backward: overlap_lengths(recorded.last_items(backward), head, min_overlap),
  }
}

// The `limit` bytes at the dumps' ends have just those overlaps that are no longer than that.
proof fn ends_are_enough(earlier: [u8], later: [u8], limit: Int) {
  claim not (0 <= limit <= min(earlier.size, later.size)) or every n: Int {
    is_overlap(earlier[earlier.size - limit..], later[..limit], n)
      == (n <= limit and is_overlap(earlier, later, n))
  }
}
