// Compares a new dump with those that its truck already has.
import ./fingerprints { Fingerprints }
import ./fits { Fits, never_fit }
import ./limits { Limits, overlap_limits }
import ./overlap { is_overlap, overlap_lengths }
import ./pages { page_bytes }
import ./state { Link, State }

// A step compares about this many bytes, so that little is lost if its read of the store is ended.
const step_bytes = 32 << 20

// A stored dump that its fingerprints couldn't rule out.
pub data Candidate { dump: Int, limits: Limits }

// How a new dump fits with each of its truck's first `count` dumps, apart from the `candidates`,
// whose bytes haven't been compared yet. Only comparing raises `count`, or takes a candidate away.
pub type Comparison {
  pub readonly count: Size = 0,
  pub readonly links: List<Link> = [],
  pub readonly candidates: List<Candidate> = [],
}

// It's right so far: the links are true, and any other dump that fits is a candidate.
pub spec fn Comparison.is_right(self, state: State, truck: Str, recorded: [u8]) -> Bool {
  required = state.min_overlap_of(truck)
  (every link in @links {
    1 <= link.dump <= @count
      and link.fits.describes(state.recorded(truck, link.dump), recorded, required)
  })
    and (every each in @candidates {
      1 <= each.dump <= @count
        and each.limits.allow(state.recorded(truck, each.dump), recorded, required, recorded.size)
    })
    and every dump: Int {
      if 1 <= dump <= @count {
        (any link in @links { link.dump == dump })
          or (any each in @candidates { each.dump == dump })
          or never_fit(state.recorded(truck, dump), recorded, required)
      }
    }
}

pub fn Comparison.empty() -> Comparison {
  claim result.count == 0 and result.links.is_empty() and result.candidates.is_empty()

  Comparison {}
}

// Whether the new dump has been compared with every one of the truck's.
pub fn Comparison.is_complete(self, state: State, truck: Str) -> Bool {
  claim result == (@count == state.count_of(truck) and @candidates.is_empty())

  @count == state.dump_count(truck) and @candidates.is_empty()
}

// Takes one step. It compares some of the candidates, or if none is left, it finds those among the
// rest of the truck's dumps. `recorded` is the new dump, unrolled.
pub fn Comparison.advanced(
  self,
  state: State,
  truck: Str,
  recorded: [u8],
  budget: Size = step_bytes,
) -> Comparison {
  claim if succeeds and @candidates.is_empty() { result.count == state.count_of(truck) }
  claim if succeeds
      and state.has_true_fingerprints(truck)
      and @count <= state.count_of(truck)
      and @is_right(state, truck, recorded) {
    result.count <= state.count_of(truck)
      and result.is_right(state, truck, recorded)
      and (not result.candidates.is_empty()
        or state.are_all_links(truck, result.count, recorded, result.links))
  }

  if @candidates.is_empty() {
    candidates = find_candidates(state, truck, @count, recorded)
    return Comparison { count: state.dump_count(truck), links: @links, candidates }
  }

  var links = @links, done = 0, spent = 0
  while done < @candidates.size and spent < budget {
    Candidate { dump, limits } = @candidates[done]
    fits = find_fits(state, truck, dump, recorded, limits)
    if not fits.is_empty() { links.push(Link { dump, fits }) }

    // However short the overlap is, a whole page is read.
    spent += limits.forward + limits.backward + page_bytes
    done += 1
  }

  Comparison { count: @count, links, candidates: copy @candidates[done..] }
}

// Returns those of the truck's dumps after number `after` that may fit with `recorded`.
fn find_candidates(state: State, truck: Str, after: Size, recorded: [u8]) -> List<Candidate> {
  spec required = state.min_overlap_of(truck)
  claim if succeeds and state.has_true_fingerprints(truck) {
    every each in result {
      after < each.dump <= state.count_of(truck)
        and each.limits.allow(state.recorded(truck, each.dump), recorded, required, recorded.size)
    }
  }

  claim if succeeds and state.has_true_fingerprints(truck) {
    every dump: Int {
      if after < dump <= state.count_of(truck) {
        (any each in result { each.dump == dump })
          or never_fit(state.recorded(truck, dump), recorded, required)
      }
    }
  }

  (dumps, others) = fingerprints_after(state, truck, after)
  var candidates = List<Candidate>()
  for index, limits in overlap_limits(others, recorded, state.truck(truck).min_overlap) {
    invariant not state.has_true_fingerprints(truck) or every i in 0..index {
      (any each in candidates { each.dump == dumps[i] })
        or never_fit(state.recorded(truck, dumps[i]), recorded, required)
    }

    if limits != Limits {} { candidates.push(Candidate { dump: dumps[index], limits }) }
  }

  candidates
}

// Returns the numbers of the truck's dumps after number `after`, and the fingerprints of each.
fn fingerprints_after(state: State, truck: Str, after: Int) -> (List<Int>, List<Fingerprints>) {
  claim result.0.size == result.1.size
  claim every i, dump in result.0 {
    dump > after and state.fingerprints.row((truck, dump)) == result.1[i]
  }

  claim every dump: Int {
    if dump > after and state.fingerprints.row((truck, dump)) is not none { result.0.has(dump) }
  }

  var dumps = List<Int>(), all = List<Fingerprints>()
  for row in state.fingerprints.all().under(truck).after((truck, after)) {
    invariant dumps.size == all.size
    invariant every i, dump in dumps {
      dump > after and state.fingerprints.row((truck, dump)) == all[i]
    }

    invariant every dump: Int {
      if dump > after and state.fingerprints.row((truck, dump)) is not none {
        dumps.has(dump) or _rest.rows_left().has((truck, dump))
      }
    }

    dumps.push(row.key().1)
    all.push(row.value())
  }

  (dumps, all)
}

// Reads only as much of each end of the stored dump as could overlap.
fn find_fits(state: State, truck: Str, dump: Int, recorded: [u8], limits: Limits) -> Fits {
  spec stored = state.recorded(truck, dump)
  spec required = state.min_overlap_of(truck)
  claim if succeeds and limits.allow(stored, recorded, required, recorded.size) {
    result.describes(stored, recorded, required)
  }

  min_overlap = state.truck(truck).min_overlap
  size = state.ring(truck, dump).recorded_size()
  (forward, backward) = (min(limits.forward, size), min(limits.backward, size))
  tail = state.read_recorded(truck, dump, size - forward, size)
  head = state.read_recorded(truck, dump, 0, backward)

  // The tail has every forward overlap that's within the limit.
  proof ends_are_enough(stored, recorded, forward)

  // And the head has every backward one.
  proof ends_are_enough(recorded, stored, backward)
  Fits {
    first_size: size,
    second_size: recorded.size,
    forward: overlap_lengths(tail, recorded[..forward], min_overlap),
    backward: overlap_lengths(recorded.last_items(backward), head, min_overlap),
  }
}

// The `limit` bytes at the dumps' ends have just those overlaps that are no longer than that.
proof fn ends_are_enough(earlier: [u8], later: [u8], limit: Int) {
  claim not (0 <= limit <= min(earlier.size, later.size)) or every n: Int {
    is_overlap(earlier[earlier.size - limit..], later[..limit], n)
      == (n <= limit and is_overlap(earlier, later, n))
  }
}
