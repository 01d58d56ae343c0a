// Each test breaks a rule in `State.rules` on purpose, so that it's noticed if one is weakened.
import ./helpers { fits_of }

const truck = Truck { recorder_bytes: 8, min_overlap: 3 }

fn dump_at(write_position: Size) -> Dump {
  Dump {
    ring: Ring { size: 8, write_position, has_wrapped: true },
    sha256: "",
    received_at: Moment.epoch(),
  }
}

fn is_allowed(change: fn(edit State)) -> Bool {
  var before = State {}
  before.trucks.insert("T1", truck)
  before.add_dump("T1", dump_at(0), "abcdefgh", Fingerprints.of("abcdefgh", 3), [])
  var after = copy before, tx = saved_state.fake_tx("", Moment.epoch())
  change(edit after)
  saved_state.run_rules(before, after, edit tx)
  tx.broken_rule is none
}

test "a truck is never changed or removed" {
  expect is_allowed(state => state.trucks.insert("T2", truck))
  expect not is_allowed(state => state.trucks.put("T1", Truck { ..truck, min_overlap: 4 }))
  expect not is_allowed(state => state.trucks.remove("T1"))
}

test "a dump is never changed or removed" {
  expect is_allowed(state => state.dumps.insert(("T1", 2), dump_at(1)))
  expect not is_allowed(state => state.dumps.put(("T1", 1), dump_at(1)))
  expect not is_allowed(state => state.dumps.remove(("T1", 1)))
  expect not is_allowed(state => state.pages.put(("T1", 1, 0), copy "abcdefgX".bytes))
  expect not is_allowed(state => state.pages.remove(("T1", 1, 0)))
}

test "a dump's links and fingerprints never change" {
  link = Link { dump: 1, fits: fits_of("abcd", "cdef", 2) }
  expect is_allowed(state => state.links.insert(("T1", 2), [link]))
  expect not is_allowed(state => state.links.put(("T1", 1), [link]))
  expect not is_allowed(state => state.links.remove(("T1", 1)))
  expect not is_allowed(state => state.fingerprints.remove(("T1", 1)))
}
