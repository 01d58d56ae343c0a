// Each test breaks a rule in `State.rules` on purpose, so that it's noticed if one is weakened.

const truck = Truck { recorder_bytes: 8, min_overlap: 3 }

fn is_allowed(change: fn(edit State)) -> Bool {
  var before = State {}
  before.trucks.insert("T1", truck)
  var after = copy before, tx = saved_state.fake_tx("", Moment.epoch())
  change(edit after)
  saved_state.run_rules(before, after, edit tx)
  tx.broken_rule is none
}

test "a truck is never changed or removed" {
  expect is_allowed(state => state.trucks.insert("T2", truck))
  expect not is_allowed(state => state.trucks.put("T1", Truck { ..truck, min_overlap: 4 }))
  expect not is_allowed(state => state.trucks.remove("T1"))
}
