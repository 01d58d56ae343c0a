import tasks

// Returns how many tries it took, if the first `failures` of them get this status.
fn tries(status: u16, failures: Int) -> Int {
  var count = 0
  retry(() => {
    count += 1
    if count <= failures { fail error.new(status, "it was ended") }
    count
  })
}

test "work that's ended is tried again, and no other failure is" {
  expect tries(503, 100) == 101
  status = each(u16(403), 404, 500, 507)
  expect tries(status, 1) fails error.Error { .. }
}

test "work that's always ended fails when its time is up" {
  began = Clock.now()
  expect tasks.limit_waits(10m, () => tries(503, 1_000_000)) fails error.Error { status: 503, .. }
  expect 598s <= Clock.now() - began <= 10m
}
