import ./helpers { ruling_of }

test "the quota counts each restored dump, comes last, and never stops a withdrawal" {
  var roster = Roster { arrivals: [1, 2, 3], withdrawn: Set.of([1, 2]), restorations: 4999 }
  expect roster.check(ruling_of(restore: [1, 2])) fails error.Error { status: 403, .. }
  expect roster.check(ruling_of(restore: [1, 2, 3])) fails error.Error { status: 409, .. }
  roster.check(ruling_of(restore: [1]))
  roster.apply(ruling_of(restore: [1]))
  expect roster.check(ruling_of([3], [2])) fails error.Error { status: 403, .. }
  roster.check(ruling_of([1, 3]))
}
