import ./ledger { Outcome }
import ./samples { ann, bo, hours, open_shift, ward }

fn outcomes(period: Period) -> List<(ShiftId, Outcome)> {
  settle(period).decisions.map(decision => (decision.shift, decision.outcome))
}

test "shifts are settled in order of their starts, however they're listed" {
  period = ward([0, 60], [open_shift(hours(24, 32), [ann, bo]), open_shift(hours(0, 8), [ann, bo])])
  expect outcomes(period) == [(1, :volunteered(ann)), (0, :volunteered(bo))]
}

test "nobody gets two shifts at the same time" {
  period = ward([0, 9000], List.filled(3, open_shift(hours(0, 8), [ann])))
  expect outcomes(period) == [(0, :volunteered(ann)), (1, :compelled(bo)), (2, :uncovered)]
}

// This is why README.md says to leave someone off the volunteers for a shift they didn't choose.
test "refusing one of two simultaneous shifts is charged only if that one is settled first" {
  taken = open_shift(hours(0, 8), [ann])
  refused = open_shift(hours(0, 8), accepts: [bo], refuses: [ann])
  expect settle(ward([0, 60], [taken, refused])).totals == [480, 540]
  expect settle(ward([0, 60], [refused, taken])).totals == [720, 540]
}

test "someone who is put in a rotation twice by hand has just the first of those places" {
  var period = ward([0, 0], List.filled_by(2, day => open_shift(hours(day * 24, day * 24 + 8))))
  period.rotation = [ann, ann, bo]
  expect outcomes(period) == [(0, :compelled(ann)), (1, :compelled(bo))]
  expect settle(period).rotation == [ann, bo]
}

test "a period may have no shifts, or no staff" {
  quiet = ward([5], [])
  settled = settle(quiet)
  expect settled.decisions.is_empty() and settled.totals == [5] and settled.rotation == [ann]
  expect outcomes(ward([], [open_shift(hours(0, 8))])) == [(0, :uncovered)]
}
