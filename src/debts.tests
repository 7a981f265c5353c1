import ./samples { ann, hours, open_shift, ward }

// Ann lost a shift at each of these times, in this order.
fn owed(work: [Span], lost: [Span]) -> Debt {
  period = ward([0], lost.map(span => open_shift(span, [ann])))
  debt_to(period, ann, work, List.filled_by(lost.size, id => ShiftId(id)))
}

test "each lost shift is owed in full, in the order of the awards" {
  expect owed([], [hours(48, 60), hours(0, 4)])
    == Debt { person: ann, missed: [0, 1], clashing: [], remedy: :makeup_turns([720, 240]) }
}

test "nothing is owed for a shift that overlaps real work, or would leave no rest beside it" {
  expect owed([each(hours(7, 9), hours(15, 23))], [hours(0, 8)])
    == Debt { person: ann, missed: [], clashing: [0], remedy: :nothing }
}

test "a shift that's owed can make a later award clash, but one that clashes can't" {
  debt = owed([], [hours(16, 24), hours(8, 16), hours(0, 8)])
  expect debt.missed == [0, 2] and debt.clashing == [1]
}

test "shifts that fit in pairs aren't all owed if together they make too long a stretch" {
  debt = owed([hours(4, 9)], [hours(0, 4), hours(12, 16)])
  expect debt.missed == [0] and debt.clashing == [1]
}
