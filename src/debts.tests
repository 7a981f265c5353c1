import ./replay { replay }
import ./samples { ann, awards_to, bo, cy, hours, open_shift, ward }

fn debts_after(period: Period, people: [PersonId?]) -> List<Debt> {
  replayed = replay(period, awards_to(people))
  find_debts(period, replayed.rulings, replayed.ledger.work)
}

// Ann lost a shift at each of these times, in this order, and was then awarded her work.
fn owed(work: [Span], lost: [Span]) -> Debt {
  period = ward([0, 0], (lost + work).map(span => open_shift(span, [ann])))
  debts_after(period, lost.map(_ => some(PersonId(bo))) + work.map(_ => some(PersonId(ann))))[ann]
}

test "each lost shift is owed in full, in the order of the awards" {
  expect owed([], [hours(48, 60), hours(0, 4)])
    == Debt { person: ann, missed: [0, 1], clashing: [], remedy: :makeup_turns([720, 240]) }
}

test "nothing is owed for a shift that overlaps real work, or would leave no rest beside it" {
  expect owed([each(hours(7, 9), hours(15, 23))], [hours(0, 8)])
    == Debt { person: ann, missed: [], clashing: [0], remedy: :nothing }
}

test "a shift that's owed can make a later award clash, but one that clashes can't" {
  debt = owed([], [hours(16, 24), hours(8, 16), hours(0, 8)])
  expect debt.missed == [0, 2] and debt.clashing == [1]
}

test "shifts that fit in pairs aren't all owed if together they make too long a stretch" {
  debt = owed([hours(4, 9)], [hours(0, 4), hours(12, 16)])
  expect debt.missed == [0] and debt.clashing == [1]
}

test "shifts stay in the awards' order, though those that someone was due are decided first" {
  var period =
    ward([0, 10, 9000], [open_shift(hours(0, 4), [ann, bo]), open_shift(hours(48, 60), [bo])])
  period.staff[ann].owed = [hours(0, 8)]
  expect debts_after(period, [cy, cy])[bo]
    == Debt { person: bo, missed: [0, 1], clashing: [], remedy: :makeup_turns([240, 720]) }
}

test "shifts at the same hours go down the line, one to each person" {
  period = ward([0, 10, 20, 9000], List.filled(4, open_shift(hours(0, 8), [cy, bo, ann])))
  expect debts_after(period, [3, 3, 3, 3]).map(debt => (debt.missed, debt.clashing))
    == [([0], [1, 2, 3]), ([1], []), ([2], []), ([], [])]
}

test "pay isn't guessed for the next in line" {
  var period = ward([0, 10, 9000], [open_shift(hours(0, 8), [ann, bo])])
  period.agreement.remedy = :pay_percent(150)
  period.staff[ann].owed = [hours(0, 8)]
  period.staff[bo].name = "Bo"
  expect debts_after(period, [cy]) fails :no_rate("Bo")
}
