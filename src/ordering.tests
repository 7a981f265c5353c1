import ./samples { ann, bo, hours, open_shift, random_wards, ward }

// Takes all of the shifts as one group.
fn proposed_order(period: Period) -> List<ShiftId> {
  var planner = Planner(Ledger(period))
  planner.propose(period, period.shifts_by_start())
}

test "the only specialist isn't used up on a shift that someone else can work" {
  var period = ward([0, 60], [open_shift(hours(0, 8), [ann, bo]), open_shift(hours(8, 16))])
  period.shifts[1].requires = ["ICU"]
  period.staff[ann].qualifications.push("ICU")
  expect proposed_order(period) == [1, 0]
}

test "a volunteer who is exempt from the rotation is kept for a shift that only they can cover" {
  var period = ward([0, 60], [open_shift(hours(0, 8), [ann, bo]), open_shift(hours(8, 16), [ann])])
  period.rotation = []
  expect proposed_order(period) == [1, 0]
}

test "a shift with one volunteer goes first, so that nobody is compelled" {
  period = ward([0, 60], [open_shift(hours(0, 8), [ann, bo]), open_shift(hours(0, 8), [ann])])
  expect proposed_order(period) == [1, 0]
}

test "someone isn't compelled out of a shift that only they volunteered for" {
  period = ward([0, 0], [open_shift(hours(0, 8)), open_shift(hours(8, 16), [ann])])
  expect proposed_order(period) == [1, 0]
}

test "a shift stays in its place if moving it would only move the trouble" {
  period = ward([0, 0], [open_shift(hours(0, 8), [ann]), open_shift(hours(8, 16), [ann])])
  expect proposed_order(period) == [0, 1]
}

test "a shift moves ahead of its rivals, and not ahead of earlier days" {
  period = ward(
    [0, 9000],
    [
      open_shift(hours(0, 8), [ann, bo]),
      open_shift(hours(0, 8), [ann]),
      open_shift(hours(48, 56), [ann, bo]),
      open_shift(hours(48, 56), [ann]),
    ],
  )
  expect proposed_order(period) == [1, 0, 3, 2]
}

// This is why a settlement compares each proposal with order of starts.
test "a move is proposed for the shifts so far, so it can leave a later one uncovered" {
  var period = ward(
    [60, 0],
    [open_shift(hours(0, 8), [ann, bo]), open_shift(hours(0, 4), [bo]), open_shift(hours(12, 20))],
  )
  period.shifts[2].requires = ["ICU"]
  period.staff[ann].qualifications.push("ICU")
  expect proposed_order(period) == [1, 0, 2]
  expect replayed(period, [1, 0, 2]) == (1, 0)
  expect replayed(period, [0, 1, 2]) == (0, 2)
}

// Returns the numbers of uncovered and of compulsory shifts.
fn replayed(period: Period, order: [ShiftId]) -> (Int, Int) {
  var ledger = Ledger(period), uncovered = 0, compelled = 0
  for id in order {
    match ledger.settle(id).outcome {
      :volunteered(_) => {}
      :compelled(_) => compelled += 1
      :uncovered => uncovered += 1
    }
  }

  (uncovered, compelled)
}

test "each new shift goes last, unless a replay from the start is better with it moved" (
  seed: u64,
) {
  whole = each(random_wards(seed))
  var period = Period { ..whole, shifts: [] }, before = List<ShiftId>()
  for newest, shift in whole.shifts.sorted_by(each => each.span.start) {
    period.shifts.push(shift)
    order = proposed_order(period)
    if order.get(1 + (try order.find(newest))) is some(overtaken) {
      rule = period.agreement.rest
      since = shift.span.start - rule.max_stretch_minutes - rule.min_rest_minutes
      from = try before.find(overtaken)
      behind = before[from..].filter(id => period.shifts[id].span.start > since)
      expect order == before.filter(id => not behind.has(id)) + [newest] + behind
      expect replayed(period, order) < replayed(period, before + [newest])
    } else {
      expect order == before + [newest]
    }

    before = order
  }
}
