import ./awards { workers_in }
import ./explanation { explain }
import ./period { HourlyRate, PersonId }
import ./remedies { Remedy }
import ./samples { ann, awards_to, bo, cy, hours, open_shift, ward }
import ./settlement { settle }
import ./spans { Span }

fn owed(period: Period, people: [PersonId?]) -> List<(PersonId, Remedy)> {
  findings = audit_by_id(settle(period), workers_in(awards_to(people)))
  findings.passed_over.map(found => (found.person, found.remedy))
}

// Ann and Bo volunteer for every shift, and Ann is due them all.
fn due_to_ann(spans: [Span]) -> Period {
  ward([0, 9000], spans.map(span => open_shift(span, [ann, bo])))
}

test "each missed shift is made up with a turn of its length" {
  period = due_to_ann([hours(0, 8), hours(24, 36)])
  expect owed(period, [bo, bo]) == [(ann, :makeup_turns([480, 720]))]
}

test "two people who got each other's shifts are owed only the difference" {
  period = ward([0, 0], [open_shift(hours(0, 12), [ann, bo]), open_shift(hours(0, 8), [ann, bo])])
  expect owed(period, [bo, ann]) == [(ann, :makeup_turns([240])), (bo, :nothing)]
}

test "an extra shift cancels the shortest missed one" {
  var period = due_to_ann([hours(0, 12), hours(24, 28), hours(48, 52)])
  period.staff[bo].opening_minutes = 900
  expect owed(period, [bo, bo, ann]) == [(ann, :makeup_turns([720])), (bo, :nothing)]
}

test "being compelled out of turn doesn't cancel a missed shift, and escaping it earns nothing" {
  var period = ward([0, 9000], [open_shift(hours(0, 8), [ann, bo]), open_shift(hours(24, 32))])
  period.rotation = [bo, ann]
  expect owed(period, [bo, ann]) == [(ann, :makeup_turns([480]))]
}

test "a shift that someone refused and was made to work doesn't cancel a missed one" {
  period = ward(
    [0, 9000],
    [open_shift(hours(0, 8), [ann, bo]), open_shift(hours(24, 32), accepts: [bo], refuses: [ann])],
  )
  expect owed(period, [bo, ann]) == [(ann, :makeup_turns([480])), (bo, :nothing)]
}

test "every extra shift is set against the missed ones" {
  var period = due_to_ann([hours(0, 12), hours(24, 28), hours(48, 53)])
  period.staff[bo].opening_minutes = 1
  expect owed(period, [bo, ann, ann]) == [(ann, :makeup_turns([180])), (bo, :nothing)]
}

test "nothing is owed for a shift that nobody worked" {
  expect owed(due_to_ann([hours(0, 8)]), []).is_empty()
}

// This is why README.md says to take a canceled shift out of the period.
test "a shift that nobody worked is still charged, which can make someone else due the next" {
  period = ward([0, 60], [open_shift(hours(0, 8), [ann, bo]), open_shift(hours(24, 32), [ann, bo])])
  settled = settle(period)
  expect settled.totals == [480, 540]
  expect audit_by_id(settled, Map.of_pairs([(1, ann)])).passed_over
    == [PassedOver { person: bo, missed: [1], extra: [], remedy: :makeup_turns([480]) }]
}

test "nobody loses today's turn over the charge for tomorrow's shift" {
  var period = ward(
    [0, 60, 0],
    [
      open_shift(hours(0, 8), [ann, bo]),
      open_shift(hours(12, 20), [ann]),
      open_shift(hours(24, 32), [ann]),
    ],
  )
  period.rotation = [cy]
  period.shifts[2].requires = ["ICU"]
  period.staff[ann].qualifications.push("ICU")
  expect owed(period, [ann, cy, ann]) == []
}

test "an audit and an explanation both go by the period that was settled" {
  period = due_to_ann([hours(0, 8)])
  var corrected = copy period
  corrected.staff[ann].leave = [hours(0, 24)]
  for (settled, due) in [(settle(period), ann), (settle(corrected), bo)] {
    expect audit_by_id(settled, WorkerByShift()).differences[0].due == :volunteered(due)
    expect explain(settled, 0).outcome == :volunteered(due)
  }
}

fn paying(rate: HourlyRate?, percent: u16) -> Period {
  var period = due_to_ann([hours(0, 1), hours(24, 25)])
  period.agreement.remedy = :pay_percent(percent)
  period.staff[ann].hourly_rate = rate
  period
}

test "pay is at the agreement's share of the person's rate, and is rounded once" {
  expect owed(paying(41.25, 150), [bo, ann]) == [(ann, :pay(61.88))]
  expect owed(paying(41.25, 150), [bo, bo]) == [(ann, :pay(123.75))]
}

test "pay that can't be worked out is a failure, but only if it's owed" {
  expect owed(paying(none, 150), [ann, ann]).is_empty()
  expect owed(paying(none, 150), [bo, bo]) fails :no_rate("nurse")
  expect owed(paying(900_000_000_000_000, 65_535), [bo, bo]) fails :too_large("nurse")
}

test "pay that comes to nothing is still listed as pay" {
  expect owed(paying(0, 150), [bo, bo]) == [(ann, :pay(0))]
  expect owed(paying(41.25, 0), [bo, bo]) == [(ann, :pay(0))]
}

test "half a cent goes up, and anything less goes down" {
  expect owed(paying(0.005, 100), [bo, ann]) == [(ann, :pay(0.01))]
  expect owed(paying(0.0049, 100), [bo, ann]) == [(ann, :pay(0))]
  expect owed(paying(0.025, 100), [bo, ann]) == [(ann, :pay(0.03))]
}
