import ./samples { ann, bo, cy, hours, open_shift, ward }

test "the lowest total gets the shift, and the more senior person wins a tie" {
  period = ward([60, 0, 0], [open_shift(hours(0, 8), accepts: [cy, bo, ann])])
  expect Ledger(period).decide(0).outcome == :volunteered(bo)
}

test "one shift's charge decides who gets the next" {
  period = ward([0, 60], [open_shift(hours(0, 8), [ann, bo]), open_shift(hours(24, 32), [ann, bo])])
  var ledger = Ledger(period)
  expect ledger.settle(0).outcome == :volunteered(ann)
  expect ledger.settle(1).outcome == :volunteered(bo)
  expect ledger.totals == [480, 540]
}

test "overtime needs rest after it, as rostered work does" {
  period = ward([0, 9000], [open_shift(hours(0, 8), [ann]), open_shift(hours(15, 23), [ann, bo])])
  var ledger = Ledger(period)
  expect ledger.settle(0).outcome == :volunteered(ann)
  expect ledger.settle(1).outcome == :volunteered(bo)
}

test "a refusal is charged only if the offer got that far" {
  period = ward([0, 10, 20], [open_shift(hours(0, 8), accepts: [bo], refuses: [ann, cy])])
  var ledger = Ledger(period)
  expect ledger.settle(0).outcome == :volunteered(bo)
  expect ledger.totals == [240, 490, 20]
}

test "an offer that couldn't be accepted isn't a refusal" {
  var period = ward([0, 10], [open_shift(hours(10, 18), accepts: [bo], refuses: [ann])])
  match each(Obstacle.all) {
    :unqualified => period.staff[ann].qualifications = []
    :on_leave => period.staff[ann].leave = [hours(0, 24)]
    :already_working => period.staff[ann].roster = [hours(9, 11)]
    :unrested => period.staff[ann].roster = [hours(0, 8)]
  }

  expect Ledger(period).decide(0).charges.keys() == [bo]
}

test "with no volunteer, people are compelled in turn, whatever their totals" {
  period = ward([9000, 0], List.filled_by(3, day => open_shift(hours(day * 24, day * 24 + 8))))
  var ledger = Ledger(period)
  expect ledger.settle(0).outcome == :compelled(ann)
  expect ledger.settle(1).outcome == :compelled(bo)
  expect ledger.settle(2).outcome == :compelled(ann)
  expect ledger.totals == [9240, 120]
}

test "someone who can't be compelled keeps their place" {
  var period = ward([0, 0, 0], [open_shift(hours(0, 8))])
  period.staff[ann].leave = [hours(0, 24)]
  var ledger = Ledger(period)
  expect ledger.settle(0).outcome == :compelled(bo)
  expect ledger.rotation == [ann, cy, bo]
}

test "someone who refuses and is then compelled is charged once" {
  period = ward([0, 0], [open_shift(hours(0, 8), refuses: [ann, bo])])
  var ledger = Ledger(period)
  expect ledger.settle(0).outcome == :compelled(ann)
  expect ledger.totals == [120, 240]
}

test "a shift is left uncovered before anyone ineligible or exempt is compelled" {
  var period = ward([0, 0], [open_shift(hours(0, 8))])
  period.staff[ann].qualifications = []
  period.rotation = [ann]
  var ledger = Ledger(period)
  expect ledger.settle(0).outcome == :uncovered
  expect ledger.totals == [0, 0]
}

test "those who have makeup minutes are asked first, by total and not by how many they have" {
  var period = ward([0, 900, 600], [open_shift(hours(0, 8), [ann, bo, cy])])
  period.staff[bo].makeup_minutes = 2000
  period.staff[cy].makeup_minutes = 1
  expect Ledger(period).decide(0).outcome == :volunteered(cy)
}

test "an offer that's worked or refused uses up its length in makeup minutes, even at 0%" {
  var period = ward([0, 10, 20], [open_shift(hours(0, 8), accepts: [bo, cy], refuses: [ann])])
  period.agreement.charges.worked_percent = 0
  period.agreement.charges.refused_percent = 0
  for id, minutes in [240, 600, 600] { period.staff[id].makeup_minutes = u32(minutes) }
  var ledger = Ledger(period)
  expect ledger.settle(0).outcome == :volunteered(bo)
  expect ledger.makeup == [0, 120, 600]
}

test "being ineligible uses no makeup minutes, and nor does being compelled after a refusal" {
  var period = ward([0, 0], [open_shift(hours(0, 8), refuses: [ann, bo])])
  period.staff[ann].leave = [hours(0, 24)]
  for edit person in period.staff { person.makeup_minutes = 600 }
  var ledger = Ledger(period)
  expect ledger.settle(0).outcome == :compelled(bo)
  expect ledger.makeup == [600, 600]
}
