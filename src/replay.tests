import ./samples { ann, awards_to, bo, cy, hours, open_shift, ward }

test "an award is judged by the charges and the work that the earlier ones really left" {
  period = ward([0, 60], [open_shift(hours(0, 8), [ann, bo]), open_shift(hours(8, 16), [ann, bo])])
  expect replay(period, awards_to([ann, bo])).rulings[1].due == :volunteered(bo)
  expect replay(period, awards_to([bo, ann])).rulings[1].due == :volunteered(ann)
}

test "a refusal is charged if it was ahead of the volunteer who really got the shift" {
  period = ward([0, 10, 20], [open_shift(hours(0, 8), accepts: [ann, cy], refuses: [bo])])
  expect replay(period, awards_to([ann])).ledger.totals == [480, 10, 20]
  expect replay(period, awards_to([cy])).ledger.totals == [0, 250, 500]
}

test "every eligible refusal is charged if no volunteer got the shift" {
  var period = ward([0, 10, 20], [open_shift(hours(0, 8), accepts: [ann], refuses: [bo, cy])])
  expect replay(period, awards_to([none])).ledger.totals == [0, 250, 260]
  expect replay(period, awards_to([bo])).ledger.totals == [0, 130, 260]
  period.staff[cy].leave = [hours(0, 24)]
  expect replay(period, awards_to([none])).ledger.totals == [0, 250, 20]
}

test "a volunteer who wasn't eligible for what they got is charged, and uses makeup minutes" {
  var period = ward([0], [open_shift(hours(0, 8), [ann])])
  period.staff[ann].qualifications = []
  period.staff[ann].makeup_minutes = 600
  ledger = replay(period, awards_to([ann])).ledger
  expect ledger.totals == [480] and ledger.makeup == [120]
}

test "someone compelled out of turn goes to the back, but someone exempt doesn't join" {
  var period = ward([0, 0, 0, 0], [open_shift(hours(0, 8))])
  period.rotation = [ann, bo, cy]
  expect replay(period, awards_to([bo])).ledger.rotation == [ann, cy, bo]
  expect replay(period, awards_to([3])).ledger.rotation == [ann, bo, cy]
}

test "a line is in the order of offer, and only stops before a worker who is in it" {
  var period = ward([0, 10, 20, 30, 5], [open_shift(hours(0, 8), [ann, bo, cy, 3], refuses: [4])])
  period.staff[3].makeup_minutes = 1
  expect replay(period, awards_to([bo])).rulings[0].line == [3, ann]
  expect replay(period, awards_to([4])).rulings[0].line == [3, ann, bo, cy]
  period.staff[bo].leave = [hours(0, 24)]
  expect replay(period, awards_to([bo])).rulings[0].line == [3, ann, cy]
}
