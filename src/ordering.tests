import ./samples { ann, bo, hours, open_shift, ward }

test "the only specialist isn't used up on a shift that someone else can work" {
  var period = ward([0, 60], [open_shift(hours(0, 8), [ann, bo]), open_shift(hours(8, 16))])
  period.shifts[1].requires = ["ICU"]
  period.staff[ann].qualifications.push("ICU")
  expect settling_order(period) == [1, 0]
}

test "a shift with one volunteer goes first, so that nobody is compelled" {
  period = ward([0, 60], [open_shift(hours(0, 8), [ann, bo]), open_shift(hours(0, 8), [ann])])
  expect settling_order(period) == [1, 0]
}

test "someone isn't compelled out of a shift that only they volunteered for" {
  period = ward([0, 0], [open_shift(hours(0, 8)), open_shift(hours(8, 16), [ann])])
  expect settling_order(period) == [1, 0]
}

test "a shift stays in its place if moving it would only move the trouble" {
  period = ward([0, 0], [open_shift(hours(0, 8), [ann]), open_shift(hours(8, 16), [ann])])
  expect settling_order(period) == [0, 1]
}

test "a shift moves ahead of its rivals, and not ahead of earlier days" {
  period = ward(
    [0, 9000],
    [
      open_shift(hours(0, 8), [ann, bo]),
      open_shift(hours(0, 8), [ann]),
      open_shift(hours(48, 56), [ann, bo]),
      open_shift(hours(48, 56), [ann]),
    ],
  )
  expect settling_order(period) == [1, 0, 3, 2]
}
