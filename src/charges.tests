test "a charge is rounded to the nearest minute, and a half goes up" {
  rule = ChargeRule { worked_percent: 150, refused_percent: 49, compelled_percent: 0 }
  shift = Span { start: 0, end: 101 }
  expect rule.charge(:worked, shift).minutes == 152
  expect rule.charge(:refused, shift).minutes == 49
  expect rule.charge(:compelled, shift).minutes == 0
}
