import ./samples { ann, bo, hours, open_shift, ward }

test "two actual awards with no rest between them are both breaches" {
  period = ward([0, 0], [open_shift(hours(0, 8)), open_shift(hours(8, 16))])
  expect find_breaches(period, Map.of_pairs([(1, bo), (0, bo)])) == [
    Breach { shift: 0, person: bo, obstacle: :unrested },
    Breach { shift: 1, person: bo, obstacle: :unrested },
  ]
}

test "an actual award is judged against the person's roster, leave and qualifications" {
  var period = ward([0], [open_shift(hours(10, 18))])
  obstacle = each(Obstacle.all)
  match obstacle {
    :unqualified => period.staff[ann].qualifications = []
    :on_leave => period.staff[ann].leave = [hours(0, 24)]
    :already_working => period.staff[ann].roster = [hours(9, 11)]
    :unrested => period.staff[ann].roster = [each(hours(0, 8), hours(20, 28))]
  }

  expect find_breaches(period, Map.of_pairs([(0, ann)]))
    == [Breach { shift: 0, person: ann, obstacle }]
}
