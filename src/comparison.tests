import ./samples { ann, bo, hours, open_shift, random_wards, ward }
import ./settlement { settle }

test "a shift differs if it went to someone else or to nobody" {
  period = ward([0, 0], List.filled_by(3, day => open_shift(hours(day * 24, day * 24 + 8), [ann])))
  expect differences(settle(period), Map.of_pairs([(0, ann), (1, bo)])) == [
    Difference { shift: 1, due: :volunteered(ann), actual: bo },
    Difference { shift: 2, due: :volunteered(ann), actual: none },
  ]
}

test "two actual awards with no rest between them are both breaches" {
  period = ward([0, 0], [open_shift(hours(0, 8)), open_shift(hours(8, 16))])
  expect breaches(period, Map.of_pairs([(1, bo), (0, bo)])) == [
    Breach { shift: 0, person: bo, obstacle: :unrested },
    Breach { shift: 1, person: bo, obstacle: :unrested },
  ]
}

test "awards that follow the settlement have no differences and no breaches" (seed: u64) {
  period = each(random_wards(seed))
  settled = settle(period)
  awards =
    Map.of_pairs(settled.decisions.filter_map(each => (each.shift, try each.outcome.worker())))
  expect differences(settled, awards).is_empty()
  expect breaches(period, awards).is_empty()
}

test "an actual award is judged against the person's roster, leave and qualifications" {
  var period = ward([0], [open_shift(hours(10, 18))])
  obstacle = each(Obstacle.all)
  match obstacle {
    :unqualified => period.staff[ann].qualifications = []
    :on_leave => period.staff[ann].leave = [hours(0, 24)]
    :already_working => period.staff[ann].roster = [hours(9, 11)]
    :unrested => period.staff[ann].roster = [each(hours(0, 8), hours(20, 28))]
  }

  expect breaches(period, Map.of_pairs([(0, ann)])) == [Breach { shift: 0, person: ann, obstacle }]
}
