import ./breaches { find_breaches }
import ./samples { ann, bo, hours, open_shift, random_wards, ward }
import ./settlement { settle }

test "a shift differs if it went to someone else or to nobody" {
  period = ward([0, 0], List.filled_by(3, day => open_shift(hours(day * 24, day * 24 + 8), [ann])))
  expect compare_with_plan(settle(period), Map.of_pairs([(0, ann), (1, bo)])) == [
    Difference { shift: 1, due: :volunteered(ann), actual: bo },
    Difference { shift: 2, due: :volunteered(ann), actual: none },
  ]
}

test "awards that follow the settlement have no differences and no breaches" (seed: u64) {
  period = each(random_wards(seed))
  settled = settle(period)
  awards =
    Map.of_pairs(settled.decisions.filter_map(each => (each.shift, try each.outcome.worker())))
  expect compare_with_plan(settled, awards).is_empty()
  expect find_breaches(period, awards).is_empty()
}
