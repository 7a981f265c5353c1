// Why everyone could have worked all that they're owed. That holds in the order that the shifts are
// decided, since each fits beside those before it, and the awards' order has the same shifts.
part of owing

proof fn one_more_fits(
  period: Period,
  rulings: [Ruling],
  id: PersonId,
  shifts: [ShiftId],
  added: ShiftId,
) {
  require could_all_be_worked(period, rulings, id, shifts), fits(period, rulings, id, shifts, added)
  claim could_all_be_worked(period, rulings, id, shifts + [added])

  prove (shifts + [added]).filter(other => other != added) == shifts
  prove every shift in shifts {
    fits(period, rulings, id, (shifts + [added]).filter(other => other != shift), shift)
  } by {
    still_fits(period, rulings, id, shifts, added, shift)
  }
}

proof fn still_fits(
  period: Period,
  rulings: [Ruling],
  id: PersonId,
  shifts: [ShiftId],
  added: ShiftId,
  shift: ShiftId,
) {
  require shifts.has(shift), shift != added, fits(period, rulings, id, shifts, added)
  require fits(period, rulings, id, shifts.filter(other => other != shift), shift)
  claim fits(period, rulings, id, (shifts + [added]).filter(other => other != shift), shift)

  rule = period.agreement.rest
  span = period.shifts[shift].span
  added_span = period.shifts[added].span
  all = commitments_of(period, rulings, id) + spans_of(period, shifts)
  others =
    commitments_of(period, rulings, id) + spans_of(period, shifts.filter(other => other != shift))
  rested_beside_less(rule, others, all, span)
  stays_rested(rule, all, span, added_span)
  rested_beside_less(rule, all + [added_span], others + [added_span], span)
}

proof fn round_one_fits(period: Period, rulings: [Ruling], count: Int, id: PersonId) {
  claim could_all_be_worked(period, rulings, id, owed_during_round_one(period, rulings, count, id))
  decreases count

  if rulings.get(count - 1) is some(last) {
    round_one_fits(period, rulings, count - 1, id)
    earlier = owed_during_round_one(period, rulings, count - 1, id)
    if fits(period, rulings, id, earlier, last.actual.shift) {
      one_more_fits(period, rulings, id, earlier, last.actual.shift)
    }
  }
}

proof fn round_two_fits(period: Period, rulings: [Ruling], count: Int, id: PersonId) {
  claim could_all_be_worked(period, rulings, id, owed_during_round_two(period, rulings, count, id))
  decreases count

  if rulings.get(count - 1) is some(last) {
    round_two_fits(period, rulings, count - 1, id)
    earlier = owed_during_round_two(period, rulings, count - 1, id)
    if clashes(period, rulings, count - 1) and next_in_line(period, rulings, count - 1) == id {
      one_more_fits(period, rulings, id, earlier, last.actual.shift)
    }
  } else {
    round_one_fits(period, rulings, rulings.size, id)
  }
}

proof fn same_shifts(period: Period, rulings: [Ruling], count: Int, id: PersonId, shift: ShiftId) {
  claim newly_owed_up_to(period, rulings, count, id).count_of(shift)
      + owed_during_round_one(period, rulings, rulings.size, id).count_of(shift)
    == owed_during_round_one(period, rulings, count, id).count_of(shift)
      + owed_during_round_two(period, rulings, count, id).count_of(shift)
  decreases count

  if count > 0 { same_shifts(period, rulings, count - 1, id, shift) }
}

proof fn fits_beside_less(
  period: Period,
  rulings: [Ruling],
  id: PersonId,
  more: [ShiftId],
  less: [ShiftId],
  shift: ShiftId,
) {
  require fits(period, rulings, id, more, shift), every other in less { more.has(other) }
  claim fits(period, rulings, id, less, shift)

  prove every span in spans_of(period, less) { spans_of(period, more).has(span) }
}

pub proof fn all_owed_could_be_worked(period: Period, rulings: [Ruling], id: PersonId) {
  claim could_all_be_worked(period, rulings, id, newly_owed(period, rulings, id))

  decided = owed_during_round_two(period, rulings, rulings.size, id)
  listed = newly_owed(period, rulings, id)
  round_two_fits(period, rulings, rulings.size, id)
  prove every shift: ShiftId { listed.count_of(shift) == decided.count_of(shift) } by {
    same_shifts(period, rulings, rulings.size, id, shift)
  }

  prove every shift in listed { decided.has(shift) } by { count_of_positive(listed, shift) }

  prove every shift in listed {
    fits(period, rulings, id, listed.filter(other => other != shift), shift)
  } by {
    fits_beside_less(
      period,
      rulings,
      id,
      decided.filter(other => other != shift),
      listed.filter(other => other != shift),
      shift,
    )
  }
}

// A lost shift is on one of the two lists of whoever was due it, and only lost shifts are on any.
pub proof fn losses_are_listed(period: Period, rulings: [Ruling], count: Int, id: PersonId) {
  require 0 <= count <= rulings.size
  claim if any at in 0..count { rulings[at].passed_over() == id } {
    newly_owed_up_to(period, rulings, count, id).size
        + clashing_for(period, rulings, count, id).size
      > 0
  } else {
    clashing_for(period, rulings, count, id) == []
  }

  claim if every ruling in rulings { ruling.passed_over() is none } {
    newly_owed_up_to(period, rulings, count, id) == []
  }

  decreases count

  if count > 0 { losses_are_listed(period, rulings, count - 1, id) }
}
