// Who is owed each shift of a closing, stated for claims. None of this is run.
//
// Round one owes each lost shift to whoever was due it, unless it clashes. Round two owes each that
// clashed to the first in its line for whom it doesn't. A person's `owed_during_…` lists grow as
// the rounds go, and decide what clashes. `newly_owed` has the same shifts as they end with, but in
// the awards' order. None of those has what earlier closings owed, which is `Person.owed`.
//
// `at` is an award's place among the rulings, and `count` says how many awards have been taken.
part proofs/owing

import ./eligibility { is_eligible }
import ./history { work_of }
import ./period { Period, PersonId, ShiftId }
import ./replay { Ruling, actual_in }
import ./rest { rested_beside_less, stays_rested }
import ./spans { Span }

pub spec fn spans_of(period: Period, shifts: [ShiftId]) -> [Span] {
  shifts.filter_map(id => period.shifts.get(id)?.span)
}

// Their roster, all of their awards, and what earlier closings owed them.
pub spec fn commitments_of(period: Period, rulings: [Ruling], id: PersonId) -> [Span] {
  person = period.staff.get(id) else return []
  work_of(period, actual_in(rulings), id) + person.owed
}

// They'd be eligible for the shift, beside their commitments and these other shifts.
pub spec fn fits(
  period: Period,
  rulings: [Ruling],
  id: PersonId,
  others: [ShiftId],
  shift_id: ShiftId,
) -> Bool {
  person = period.staff.get(id) else return false
  shift = period.shifts.get(shift_id) else return false
  busy = commitments_of(period, rulings, id) + spans_of(period, others)
  is_eligible(period.agreement.rest, person, busy, shift)
}

// Round one owes them each shift that they were due and lost, if it fits beside the earlier ones.
pub spec fn owed_during_round_one(
  period: Period,
  rulings: [Ruling],
  count: Int,
  id: PersonId,
) -> [ShiftId] {
  decreases count

  last = rulings.get(count - 1) else return []
  earlier = owed_during_round_one(period, rulings, count - 1, id)
  if last.passed_over() == id and fits(period, rulings, id, earlier, last.actual.shift) {
    earlier + [last.actual.shift]
  } else {
    earlier
  }
}

// The volunteer who was due this shift lost it, and isn't owed it.
pub spec fn clashes(period: Period, rulings: [Ruling], at: Int) -> Bool {
  rulings.get(at) is some(ruling)
    and ruling.passed_over() is some(due)
    and not fits(
      period,
      rulings,
      due,
      owed_during_round_one(period, rulings, at, due),
      ruling.actual.shift,
    )
}

// The first in this shift's line whom it fits, beside everything that they're owed so far.
pub spec fn next_in_line(period: Period, rulings: [Ruling], at: Int) -> PersonId? {
  decreases (at, 1)

  ruling = rulings.get(at) else return none
  ruling.line.first_where(id => {
    fits(period, rulings, id, owed_during_round_two(period, rulings, at, id), ruling.actual.shift)
  })
}

// All that round one owed them, followed by what has come to them down a line so far.
pub spec fn owed_during_round_two(
  period: Period,
  rulings: [Ruling],
  count: Int,
  id: PersonId,
) -> [ShiftId] {
  decreases (count, 0)

  last = rulings.get(count - 1) else return owed_during_round_one(period, rulings, rulings.size, id)
  earlier = owed_during_round_two(period, rulings, count - 1, id)
  if clashes(period, rulings, count - 1) and next_in_line(period, rulings, count - 1) == id {
    earlier + [last.actual.shift]
  } else {
    earlier
  }
}

// The one person who is owed this shift, if anyone is.
pub spec fn creditor(period: Period, rulings: [Ruling], at: Int) -> PersonId? {
  ruling = rulings.get(at) else return none
  if clashes(period, rulings, at) {
    next_in_line(period, rulings, at)
  } else {
    ruling.passed_over()
  }
}

// What either round owes them for the first `count` awards, in the awards' order.
pub spec fn newly_owed_up_to(
  period: Period,
  rulings: [Ruling],
  count: Int,
  id: PersonId,
) -> [ShiftId] {
  claim every shift in result {
    any at in 0..rulings.size {
      rulings[at].actual.shift == shift and creditor(period, rulings, at) == id
    }
  }

  decreases count

  last = rulings.get(count - 1) else return []
  earlier = newly_owed_up_to(period, rulings, count - 1, id)
  if creditor(period, rulings, count - 1) == id { earlier + [last.actual.shift] } else { earlier }
}

// All that this closing owes them, in the awards' order.
pub spec fn newly_owed(period: Period, rulings: [Ruling], id: PersonId) -> [ShiftId] {
  newly_owed_up_to(period, rulings, rulings.size, id)
}

// They were due these shifts, and round one didn't owe them.
pub spec fn clashing_for(period: Period, rulings: [Ruling], count: Int, id: PersonId) -> [ShiftId] {
  decreases count

  last = rulings.get(count - 1) else return []
  earlier = clashing_for(period, rulings, count - 1, id)
  if last.passed_over() == id and clashes(period, rulings, count - 1) {
    earlier + [last.actual.shift]
  } else {
    earlier
  }
}

// They could have worked every one of these shifts, on top of their commitments.
pub spec fn could_all_be_worked(
  period: Period,
  rulings: [Ruling],
  id: PersonId,
  shifts: [ShiftId],
) -> Bool {
  every shift in shifts {
    shifts.count_of(shift) == 1
      and fits(period, rulings, id, shifts.filter(other => other != shift), shift)
  }
}
