// What a closing owes to a volunteer who was passed over.
import ./eligibility { find_obstacle, is_eligible, is_qualified }
import ./period { Period, Person, PersonId, ShiftId }
import ./remedies { Remedy, can_make_good, makes_good, minutes_in, remedy_for }
import ./rest { Span, is_clear_of, is_safe, stays_safe }

// They were due the shifts in both lists, and someone else got them.
pub data Debt {
  person: PersonId,
  missed: List<ShiftId>,    // The remedy is for all of these.
  clashing: List<ShiftId>,  // They couldn't have worked these as well, so nothing is owed for them.
  remedy: Remedy,
}

pub spec fn spans_of(period: Period, shifts: [ShiftId]) -> [Span] {
  shifts.filter_map(id => period.shifts.get(id)?.span)
}

pub spec data Split { missed: List<ShiftId>, clashing: List<ShiftId> }

// A lost shift is owed if they'd be eligible for it, beside their real work and the earlier ones
// that they're owed, from this period or another.
pub spec fn split(period: Period, person: Person, work: [Span], lost: [ShiftId]) -> Split {
  last = lost.last() else return Split { missed: [], clashing: [] }
  earlier = split(period, person, work, lost[..lost.size - 1])
  busy = work + person.owed + spans_of(period, earlier.missed)
  if period.shifts.get(last) is some(shift)
      and is_eligible(period.agreement.rest, person, busy, shift) {
    Split { ..earlier, missed: earlier.missed + [last] }
  } else {
    Split { ..earlier, clashing: earlier.clashing + [last] }
  }
}

pub spec fn Debt.is_for(self, period: Period, work: [Span], lost: [ShiftId]) -> Bool {
  person = period.staff.get(@person) else return false
  @missed == split(period, person, work, lost).missed
    and @clashing == split(period, person, work, lost).clashing
    and makes_good(period.agreement.remedy, person, minutes_in(period, @missed), @remedy)
}

// They could have worked every one of these shifts, on top of their real work and what earlier
// closings owed them.
pub spec fn could_all_be_worked(
  period: Period,
  id: PersonId,
  work: [Span],
  shifts: [ShiftId],
) -> Bool {
  person = period.staff.get(id) else return false
  fixed = work + person.owed
  is_safe(period.agreement.rest, fixed + spans_of(period, shifts), fixed.size)
    and every each in shifts {
      period.shifts.get(each) is some(shift)
        and is_qualified(person, shift)
        and is_clear_of(person.leave, shift.span)
    }
}

// `work` is their roster and all of their awards. `lost` is the shifts that they were due and
// someone else got, in the order of the awards.
pub fn debt_to(period: Period, id: PersonId, work: [Span], lost: [ShiftId]) -> Debt {
  require id < period.staff.size
  claim if succeeds { result.person == id and result.is_for(period, work, lost) }
  claim if succeeds { could_all_be_worked(period, id, work, result.missed) }

  spec owed = minutes_in(period, split(period, period.staff[id], work, lost).missed)
  claim if can_make_good(period.agreement.remedy, period.staff[id], owed) { succeeds }

  person = period.staff[id]
  var busy = work + person.owed, missed = List<ShiftId>(), clashing = List<ShiftId>()
  for at, shift_id in lost {
    invariant missed == split(period, person, work, lost[..at]).missed
    invariant clashing == split(period, person, work, lost[..at]).clashing
    invariant busy == work + person.owed + spans_of(period, missed)
    invariant could_all_be_worked(period, id, work, missed)

    shift = period.shifts[shift_id]
    if find_obstacle(period.agreement.rest, person, busy, shift) is none {
      proof stays_safe(period.agreement.rest, busy, work.size + person.owed.size, shift.span)
      busy.push(shift.span)
      missed.push(shift_id)
    } else {
      clashing.push(shift_id)
    }
  }

  remedy = remedy_for(period.agreement.remedy, person, period.lengths(missed))
  Debt { person: id, missed, clashing, remedy }
}
