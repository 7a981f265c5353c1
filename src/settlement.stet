// Settles all of a period's shifts.
import ./eligibility { is_qualified }
import ./ledger { Decision, Ledger }
import ./ordering { settling_order }
import ./period { Period, PersonId, ShiftId }
import ./rest { Span, is_clear_of, is_safe }

pub data Settlement {
  decisions: List<Decision>,  // One for each shift, in the order that they were made.
  totals: List<Int>,          // Each person's closing minutes.
  rotation: List<PersonId>,   // The rotation that the next period starts with.
}

// The person's roster, followed by the shifts that these decisions give them.
spec fn work_of(period: Period, decisions: [Decision], id: PersonId) -> [Span] {
  person = period.staff.get(id) else return []
  last = decisions.last() else return person.roster
  earlier = work_of(period, decisions[..decisions.size - 1], id)
  if last.outcome.worker() == id and period.shifts.get(last.shift) is some(shift) {
    earlier + [shift.span]
  } else {
    earlier
  }
}

// Whoever gets the shift is qualified for it, and isn't on leave.
spec fn is_suitable(period: Period, decision: Decision) -> Bool {
  id = decision.outcome.worker() else return true
  person = period.staff.get(id) else return false
  shift = period.shifts.get(decision.shift) else return false
  is_qualified(person, shift) and is_clear_of(person.leave, shift.span)
}

spec fn everyone_rests(period: Period, decisions: [Decision]) -> Bool {
  every id, person in period.staff {
    is_safe(period.agreement.rest, work_of(period, decisions, id), person.roster.size)
  }
}

spec fn totals_add_up(period: Period, decisions: [Decision], totals: [Int]) -> Bool {
  totals.size == period.staff.size and every id, person in period.staff {
    totals[id] == person.opening_minutes + decisions.sum(decision => decision.minutes_charged(id))
  }
}

pub fn settle(period: Period) -> Settlement {
  // Each shift is decided exactly once.
  claim is_permutation(
    result.decisions.map(decision => decision.shift),
    range_list(0, period.shifts.size),
  )
  claim every decision in result.decisions { is_suitable(period, decision) }
  claim everyone_rests(period, result.decisions)
  claim totals_add_up(period, result.decisions, result.totals)

  settle_in_order(period, settling_order(period))
}

fn settle_in_order(period: Period, order: [ShiftId]) -> Settlement {
  claim result.decisions.map(decision => decision.shift) == order
  claim every decision in result.decisions { is_suitable(period, decision) }
  claim everyone_rests(period, result.decisions)
  claim totals_add_up(period, result.decisions, result.totals)

  var ledger = Ledger(period), decisions = List<Decision>()
  for at, shift_id in order {
    invariant identical(ledger.period, period)
    invariant decisions.map(decision => decision.shift) == order[..at]
    invariant every decision in decisions { is_suitable(period, decision) }
    invariant every id in 0..period.staff.size { ledger.work[id] == work_of(period, decisions, id) }
    invariant totals_add_up(period, decisions, ledger.totals)

    decisions.push(ledger.settle(shift_id))
  }

  Settlement { decisions, totals: ledger.totals, rotation: ledger.rotation }
}
