// Checks the actual awards against a settlement.
part proofs/auditing

import ./awards { Awards, WorkerByShift, are_workers_as_named, can_look_up, look_up_workers }
import ./breaches { Breach, are_the_breaches, find_breaches }
import ./comparison { Difference, compare_with_plan, differences_from_plan }
import ./ledger { Decision }
import ./names { NameError }
import ./offsetting { PassedOver, extra_in, is_owed_exactly, missed_in }
import ./period { Period, PersonId, ShiftId }
import ./remedies { can_make_good, minutes_in }
import ./settlement { Settlement }

pub data Audit {
  period: read Period,
  differences: List<Difference>,
  breaches: List<Breach>,
  passed_over: List<PassedOver>,
}

spec fn lost_a_shift(settlement: Settlement, awards: WorkerByShift, id: Int) -> Bool {
  any decision in settlement.decisions {
    decision.outcome is :volunteered(due)
      and due == id
      and awards.get(decision.shift) is some(actual)
      and actual != id
  }
}

// They were due these shifts as a volunteer, and someone else got them.
spec fn missed_against_plan(
  decisions: [Decision],
  awards: WorkerByShift,
  id: PersonId,
) -> [ShiftId] {
  decisions
    .filter(each => {
      each.outcome == :volunteered(id) and awards.get(each.shift) is some(actual) and actual != id
    })
    .map(each => each.shift)
}

// They got these shifts, which they had accepted and weren't due.
spec fn extra_against_plan(
  period: Period,
  decisions: [Decision],
  awards: WorkerByShift,
  id: PersonId,
) -> [ShiftId] {
  decisions
    .filter(each => {
      awards.get(each.shift) == id
        and each.outcome.worker() != id
        and period.shifts.get(each.shift) is some(shift)
        and shift.volunteers.get(id) == :accepts
    })
    .map(each => each.shift)
}

pub fn audit(settlement: Settlement, awards: Awards) -> Audit {
  // No award is taken to be of another shift, or to another person, than it named.
  claim if succeeds {
    any ids: WorkerByShift {
      are_workers_as_named(settlement.period, awards, ids)
        and audit_by_id(settlement, ids) returns findings
        and identical(result, findings)
    }
  }

  // It's refused over a name that can't be looked up, and otherwise only as `audit_by_id` is.
  claim if can_look_up(settlement.period, awards) { never fails NameError } else { fails NameError }

  claim if look_up_workers(settlement.period, awards) returns ids
      and audit_by_id(settlement, ids) succeeds {
    succeeds
  }

  audit_by_id(settlement, look_up_workers(settlement.period, awards))
}

// The ids have to be those of the settlement's own period, so this isn't offered to users.
pub fn audit_by_id(settlement: Settlement, awards: WorkerByShift) -> Audit {
  from settlement
  require every shift, id in awards {
    shift < settlement.period.shifts.size and id < settlement.period.staff.size
  }

  spec period = settlement.period
  claim if succeeds { identical(result.period, period) }

  // Every shift that went another way is listed, and so is every award to someone ineligible.
  claim if succeeds {
    result.differences == differences_from_plan(settlement.decisions, awards)
  }

  claim if succeeds { are_the_breaches(period, awards, result.breaches) }

  // A volunteer whose shift went to someone else is listed once, and nobody else is listed.
  claim if succeeds {
    every id in 0..period.staff.size {
      result.passed_over.count(found => found.person == id)
        == if lost_a_shift(settlement, awards, id) { 1 } else { 0 }
    }
  }

  // Each of them is owed for just the shifts that they missed, less the extra ones that they got.
  claim if succeeds {
    every found in result.passed_over {
      found.missed == missed_against_plan(settlement.decisions, awards, found.person)
        and found.extra == extra_against_plan(period, settlement.decisions, awards, found.person)
        and is_owed_exactly(period, found)
    }
  }

  // An audit is only refused over pay that can't be worked out.
  claim if every id, person in period.staff {
    can_make_good(
      period.agreement.remedy,
      person,
      minutes_in(period, missed_against_plan(settlement.decisions, awards, id))
        - minutes_in(period, extra_against_plan(period, settlement.decisions, awards, id)),
    )
  } {
    succeeds
  }

  differences = compare_with_plan(settlement, awards)
  prove every id: PersonId {
    missed_in(differences, id) == missed_against_plan(settlement.decisions, awards, id)
      and extra_in(period, differences, id)
        == extra_against_plan(period, settlement.decisions, awards, id)
  } by {
    differences_suffice(period, settlement.decisions, awards, id)
  }

  breaches = find_breaches(settlement.period, awards)
  passed_over = offsetting.passed_over(settlement.period, differences)
  Audit { period: settlement.period, differences, breaches, passed_over }
}
