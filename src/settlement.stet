// Settles all of a period's shifts.
part proofs/settlement

import ./eligibility { is_eligible, is_qualified }
import ./history {
  are_books_after, every_turn_is_kept, is_makeup_after, makeup_after, rotation_after, totals_add_up,
  work_of,
}
import ./ledger { Decision, Ledger }
import ./ordering { Planner, group_end, is_boundary, is_by_start_from, is_group, keeps_days_apart }
import ./period { Period, PersonId, Shift, ShiftId }
import ./rest { is_safe, stays_safe }
import ./spans { is_clear_of }
import ./turns { Books, keeps_the_rules }

// Only this module can make or change one, so its decisions are always those of its period.
pub type Settlement {
  pub readonly period: read Period,
  pub readonly decisions: List<Decision>,  // One for each shift, in the order that they were made.
  pub readonly totals: List<Int>,          // Each person's closing minutes.
  pub readonly makeup: List<Int>,          // The makeup minutes that each person has left.
  pub readonly rotation: List<PersonId>,   // The rotation that the next period starts with.
}

// Whoever gets the shift is qualified for it, and isn't on leave.
spec fn is_suitable(period: Period, decision: Decision) -> Bool {
  id = decision.outcome.worker() else return true
  person = period.staff.get(id) else return false
  shift = period.shifts.get(decision.shift) else return false
  is_qualified(person, shift) and is_clear_of(person.leave, shift.span)
}

spec fn everyone_rests(period: Period, decisions: [Decision]) -> Bool {
  every id, person in period.staff {
    is_safe(period.agreement.rest, work_of(period, decisions, id), person.roster.size)
  }
}

// The person could take the shift on top of all that these decisions give them.
spec fn is_still_free(period: Period, decisions: [Decision], id: PersonId, shift: Shift) -> Bool {
  person = period.staff.get(id) else return false
  is_eligible(period.agreement.rest, person, work_of(period, decisions, id), shift)
}

// Once all of the decisions are made, nobody is free who could have spared this one its outcome.
spec fn overlooks_nobody(period: Period, decisions: [Decision], decision: Decision) -> Bool {
  shift = period.shifts.get(decision.shift) else return false
  every id: PersonId {
    would_do = match decision.outcome {
      :volunteered(_) => false
      :compelled(_) => shift.volunteers.get(id) == :accepts
      :uncovered => shift.volunteers.get(id) == :accepts or period.rotation.has(id)
    }

    not (would_do and is_still_free(period, decisions, id, shift))
  }
}

pub spec fn shifts_in(decisions: [Decision]) -> [ShiftId] {
  decisions.map(decision => decision.shift)
}

// Fewer shifts are uncovered, or as many are uncovered and fewer are compulsory.
spec fn does_better(decisions: [Decision], others: [Decision]) -> Bool {
  more_uncovered = decisions.count(each => each.outcome is :uncovered)
    - others.count(each => each.outcome is :uncovered)
  more_compelled = decisions.count(each => each.outcome is :compelled(_))
    - others.count(each => each.outcome is :compelled(_))
  more_uncovered < 0 or (more_uncovered == 0 and more_compelled < 0)
}

// The decisions that were made for a group are in order of starts, or else they do better than
// the rules would in that order, after the same earlier decisions.
spec fn earns_its_order(
  period: Period,
  earlier: [Decision],
  made: [Decision],
  group: [ShiftId],
) -> Bool {
  shifts_in(made) == group
    or (is_permutation(shifts_in(made), group) and any plain: List<Decision> {
      shifts_in(plain) == group
        and every_turn_is_kept(period, earlier + plain)
        and does_better(made, plain)
    })
}

spec fn every_group_earns_its_order(
  period: Period,
  by_start: [ShiftId],
  decisions: [Decision],
) -> Bool {
  every end in 0..=decisions.size {
    every start in 0..end {
      if is_group(period, by_start, start, end) {
        earns_its_order(period, decisions[..start], decisions[start..end], by_start[start..end])
      }
    }
  }
}

pub fn settle(period: Period) -> Settlement {
  claim identical(result.period, period)

  // Each shift is decided exactly once.
  claim is_permutation(
    result.decisions.map(decision => decision.shift),
    range_list(0, period.shifts.size),
  )
  claim every decision in result.decisions { is_suitable(period, decision) }
  claim everyone_rests(period, result.decisions)
  claim totals_add_up(period, result.decisions, result.totals)
  claim is_makeup_after(period, result.decisions, result.makeup)
  claim every_turn_is_kept(period, result.decisions)
  claim result.rotation == rotation_after(period, result.decisions)

  // Nobody gains makeup minutes from a settlement, or is left owing any.
  claim every id, person in period.staff { 0 <= result.makeup[id] <= person.makeup_minutes }

  // Nobody loses a turn because they were charged for a much later shift first.
  claim keeps_days_apart(period, result.decisions.map(decision => decision.shift))

  // No group of shifts is worse off than it would be in order of starts.
  claim every_group_earns_its_order(period, period.shifts_by_start(), result.decisions)

  // Nobody is compelled, and no shift is left uncovered, while someone who would do is left free.
  claim every decision in result.decisions { overlooks_nobody(period, result.decisions, decision) }

  // Nobody joins or leaves the rotation, and someone who is exempt is never compelled.
  claim every id: PersonId { result.rotation.has(id) == period.rotation.has(id) }
  claim every decision in result.decisions {
    if decision.outcome is :compelled(id) { period.rotation.has(id) }
  }

  by_start = period.shifts_by_start()
  var ledger = Ledger(period), decisions = List<Decision>()
  var planner = Planner(ledger)
  while decisions.size < by_start.size {
    // The ledger holds just the decisions that were kept, and those are for whole groups.
    invariant are_books_after(period, decisions, ledger.books())
    invariant identical(ledger.period, period)  // Trying a group's moves doesn't change this.
    invariant is_ordered_so_far(period, by_start, decisions)

    start = decisions.size
    end = group_end(period, by_start, start)
    group = by_start[start..end]
    proposed = planner.propose(period, group)
    made = settle_group(edit ledger, proof_only(decisions), group, proposed)
    if made.map(decision => decision.shift) != proposed { planner = Planner(ledger) }
    proof adds_a_group(period, by_start, decisions, made)
    decisions.append(made)
  }

  proof keeps_its_members(period, decisions)
  proof leaves_nobody_free(period, decisions)
  proof suits_everyone(period, decisions)
  proof rests_everyone(period, decisions)
  Settlement {
    period,
    decisions,
    totals: ledger.totals,
    makeup: ledger.makeup,
    rotation: ledger.rotation,
  }
}

fn shortfall(decisions: [Decision]) -> (Int, Int) {
  ordering.shortfall(decisions.map(decision => decision.outcome))
}

// Settles the group in the proposed order if that lessens its shortfall, or else in order of
// starts.
fn settle_group(
  edit ledger: Ledger,
  earlier: ProofOnly<List<Decision>>,
  group: [ShiftId],
  proposed: [ShiftId],
) -> List<Decision> {
  proved require is_permutation(proposed, group)
  proved require are_books_after(ledger.period, earlier, ledger.books())
  proved require every_turn_is_kept(ledger.period, earlier)
  claim identical(ledger.period, old ledger.period)
  claim are_books_after(ledger.period, earlier + result, ledger.books())
  claim every_turn_is_kept(ledger.period, earlier + result)
  claim shifts_in(result) == group or shifts_in(result) == proposed
  claim earns_its_order(ledger.period, earlier, result, group)

  if proposed == group { return settle_in_order(edit ledger, earlier, group) }

  var after_moves = copy ledger
  moved = settle_in_order(edit after_moves, earlier, proposed)
  plain = settle_in_order(edit ledger, earlier, group)
  if shortfall(plain) <= shortfall(moved) { return plain }
  ledger = after_moves
  moved
}

// `earlier` is the decisions that are already in the ledger, which only the claims need.
fn settle_in_order(
  edit ledger: Ledger,
  earlier: ProofOnly<List<Decision>>,
  order: [ShiftId],
) -> List<Decision> {
  proved require are_books_after(ledger.period, earlier, ledger.books())
  proved require every_turn_is_kept(ledger.period, earlier)
  claim identical(ledger.period, old ledger.period)
  claim are_books_after(ledger.period, earlier + result, ledger.books())
  claim every_turn_is_kept(ledger.period, earlier + result)
  claim shifts_in(result) == order

  var made = List<Decision>()
  for at, shift_id in order {
    invariant identical(ledger.period, old ledger.period)
    invariant shifts_in(made) == order[..at]

    // Each shift is decided by the books that all of the decisions before it left.
    invariant are_books_after(ledger.period, earlier + made, ledger.books())

    made.push(ledger.settle(shift_id))
  }

  made
}
