// Splits the shifts into groups, and proposes an order for each. Every order keeps the agreement's
// rules, since the ledger applies those, but some leave fewer shifts uncovered or compulsory.
part proofs/ordering

import ./ledger { Ledger, Outcome }
import ./period { Period, PersonId, Shift, ShiftId }
import ./rest { RestRule }

// Less is better, and an uncovered shift is worse than any number of compulsory ones.
pub fn shortfall(outcomes: [Outcome]) -> (Int, Int) {
  uncovered = outcomes.count(outcome => outcome is :uncovered)
  compelled = outcomes.count(outcome => outcome is :compelled(_))
  (uncovered, compelled)
}

// Whoever works the earlier shift has finished that stretch, and rested, before the later one.
fn is_long_before(rule: RestRule, earlier: Shift, later: Shift) -> Bool {
  earlier.span.start + rule.max_stretch_minutes + rule.min_rest_minutes <= later.span.start
}

spec fn start_of(period: Period, id: ShiftId) -> Int { period.shifts.get(id)?.span.start else 0 }

// The first shift starts less than a longest stretch and a shortest rest after the second.
spec fn may_precede(period: Period, first: ShiftId, second: ShiftId) -> Bool {
  rule = period.agreement.rest
  lateness = start_of(period, first) - start_of(period, second)
  lateness < rule.max_stretch_minutes + rule.min_rest_minutes
}

// No shift comes ahead of one that starts long before it.
pub spec fn keeps_days_apart(period: Period, order: [ShiftId]) -> Bool {
  every second in 0..order.size {
    every first in 0..second { may_precede(period, order[first], order[second]) }
  }
}

// From this place on, no shift starts before one that's ahead of it.
pub spec fn is_by_start_from(period: Period, order: [ShiftId], place: Int) -> Bool {
  every second in 0..order.size {
    every first in 0..second {
      second < place or start_of(period, order[first]) <= start_of(period, order[second])
    }
  }
}

// This place in the order of starts is at one end of it, or follows a gap between starts of at
// least a longest stretch and a shortest rest.
pub spec fn is_boundary(period: Period, by_start: [ShiftId], at: Int) -> Bool {
  at <= 0 or at >= by_start.size or not may_precede(period, by_start[at], by_start[at - 1])
}

// A group runs from one boundary to the next.
pub spec fn is_group(period: Period, by_start: [ShiftId], start: Int, end: Int) -> Bool {
  0 <= start < end <= by_start.size
    and is_boundary(period, by_start, start)
    and is_boundary(period, by_start, end)
    and every at in start + 1..end { not is_boundary(period, by_start, at) }
}

// Returns the place in the order of starts where the next group begins.
pub fn group_end(period: Period, by_start: [ShiftId], start: Size) -> Size {
  proved require start < by_start.size and is_boundary(period, by_start, start)
  claim is_group(period, by_start, start, result)

  rule = period.agreement.rest
  for at in start + 1..by_start.size {
    if is_long_before(rule, period.shifts[by_start[at - 1]], period.shifts[by_start[at]]) {
      return at
    }
  }

  by_start.size
}

// Says whether this person, as they stand in the ledger, would give the shift a better outcome.
fn could_improve(ledger: Ledger, id: PersonId, shift: Shift, outcome: Outcome) -> Bool {
  would_help = match outcome {
    :volunteered(_) => false
    :compelled(_) => shift.is_wanted_by(id)
    :uncovered => shift.is_wanted_by(id) or ledger.rotation.has(id)
  }

  would_help and ledger.obstacle(id, shift) is none
}

// Puts the newest shift ahead of the others, apart from any that are long before it. Those can be
// behind a recent shift that was itself moved, and if it passed them, moves could add up to weeks.
fn moved_ahead(period: Period, others: [ShiftId], newest: ShiftId) -> List<ShiftId> {
  claim is_permutation(result, others + [newest])
  claim if keeps_days_apart(period, others + [newest])
      and every id in others { start_of(period, id) <= start_of(period, newest) } {
    keeps_days_apart(period, result)
  }

  rule = period.agreement.rest
  shift = period.shifts[newest]
  others.filter(id => is_long_before(rule, period.shifts[id], shift))
    + [newest]
    + others.filter(id => not is_long_before(rule, period.shifts[id], shift))
}

// Looks for moves in one group after another. It keeps its ledgers between groups, since copying
// them for each would take longer than settling a quiet one.
pub type Planner { after_fixed: Ledger, after_recent: Ledger }

pub fn Planner.new(take ledger: Ledger) -> Planner {
  Planner { after_fixed: ledger, after_recent: ledger }
}

// Shifts go in order of their starts. If one suffers because recent shifts took the people that it
// needed, it's tried ahead of the first of those, and stays there if that lessens the shortfall.
// The planner then stands where this order leads, so replace it if the order isn't kept.
pub fn Planner.propose(edit self, period: Period, group: [ShiftId]) -> List<ShiftId> {
  proved require is_by_start_from(period, group, 0)
  claim is_permutation(result, group)
  claim keeps_days_apart(period, result)

  rule = period.agreement.rest
  var order = copy group

  // The first `fixed` shifts are too early to move again, so a trial starts from `after_fixed`.
  // `recent` has the outcomes of the shifts since then, and `after_recent` is where they lead.
  var fixed = 0, recent = List<Outcome>()

  for at in 0..order.size {
    invariant keeps_days_apart(period, order)
    invariant is_by_start_from(period, order, at)

    shift = period.shifts[order[at]]
    while fixed < at and is_long_before(rule, period.shifts[order[fixed]], shift) {
      _ = @after_fixed.settle(order[fixed])
      _ = recent.remove(0)
      fixed += 1
    }

    outcome = @after_recent.settle(order[at]).outcome
    rival = recent.find_where(earlier => {
      earlier.worker() is some(id) and could_improve(@after_fixed, id, shift, outcome)
    })

    recent.push(outcome)
    place = fixed + (rival else continue)

    var after_trial = copy @after_fixed
    moved = moved_ahead(period, order[place..at], order[at])
    trial = (order[fixed..place] + moved).map(id => after_trial.settle(id).outcome)
    if shortfall(trial) < shortfall(recent) {
      proof rearranges(period, order, place, at + 1, moved)
      order = order[..place] + moved + order[at + 1..]
      recent = trial
      @after_recent = after_trial
    }
  }

  for id in order[fixed..] { _ = @after_fixed.settle(id) }
  order
}
