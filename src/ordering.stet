// Chooses the order in which shifts are settled. Every order keeps the agreement's rules, since the
// ledger applies those, but some leave fewer shifts uncovered or compulsory.
import ./ledger { Ledger, Outcome }
import ./period { Period, PersonId, Shift, ShiftId }
import ./rest { RestRule }

// Less is better, and an uncovered shift is worse than any number of compulsory ones.
fn shortfall(outcomes: [Outcome]) -> (Int, Int) {
  uncovered = outcomes.count(outcome => outcome is :uncovered)
  compelled = outcomes.count(outcome => outcome is :compelled(_))
  (uncovered, compelled)
}

// Whoever works the earlier shift has finished that stretch, and rested, before the later one.
fn is_long_before(rule: RestRule, earlier: Shift, later: Shift) -> Bool {
  earlier.span.start + rule.max_stretch_minutes + rule.min_rest_minutes <= later.span.start
}

// No shift comes ahead of one that starts a longest stretch and a shortest rest before it, or more.
pub spec fn keeps_days_apart(period: Period, order: [ShiftId]) -> Bool {
  rule = period.agreement.rest
  every second in 0..order.size {
    every first in 0..second {
      start_of(period, order[first]) - start_of(period, order[second])
        < max(1, rule.max_stretch_minutes + rule.min_rest_minutes)
    }
  }
}

spec fn start_of(period: Period, id: ShiftId) -> Int { period.shifts.get(id)?.span.start else 0 }

// Says whether this person, as they stand in the ledger, would give the shift a better outcome.
fn could_improve(ledger: Ledger, id: PersonId, shift: Shift, outcome: Outcome) -> Bool {
  would_help = match outcome {
    :volunteered(_) => false
    :compelled(_) => shift.is_wanted_by(id)
    :uncovered => shift.is_wanted_by(id) or ledger.rotation.has(id)
  }

  would_help and ledger.obstacle(id, shift) is none
}

// Shifts go in order of their starts. If one suffers because recent shifts took the people that it
// needed, it's tried ahead of the first of those, and stays there if that lessens the shortfall.
pub fn settling_order(period: Period) -> List<ShiftId> {
  claim is_permutation(result, range_list(0, period.shifts.size))
  claim keeps_days_apart(period, result)

  rule = period.agreement.rest
  var order = period.shifts_by_start()

  // The first `fixed` shifts are too early to move again, so a trial starts from `after_fixed`.
  // `recent` has the outcomes of the shifts since then, and `after_recent` is where they lead.
  var fixed = 0, after_fixed = Ledger(period)
  var recent = List<Outcome>(), after_recent = Ledger(period)

  for at in 0..order.size {
    shift = period.shifts[order[at]]
    while fixed < at and is_long_before(rule, period.shifts[order[fixed]], shift) {
      _ = after_fixed.settle(order[fixed])
      _ = recent.remove(0)
      fixed += 1
    }

    outcome = after_recent.settle(order[at]).outcome
    rival = recent.find_where(earlier => {
      earlier.worker() is some(id) and could_improve(after_fixed, id, shift, outcome)
    })

    recent.push(outcome)
    place = fixed + (rival else continue)

    var after_trial = copy after_fixed
    trial_order = order[fixed..place] + [order[at]] + order[place..at]
    trial = trial_order.map(id => after_trial.settle(id).outcome)
    if shortfall(trial) < shortfall(recent) {
      moved = order.remove(at)
      order.insert(place, moved)
      recent = trial
      after_recent = after_trial
    }
  }

  order
}
