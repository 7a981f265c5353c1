// Answers a complaint about one shift, by showing where everyone stood when it was settled.
import ./charges { Charge }
import ./eligibility { Obstacle }
import ./ledger { Decision, Ledger, Outcome }
import ./period { Period, PersonId, ShiftId }
import ./settlement { Settlement }

pub type Turn = charged(Charge) | skipped(Obstacle) | not_reached

// `total` and `makeup` are the person's minutes just before this shift was settled.
pub data Standing { person: PersonId, total: Int, makeup: Int = 0, turn: Turn }

pub data Explanation {
  period: read Period,
  outcome: Outcome,
  volunteers: List<Standing>,  // In the order of the offer.
  rotation: List<Standing>,    // As far as it was gone through.
}

fn standing(ledger: Ledger, decision: Decision, id: PersonId) -> Standing {
  turn: Turn = if decision.charges.get(id) is some(charge) {
    :charged(charge)
  } else if ledger.obstacle(id, ledger.period.shifts[decision.shift]) is some(obstacle) {
    :skipped(obstacle)
  } else {
    :not_reached
  }

  Standing { person: id, total: ledger.totals[id], makeup: ledger.makeup[id], turn }
}

pub fn explain(settlement: Settlement, shift: ShiftId) -> Explanation {
  require shift < settlement.period.shifts.size
  claim identical(result.period, settlement.period)

  period = settlement.period
  var ledger = Ledger(period)
  for earlier in settlement.decisions {
    if earlier.shift == shift { break }
    _ = ledger.settle(earlier.shift)
  }

  decision = ledger.decide(shift)
  var volunteers = period.shifts[shift].volunteers.keys()
  volunteers.sort_with((a, b) => ledger.is_asked_before(a, b))

  tried = match decision.outcome {
    :volunteered(_) => 0
    :compelled(id) => 1 + (ledger.rotation.find(id) else panic("only the rotation is compelled"))
    :uncovered => ledger.rotation.size
  }

  Explanation {
    period,
    outcome: decision.outcome,
    volunteers: volunteers.map(id => standing(ledger, decision, id)),
    rotation: ledger.rotation[..tried].map(id => standing(ledger, decision, id)),
  }
}
