// Finds the shifts that didn't go to whoever was due them. An audit takes who was due from the
// settlement's plan, and a closing takes it from its own rulings.
import ./awards { WorkerByShift }
import ./ledger { Decision, Outcome }
import ./period { PersonId, ShiftId }
import ./replay { Ruling }
import ./settlement { Settlement }

pub data Difference { shift: ShiftId, due: Outcome, actual: PersonId? }

// Each shift that didn't go to the person who was due it, in the order of the decisions.
pub spec fn differences_from_plan(decisions: [Decision], awards: WorkerByShift) -> [Difference] {
  decisions.filter(each => awards.get(each.shift) != each.outcome.worker()).map(each => {
    Difference { shift: each.shift, due: each.outcome, actual: awards.get(each.shift) }
  })
}

pub fn compare_with_plan(settlement: Settlement, awards: WorkerByShift) -> List<Difference> {
  claim result == differences_from_plan(settlement.decisions, awards)

  compared = settlement.decisions.map(decision => {
    Difference { shift: decision.shift, due: decision.outcome, actual: awards.get(decision.shift) }
  })

  compared.filter(each => each.actual != each.due.worker())
}

// Each award that didn't go to the person who was due it.
pub spec fn differences_from_rulings(rulings: [Ruling]) -> [Difference] {
  rulings.filter(each => each.actual.outcome.worker() != each.due.worker()).map(each => {
    Difference { shift: each.actual.shift, due: each.due, actual: each.actual.outcome.worker() }
  })
}

pub fn compare_with_rulings(rulings: [Ruling]) -> List<Difference> {
  claim result == differences_from_rulings(rulings)

  compared = rulings.map(each => {
    Difference { shift: each.actual.shift, due: each.due, actual: each.actual.outcome.worker() }
  })

  compared.filter(each => each.actual != each.due.worker())
}
