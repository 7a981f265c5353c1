// Compares a settlement with the awards that were actually made.
import ./eligibility { Obstacle, find_obstacle }
import ./ledger { Decision, Outcome }
import ./period { Period, PersonId, ShiftId }
import ./settlement { Settlement }

// Who actually got each shift. A shift that nobody worked is left out.
pub type Awards = Map<ShiftId, PersonId>

pub data Difference { shift: ShiftId, due: Outcome, actual: PersonId? }

// An actual award to someone who wasn't eligible for it.
pub data Breach { shift: ShiftId, person: PersonId, obstacle: Obstacle }

// Each shift that didn't go to the person who was due it, in the order of the decisions.
pub spec fn differences_in(decisions: [Decision], awards: Awards) -> [Difference] {
  decisions.filter(each => awards.get(each.shift) != each.outcome.worker()).map(each => {
    Difference { shift: each.shift, due: each.outcome, actual: awards.get(each.shift) }
  })
}

pub fn differences(settlement: Settlement, awards: Awards) -> List<Difference> {
  claim result == differences_in(settlement.decisions, awards)

  compared = settlement.decisions.map(decision => {
    Difference { shift: decision.shift, due: decision.outcome, actual: awards.get(decision.shift) }
  })

  compared.filter(each => each.actual != each.due.worker())
}

// Judges each award by the person's roster and their other actual awards, so when two awards clash,
// both are listed.
pub fn breaches(period: Period, awards: Awards) -> List<Breach> {
  shifts_of = awards.keys().group_by(shift => awards[shift])
  period.shifts_by_start().filter_map(shift => {
    id = try awards.get(shift)
    person = period.staff[id]
    others = shifts_of[id].filter(other => other != shift).map(other => period.shifts[other].span)
    work = person.roster + others
    obstacle = try find_obstacle(period.agreement.rest, person, work, period.shifts[shift])
    Breach { shift, person: id, obstacle }
  })
}
