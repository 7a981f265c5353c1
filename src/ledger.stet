// Decides one shift at a time, and keeps the totals, work and rotation that later shifts depend on.
import ./charges { Charge }
import ./eligibility { Obstacle, find_obstacle, is_eligible }
import ./period { Period, PersonId, Shift, ShiftId }
import ./rest { Span, is_safe, stays_safe }

pub type Outcome = volunteered(PersonId) | compelled(PersonId) | uncovered

pub fn Outcome.worker(self) -> PersonId? {
  // Other claims call this, so a slip here would change them too.
  claim every id: PersonId {
    (result == id) == (self == :volunteered(id) or self == :compelled(id))
  }

  match self {
    :volunteered(id) | :compelled(id) => id
    :uncovered => none
  }
}

// The charges are keyed by person, so that nobody can be charged twice for one shift.
pub data Decision { shift: ShiftId, outcome: Outcome, charges: Map<PersonId, Charge> }

pub fn Decision.minutes_charged(self, id: PersonId) -> Int {
  // Other claims call this, so a slip here would change them too.
  claim if @charges.has(id) { result == @charges[id].minutes } else { result == 0 }

  if @charges.get(id) is some(charge) { charge.minutes } else { 0 }
}

fn Decision.add_charges_to(self, edit totals: [Int]) {
  claim every id in 0..totals.size { totals[id] == (old totals)[id] + @minutes_charged(id) }

  for id, charge in @charges {
    invariant every each in 0..totals.size {
      totals[each] == (old totals)[each] + if _rest.has(each) { 0 } else { @minutes_charged(each) }
    }

    totals[id] += charge.minutes
  }
}

pub type Ledger {
  pub readonly period: read Period,
  pub readonly totals: List<Int>,       // Each person's minutes.
  pub readonly work: List<List<Span>>,  // Each person's roster, followed by their overtime.
  pub readonly rotation: List<PersonId>,
}
  claim @totals.size == @period.staff.size and @work.size == @period.staff.size
  claim every id, person in @period.staff {
    is_safe(@period.agreement.rest, @work[id], person.roster.size)
  }

pub fn Ledger.new(period: Period) -> Ledger {
  Ledger {
    period,
    totals: period.staff.map(person => Int(person.opening_minutes)),
    work: period.staff.map(person => person.roster),
    rotation: period.rotation,
  }
}

pub spec fn Ledger.may_work(self, id: PersonId, shift: Shift) -> Bool {
  id < @period.staff.size
    and id < @work.size
    and is_eligible(@period.agreement.rest, @period.staff[id], @work[id], shift)
}

pub fn Ledger.obstacle(self, id: PersonId, shift: Shift) -> Obstacle? {
  claim (result is none) == @may_work(id, shift)

  find_obstacle(@period.agreement.rest, @period.staff[id], @work[id], shift)
}

// An offer goes to the lower total first, and in a tie to the more senior person.
pub fn Ledger.is_asked_before(self, a: PersonId, b: PersonId) -> Bool {
  @totals[a] < @totals[b] or (@totals[a] == @totals[b] and a < b)
}

fn Ledger.first_to_accept(self, shift: Shift) -> PersonId? {
  claim if result is some(id) {
    shift.volunteers.get(id) == :accepts and @may_work(id, shift)
  }

  claim every other, answer in shift.volunteers {
    if answer == :accepts and @may_work(other, shift) {
      result is some(id) and not @is_asked_before(other, id)
    }
  }

  var first: PersonId? = none
  for id, answer in shift.volunteers {
    if first is some(best) and @is_asked_before(best, id) { continue }
    if answer == :accepts and @obstacle(id, shift) is none { first = id }
  }

  first
}

fn Ledger.choose(self, shift: Shift) -> Outcome {
  if @first_to_accept(shift) is some(id) { return :volunteered(id) }
  if @rotation.first_where(id => @obstacle(id, shift) is none) is some(id) { return :compelled(id) }
  :uncovered
}

// The offer stops at the first volunteer who accepts it.
fn Ledger.offer_reaches(self, id: PersonId, outcome: Outcome) -> Bool {
  if outcome is :volunteered(worker) { @is_asked_before(id, worker) } else { true }
}

fn Ledger.charges(self, shift: Shift, outcome: Outcome) -> Map<PersonId, Charge> {
  claim every _, charge in result {
    charge == @period.agreement.charges.charge(charge.reason, shift.span)
  }

  claim every id, answer in shift.volunteers {
    if answer == :refuses and outcome.worker() != id {
      result.has(id) == (@offer_reaches(id, outcome) and @may_work(id, shift))
    }
  }

  rule = @period.agreement.charges
  var charges = Map<PersonId, Charge>()
  for id, answer in shift.volunteers {
    if answer == :refuses and @offer_reaches(id, outcome) and @obstacle(id, shift) is none {
      charges[id] = rule.charge(:refused, shift.span)
    }
  }

  match outcome {
    :volunteered(id) => charges[id] = rule.charge(:worked, shift.span)
    :compelled(id) => charges[id] = rule.charge(:compelled, shift.span)  // Replaces a refusal.
    :uncovered => {}
  }

  charges
}

// Says who should work the shift and who is charged for it, as things stand.
pub fn Ledger.decide(self, shift_id: ShiftId) -> Decision {
  require shift_id < @period.shifts.size
  spec open = @period.shifts[shift_id]

  claim result.shift == shift_id
  claim if result.outcome.worker() is some(id) { @may_work(id, open) }

  // No volunteer who could and would work loses the shift to a higher total, or a tie to a junior.
  claim every other, answer in open.volunteers {
    if answer == :accepts and @may_work(other, open) {
      result.outcome is :volunteered(id)
        and @totals[id] <= @totals[other]
        and (@totals[id] < @totals[other] or id <= other)
    }
  }

  claim if result.outcome is :volunteered(id) { open.volunteers.get(id) == :accepts }

  // Everyone ahead of a compelled person was ineligible, as is everyone if a shift is uncovered.
  claim if result.outcome is :compelled(id) {
    any place in 0..@rotation.size {
      @rotation[place] == id and every ahead in 0..place { not @may_work(@rotation[ahead], open) }
    }
  }

  claim if result.outcome == :uncovered {
    every id in @rotation { not @may_work(id, open) }
  }

  // An offer that someone wasn't eligible to accept never counts as their refusal.
  claim every id, charge in result.charges {
    if charge.reason == :refused {
      @may_work(id, open) and open.volunteers.get(id) == :refuses
    } else {
      result.outcome.worker() == id
    }
  }

  // A refusal is charged just when the offer got as far as that person.
  claim every id, answer in open.volunteers {
    if answer == :refuses and @may_work(id, open) {
      result.charges.has(id)
        == if result.outcome is :volunteered(worker) {
          @totals[id] < @totals[worker] or (@totals[id] == @totals[worker] and id < worker)
        } else {
          true
        }
    }
  }

  // Whoever works the shift is charged for it, and every charge is the agreement's.
  claim if result.outcome is :volunteered(id) { result.charges.get(id)?.reason == :worked }
  claim if result.outcome is :compelled(id) { result.charges.get(id)?.reason == :compelled }
  claim every _, charge in result.charges {
    charge == @period.agreement.charges.charge(charge.reason, open.span)
  }

  shift = @period.shifts[shift_id]
  outcome = @choose(shift)
  Decision { shift: shift_id, outcome, charges: @charges(shift, outcome) }
}

// Decides the shift, and enters its charges and its work.
pub fn Ledger.settle(edit self, shift_id: ShiftId) -> Decision {
  require shift_id < @period.shifts.size
  claim identical(result, (old self).decide(shift_id))
  claim every id in 0..@totals.size {
    @totals[id] == (old @totals)[id] + result.minutes_charged(id)
  }

  claim every id in 0..@work.size {
    @work[id]
      == if result.outcome.worker() == id {
        (old @work)[id] + [@period.shifts[shift_id].span]
      } else {
        (old @work)[id]
      }
  }

  // Only someone who is compelled moves in the rotation, and they go to the back.
  claim @rotation
    == if result.outcome is :compelled(id) {
      (old @rotation).filter(other => other != id) + [id]
    } else {
      old @rotation
    }

  decision = @decide(shift_id)
  decision.add_charges_to(edit @totals)
  if decision.outcome.worker() is some(id) {
    span = @period.shifts[shift_id].span
    proof stays_safe(@period.agreement.rest, @work[id], @period.staff[id].roster.size, span)
    @work[id].push(span)
  }

  if decision.outcome is :compelled(id) {
    @rotation.retain(other => other != id)
    @rotation.push(id)
  }

  decision
}
