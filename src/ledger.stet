// Decides one shift at a time, and keeps the totals, work and rotation that later shifts depend on.
import ./charges { Charge }
import ./eligibility { Obstacle, find_obstacle }
import ./period { Period, PersonId, Shift, ShiftId }
import ./spans { Span }
import ./turns {
  Books, charges_the_right_people, is_charged_rightly, is_due, is_the_line, keeps_the_rules,
  leads_to, makeup_left, turned_down,
}

pub type Outcome = volunteered(PersonId) | compelled(PersonId) | uncovered

pub fn Outcome.worker(self) -> PersonId? {
  // Other claims call this, so a slip here would change them too.
  claim every id: PersonId {
    (result == id) == (self == :volunteered(id) or self == :compelled(id))
  }

  match self {
    :volunteered(id) | :compelled(id) => id
    :uncovered => none
  }
}

// The charges are keyed by person, so that nobody can be charged twice for one shift.
pub data Decision { shift: ShiftId, outcome: Outcome, charges: Map<PersonId, Charge> }

pub fn Decision.minutes_charged(self, id: PersonId) -> Int {
  // Other claims call this, so a slip here would change them too.
  claim if @charges.has(id) { result == @charges[id].minutes } else { result == 0 }

  if @charges.get(id) is some(charge) { charge.minutes } else { 0 }
}

fn Decision.add_charges_to(self, edit totals: [Int]) {
  claim every id in 0..totals.size { totals[id] == (old totals)[id] + @minutes_charged(id) }

  for id, charge in @charges {
    invariant every each in 0..totals.size {
      totals[each] == (old totals)[each] + if _rest.has(each) { 0 } else { @minutes_charged(each) }
    }

    totals[id] += charge.minutes
  }
}

fn Decision.use_makeup(self, period: Period, edit makeup: [Int]) {
  claim every id in 0..makeup.size {
    makeup[id] == makeup_left(period, self, id, (old makeup)[id])
  }

  length = period.shifts[@shift].span.minutes()
  for id, charge in @charges {
    invariant every each in 0..makeup.size {
      held = (old makeup)[each]
      makeup[each] == if _rest.has(each) { held } else { makeup_left(period, self, each, held) }
    }

    if charge.reason is :worked | :refused { makeup[id] = max(0, makeup[id] - length) }
  }
}

pub type Ledger {
  pub readonly period: read Period,
  pub readonly totals: List<Int>,       // Each person's minutes.
  pub readonly makeup: List<Int>,       // The makeup minutes that each person still has.
  pub readonly work: List<List<Span>>,  // Each person's roster, followed by their overtime.
  pub readonly rotation: List<PersonId>,
}
  claim @totals.size == @period.staff.size and @work.size == @period.staff.size
  claim @makeup.size == @period.staff.size

pub fn Ledger.new(period: Period) -> Ledger {
  Ledger {
    period,
    totals: period.staff.map(person => Int(person.opening_minutes)),
    makeup: period.staff.map(person => Int(person.makeup_minutes)),
    work: period.staff.map(person => person.roster),
    rotation: period.rotation,
  }
}

pub spec fn Ledger.books(self) -> Books {
  Books { totals: @totals, makeup: @makeup, work: @work, rotation: @rotation }
}

spec fn Ledger.may_work(self, id: PersonId, shift: Shift) -> Bool {
  @books().may_work(@period, id, shift)
}

pub fn Ledger.obstacle(self, id: PersonId, shift: Shift) -> Obstacle? {
  claim (result is none) == @may_work(id, shift)

  find_obstacle(@period.agreement.rest, @period.staff[id], @work[id], shift)
}

// An offer goes first to those who have makeup minutes. Within each lot it goes to the lower total,
// and in a tie to the more senior person.
pub fn Ledger.is_asked_before(self, a: PersonId, b: PersonId) -> Bool {
  if (@makeup[a] > 0) != (@makeup[b] > 0) { return @makeup[a] > 0 }
  @totals[a] < @totals[b] or (@totals[a] == @totals[b] and a < b)
}

fn Ledger.first_to_accept(self, shift: Shift) -> PersonId? {
  claim if result is some(id) {
    shift.volunteers.get(id) == :accepts and @may_work(id, shift)
  }

  claim every other, answer in shift.volunteers {
    if answer == :accepts and @may_work(other, shift) {
      result is some(id) and not @is_asked_before(other, id)
    }
  }

  var first: PersonId? = none
  for id, answer in shift.volunteers {
    if first is some(best) and @is_asked_before(best, id) { continue }
    if answer == :accepts and @obstacle(id, shift) is none { first = id }
  }

  first
}

pub fn Ledger.choose(self, shift: Shift) -> Outcome {
  claim is_due(@period, @books(), shift, result)

  if @first_to_accept(shift) is some(id) { return :volunteered(id) }
  if @rotation.first_where(id => @obstacle(id, shift) is none) is some(id) { return :compelled(id) }
  :uncovered
}

fn Ledger.would_take(self, id: PersonId, shift: Shift) -> Bool {
  shift.is_wanted_by(id) and @obstacle(id, shift) is none
}

// The eligible volunteers who accept the shift, in the order of offer. The line stops before
// whoever got the shift, if they're in it.
pub fn Ledger.line(self, shift: Shift, worker: PersonId?) -> List<PersonId> {
  claim is_the_line(@period, @books(), shift, worker, result)

  var line = shift.volunteers.keys()
  if worker is some(last) and @would_take(last, shift) {
    line.retain(id => @is_asked_before(id, last))
  }

  line.retain(id => @would_take(id, shift))
  line.sort_with((a, b) => @is_asked_before(a, b))
  line
}

// The offer stops at the first volunteer who accepts it.
fn Ledger.offer_reaches(self, id: PersonId, outcome: Outcome) -> Bool {
  if outcome is :volunteered(worker) { @is_asked_before(id, worker) } else { true }
}

fn Ledger.charges(self, shift: Shift, outcome: Outcome) -> Map<PersonId, Charge> {
  claim every _, charge in result { @period.agreement.charges.sets(charge, shift.span) }

  claim charges_the_right_people(@period, @books(), shift, outcome, result)

  rule = @period.agreement.charges
  var charges = Map<PersonId, Charge>()
  for id, answer in shift.volunteers {
    invariant every other: PersonId {
      charges.get(other)?.reason
        == if not _rest.has(other) and turned_down(@period, @books(), shift, outcome, other) {
          :refused
        } else {
          none
        }
    }

    if answer == :refuses and @offer_reaches(id, outcome) and @obstacle(id, shift) is none {
      charges[id] = rule.charge(:refused, shift.span)
    }
  }

  match outcome {
    :volunteered(id) => charges[id] = rule.charge(:worked, shift.span)
    :compelled(id) => charges[id] = rule.charge(:compelled, shift.span)  // Replaces a refusal.
    :uncovered => {}
  }

  charges
}

// Says who is charged, as things stand, if the shift has this outcome. It needn't be the one that's
// due.
pub fn Ledger.decision_for(self, shift_id: ShiftId, outcome: Outcome) -> Decision {
  require shift_id < @period.shifts.size
  claim result.shift == shift_id and result.outcome == outcome
  claim is_charged_rightly(@period, @books(), result)

  Decision { shift: shift_id, outcome, charges: @charges(@period.shifts[shift_id], outcome) }
}

// Says who should work the shift and who is charged for it, as things stand.
pub fn Ledger.decide(self, shift_id: ShiftId) -> Decision {
  require shift_id < @period.shifts.size
  claim result.shift == shift_id
  claim keeps_the_rules(@period, @books(), result)

  @decision_for(shift_id, @choose(@period.shifts[shift_id]))
}

// Enters a decision's charges and its work, even if its worker wasn't eligible.
pub fn Ledger.enter(edit self, decision: Decision) {
  require decision.shift < @period.shifts.size
  claim leads_to(@period, (old self).books(), decision, @books())

  decision.add_charges_to(edit @totals)
  decision.use_makeup(@period, edit @makeup)
  if decision.outcome.worker() is some(id) { @work[id].push(@period.shifts[decision.shift].span) }
  if decision.outcome is :compelled(id) and @rotation.has(id) {
    @rotation.retain(other => other != id)
    @rotation.push(id)
  }
}

// Decides the shift, and enters its charges and its work.
pub fn Ledger.settle(edit self, shift_id: ShiftId) -> Decision {
  require shift_id < @period.shifts.size
  claim identical(result, (old self).decide(shift_id))
  claim keeps_the_rules(@period, (old self).books(), result)
  claim leads_to(@period, (old self).books(), result, @books())

  decision = @decide(shift_id)
  @enter(decision)
  decision
}
