// The agreement's rules for one decision, stated for claims. None of this is run.
import ./charges { Charge }
import ./eligibility { is_eligible }
import ./ledger { Decision, Outcome }
import ./period { Period, PersonId, Shift }
import ./spans { Span }

// How things stand just before a decision. Each person's work includes their roster.
pub spec data Books {
  totals: List<Int>,
  makeup: List<Int>,
  work: List<List<Span>>,
  rotation: List<PersonId>,
}

pub spec fn Books.may_work(self, period: Period, id: PersonId, shift: Shift) -> Bool {
  id < period.staff.size
    and id < @work.size
    and is_eligible(period.agreement.rest, period.staff[id], @work[id], shift)
}

spec fn Books.has_makeup(self, id: PersonId) -> Bool { id < @makeup.size and @makeup[id] > 0 }

// Someone who has makeup minutes is ahead of someone who has none. Otherwise the lower total is
// ahead, and in a tie the more senior person.
spec fn Books.is_ahead(self, a: PersonId, b: PersonId) -> Bool {
  if @has_makeup(a) != @has_makeup(b) { return @has_makeup(a) }
  a < @totals.size
    and b < @totals.size
    and (@totals[a] < @totals[b] or (@totals[a] == @totals[b] and a < b))
}

spec fn is_willing_and_able(period: Period, books: Books, shift: Shift, id: PersonId) -> Bool {
  shift.volunteers.get(id) == :accepts and books.may_work(period, id, shift)
}

// If any volunteer could and would work the shift, it goes to the one who is ahead of the rest.
spec fn goes_to_lowest(period: Period, books: Books, shift: Shift, outcome: Outcome) -> Bool {
  if outcome is :volunteered(id) and not is_willing_and_able(period, books, shift, id) {
    return false
  }

  every other, _ in shift.volunteers {
    if is_willing_and_able(period, books, shift, other) {
      outcome is :volunteered(id) and (id == other or books.is_ahead(id, other))
    }
  }
}

// They could and would have worked the shift. If that goes for whoever got it too, they were ahead.
pub spec fn is_in_line(
  period: Period,
  books: Books,
  shift: Shift,
  worker: PersonId?,
  id: PersonId,
) -> Bool {
  is_willing_and_able(period, books, shift, id)
    and if worker is some(last) and is_willing_and_able(period, books, shift, last) {
      books.is_ahead(id, last)
    } else {
      true
    }
}

pub spec fn is_the_line(
  period: Period,
  books: Books,
  shift: Shift,
  worker: PersonId?,
  line: [PersonId],
) -> Bool {
  opaque
  (every id: PersonId { line.has(id) == is_in_line(period, books, shift, worker, id) })
    and every later in 0..line.size {
      every earlier in 0..later { not books.is_ahead(line[later], line[earlier]) }
    }
}

// Everyone ahead of a compelled person was ineligible, as is everyone if a shift is uncovered.
spec fn follows_rotation(period: Period, books: Books, shift: Shift, outcome: Outcome) -> Bool {
  match outcome {
    :volunteered(_) => true
    :compelled(id) => books.may_work(period, id, shift) and any place in 0..books.rotation.size {
      books.rotation[place] == id
        and every ahead in 0..place { not books.may_work(period, books.rotation[ahead], shift) }
    }
    :uncovered => every id in books.rotation { not books.may_work(period, id, shift) }
  }
}

// This person refused an offer that they were eligible to accept, and that got as far as them.
pub spec fn turned_down(
  period: Period,
  books: Books,
  shift: Shift,
  outcome: Outcome,
  id: PersonId,
) -> Bool {
  shift.volunteers.get(id) == :refuses
    and books.may_work(period, id, shift)
    and if outcome is :volunteered(worker) { books.is_ahead(id, worker) } else { true }
}

// The worker is charged, as is everyone else who turned the shift down, and nobody besides.
pub spec fn charges_the_right_people(
  period: Period,
  books: Books,
  shift: Shift,
  outcome: Outcome,
  charges: Map<PersonId, Charge>,
) -> Bool {
  every id: PersonId {
    reason = charges.get(id)?.reason
    if outcome == :volunteered(id) {
      reason == :worked
    } else if outcome == :compelled(id) {
      reason == :compelled
    } else if turned_down(period, books, shift, outcome, id) {
      reason == :refused
    } else {
      reason is none
    }
  }
}

pub spec fn is_due(period: Period, books: Books, shift: Shift, outcome: Outcome) -> Bool {
  goes_to_lowest(period, books, shift, outcome) and follows_rotation(period, books, shift, outcome)
}

// The charges are right for the decision's outcome, whether or not that was due.
pub spec fn is_charged_rightly(period: Period, books: Books, decision: Decision) -> Bool {
  shift = period.shifts.get(decision.shift) else return false
  charges_the_right_people(period, books, shift, decision.outcome, decision.charges)
    and every _, charge in decision.charges { period.agreement.charges.sets(charge, shift.span) }
}

pub spec fn keeps_the_rules(period: Period, books: Books, decision: Decision) -> Bool {
  shift = period.shifts.get(decision.shift) else return false
  is_due(period, books, shift, decision.outcome) and is_charged_rightly(period, books, decision)
}

// What's left of the makeup minutes that someone held, once this decision is entered.
pub spec fn makeup_left(period: Period, decision: Decision, id: PersonId, held: Int) -> Int {
  shift = period.shifts.get(decision.shift) else return held
  reason = decision.charges.get(id)?.reason
  if reason == :worked or reason == :refused {
    max(0, held - (shift.span.end - shift.span.start))
  } else {
    held
  }
}

// Entering the decision turns the first books into the second.
pub spec fn leads_to(period: Period, before: Books, decision: Decision, after: Books) -> Bool {
  shift = period.shifts.get(decision.shift) else return false

  // Only someone who is compelled moves in the rotation. They go to the back, if they're in it.
  rotation = if decision.outcome is :compelled(id) and before.rotation.has(id) {
    before.rotation.filter(other => other != id) + [id]
  } else {
    before.rotation
  }

  after.rotation == rotation
    and after.totals.size == before.totals.size
    and after.makeup.size == before.makeup.size
    and after.work.size == before.work.size
    and (every id, total in before.totals {
      after.totals[id] == total + decision.minutes_charged(id)
    })
    and (every id, held in before.makeup {
      after.makeup[id] == makeup_left(period, decision, id, held)
    })
    and every id, work in before.work {
      after.work[id] == if decision.outcome.worker() == id { work + [shift.span] } else { work }
    }
}
