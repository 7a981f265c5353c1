// Goes through the actual awards in the order that they were made, and judges each by the books
// that the earlier ones really left.
import ./awards { AwardById }
import ./history { are_books_after }
import ./ledger { Decision, Ledger, Outcome }
import ./period { Period, PersonId, Shift }
import ./turns { Books, is_charged_rightly, is_due, is_the_line }

// Who was due a shift when it was awarded, and who really got it and was charged.
pub data Ruling {
  due: Outcome,
  actual: Decision,
  line: List<PersonId>,  // The willing, eligible volunteers in order, up to whoever got the shift.
}

// The volunteer who was due the shift, if someone else got it.
pub fn Ruling.passed_over(self) -> PersonId? {
  // Other claims call this, so a slip here would change them too.
  claim every id: PersonId {
    (result == id)
      == (@due == :volunteered(id) and @actual.outcome.worker() is some(other) and other != id)
  }

  :volunteered(due) = @due else return none
  worker = try @actual.outcome.worker()
  if worker == due { none } else { due }
}

// There is a ruling for each award, and the ledger stands where the last one left it.
pub data Replay { rulings: List<Ruling>, ledger: Ledger }

// Whoever got the shift volunteered if they accepted it, and otherwise was compelled.
spec fn is_outcome_of(shift: Shift, person: PersonId?, outcome: Outcome) -> Bool {
  match outcome {
    :volunteered(id) => person == id and shift.volunteers.get(id) == :accepts
    :compelled(id) => person == id and shift.volunteers.get(id) != :accepts
    :uncovered => person is none
  }
}

pub spec fn is_judged(period: Period, books: Books, award: AwardById, ruling: Ruling) -> Bool {
  shift = period.shifts.get(award.shift) else return false
  ruling.actual.shift == award.shift
    and is_due(period, books, shift, ruling.due)
    and is_outcome_of(shift, award.person, ruling.actual.outcome)
    and is_charged_rightly(period, books, ruling.actual)
    and is_the_line(period, books, shift, award.person, ruling.line)
}

pub spec fn actual_in(rulings: [Ruling]) -> [Decision] { rulings.map(ruling => ruling.actual) }

// Each award has its ruling, by the books that the awards before it lead to.
pub spec fn are_judged(period: Period, awards: [AwardById], rulings: [Ruling]) -> Bool {
  claim if result {
    rulings.size == awards.size
      and every at, award in awards { rulings[at].actual.shift == award.shift }
  }

  if rulings.size != awards.size { return false }
  if awards.size == 0 { return true }
  last = awards.size - 1
  are_judged(period, awards[..last], rulings[..last]) and any books: Books {
    are_books_after(period, actual_in(rulings[..last]), books)
      and is_judged(period, books, awards[last], rulings[last])
  }
}

pub fn actual_outcome(shift: Shift, person: PersonId?) -> Outcome {
  id = person else return :uncovered
  if shift.is_wanted_by(id) { :volunteered(id) } else { :compelled(id) }
}

pub fn replay(period: Period, awards: [AwardById]) -> Replay {
  from period
  claim are_judged(period, awards, result.rulings)
  claim are_books_after(period, actual_in(result.rulings), result.ledger.books())

  var ledger = Ledger(period), rulings = List<Ruling>()
  for at, award in awards {
    invariant identical(ledger.period, period)
    invariant are_judged(period, awards[..at], rulings)
    invariant are_books_after(period, actual_in(rulings), ledger.books())

    shift = period.shifts[award.shift]
    due = ledger.choose(shift)
    actual = ledger.decision_for(award.shift, actual_outcome(shift, award.person))
    line = ledger.line(shift, award.person)
    ledger.enter(actual)
    rulings.push(Ruling { due, actual, line })
  }

  Replay { rulings, ledger }
}
