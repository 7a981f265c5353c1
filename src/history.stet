// The books that a run of decisions leads to, stated for claims. None of this is run.
import ./ledger { Decision }
import ./period { Period, PersonId }
import ./spans { Span }
import ./turns { Books, keeps_the_rules, makeup_left }

// The person's roster, followed by the shifts that these decisions give them.
pub spec fn work_of(period: Period, decisions: [Decision], id: PersonId) -> [Span] {
  claim if period.staff.get(id) is some(person) {
    every duty in person.roster { result.has(duty) }
  }

  person = period.staff.get(id) else return []
  last = decisions.last() else return person.roster
  earlier = work_of(period, decisions[..decisions.size - 1], id)
  if last.outcome.worker() == id and period.shifts.get(last.shift) is some(shift) {
    earlier + [shift.span]
  } else {
    earlier
  }
}

// Only someone who is compelled moves in the rotation. They go to the back, if they're in it.
pub spec fn rotation_after(period: Period, decisions: [Decision]) -> [PersonId] {
  last = decisions.last() else return period.rotation
  earlier = rotation_after(period, decisions[..decisions.size - 1])
  if last.outcome is :compelled(id) and earlier.has(id) {
    earlier.filter(other => other != id) + [id]
  } else {
    earlier
  }
}

pub spec fn makeup_after(period: Period, decisions: [Decision], id: PersonId) -> Int {
  claim 0 <= result <= (period.staff.get(id)?.makeup_minutes else 0)

  person = period.staff.get(id) else return 0
  last = decisions.last() else return person.makeup_minutes
  makeup_left(period, last, id, makeup_after(period, decisions[..decisions.size - 1], id))
}

pub spec fn is_makeup_after(period: Period, decisions: [Decision], makeup: [Int]) -> Bool {
  makeup.size == period.staff.size
    and every id in 0..period.staff.size { makeup[id] == makeup_after(period, decisions, id) }
}

// These are the books that the period opened with, once these decisions have been entered.
pub spec fn are_books_after(period: Period, decisions: [Decision], books: Books) -> Bool {
  totals_add_up(period, decisions, books.totals)
    and is_makeup_after(period, decisions, books.makeup)
    and books.work.size == period.staff.size
    and (every id in 0..period.staff.size { books.work[id] == work_of(period, decisions, id) })
    and books.rotation == rotation_after(period, decisions)
}

// Each decision keeps the rules, by the books that the decisions before it lead to.
pub spec fn every_turn_is_kept(period: Period, decisions: [Decision]) -> Bool {
  last = decisions.last() else return true
  earlier = decisions[..decisions.size - 1]
  every_turn_is_kept(period, earlier) and any books: Books {
    are_books_after(period, earlier, books) and keeps_the_rules(period, books, last)
  }
}

pub spec fn totals_add_up(period: Period, decisions: [Decision], totals: [Int]) -> Bool {
  totals.size == period.staff.size and every id, person in period.staff {
    totals[id] == person.opening_minutes + decisions.sum(decision => decision.minutes_charged(id))
  }
}
