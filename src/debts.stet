// What a closing owes each volunteer, in two rounds. owing.stet states the same rule for claims.
import ./eligibility { find_obstacle }
import ./history { work_of }
import ./owing {
  clashes, clashing_for, commitments_of, creditor, fits, newly_owed, newly_owed_up_to, next_in_line,
  owed_during_round_one, owed_during_round_two, spans_of,
}
import ./period { Period, PersonId, ShiftId }
import ./remedies { Remedy, can_make_good, makes_good, minutes_in, remedy_for }
import ./replay { Ruling, actual_in }
import ./spans { Span }

// Someone else got the shifts in both lists.
pub data Debt {
  person: PersonId,
  missed: List<ShiftId>,    // They were due these, or next in line. The remedy is for all of them.
  clashing: List<ShiftId>,  // They were due these, but couldn't have worked them as well.
  remedy: Remedy,
}

pub spec fn Debt.is_for(self, period: Period, rulings: [Ruling]) -> Bool {
  person = period.staff.get(@person) else return false
  @missed == newly_owed(period, rulings, @person)
    and @clashing == clashing_for(period, rulings, rulings.size, @person)
    and makes_good(period.agreement.remedy, person, minutes_in(period, @missed), @remedy)
}

pub spec fn closing_can_pay(period: Period, rulings: [Ruling], id: PersonId) -> Bool {
  person = period.staff.get(id) else return true
  minutes = minutes_in(period, newly_owed(period, rulings, id))
  can_make_good(period.agreement.remedy, person, minutes)
}

spec fn are_the_clashes(period: Period, rulings: [Ruling], clashed: [Bool]) -> Bool {
  clashed.size == rulings.size
    and every at in 0..rulings.size { clashed[at] == clashes(period, rulings, at) }
}

spec fn are_the_creditors(period: Period, rulings: [Ruling], creditors: [PersonId?]) -> Bool {
  creditors.size == rulings.size
    and every at in 0..rulings.size { creditors[at] == creditor(period, rulings, at) }
}

// Here and below, `busy` has each person's real work, and everything that's owed to them so far.
fn has_room(period: Period, busy: [List<Span>], id: PersonId, shift: ShiftId) -> Bool {
  find_obstacle(period.agreement.rest, period.staff[id], busy[id], period.shifts[shift]) is none
}

// Round one owes each lost shift to whoever was due it, if they have room. Says which ones clashed.
fn owe_those_due(period: Period, rulings: [Ruling], edit busy: [List<Span>]) -> List<Bool> {
  proved require every id in 0..busy.size { busy[id] == commitments_of(period, rulings, id) }
  claim are_the_clashes(period, rulings, result)
  claim every id in 0..busy.size {
    busy[id]
      == commitments_of(period, rulings, id)
        + spans_of(period, owed_during_round_one(period, rulings, rulings.size, id))
  }

  var clashed = List.filled(rulings.size, false)
  for at, ruling in rulings {
    invariant every each in 0..rulings.size {
      clashed[each] == (each < at and clashes(period, rulings, each))
    }

    invariant every id in 0..busy.size {
      busy[id]
        == commitments_of(period, rulings, id)
          + spans_of(period, owed_during_round_one(period, rulings, at, id))
    }

    due = ruling.passed_over() else continue
    shift = ruling.actual.shift
    if has_room(period, busy, due, shift) {
      busy[due].push(period.shifts[shift].span)
    } else {
      clashed[at] = true
    }
  }

  clashed
}

fn first_with_room(period: Period, rulings: [Ruling], at: Size, busy: [List<Span>]) -> PersonId? {
  proved require at < rulings.size
  proved require every id in 0..busy.size {
    busy[id]
      == commitments_of(period, rulings, id)
        + spans_of(period, owed_during_round_two(period, rulings, at, id))
  }

  claim result == next_in_line(period, rulings, at)

  ruling = rulings[at]
  for place, id in ruling.line {
    invariant every ahead in ruling.line[..place] {
      owed = owed_during_round_two(period, rulings, at, ahead)
      not fits(period, rulings, ahead, owed, ruling.actual.shift)
    }

    if has_room(period, busy, id, ruling.actual.shift) { return id }
  }

  none
}

// Round two owes each shift that clashed to the first in its line who has room. Says who is owed
// each award's shift after both rounds, if anyone is.
fn owe_next_in_line(
  period: Period,
  rulings: [Ruling],
  clashed: [Bool],
  edit busy: [List<Span>],
) -> List<PersonId?> {
  proved require are_the_clashes(period, rulings, clashed)
  proved require every id in 0..busy.size {
    busy[id]
      == commitments_of(period, rulings, id)
        + spans_of(period, owed_during_round_one(period, rulings, rulings.size, id))
  }

  claim are_the_creditors(period, rulings, result)

  var creditors = rulings.map(ruling => ruling.passed_over())
  for at, ruling in rulings {
    invariant every each in 0..rulings.size {
      creditors[each]
        == if each < at { creditor(period, rulings, each) } else { rulings[each].passed_over() }
    }

    invariant every id in 0..busy.size {
      owed = owed_during_round_two(period, rulings, at, id)
      busy[id] == commitments_of(period, rulings, id) + spans_of(period, owed)
    }

    if not clashed[at] { continue }
    next = first_with_room(period, rulings, at, busy)
    if next is some(id) { busy[id].push(period.shifts[ruling.actual.shift].span) }
    creditors[at] = next
  }

  creditors
}

// Lists the shifts that each person is owed.
fn list_missed(period: Period, rulings: [Ruling], creditors: [PersonId?]) -> List<List<ShiftId>> {
  proved require are_the_creditors(period, rulings, creditors)
  claim result.size == period.staff.size
    and every id in 0..period.staff.size { result[id] == newly_owed(period, rulings, id) }

  var missed = List.filled(period.staff.size, List<ShiftId>())
  for at, ruling in rulings {
    invariant every id in 0..missed.size { missed[id] == newly_owed_up_to(period, rulings, at, id) }

    if creditors[at] is some(id) { missed[id].push(ruling.actual.shift) }
  }

  missed
}

// Lists the shifts that each person was due, but that clashed.
fn list_clashing(period: Period, rulings: [Ruling], clashed: [Bool]) -> List<List<ShiftId>> {
  proved require are_the_clashes(period, rulings, clashed)
  claim result.size == period.staff.size and every id in 0..period.staff.size {
    result[id] == clashing_for(period, rulings, rulings.size, id)
  }

  var clashing = List.filled(period.staff.size, List<ShiftId>())
  for at, ruling in rulings {
    invariant every id in 0..clashing.size { clashing[id] == clashing_for(period, rulings, at, id) }

    if clashed[at] and ruling.passed_over() is some(due) { clashing[due].push(ruling.actual.shift) }
  }

  clashing
}

fn priced_debt(period: Period, id: PersonId, missed: [ShiftId], clashing: [ShiftId]) -> Debt {
  remedy = remedy_for(period.agreement.remedy, period.staff[id], period.lengths(missed))
  Debt { person: id, missed, clashing, remedy }
}

// Gives everyone on the staff a debt, which is empty unless they were passed over. `work` has each
// person's roster and all of their awards.
pub fn find_debts(period: Period, rulings: [Ruling], work: [List<Span>]) -> List<Debt> {
  proved require work.size == period.staff.size
  proved require every id in 0..work.size { work[id] == work_of(period, actual_in(rulings), id) }
  claim if succeeds {
    result.size == period.staff.size
      and every id, debt in result { debt.person == id and debt.is_for(period, rulings) }
  }

  claim if every id in 0..period.staff.size { closing_can_pay(period, rulings, id) } { succeeds }

  var busy = List.filled_by(work.size, id => work[id] + period.staff[id].owed)
  clashed = owe_those_due(period, rulings, edit busy)
  creditors = owe_next_in_line(period, rulings, clashed, edit busy)

  missed = list_missed(period, rulings, creditors)
  clashing = list_clashing(period, rulings, clashed)
  var debts = List<Debt>()
  for id in 0..period.staff.size {
    debts.push(priced_debt(period, id, missed[id], clashing[id]))
  }

  debts
}
