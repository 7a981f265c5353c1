// What a closing owes to the volunteers who were passed over.
import ./eligibility { find_obstacle }
import ./history { work_of }
import ./owing {
  clashes, clashing_for, commitments_of, fits, newly_owed, newly_owed_up_to, next_in_line,
  owed_during_round_one, owed_during_round_two, spans_of,
}
import ./period { Period, PersonId, ShiftId }
import ./remedies { Remedy, can_make_good, makes_good, minutes_in, remedy_for }
import ./replay { Ruling, actual_in }
import ./rest { Span }

// Someone else got the shifts in both lists.
pub data Debt {
  person: PersonId,
  missed: List<ShiftId>,    // They were due these, or next in line. The remedy is for all of them.
  clashing: List<ShiftId>,  // They were due these, but couldn't have worked them as well.
  remedy: Remedy,
}

pub spec fn Debt.is_for(self, period: Period, rulings: [Ruling]) -> Bool {
  person = period.staff.get(@person) else return false
  @missed == newly_owed(period, rulings, @person)
    and @clashing == clashing_for(period, rulings, rulings.size, @person)
    and makes_good(period.agreement.remedy, person, minutes_in(period, @missed), @remedy)
}

pub spec fn closing_can_pay(period: Period, rulings: [Ruling], id: PersonId) -> Bool {
  person = period.staff.get(id) else return true
  can_make_good(
    period.agreement.remedy,
    person,
    minutes_in(period, newly_owed(period, rulings, id)),
  )
}

// Here and below, `busy` has each person's real work, and everything that's owed to them so far.
fn has_room(period: Period, busy: [List<Span>], id: PersonId, shift: ShiftId) -> Bool {
  find_obstacle(period.agreement.rest, period.staff[id], busy[id], period.shifts[shift]) is none
}

// Owes each lost shift to whoever was due it, if they have room. Says which of the awards clashed.
fn owe_those_due(period: Period, rulings: [Ruling], edit busy: [List<Span>]) -> List<Bool> {
  proved require every id in 0..busy.size { busy[id] == commitments_of(period, rulings, id) }
  claim result.size == rulings.size
    and every at in 0..rulings.size { result[at] == clashes(period, rulings, at) }
  claim every id in 0..busy.size {
    busy[id]
      == commitments_of(period, rulings, id)
        + spans_of(period, owed_during_round_one(period, rulings, rulings.size, id))
  }

  var clashed = List.filled(rulings.size, false)
  for at, ruling in rulings {
    invariant every each in 0..rulings.size {
      clashed[each] == (each < at and clashes(period, rulings, each))
    }

    invariant every id in 0..busy.size {
      busy[id]
        == commitments_of(period, rulings, id)
          + spans_of(period, owed_during_round_one(period, rulings, at, id))
    }

    due = ruling.passed_over() else continue
    shift = ruling.actual.shift
    if has_room(period, busy, due, shift) {
      busy[due].push(period.shifts[shift].span)
    } else {
      clashed[at] = true
    }
  }

  clashed
}

fn first_with_room(period: Period, rulings: [Ruling], at: Size, busy: [List<Span>]) -> PersonId? {
  proved require at < rulings.size
  proved require every id in 0..busy.size {
    busy[id]
      == commitments_of(period, rulings, id)
        + spans_of(period, owed_during_round_two(period, rulings, at, id))
  }

  claim result == next_in_line(period, rulings, at)

  ruling = rulings[at]
  for place, id in ruling.line {
    invariant every ahead in ruling.line[..place] {
      not fits(
        period,
        rulings,
        ahead,
        owed_during_round_two(period, rulings, at, ahead),
        ruling.actual.shift,
      )
    }

    if has_room(period, busy, id, ruling.actual.shift) { return id }
  }

  none
}

// Gives everyone on the staff a debt, which is empty unless they were passed over. `work` has each
// person's roster and all of their awards.
pub fn find_debts(period: Period, rulings: [Ruling], work: [List<Span>]) -> List<Debt> {
  proved require work.size == period.staff.size
  proved require every id in 0..work.size { work[id] == work_of(period, actual_in(rulings), id) }
  claim if succeeds {
    result.size == period.staff.size
      and every id, debt in result { debt.person == id and debt.is_for(period, rulings) }
  }

  claim if every id in 0..period.staff.size { closing_can_pay(period, rulings, id) } { succeeds }

  var busy = List.filled_by(work.size, id => work[id] + period.staff[id].owed)
  clashed = owe_those_due(period, rulings, edit busy)

  var missed = List.filled(work.size, List<ShiftId>())
  var clashing = List.filled(work.size, List<ShiftId>())
  for at, ruling in rulings {
    invariant every id in 0..work.size { missed[id] == newly_owed_up_to(period, rulings, at, id) }
    invariant every id in 0..work.size { clashing[id] == clashing_for(period, rulings, at, id) }
    invariant every id in 0..work.size {
      owed = owed_during_round_two(period, rulings, at, id)
      busy[id] == commitments_of(period, rulings, id) + spans_of(period, owed)
    }

    due = ruling.passed_over() else continue
    shift = ruling.actual.shift
    if not clashed[at] {
      missed[due].push(shift)
      continue
    }

    clashing[due].push(shift)
    next = first_with_room(period, rulings, at, busy) else continue
    missed[next].push(shift)
    busy[next].push(period.shifts[shift].span)
  }

  var debts = List<Debt>()
  for id, person in period.staff {
    remedy = remedy_for(period.agreement.remedy, person, period.lengths(missed[id]))
    debts.push(Debt { person: id, missed: missed[id], clashing: clashing[id], remedy })
  }

  debts
}
