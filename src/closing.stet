// Closes a period on its actual awards.
part proofs/closing

import ./awards {
  AwardById, Awards, are_awards_as_named, can_look_up, look_up_awards, repeats_no_shift, workers_in,
}
import ./breaches { Breach, are_the_breaches, find_breaches }
import ./comparison { Difference, compare_with_rulings, differences_from_rulings }
import ./debts { Debt, closing_can_pay, find_debts }
import ./history { are_books_after, every_turn_is_kept, makeup_after, rotation_after, work_of }
import ./ledger { Decision }
import ./names { NameError }
import ./owing {
  all_owed_could_be_worked, could_all_be_worked, losses_are_listed, newly_owed, spans_of,
}
import ./period { Period, PersonId, ShiftId }
import ./remedies { minutes_in }
import ./replay { Replay, Ruling, actual_in, are_judged, is_judged }
import ./screening {
  AlreadyRosteredError, are_the_unawarded, check_not_rostered, find_unawarded, is_rostered,
}
import ./settlement { order_decides_outcomes, settle, shifts_in }
import ./spans { Span }
import ./turns { Books, keeps_the_rules }

// Only this module can make or change one, so its figures are always those of its period.
pub type Closing {
  pub readonly period: read Period,
  pub readonly rulings: List<Ruling>,  // One for each award, in their order.
  pub readonly differences: List<Difference>,
  pub readonly breaches: List<Breach>,
  pub readonly passed_over: List<Debt>,
  pub readonly unawarded: List<ShiftId>,  // The shifts that were canceled, or forgotten.
  pub readonly totals: List<Int>,         // Each person's closing minutes, with their remedies.
  pub readonly makeup_added: List<Int>,   // The makeup minutes that each person's remedy adds.
  pub readonly makeup: List<Int>,         // Each person's closing makeup minutes, with those added.
  pub readonly work: List<List<Span>>,    // Each person's roster, followed by their awards.
  pub readonly owed: List<List<Span>>,    // Each person's `owed`, followed by what's owed now.
  pub readonly rotation: List<PersonId>,
}

// What these shifts come to if each is charged as worked, to the nearest minute.
spec fn as_worked(period: Period, shifts: [ShiftId]) -> Int {
  shifts.sum(id => if period.shifts.get(id) is some(shift) {
    ((shift.span.end - shift.span.start) * period.agreement.charges.worked_percent + 50) / 100
  } else {
    0
  })
}

// Their figures are what the awards left. On top of that, the shifts that they're owed are charged
// as worked if the remedy is pay, and are otherwise added to their makeup minutes.
spec fn Closing.adds_up_for(self, id: PersonId) -> Bool {
  person = @period.staff.get(id) else return false
  owed = newly_owed(@period, @rulings, id)
  is_pay = @period.agreement.remedy is :pay_percent(_)
  charged = actual_in(@rulings).sum(decision => decision.minutes_charged(id))
    + if is_pay { as_worked(@period, owed) } else { 0 }
  added = if is_pay { 0 } else { minutes_in(@period, owed) }
  id < @totals.size
    and @totals[id] == person.opening_minutes + charged
    and id < @makeup_added.size
    and @makeup_added[id] == added
    and id < @makeup.size
    and @makeup[id] == makeup_after(@period, actual_in(@rulings), id) + added
}

spec fn share_no_shift(debts: [Debt]) -> Bool {
  every debt in debts {
    every other in debts {
      debt.person == other.person or every shift in debt.missed { not other.missed.has(shift) }
    }
  }
}

// Pay stands in for the shifts, so it counts toward a total as they would have.
fn charge_for(period: Period, debt: Debt) -> Int {
  claim result
    == if period.agreement.remedy is :pay_percent(_) { as_worked(period, debt.missed) } else { 0 }

  if period.agreement.remedy is not :pay_percent(_) { return 0 }
  debt.missed.sum(
    id => Int(period.agreement.charges.charge(:worked, period.shifts[id].span).minutes)
  )
}

fn makeup_for(debt: Debt) -> Int {
  if debt.remedy is :makeup_turns(turns) { turns.sum() } else { 0 }
}

fn owed_with(period: Period, debt: Debt) -> List<Span> {
  require debt.person < period.staff.size
  claim result == period.staff[debt.person].owed + spans_of(period, debt.missed)

  period.staff[debt.person].owed + debt.missed.map(id => period.shifts[id].span)
}

pub fn close(period: Period, awards: Awards) -> Closing {
  // No award is taken to be of another shift, to another person or in another place than it has.
  claim if succeeds {
    any listed: List<AwardById> {
      are_awards_as_named(period, awards, listed)
        and close_by_id(period, listed) returns closed
        and identical(result, closed)
    }
  }

  // A shift is owed to one person at most.
  claim if succeeds { share_no_shift(result.passed_over) }

  // It's refused over a name that can't be looked up, and otherwise only as `close_by_id` is.
  claim if can_look_up(period, awards) { never fails NameError } else { fails NameError }
  claim if look_up_awards(period, awards) returns listed and close_by_id(period, listed) succeeds {
    succeeds
  }

  close_by_id(period, look_up_awards(period, awards))
}

// The ids have to be those of this period, so this isn't offered to users.
pub fn close_by_id(period: Period, awards: [AwardById]) -> Closing {
  from period
  claim if succeeds {
    identical(result.period, period) and are_judged(period, awards, result.rulings)
  }

  // Every award that went another way is listed, and so is every award to someone ineligible.
  claim if succeeds {
    result.differences == differences_from_rulings(result.rulings)
  }

  claim if succeeds {
    are_the_breaches(period, workers_in(awards), result.breaches)
  }

  // No shift goes unnoticed for want of an award.
  claim if succeeds { are_the_unawarded(period, awards, result.unawarded) }

  // A volunteer whose shift went to someone else is listed once, as is anyone who is owed a shift
  // as the next in line. Nobody else is listed.
  claim if succeeds {
    every id in 0..period.staff.size {
      is_listed = result.rulings.any(ruling => ruling.passed_over() == id)
        or newly_owed(period, result.rulings, id).size > 0
      result.passed_over.count(debt => debt.person == id) == if is_listed { 1 } else { 0 }
    }
  }

  // Each lost shift is owed to whoever was due it or, if it clashes, to the next in line.
  claim if succeeds {
    every debt in result.passed_over { debt.is_for(period, result.rulings) }
  }

  claim if succeeds and repeats_no_shift(awards) { share_no_shift(result.passed_over) }

  // Nobody is owed for shifts that they couldn't all have worked beside their real work, and
  // what earlier closings owed them.
  claim if succeeds {
    every debt in result.passed_over {
      could_all_be_worked(period, result.rulings, debt.person, debt.missed)
    }
  }

  claim if succeeds {
    every id in 0..period.staff.size { result.adds_up_for(id) }
  }

  claim if succeeds {
    result.rotation == rotation_after(period, actual_in(result.rulings))
  }

  claim if succeeds {
    result.work.size == period.staff.size
      and every id, work in result.work { work == work_of(period, actual_in(result.rulings), id) }
  }

  claim if succeeds {
    result.owed.size == period.staff.size and every id, person in period.staff {
      result.owed[id] == person.owed + spans_of(period, newly_owed(period, result.rulings, id))
    }
  }

  // A closing is refused over an award that's already in its person's roster, and otherwise only
  // over pay that can't be worked out.
  spec are_new = every award in awards { not is_rostered(period, award) }
  claim if are_new { never fails AlreadyRosteredError } else { fails AlreadyRosteredError }
  claim if are_new
      and replay.replay(period, awards) returns replayed
      and every id in 0..period.staff.size { closing_can_pay(period, replayed.rulings, id) } {
    succeeds
  }

  check_not_rostered(period, awards)
  Replay { rulings, ledger } = replay.replay(period, awards)
  debts = find_debts(period, rulings, ledger.work)
  prove every debt in debts {
    could_all_be_worked(period, rulings, debt.person, debt.missed)
  } by {
    all_owed_could_be_worked(period, rulings, debt.person)
  }

  prove every id in 0..debts.size {
    (debts[id].missed.size + debts[id].clashing.size > 0)
      == (rulings.any(ruling => ruling.passed_over() == id)
        or newly_owed(period, rulings, id).size > 0)
  } by {
    losses_are_listed(period, rulings, rulings.size, id)
  }

  Closing {
    period,
    differences: compare_with_rulings(rulings),
    rulings,
    breaches: find_breaches(period, workers_in(awards)),
    passed_over: debts.filter(debt => debt.missed.size + debt.clashing.size > 0),
    unawarded: find_unawarded(period, awards),
    totals: debts.map(debt => ledger.totals[debt.person] + charge_for(period, debt)),
    makeup_added: debts.map(makeup_for),
    makeup: debts.map(debt => ledger.makeup[debt.person] + makeup_for(debt)),
    work: ledger.work,
    owed: debts.map(debt => owed_with(period, debt)),
    rotation: ledger.rotation,
  }
}
