// A bookkeeper who closes a period by hand. Like the clerk, this is written from README.md and
// NOTES.md, and uses none of the library's functions.
import ./auditor
import ./awards { AwardById }
import ./breaches { Breach }
import ./charges { Charge }
import ./clerk { Daybook, charge, length }
import ./comparison { Difference }
import ./debts { Debt }
import ./ledger { Decision }
import ./period { Period, PersonId, ShiftId }
import ./screening { AlreadyRosteredError }

pub data Accounts {
  books: Daybook,
  differences: List<Difference>,
  breaches: List<Breach>,
  passed_over: List<Debt>,
}

// Goes down the call list as far as the volunteer who got the shift, if there is one.
fn as_it_went(period: Period, books: Daybook, award: AwardById) -> Decision {
  shift = period.shifts[award.shift]
  rule = period.agreement.charges
  var charges = Map<PersonId, Charge>()
  for id in clerk.call_list(books, shift) {
    if shift.volunteers[id] == :refuses {
      if clerk.obstacle_after(period, books, id, shift) is none {
        charges[id] = charge(:refused, shift, rule.refused_percent)
      }
    } else if award.person == id {
      charges[id] = charge(:worked, shift, rule.worked_percent)
      return Decision { shift: award.shift, outcome: :volunteered(id), charges }
    }
  }

  id = award.person else return Decision { shift: award.shift, outcome: :uncovered, charges }
  charges[id] = charge(:compelled, shift, rule.compelled_percent)
  Decision { shift: award.shift, outcome: :compelled(id), charges }
}

// Those who would have said yes to the call, down to whoever got the shift.
fn line_for(period: Period, books: Daybook, award: AwardById) -> List<PersonId> {
  shift = period.shifts[award.shift]
  var line = List<PersonId>()
  for id in clerk.call_list(books, shift) {
    if shift.volunteers[id] == :refuses { continue }
    if clerk.obstacle_after(period, books, id, shift) is not none { continue }
    if award.person == id { break }
    line.push(id)
  }

  line
}

// Who is owed each shift.
type Owing = Map<ShiftId, PersonId>

fn has_room(
  period: Period,
  awards: [AwardById],
  owing: Owing,
  id: PersonId,
  shift: ShiftId,
) -> Bool {
  own = awards.filter(each => each.person == id or owing.get(each.shift) == id)
  diary = period.staff[id].owed + own.map(each => period.shifts[each.shift].span)
  clerk.obstacle(period, id, diary, period.shifts[shift]) is none
}

// A shift that was due to a volunteer, and that someone else got.
data Loss { shift: ShiftId, due: PersonId, line: List<PersonId> }

fn share_out(period: Period, awards: [AwardById], losses: [Loss]) -> Owing {
  var owing = Owing()
  for loss in losses {
    if has_room(period, awards, owing, loss.due, loss.shift) { owing[loss.shift] = loss.due }
  }

  for loss in losses {
    for id in loss.line {
      if owing.has(loss.shift) { break }
      if has_room(period, awards, owing, id, loss.shift) { owing[loss.shift] = id }
    }
  }

  owing
}

fn debt(period: Period, losses: [Loss], owing: Owing, id: PersonId) -> Debt {
  var missed = List<ShiftId>(), clashing = List<ShiftId>(), turns = List<Size>()
  for loss in losses {
    if owing.get(loss.shift) == id {
      missed.push(loss.shift)
      turns.push(length(period.shifts[loss.shift].span))
    } else if loss.due == id {
      clashing.push(loss.shift)
    }
  }

  Debt { person: id, missed, clashing, remedy: auditor.remedy(period, id, turns) }
}

fn check_roster(period: Period, award: AwardById) {
  person = period.staff[award.person else return]
  shift = period.shifts[award.shift]
  for duty in person.roster {
    if duty.start == shift.span.start and duty.end == shift.span.end {
      fail AlreadyRosteredError { shift: shift.name, person: person.name }
    }
  }
}

pub fn close(period: Period, awards: [AwardById]) -> Accounts {
  var books = clerk.open_books(period), differences = List<Difference>(), losses = List<Loss>()
  for award in awards {
    check_roster(period, award)
    due = clerk.ring_round(period, books, award.shift).outcome
    decision = as_it_went(period, books, award)
    if decision.outcome != due {
      differences.push(Difference { shift: award.shift, due, actual: award.person })
    }

    if due is :volunteered(id) and award.person is some(worker) and worker != id {
      losses.push(Loss { shift: award.shift, due: id, line: line_for(period, books, award) })
    }

    clerk.write_down(period, edit books, decision)
  }

  owing = share_out(period, awards, losses)
  var passed_over = List<Debt>()
  for id in 0..period.staff.size {
    owed = debt(period, losses, owing, id)
    for shift_id in owed.missed {
      shift = period.shifts[shift_id]
      if period.agreement.remedy == :makeup_turns {
        books.makeup[id] += length(shift.span)
      } else {
        books.totals[id] += charge(:worked, shift, period.agreement.charges.worked_percent).minutes
      }
    }

    if owed.missed != [] or owed.clashing != [] { passed_over.push(owed) }
  }

  worked = Map.of_pairs(awards.filter_map(each => (each.shift, try each.person)))
  Accounts { books, differences, breaches: auditor.breaches(period, worked), passed_over }
}
