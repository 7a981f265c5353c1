// A bookkeeper who closes a period by hand. Like the clerk, this is written from NOTES.md, and uses
// none of the library's functions.
import ./auditor
import ./awards { Award }
import ./charges { Charge }
import ./clerk { Daybook, charge, length }
import ./comparison { Breach, Difference }
import ./debts { Debt }
import ./ledger { Decision }
import ./period { Period, PersonId, ShiftId }

pub data Accounts {
  books: Daybook,
  differences: List<Difference>,
  breaches: List<Breach>,
  passed_over: List<Debt>,
}

// Goes down the call list as far as the volunteer who got the shift, if there is one.
fn as_it_went(period: Period, books: Daybook, award: Award) -> Decision {
  shift = period.shifts[award.shift]
  rule = period.agreement.charges
  var charges = Map<PersonId, Charge>()
  for id in clerk.call_list(books, shift) {
    if shift.volunteers[id] == :refuses {
      if clerk.obstacle_after(period, books, id, shift) is none {
        charges[id] = charge(:refused, shift, rule.refused_percent)
      }
    } else if award.person == id {
      charges[id] = charge(:worked, shift, rule.worked_percent)
      return Decision { shift: award.shift, outcome: :volunteered(id), charges }
    }
  }

  id = award.person else return Decision { shift: award.shift, outcome: :uncovered, charges }
  charges[id] = charge(:compelled, shift, rule.compelled_percent)
  Decision { shift: award.shift, outcome: :compelled(id), charges }
}

fn debt(period: Period, awards: [Award], differences: [Difference], id: PersonId) -> Debt {
  var diary = awards.filter(each => each.person == id).map(each => period.shifts[each.shift].span)
  diary += period.staff[id].owed
  var missed = List<ShiftId>(), clashing = List<ShiftId>(), turns = List<Size>()
  for difference in differences {
    if difference.due != :volunteered(id) or difference.actual is none { continue }
    shift = period.shifts[difference.shift]
    if clerk.obstacle(period, id, diary, shift) is not none {
      clashing.push(difference.shift)
      continue
    }

    diary.push(shift.span)
    missed.push(difference.shift)
    turns.push(length(shift.span))
  }

  Debt { person: id, missed, clashing, remedy: auditor.remedy(period, id, turns) }
}

pub fn close(period: Period, awards: [Award]) -> Accounts {
  var books = clerk.open_books(period), differences = List<Difference>()
  for award in awards {
    due = clerk.ring_round(period, books, award.shift).outcome
    decision = as_it_went(period, books, award)
    if decision.outcome != due {
      differences.push(Difference { shift: award.shift, due, actual: award.person })
    }

    clerk.write_down(period, edit books, decision)
  }

  var passed_over = List<Debt>()
  for id in 0..period.staff.size {
    owed = debt(period, awards, differences, id)
    for shift_id in owed.missed {
      shift = period.shifts[shift_id]
      if period.agreement.remedy == :makeup_turns {
        books.makeup[id] += length(shift.span)
      } else {
        books.totals[id] += charge(:worked, shift, period.agreement.charges.worked_percent).minutes
      }
    }

    if owed.missed != [] or owed.clashing != [] { passed_over.push(owed) }
  }

  worked = Map.of_pairs(awards.filter_map(each => (each.shift, try each.person)))
  Accounts { books, differences, breaches: auditor.breaches(period, worked), passed_over }
}
