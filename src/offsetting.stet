// What an audit owes each volunteer: the shifts of the plan that they missed, offset by those that
// they got out of turn. A closing offsets nothing, and goes by debts.stet instead.
import ./comparison { Difference }
import ./period { Period, PersonId, ShiftId }
import ./remedies { Remedy, can_make_good, makes_good, minutes_in, remedy_for }

pub data PassedOver {
  person: PersonId,
  missed: List<ShiftId>,  // They were due these, and someone else got them.
  extra: List<ShiftId>,   // They volunteered for these, and got them out of turn.
  remedy: Remedy,
}

// The remedy is for the minutes that they missed, less the extra ones that they got.
pub spec fn is_owed_exactly(period: Period, found: PassedOver) -> Bool {
  person = period.staff.get(found.person) else return false
  minutes = minutes_in(period, found.missed) - minutes_in(period, found.extra)
  makes_good(period.agreement.remedy, person, minutes, found.remedy)
}

fn passes_over(difference: Difference, id: PersonId) -> Bool {
  difference.due == :volunteered(id) and difference.actual is not none
}

fn favors(period: Period, difference: Difference, id: PersonId) -> Bool {
  difference.actual == id and period.shifts[difference.shift].is_wanted_by(id)
}

pub spec fn missed_in(differences: [Difference], id: PersonId) -> [ShiftId] {
  differences.filter(each => passes_over(each, id)).map(each => each.shift)
}

pub spec fn extra_in(period: Period, differences: [Difference], id: PersonId) -> [ShiftId] {
  differences
    .filter(each => {
      each.actual == id
        and period.shifts.get(each.shift) is some(shift)
        and shift.volunteers.get(id) == :accepts
    })
    .map(each => each.shift)
}

// Their remedy can be worked out.
pub spec fn audit_can_pay(period: Period, differences: [Difference], id: PersonId) -> Bool {
  person = period.staff.get(id) else return true
  minutes = minutes_in(period, missed_in(differences, id))
    - minutes_in(period, extra_in(period, differences, id))
  can_make_good(period.agreement.remedy, person, minutes)
}

// Sets extra minutes against the missed shifts, and returns what's left of each. Without this, two
// people who got each other's shifts would both be owed one. The shortest shifts are canceled
// first, which leaves the fewest turns to make up.
fn turns_owed(missed: [Size], extra: Size) -> List<Size> {
  claim result.sum() == max(0, missed.sum() - extra)
  claim every minutes in result { minutes > 0 }

  shortest_first = missed.sorted()
  var turns = List<Size>(), credit = extra
  for at, minutes in shortest_first {
    invariant turns.sum() - credit == shortest_first[..at].sum() - extra
    invariant credit == 0 or turns.is_empty()

    if minutes > credit { turns.push(minutes - credit) }
    credit -= min(credit, minutes)
  }

  turns
}

fn review(period: Period, differences: [Difference], id: PersonId) -> PassedOver? {
  claim if succeeds {
    (result is not none) == differences.any(each => passes_over(each, id))
  }

  claim if succeeds and result is some(found) {
    found.person == id and is_owed_exactly(period, found)
  }

  claim if succeeds and result is some(found) {
    found.missed == missed_in(differences, id) and found.extra == extra_in(period, differences, id)
  }

  claim if audit_can_pay(period, differences, id) { succeeds }

  missed = differences.filter(each => passes_over(each, id)).map(each => each.shift)
  if missed.is_empty() { return none }

  extra = differences.filter(each => favors(period, each, id)).map(each => each.shift)
  prove extra == extra_in(period, differences, id)
  turns = turns_owed(period.lengths(missed), period.lengths(extra).sum())
  prove turns.sum() == max(0, minutes_in(period, missed) - minutes_in(period, extra))
  remedy = remedy_for(period.agreement.remedy, period.staff[id], turns)
  PassedOver { person: id, missed, extra, remedy }
}

// Lists those who were passed over, in order of seniority.
pub fn passed_over(period: Period, differences: [Difference]) -> List<PassedOver> {
  claim if succeeds {
    every id in 0..period.staff.size {
      result.count(found => found.person == id)
        == if differences.any(each => passes_over(each, id)) { 1 } else { 0 }
    }
  }

  claim if succeeds {
    every found in result { is_owed_exactly(period, found) }
  }

  claim if succeeds {
    every found in result {
      found.person < period.staff.size
        and found.missed == missed_in(differences, found.person)
        and found.extra == extra_in(period, differences, found.person)
    }
  }

  claim if every id in 0..period.staff.size { audit_can_pay(period, differences, id) } { succeeds }

  var listed = List<PassedOver>()
  for next in 0..period.staff.size {
    invariant every id in 0..period.staff.size {
      listed.count(found => found.person == id)
        == if id < next and differences.any(each => passes_over(each, id)) { 1 } else { 0 }
    }

    if review(period, differences, next) is some(found) { listed.push(found) }
  }

  listed
}
