// Looks over a closing's awards as a whole, for one that was closed before and for any that are
// missing. An audit does neither.
import ./awards { AwardById }
import ./period { Period, ShiftId }

pub data AlreadyRosteredError { shift: Text, person: Text }

pub AlreadyRosteredError is Shown {
  fn text(self) -> LogLine {
    "shift {@shift} is awarded to {@person}, whose roster already has it"
  }
}

// Its person's roster has an entry with exactly the shift's start and end.
pub spec fn is_rostered(period: Period, award: AwardById) -> Bool {
  award.person is some(id)
    and period.staff.get(id) is some(person)
    and period.shifts.get(award.shift) is some(shift)
    and person.roster.has(shift.span)
}

// `carry` rosters each shift that it has charged, so to close such an award would charge it twice.
pub fn check_not_rostered(period: Period, awards: [AwardById]) {
  claim succeeds == every award in awards { not is_rostered(period, award) }

  for award in awards {
    person = period.staff[award.person else continue]
    shift = period.shifts[award.shift]
    if person.roster.has(shift.span) {
      fail AlreadyRosteredError { shift: shift.name, person: person.name }
    }
  }
}

// These are the shifts that no award names, in the period's order.
pub spec fn are_the_unawarded(period: Period, awards: [AwardById], shifts: [ShiftId]) -> Bool {
  (every at in 1..shifts.size { shifts[at - 1] < shifts[at] }) and every shift: ShiftId {
    shifts.has(shift)
      == (shift < period.shifts.size and every award in awards { award.shift != shift })
  }
}

pub fn find_unawarded(period: Period, awards: [AwardById]) -> List<ShiftId> {
  claim are_the_unawarded(period, awards, result)

  awarded = Set.of(awards.map(award => award.shift))
  var shifts = List<ShiftId>()
  for shift in 0..period.shifts.size {
    if not awarded.has(shift) { shifts.push(shift) }
  }

  shifts
}
