// Opens the next period with what this one closed with.
import ./closing { Closing }
import ./past { lacks_only_the_past, without_past }
import ./period { Period, Person, PersonId }
import ./spans { Instant, Minutes }

// Each case holds the person's name.
pub type CarryError = total_too_large(Text) | makeup_too_large(Text)

pub CarryError is Shown {
  fn text(self) -> LogLine {
    match self {
      :total_too_large(name) => "the closing total of {name} is too large to carry"
      :makeup_too_large(name) => "the makeup minutes of {name} are too large to carry"
    }
  }
}

// They have the figures, the work and the owed shifts that they closed with. Nothing else changes.
spec fn opens_as_closed(closing: Closing, id: Int, next: Person) -> Bool {
  person = closing.period.staff.get(id) else return false
  closing.totals.get(id) == Int(next.opening_minutes)
    and closing.makeup.get(id) == Int(next.makeup_minutes)
    and closing.work.get(id) == next.roster
    and closing.owed.get(id) == next.owed
    and next == Person {
      ..person,
      opening_minutes: next.opening_minutes,
      makeup_minutes: next.makeup_minutes,
      roster: next.roster,
      owed: next.owed,
    }
}

spec fn can_be_read(figures: [Int], id: Int) -> Bool {
  figures.get(id) is some(minutes) and 0 <= minutes <= 4_294_967_295
}

fn carried(closing: Closing, id: PersonId) -> Person {
  person = closing.period.staff[id]
  opening_minutes = Minutes.of(closing.totals[id]) else fail CarryError.total_too_large(person.name)
  makeup_minutes = Minutes.of(closing.makeup[id]) else fail CarryError.makeup_too_large(person.name)
  Person {
    ..person,
    opening_minutes,
    makeup_minutes,
    roster: closing.work[id],
    owed: closing.owed[id],
  }
}

pub fn carry(closing: Closing) -> Period {
  claim succeeds == every id in 0..closing.period.staff.size {
    can_be_read(closing.totals, id) and can_be_read(closing.makeup, id)
  }

  claim if succeeds {
    result.agreement == closing.period.agreement
      and result.from == closing.period.from
      and result.rotation == closing.rotation
      and result.shifts.is_empty()
      and result.staff.size == closing.period.staff.size
      and every id, next in result.staff { opens_as_closed(closing, id, next) }
  }

  var staff = List<Person>()
  for id in 0..closing.period.staff.size { staff.push(carried(closing, id)) }
  Period {
    agreement: closing.period.agreement,
    staff,
    rotation: closing.rotation,
    shifts: [],
    from: closing.period.from,
  }
}

pub fn carry_from(closing: Closing, from: Instant) -> Period {
  claim succeeds == (carry(closing) succeeds)
  claim if succeeds and carry(closing) returns whole {
    result.agreement == whole.agreement
      and result.rotation == whole.rotation
      and result.shifts.is_empty()
      and result.staff.size == whole.staff.size
      and every id, person in result.staff {
        lacks_only_the_past(whole.agreement.rest, whole.staff[id], person, from)
      }
  }

  // The time is recorded, and never goes back, since what was left out is gone for good.
  claim if succeeds {
    result.from == if closing.period.from is some(later) and later > from { later } else { from }
  }

  next = carry(closing)
  Period {
    ..next,
    from: max(from, next.from else from),
    staff: next.staff.map(person => without_past(next.agreement.rest, person, from)),
  }
}
