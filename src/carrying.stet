// Opens the next period with what this one closed with.
import ./closing { Closing }
import ./period { Period, Person, PersonId }
import ./rest { Instant, Minutes, RestRule, is_rested_from, stands_in_for }

// Each case holds the person's name.
pub type CarryError = total_too_large(Text) | makeup_too_large(Text)

pub CarryError is Shown {
  fn text(self) -> LogLine {
    match self {
      :total_too_large(name) => "the closing total of {name} is too large to carry"
      :makeup_too_large(name) => "the makeup minutes of {name} are too large to carry"
    }
  }
}

// They have the figures and the work that they closed with, and nothing else about them changes.
spec fn opens_as_closed(closing: Closing, id: Int, next: Person) -> Bool {
  person = closing.period.staff.get(id) else return false
  closing.totals.get(id) == Int(next.opening_minutes)
    and closing.makeup.get(id) == Int(next.makeup_minutes)
    and closing.work.get(id) == next.roster
    and next == Person {
      ..person,
      opening_minutes: next.opening_minutes,
      makeup_minutes: next.makeup_minutes,
      roster: next.roster,
    }
}

spec fn can_be_read(figures: [Int], id: Int) -> Bool {
  figures.get(id) is some(minutes) and 0 <= minutes <= 4_294_967_295
}

fn carried(closing: Closing, id: PersonId) -> Person {
  person = closing.period.staff[id]
  opening_minutes = Minutes.of(closing.totals[id]) else fail CarryError.total_too_large(person.name)
  makeup_minutes = Minutes.of(closing.makeup[id]) else fail CarryError.makeup_too_large(person.name)
  Person { ..person, opening_minutes, makeup_minutes, roster: closing.work[id] }
}

pub fn carry(closing: Closing) -> Period {
  claim succeeds == every id in 0..closing.period.staff.size {
    can_be_read(closing.totals, id) and can_be_read(closing.makeup, id)
  }

  claim if succeeds {
    result.agreement == closing.period.agreement
      and result.rotation == closing.rotation
      and result.shifts.is_empty()
      and result.staff.size == closing.period.staff.size
      and every id, next in result.staff { opens_as_closed(closing, id, next) }
  }

  var staff = List<Person>()
  for id in 0..closing.period.staff.size { staff.push(carried(closing, id)) }
  Period { agreement: closing.period.agreement, staff, rotation: closing.rotation, shifts: [] }
}

// All that ends after `from` stays, whole and in order. No other leave does, and nor does work that
// they've rested from. They have the rest for just the same later shifts. Nothing else changes.
spec fn lacks_only_the_past(rule: RestRule, whole: Person, next: Person, from: Instant) -> Bool {
  next == Person { ..whole, roster: next.roster, leave: next.leave }
    and next.leave == whole.leave.filter(span => span.end > from)
    and (any cutoff: Instant {
      cutoff <= from and next.roster == whole.roster.filter(duty => duty.end > cutoff)
    })
    and stands_in_for(rule, next.roster, whole.roster, from)
    and every duty in next.roster { not is_rested_from(rule, whole.roster, duty, from) }
}

fn without_past(rule: RestRule, person: Person, from: Instant) -> Person {
  claim lacks_only_the_past(rule, person, result, from)

  cutoff = rule.cutoff(person.roster, from)
  Person {
    ..person,
    roster: person.roster.filter(duty => duty.end > cutoff),
    leave: person.leave.filter(span => span.end > from),
  }
}

pub fn carry_from(closing: Closing, from: Instant) -> Period {
  claim succeeds == (carry(closing) succeeds)
  claim if succeeds and carry(closing) returns whole {
    result.agreement == whole.agreement
      and result.rotation == whole.rotation
      and result.shifts.is_empty()
      and result.staff.size == whole.staff.size
      and every id, person in result.staff {
        lacks_only_the_past(whole.agreement.rest, whole.staff[id], person, from)
      }
  }

  next = carry(closing)
  Period {
    ..next,
    staff: next.staff.map(person => without_past(next.agreement.rest, person, from)),
  }
}
