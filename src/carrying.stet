// Opens the next period with what this one closed with.
import ./closing { Closing }
import ./period { Period, Person, PersonId }
import ./rest { RestRule, is_rested_from, stands_in_for }
import ./spans { Instant, Minutes, Span }

// Each case holds the person's name.
pub type CarryError = total_too_large(Text) | makeup_too_large(Text)

pub CarryError is Shown {
  fn text(self) -> LogLine {
    match self {
      :total_too_large(name) => "the closing total of {name} is too large to carry"
      :makeup_too_large(name) => "the makeup minutes of {name} are too large to carry"
    }
  }
}

// They have the figures, the work and the owed shifts that they closed with. Nothing else changes.
spec fn opens_as_closed(closing: Closing, id: Int, next: Person) -> Bool {
  person = closing.period.staff.get(id) else return false
  closing.totals.get(id) == Int(next.opening_minutes)
    and closing.makeup.get(id) == Int(next.makeup_minutes)
    and closing.work.get(id) == next.roster
    and closing.owed.get(id) == next.owed
    and next == Person {
      ..person,
      opening_minutes: next.opening_minutes,
      makeup_minutes: next.makeup_minutes,
      roster: next.roster,
      owed: next.owed,
    }
}

spec fn can_be_read(figures: [Int], id: Int) -> Bool {
  figures.get(id) is some(minutes) and 0 <= minutes <= 4_294_967_295
}

fn carried(closing: Closing, id: PersonId) -> Person {
  person = closing.period.staff[id]
  opening_minutes = Minutes.of(closing.totals[id]) else fail CarryError.total_too_large(person.name)
  makeup_minutes = Minutes.of(closing.makeup[id]) else fail CarryError.makeup_too_large(person.name)
  Person {
    ..person,
    opening_minutes,
    makeup_minutes,
    roster: closing.work[id],
    owed: closing.owed[id],
  }
}

pub fn carry(closing: Closing) -> Period {
  claim succeeds == every id in 0..closing.period.staff.size {
    can_be_read(closing.totals, id) and can_be_read(closing.makeup, id)
  }

  claim if succeeds {
    result.agreement == closing.period.agreement
      and result.from == closing.period.from
      and result.rotation == closing.rotation
      and result.shifts.is_empty()
      and result.staff.size == closing.period.staff.size
      and every id, next in result.staff { opens_as_closed(closing, id, next) }
  }

  var staff = List<Person>()
  for id in 0..closing.period.staff.size { staff.push(carried(closing, id)) }
  Period {
    agreement: closing.period.agreement,
    staff,
    rotation: closing.rotation,
    shifts: [],
    from: closing.period.from,
  }
}

spec fn is_all_after(kept: [Span], whole: [Span], cutoff: Instant) -> Bool {
  kept == whole.filter(span => span.end > cutoff)
}

// All that ends after `from` stays, whole and in order, and nothing is added.
spec fn keeps_the_future(kept: [Span], whole: [Span], from: Instant) -> Bool {
  any cutoff: Instant { cutoff <= from and is_all_after(kept, whole, cutoff) }
}

// No past leave stays, and nor does any work or owed shift that a full rest from both has followed.
// The same later shifts fit beside their work, with what they're owed or without it. Nothing else
// changes.
spec fn lacks_only_the_past(rule: RestRule, whole: Person, next: Person, from: Instant) -> Bool {
  busy = whole.roster + whole.owed
  next == Person { ..whole, roster: next.roster, leave: next.leave, owed: next.owed }
    and next.leave == whole.leave.filter(span => span.end > from)
    and keeps_the_future(next.roster, whole.roster, from)
    and keeps_the_future(next.owed, whole.owed, from)
    and stands_in_for(rule, next.roster, whole.roster, from)
    and stands_in_for(rule, next.roster + next.owed, busy, from)
    and every span in next.roster + next.owed { not is_rested_from(rule, busy, span, from) }
}

fn ending_after(spans: [Span], cutoff: Instant) -> List<Span> {
  claim is_all_after(result, spans, cutoff)

  spans.filter(span => span.end > cutoff)
}

fn without_past(rule: RestRule, person: Person, from: Instant) -> Person {
  claim lacks_only_the_past(rule, person, result, from)

  // The roster decides what clashes together with `owed`, and who is eligible by itself. Either of
  // those can need more of it than the other.
  owed_cutoff = rule.cutoff(person.roster + person.owed, from)
  roster_cutoff = min(owed_cutoff, rule.cutoff(person.roster, from))
  Person {
    ..person,
    roster: ending_after(person.roster, roster_cutoff),
    leave: ending_after(person.leave, from),
    owed: ending_after(person.owed, owed_cutoff),
  }
}

pub fn carry_from(closing: Closing, from: Instant) -> Period {
  claim succeeds == (carry(closing) succeeds)
  claim if succeeds and carry(closing) returns whole {
    result.agreement == whole.agreement
      and result.rotation == whole.rotation
      and result.shifts.is_empty()
      and result.staff.size == whole.staff.size
      and every id, person in result.staff {
        lacks_only_the_past(whole.agreement.rest, whole.staff[id], person, from)
      }
  }

  // The time is recorded, and never goes back, since what was left out is gone for good.
  claim if succeeds {
    result.from == if closing.period.from is some(later) and later > from { later } else { from }
  }

  next = carry(closing)
  Period {
    ..next,
    from: max(from, next.from else from),
    staff: next.staff.map(person => without_past(next.agreement.rest, person, from)),
  }
}
