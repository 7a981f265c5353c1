// What is owed to the volunteers who were passed over.
import ./charges { Percent }
import ./comparison { Difference }
import ./period { HourlyRate, Period, Person, PersonId, RemedyRule, ShiftId }

pub type Money = Decimal(2)

// Makeup turns are given by their lengths in minutes.
pub type Remedy = nothing | makeup_turns(List<Size>) | pay(Money)

pub data PassedOver {
  person: PersonId,
  missed: List<ShiftId>,  // They were due these, and someone else got them.
  extra: List<ShiftId>,   // They volunteered for these, and got them out of turn.
  remedy: Remedy,
}

// Each case holds the person's name.
pub type PayError = no_rate(Text) | too_large(Text)

pub PayError is Shown {
  fn text(self) -> LogLine {
    match self {
      :no_rate(name) => "pay is owed to {name}, who has no hourly_rate"
      :too_large(name) => "the pay owed to {name} is too large to count"
    }
  }
}

pub spec fn minutes_in(period: Period, shifts: [ShiftId]) -> Int {
  shifts.sum(id => if period.shifts.get(id) is some(shift) {
    shift.span.end - shift.span.start
  } else {
    0
  })
}

// The pay is within half a cent of the exact amount, and a half goes up. A rate's units are
// ten-thousandths, so a cent is 600,000 of these products.
spec fn is_nearest_cent(pay: Money, minutes: Int, rate: HourlyRate, percent: Int) -> Bool {
  -300_000 < pay.units * 600_000 - rate.units * (minutes * percent) <= 300_000
}

// The remedy is of the agreement's kind, and is worth exactly these minutes, if there are any.
pub spec fn makes_good(rule: RemedyRule, person: Person, minutes: Int, remedy: Remedy) -> Bool {
  match remedy {
    :nothing => minutes <= 0
    :makeup_turns(turns) => minutes > 0
      and rule == :makeup_turns
      and turns.sum() == minutes
      and every turn in turns { turn > 0 }
    :pay(pay) => minutes > 0
      and rule is :pay_percent(percent)
      and person.hourly_rate is some(rate)
      and is_nearest_cent(pay, minutes, rate, percent)
  }
}

// No pay is owed for these minutes, or the person has a rate and the figures fit in an Int.
pub spec fn can_make_good(rule: RemedyRule, person: Person, minutes: Int) -> Bool {
  :pay_percent(percent) = rule else return true
  minutes <= 0
    or (person.hourly_rate is some(rate)
      and minutes * percent <= Int.max_value()
      and rate.units * (minutes * percent) <= Int.max_value())
}

// The remedy is for the minutes that they missed, less the extra ones that they got.
pub spec fn is_owed_exactly(period: Period, found: PassedOver) -> Bool {
  person = period.staff.get(found.person) else return false
  minutes = minutes_in(period, found.missed) - minutes_in(period, found.extra)
  makes_good(period.agreement.remedy, person, minutes, found.remedy)
}

fn passes_over(difference: Difference, id: PersonId) -> Bool {
  difference.due == :volunteered(id) and difference.actual is not none
}

fn favors(period: Period, difference: Difference, id: PersonId) -> Bool {
  difference.actual == id and period.shifts[difference.shift].is_wanted_by(id)
}

pub spec fn missed_in(differences: [Difference], id: PersonId) -> [ShiftId] {
  differences.filter(each => passes_over(each, id)).map(each => each.shift)
}

pub spec fn extra_in(period: Period, differences: [Difference], id: PersonId) -> [ShiftId] {
  differences
    .filter(each => {
      each.actual == id
        and period.shifts.get(each.shift) is some(shift)
        and shift.volunteers.get(id) == :accepts
    })
    .map(each => each.shift)
}

// Their remedy can be worked out.
pub spec fn is_payable(period: Period, differences: [Difference], id: PersonId) -> Bool {
  person = period.staff.get(id) else return true
  minutes = minutes_in(period, missed_in(differences, id))
    - minutes_in(period, extra_in(period, differences, id))
  can_make_good(period.agreement.remedy, person, minutes)
}

// Sets extra minutes against the missed shifts, and returns what's left of each. Without this, two
// people who got each other's shifts would both be owed one. The shortest shifts are canceled
// first, which leaves the fewest turns to make up.
fn turns_owed(missed: [Size], extra: Size) -> List<Size> {
  claim result.sum() == max(0, missed.sum() - extra)
  claim every minutes in result { minutes > 0 }

  shortest_first = missed.sorted()
  var turns = List<Size>(), credit = extra
  for at, minutes in shortest_first {
    invariant turns.sum() - credit == shortest_first[..at].sum() - extra
    invariant credit == 0 or turns.is_empty()

    if minutes > credit { turns.push(minutes - credit) }
    credit -= min(credit, minutes)
  }

  turns
}

// Rounds once, to the nearest cent.
fn pay_for(minutes: Int, rate: HourlyRate, percent: Percent) -> Money? {
  proved require minutes >= 0
  claim if result is some(pay) { is_nearest_cent(pay, minutes, rate, percent) }

  // There are 60 minutes in an hour, 100 percent in a whole, and 100 of a rate's units in a cent.
  cents = try rate.units.mul_div(try minutes.checked_mul(percent), 60 * 100 * 100, :half_up)
  Money.units(cents)
}

pub fn remedy_for(rule: RemedyRule, person: Person, turns: [Size]) -> Remedy {
  proved require every minutes in turns { minutes > 0 }
  claim if succeeds { makes_good(rule, person, turns.sum(), result) }
  claim if can_make_good(rule, person, turns.sum()) { succeeds }

  if turns.is_empty() { return :nothing }
  match rule {
    :makeup_turns => :makeup_turns(turns)
    :pay_percent(percent) => {
      rate = person.hourly_rate else fail PayError.no_rate(person.name)
      :pay(pay_for(turns.sum(), rate, percent) else fail PayError.too_large(person.name))
    }
  }
}

fn review(period: Period, differences: [Difference], id: PersonId) -> PassedOver? {
  claim if succeeds {
    (result is not none) == differences.any(each => passes_over(each, id))
  }

  claim if succeeds and result is some(found) {
    found.person == id and is_owed_exactly(period, found)
  }

  claim if succeeds and result is some(found) {
    found.missed == missed_in(differences, id) and found.extra == extra_in(period, differences, id)
  }

  claim if is_payable(period, differences, id) { succeeds }

  missed = differences.filter(each => passes_over(each, id)).map(each => each.shift)
  if missed.is_empty() { return none }

  extra = differences.filter(each => favors(period, each, id)).map(each => each.shift)
  prove extra == extra_in(period, differences, id)
  turns = turns_owed(period.lengths(missed), period.lengths(extra).sum())
  prove turns.sum() == max(0, minutes_in(period, missed) - minutes_in(period, extra))
  remedy = remedy_for(period.agreement.remedy, period.staff[id], turns)
  PassedOver { person: id, missed, extra, remedy }
}

// Lists those who were passed over, in order of seniority.
pub fn passed_over(period: Period, differences: [Difference]) -> List<PassedOver> {
  claim if succeeds {
    every id in 0..period.staff.size {
      result.count(found => found.person == id)
        == if differences.any(each => passes_over(each, id)) { 1 } else { 0 }
    }
  }

  claim if succeeds {
    every found in result { is_owed_exactly(period, found) }
  }

  claim if succeeds {
    every found in result {
      found.person < period.staff.size
        and found.missed == missed_in(differences, found.person)
        and found.extra == extra_in(period, differences, found.person)
    }
  }

  claim if every id in 0..period.staff.size { is_payable(period, differences, id) } { succeeds }

  var listed = List<PassedOver>()
  for next in 0..period.staff.size {
    invariant every id in 0..period.staff.size {
      listed.count(found => found.person == id)
        == if id < next and differences.any(each => passes_over(each, id)) { 1 } else { 0 }
    }

    if review(period, differences, next) is some(found) { listed.push(found) }
  }

  listed
}
