// Turns the minutes that someone is owed into makeup turns or pay, in an audit or a closing.
import ./charges { Percent }
import ./period { HourlyRate, Period, Person, RemedyRule, ShiftId }

pub type Money = Decimal(2)

// Makeup turns are given by their lengths in minutes.
pub type Remedy = nothing | makeup_turns(List<Size>) | pay(Money)

// Each case holds the person's name.
pub type PayError = no_rate(Text) | too_large(Text)

pub PayError is Shown {
  fn text(self) -> LogLine {
    match self {
      :no_rate(name) => "pay is owed to {name}, who has no hourly_rate"
      :too_large(name) => "the pay owed to {name} is too large to count"
    }
  }
}

pub spec fn minutes_in(period: Period, shifts: [ShiftId]) -> Int {
  shifts.sum(id => if period.shifts.get(id) is some(shift) {
    shift.span.end - shift.span.start
  } else {
    0
  })
}

// The pay is within half a cent of the exact amount, and a half goes up. A rate's units are
// ten-thousandths, so a cent is 600,000 of these products.
spec fn is_nearest_cent(pay: Money, minutes: Int, rate: HourlyRate, percent: Int) -> Bool {
  -300_000 < pay.units * 600_000 - rate.units * (minutes * percent) <= 300_000
}

// The remedy is of the agreement's kind, and is worth exactly these minutes, if there are any.
pub spec fn makes_good(rule: RemedyRule, person: Person, minutes: Int, remedy: Remedy) -> Bool {
  match remedy {
    :nothing => minutes <= 0
    :makeup_turns(turns) => minutes > 0
      and rule == :makeup_turns
      and turns.sum() == minutes
      and every turn in turns { turn > 0 }
    :pay(pay) => minutes > 0
      and rule is :pay_percent(percent)
      and person.hourly_rate is some(rate)
      and is_nearest_cent(pay, minutes, rate, percent)
  }
}

// No pay is owed for these minutes, or the person has a rate and the figures fit in an Int.
pub spec fn can_make_good(rule: RemedyRule, person: Person, minutes: Int) -> Bool {
  :pay_percent(percent) = rule else return true
  minutes <= 0
    or (person.hourly_rate is some(rate)
      and minutes * percent <= Int.max_value()
      and rate.units * (minutes * percent) <= Int.max_value())
}

// Rounds once, to the nearest cent.
fn pay_for(minutes: Int, rate: HourlyRate, percent: Percent) -> Money? {
  proved require minutes >= 0
  claim if result is some(pay) { is_nearest_cent(pay, minutes, rate, percent) }

  // There are 60 minutes in an hour, 100 percent in a whole, and 100 of a rate's units in a cent.
  cents = try rate.units.mul_div(try minutes.checked_mul(percent), 60 * 100 * 100, :half_up)
  Money.units(cents)
}

pub fn remedy_for(rule: RemedyRule, person: Person, turns: [Size]) -> Remedy {
  proved require every minutes in turns { minutes > 0 }
  claim if succeeds { makes_good(rule, person, turns.sum(), result) }
  claim if can_make_good(rule, person, turns.sum()) { succeeds }

  if turns.is_empty() { return :nothing }
  match rule {
    :makeup_turns => :makeup_turns(turns)
    :pay_percent(percent) => {
      rate = person.hourly_rate else fail PayError.no_rate(person.name)
      :pay(pay_for(turns.sum(), rate, percent) else fail PayError.too_large(person.name))
    }
  }
}
