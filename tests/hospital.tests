// The helpers that the tests in this folder share. Those tests make only the calls that a user can.
// Hours are counted from the start of Monday.
import overtime {
  Agreement, ChargeRule, Closing, Instant, Minutes, Outcome, Period, Person, PersonId, RestRule,
  Settlement, Shift, Span, carry, carry_from, read_period, write_period,
}
import ../src/samples { ann, bo, cy, dee, hours, open_shift }

pub fn nurse(
  name: Str,
  opening_minutes: Minutes,
  take qualifications: List<Text> = ["RN"],
) -> Person {
  Person { name, qualifications, opening_minutes, hourly_rate: 40 }
}

// The rotation is in the order of the staff.
pub fn hospital(take staff: List<Person>, take shifts: List<Shift>) -> Period {
  agreement = Agreement {
    rest: RestRule { min_rest_minutes: 480, max_stretch_minutes: 720 },
    charges: ChargeRule { worked_percent: 100, refused_percent: 50, compelled_percent: 100 },
    remedy: :pay_percent(150),
  }

  Period { agreement, rotation: List.filled_by(staff.size, id => id), staff, shifts }
}

pub fn three_nurses(take shifts: List<Shift>) -> Period {
  hospital([nurse("Ann", 0), nurse("Bo", 60), nurse("Cy", 120)], shifts)
}

pub fn four_nurses(take shifts: List<Shift>) -> Period {
  hospital([nurse("Ann", 0), nurse("Bo", 60), nurse("Cy", 120), nurse("Dee", 180)], shifts)
}

// From 07:00 to 15:00, where Monday is day 0.
pub fn daytime(day: Int) -> Span { hours(day * 24 + 7, day * 24 + 15) }

pub fn ward_shift(name: Str, span: Span, accepts: [PersonId]) -> Shift {
  Shift { ..open_shift(span, accepts), name }
}

pub fn icu_shift(name: Str, span: Span) -> Shift { Shift { name, span, requires: ["RN", "ICU"] } }

// Ann, Bo and Cy all volunteer.
pub fn day_shift(name: Str, day: Int, refuses: [PersonId] = []) -> Shift {
  Shift { ..open_shift(daytime(day), [ann, bo, cy], refuses), name }
}

pub fn assignments(settled: Settlement) -> List<(Text, Outcome)> {
  settled.decisions.map(each => (settled.period.shifts[each.shift].name, each.outcome))
}

// The next period as a clerk gets it. It's carried, from a time if there is one, and printed. Then
// it's read back, and these shifts are added.
pub fn next_period(
  closed: Closing,
  from: Instant? = none,
  take shifts: List<Shift> = [],
) -> Period {
  carried = if from is some(time) { carry_from(closed, time) } else { carry(closed) }
  next = read_period(write_period(carried))
  Period { ..next, shifts: next.shifts + shifts }
}

// Periods that several files start from.

// Moving short ahead of day spares Ann a compulsory shift, but leaves her unrested for icu.
pub fn crowded_monday() -> Period {
  hospital(
    [nurse("Ann", 60, ["RN", "ICU"]), nurse("Bo", 0)],
    [
      ward_shift("day", hours(7, 15), [ann, bo]),
      ward_shift("short", hours(7, 11), [bo]),
      icu_shift("icu", hours(19, 27)),
    ],
  )
}

pub fn monday_and_wednesday() -> Period { three_nurses([day_shift("mon", 0), day_shift("wed", 2)]) }

// All four volunteer for two shifts at the same hours.
pub fn east_and_west() -> Period {
  four_nurses(["east", "west"].map(name => ward_shift(name, daytime(0), [ann, bo, cy, dee])))
}

// Ann is so far behind that she's due every shift that she wants.
pub fn ann_far_behind(take shifts: List<Shift>) -> Period {
  hospital([nurse("Ann", 0), nurse("Bo", 2000), nurse("Cy", 2000)], shifts)
}

pub const sunday_night = hours(-5, 7)

pub fn sunday() -> Period { ann_far_behind([ward_shift("sun", sunday_night, [ann, bo])]) }

pub fn makeup_monday() -> Period {
  var monday = three_nurses([ward_shift("mon", hours(7, 15), [bo, cy])])
  monday.agreement.remedy = :makeup_turns
  monday
}
