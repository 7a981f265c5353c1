pub const rule = RestRule { min_rest_minutes: 480, max_stretch_minutes: 960 }

pub fn span(start: Instant, end: Instant) -> Span { Span { start, end } }

test "a double shift is allowed up to the longest stretch" {
  expect rule.allows([span(0, 480)], span(480, 960))
  expect not rule.allows([span(0, 480)], span(480, 961))
}

test "a break that is a minute short isn't a rest, before the shift or after it" {
  expect rule.allows([span(0, 480)], span(960, 1440))
  expect not rule.allows([span(0, 480)], span(959, 1440))
  expect rule.allows([span(960, 1440)], span(0, 480))
  expect not rule.allows([span(959, 1440)], span(0, 480))
}

test "a third shift in a row is refused, whatever order the roster is in" {
  expect not rule.allows([span(0, 480), span(480, 960)], span(960, 1440))
  expect not rule.allows([span(480, 960), span(0, 480)], span(960, 1440))
  expect not rule.allows([span(960, 1440), span(0, 480)], span(480, 960))
}

test "a shift can be too long by itself" { expect not rule.allows([], span(0, 961)) }

test "a roster that breaks the rule on another day doesn't rule the shift out" {
  expect rule.allows([span(0, 2000)], span(5000, 5480))
}

pub type Start = Int where 0 <= it <= 30
pub type Length = Int where 1 <= it <= 6

test "agrees with a count that goes minute by minute" (
  duties: List<(Start, Length)>,
  start: Start,
  length: Length,
  min_rest: Length,
  max_stretch: Start,
) {
  work = duties.map(((from, minutes)) => span(from, from + minutes))
  shift = span(start, start + length)

  var stretches = List<List<Int>>(), idle = 99
  for minute in 0..40 {
    if (work + [shift]).any(duty => duty.start <= minute < duty.end) {
      if idle >= min_rest { stretches.push([]) }
      stretches[stretches.size - 1].push(minute)
      idle = 0
    } else {
      idle += 1
    }
  }

  own = stretches.first_where(minutes => minutes.has(start)) else panic("the shift is worked")
  small_rule = RestRule { min_rest_minutes: u32(min_rest), max_stretch_minutes: u32(max_stretch) }
  expect small_rule.allows(work, shift) == (own[own.size - 1] - own[0] < max_stretch)
}
