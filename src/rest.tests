const rule = RestRule { min_rest_minutes: 480, max_stretch_minutes: 960 }

fn span(start: Instant, end: Instant) -> Span { Span { start, end } }

test "a double shift is allowed up to the longest stretch" {
  expect rule.allows([span(0, 480)], span(480, 960))
  expect not rule.allows([span(0, 480)], span(480, 961))
}

test "a break that is a minute short isn't a rest, before the shift or after it" {
  expect rule.allows([span(0, 480)], span(960, 1440))
  expect not rule.allows([span(0, 480)], span(959, 1440))
  expect rule.allows([span(960, 1440)], span(0, 480))
  expect not rule.allows([span(959, 1440)], span(0, 480))
}

test "a third shift in a row is refused, whatever order the roster is in" {
  expect not rule.allows([span(0, 480), span(480, 960)], span(960, 1440))
  expect not rule.allows([span(480, 960), span(0, 480)], span(960, 1440))
  expect not rule.allows([span(960, 1440), span(0, 480)], span(480, 960))
}

test "a shift can be too long by itself" { expect not rule.allows([], span(0, 961)) }

test "a roster that breaks the rule on another day doesn't rule the shift out" {
  expect rule.allows([span(0, 2000)], span(5000, 5480))
}

fn kept(work: [Span], from: Instant) -> List<Span> {
  work.filter(duty => duty.end > rule.cutoff(work, from))
}

test "work stops mattering once a full rest has followed it, and not a minute sooner" {
  expect kept([span(0, 480)], 960) == []
  expect kept([span(0, 480)], each(479, 480, 959)) == [span(0, 480)]
}

test "work matters back to the last full rest, whatever order the roster is in" {
  expect kept([span(600, 700), span(0, 120), span(800, 900)], 1000)
    == [span(600, 700), span(800, 900)]
  expect kept([span(600, 1100), span(0, 121)], 1000) == [span(600, 1100), span(0, 121)]
}

test "work doesn't matter if later work already leaves no room in the stretch" {
  expect kept([span(0, 480), span(480, 1000)], 1440) == [span(480, 1000)]
  expect kept([span(0, 480), span(480, 1000)], 1439) == [span(0, 480), span(480, 1000)]
  expect kept([span(0, 480), span(480, each(1440, 1441))], 600).size == 1
}

test "work doesn't matter if it lies inside work that's still going on" {
  expect kept([span(100, 200), span(0, 480)], 300) == [span(0, 480)]
}

type Start = Int where 0 <= it <= 30
type Length = Int where 1 <= it <= 6

test "agrees with a count that goes minute by minute" (
  duties: List<(Start, Length)>,
  start: Start,
  length: Length,
  min_rest: Length,
  max_stretch: Start,
) {
  work = duties.map(((from, minutes)) => span(from, from + minutes))
  shift = span(start, start + length)

  var stretches = List<List<Int>>(), idle = 99
  for minute in 0..40 {
    if (work + [shift]).any(duty => duty.start <= minute < duty.end) {
      if idle >= min_rest { stretches.push([]) }
      stretches[stretches.size - 1].push(minute)
      idle = 0
    } else {
      idle += 1
    }
  }

  own = stretches.first_where(minutes => minutes.has(start)) else panic("the shift is worked")
  small_rule = RestRule { min_rest_minutes: u32(min_rest), max_stretch_minutes: u32(max_stretch) }
  expect small_rule.allows(work, shift) == (own[own.size - 1] - own[0] < max_stretch)
}

test "work that's cut off frees no later shift, and no more could be cut off" (
  duties: List<(Start, Length)>,
  from: Start,
  min_rest: Length,
  max_stretch: Start,
) {
  small_rule = RestRule { min_rest_minutes: u32(min_rest), max_stretch_minutes: u32(max_stretch) }
  work = duties.map(((start, minutes)) => span(start, start + minutes))
  cutoff = small_rule.cutoff(work, from)
  expect cutoff <= from and is_safe_cut(small_rule, work, cutoff, from)

  // Work that hasn't begun may still be changed, so it's no reason to cut off more.
  begun = work.filter(duty => duty.start < from)
  expect is_safe_cut(small_rule, begun, cutoff, from)
  expect cutoff == from or not is_safe_cut(small_rule, begun, cutoff + 1, from)
}

fn can_take(small_rule: RestRule, work: [Span], shift: Span) -> Bool {
  not work.any(duty => duty.overlaps(shift)) and small_rule.allows(work, shift)
}

// Tries every shift that's near enough to tell.
fn is_safe_cut(small_rule: RestRule, work: [Span], cutoff: Instant, from: Instant) -> Bool {
  left = work.filter(duty => duty.end > cutoff)
  for start in from..45 {
    for end in start + 1..=start + 31 {
      shift = span(start, end)
      if can_take(small_rule, left, shift) != can_take(small_rule, work, shift) { return false }
    }
  }

  true
}
