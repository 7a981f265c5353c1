import ./rest { Length, Start, rule, span }

fn kept(work: [Span], from: Instant) -> List<Span> {
  work.filter(duty => duty.end > rule.cutoff(work, from))
}

test "work stops mattering once a full rest has followed it, and not a minute sooner" {
  expect kept([span(0, 480)], 960) == []
  expect kept([span(0, 480)], each(479, 480, 959)) == [span(0, 480)]
}

test "work matters back to the last full rest, whatever order the roster is in" {
  expect kept([span(600, 700), span(0, 120), span(800, 900)], 1000)
    == [span(600, 700), span(800, 900)]
  expect kept([span(600, 1100), span(0, 121)], 1000) == [span(600, 1100), span(0, 121)]
}

test "work doesn't matter if later work already leaves no room in the stretch" {
  expect kept([span(0, 480), span(480, 1000)], 1440) == [span(480, 1000)]
  expect kept([span(0, 480), span(480, 1000)], 1439) == [span(0, 480), span(480, 1000)]
  expect kept([span(0, 480), span(480, each(1440, 1441))], 600).size == 1
}

test "work doesn't matter if it lies inside work that's still going on" {
  expect kept([span(100, 200), span(0, 480)], 300) == [span(0, 480)]
}

test "work that's cut off frees no later shift, and no more could be cut off" (
  duties: List<(Start, Length)>,
  from: Start,
  min_rest: Length,
  max_stretch: Start,
) {
  small_rule = RestRule { min_rest_minutes: u32(min_rest), max_stretch_minutes: u32(max_stretch) }
  work = duties.map(((start, minutes)) => span(start, start + minutes))
  cutoff = small_rule.cutoff(work, from)
  expect cutoff <= from and is_safe_cut(small_rule, work, cutoff, from)

  // Work that hasn't begun may still be changed, so it's no reason to cut off more.
  begun = work.filter(duty => duty.start < from)
  expect is_safe_cut(small_rule, begun, cutoff, from)
  expect cutoff == from or not is_safe_cut(small_rule, begun, cutoff + 1, from)
}

fn can_take(small_rule: RestRule, work: [Span], shift: Span) -> Bool {
  not work.any(duty => duty.overlaps(shift)) and small_rule.allows(work, shift)
}

// Tries every shift that's near enough to tell.
fn is_safe_cut(small_rule: RestRule, work: [Span], cutoff: Instant, from: Instant) -> Bool {
  left = work.filter(duty => duty.end > cutoff)
  for start in from..45 {
    for end in start + 1..=start + 31 {
      shift = span(start, end)
      if can_take(small_rule, left, shift) != can_take(small_rule, work, shift) { return false }
    }
  }

  true
}
