// The rule about rest between spans of work.
part proofs/rest

import ./past { find_cutoff }
import ./spans { Instant, Minutes, Span, is_clear_of }

// If no break at all counted as a rest, work could go on for ever without exceeding any stretch.
pub type RestMinutes = Minutes where it >= 1, "must be at least 1, which makes any break a rest"

// A stretch runs from one full rest to the next, and includes any shorter breaks.
pub data RestRule { min_rest_minutes: RestMinutes, max_stretch_minutes: Minutes }

pub fn RestRule.separates(self, a: Span, b: Span) -> Bool {
  a.end + @min_rest_minutes <= b.start or b.end + @min_rest_minutes <= a.start
}

// There is a full rest from all of `work` just before the stretch, and another just after it, and
// the shift is inside it.
pub spec fn rests_around(rule: RestRule, work: [Span], shift: Span, stretch: Span) -> Bool {
  stretch.start <= shift.start and shift.end <= stretch.end and every duty in work {
    duty.end + rule.min_rest_minutes <= stretch.start
      or (stretch.start <= duty.start and duty.end <= stretch.end)
      or stretch.end + rule.min_rest_minutes <= duty.start
  }
}

// The shift lies between two full rests that are no further apart than the longest stretch.
pub spec fn is_rested(rule: RestRule, work: [Span], shift: Span) -> Bool {
  any stretch: Span {
    rests_around(rule, work, shift, stretch)
      and stretch.end - stretch.start <= rule.max_stretch_minutes
  }
}

// `work` is a roster of `rostered` duties, followed by overtime. No overtime overlaps anything else
// in it, and each piece has its rest when all of the others are counted.
pub spec fn is_safe(rule: RestRule, work: [Span], rostered: Int) -> Bool {
  every at in 0..work.size {
    if at >= rostered {
      is_rested(rule, work, work[at]) and every other in 0..at {
        work[other].end <= work[at].start or work[at].end <= work[other].start
      }
    }
  }
}

// Returns the stretch that the shift would be part of. `work` may be in any order.
fn RestRule.stretch(self, work: [Span], shift: Span) -> Span {
  claim rests_around(self, work, shift, result)
  claim every other: Span {
    if rests_around(self, work, shift, other) { other.contains(result) }
  }

  var stretch = shift
  loop {
    near = work.first_where(duty => not @separates(stretch, duty) and not stretch.contains(duty))
      else return stretch
    stretch = Span { start: min(stretch.start, near.start), end: max(stretch.end, near.end) }
  }
}

// Says whether someone who has this work would still get their rest if they took the shift.
pub fn RestRule.allows(self, work: [Span], shift: Span) -> Bool {
  claim result == is_rested(self, work, shift)

  // Under any rule, nobody goes straight from one duty to another for more than the longest
  // stretch.
  claim every duty in work {
    if result and (duty.end == shift.start or shift.end == duty.start) {
      duty.minutes() + shift.minutes() <= @max_stretch_minutes
    }
  }

  @stretch(work, shift).minutes() <= @max_stretch_minutes
}

// The library's users can call this, and only this module can declare it. past.stet has the rule.
pub fn RestRule.cutoff(self, work: [Span], from: Instant) -> Instant {
  find_cutoff(self, work, from)
}
