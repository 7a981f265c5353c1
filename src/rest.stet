// The rule about rest between spans of work.
part proofs/rest

import ./spans { Instant, Minutes, Span, is_clear_of }

// If no break at all counted as a rest, work could go on for ever without exceeding any stretch.
pub type RestMinutes = Minutes where it >= 1, "must be at least 1, which makes any break a rest"

// A stretch runs from one full rest to the next, and includes any shorter breaks.
pub data RestRule { min_rest_minutes: RestMinutes, max_stretch_minutes: Minutes }

pub fn RestRule.separates(self, a: Span, b: Span) -> Bool {
  a.end + @min_rest_minutes <= b.start or b.end + @min_rest_minutes <= a.start
}

// There is a full rest from all of `work` just before the stretch, and another just after it, and
// the shift is inside it.
spec fn rests_around(rule: RestRule, work: [Span], shift: Span, stretch: Span) -> Bool {
  stretch.start <= shift.start and shift.end <= stretch.end and every duty in work {
    duty.end + rule.min_rest_minutes <= stretch.start
      or (stretch.start <= duty.start and duty.end <= stretch.end)
      or stretch.end + rule.min_rest_minutes <= duty.start
  }
}

// The shift lies between two full rests that are no further apart than the longest stretch.
pub spec fn is_rested(rule: RestRule, work: [Span], shift: Span) -> Bool {
  any stretch: Span {
    rests_around(rule, work, shift, stretch)
      and stretch.end - stretch.start <= rule.max_stretch_minutes
  }
}

// `work` is a roster of `rostered` duties, followed by overtime. No overtime overlaps anything else
// in it, and each piece has its rest when all of the others are counted.
pub spec fn is_safe(rule: RestRule, work: [Span], rostered: Int) -> Bool {
  every at in 0..work.size {
    if at >= rostered {
      is_rested(rule, work, work[at]) and every other in 0..at {
        work[other].end <= work[at].start or work[at].end <= work[other].start
      }
    }
  }
}

// Returns the stretch that the shift would be part of. `work` may be in any order.
fn RestRule.stretch(self, work: [Span], shift: Span) -> Span {
  claim rests_around(self, work, shift, result)
  claim every other: Span {
    if rests_around(self, work, shift, other) { other.contains(result) }
  }

  var stretch = shift
  loop {
    near = work.first_where(duty => not @separates(stretch, duty) and not stretch.contains(duty))
      else return stretch
    stretch = Span { start: min(stretch.start, near.start), end: max(stretch.end, near.end) }
  }
}

// Says whether someone who has this work would still get their rest if they took the shift.
pub fn RestRule.allows(self, work: [Span], shift: Span) -> Bool {
  claim result == is_rested(self, work, shift)

  // Under any rule, nobody goes straight from one duty to another for more than the longest
  // stretch.
  claim every duty in work {
    if result and (duty.end == shift.start or shift.end == duty.start) {
      duty.minutes() + shift.minutes() <= @max_stretch_minutes
    }
  }

  @stretch(work, shift).minutes() <= @max_stretch_minutes
}

// The duty was followed by a full rest from all of `work`, and that was over by `from`.
pub spec fn is_rested_from(rule: RestRule, work: [Span], duty: Span, from: Instant) -> Bool {
  any pause: Span {
    is_full_rest(rule, work, pause) and duty.end <= pause.start and pause.end <= from
  }
}

spec fn is_full_rest(rule: RestRule, work: [Span], pause: Span) -> Bool {
  pause.end - pause.start >= rule.min_rest_minutes and is_clear_of(work, pause)
}

spec fn has_room_for(rule: RestRule, work: [Span], shift: Span) -> Bool {
  is_clear_of(work, shift) and is_rested(rule, work, shift)
}

// From `from` on, the same shifts fit beside `kept` as beside `work`, whatever is added to both.
pub spec fn stands_in_for(rule: RestRule, kept: [Span], work: [Span], from: Instant) -> Bool {
  every added: List<Span>, shift: Span {
    if shift.start >= from and (every duty in added { duty.start >= from }) {
      has_room_for(rule, kept + added, shift) == has_room_for(rule, work + added, shift)
    }
  }
}

// `kept` is some of the work, including all of it that ends after the cutoff.
pub spec fn is_cut_at(kept: [Span], work: [Span], cutoff: Instant) -> Bool {
  (every duty in kept { work.has(duty) })
    and every duty in work { duty.end <= cutoff or kept.has(duty) }
}

// Work that ended by the returned time isn't needed to judge any shift that starts at `from` or
// later. That time is `from` itself for someone who has just had a full rest.
pub fn RestRule.cutoff(self, work: [Span], from: Instant) -> Instant {
  claim result <= from
  claim every kept: List<Span> {
    if is_cut_at(kept, work, result) { stands_in_for(self, kept, work, from) }
  }

  claim every duty in work {
    if is_rested_from(self, work, duty, from) { duty.end <= result }
  }

  // Walk back through the stretch that a shift would join, until it's too long for any to join it.
  var cutoff = from, since = from, until = from
  while until - since < @max_stretch_minutes {
    // The work that's kept reaches as far each way as the walk has.
    invariant is_walked(work, from, cutoff, since, until)

    earlier = work.filter(duty => duty.start < since)
    latest = earlier.max_by(duty => duty.end) else break
    if latest.end + @min_rest_minutes <= since { break }
    cutoff = min(cutoff, latest.end - 1)
    since = latest.start
    until = max(until, latest.end)
  }

  prove every kept: List<Span> {
    if is_cut_at(kept, work, cutoff) { stands_in_for(self, kept, work, from) }
  } by {
    safe_cut(self, kept, work, from, cutoff, since, until)
  }

  cutoff
}
