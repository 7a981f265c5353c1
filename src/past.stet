// What `carry --from` may leave out of a person's past, without changing any later shift's answer.
part proofs/past

import ./period { Person }
import ./rest { RestRule, is_rested, rested_within, rests_around }
import ./spans { Instant, Span, is_clear_of }

// The duty was followed by a full rest from all of `work`, and that was over by `from`.
spec fn is_rested_from(rule: RestRule, work: [Span], duty: Span, from: Instant) -> Bool {
  any pause: Span {
    is_full_rest(rule, work, pause) and duty.end <= pause.start and pause.end <= from
  }
}

spec fn is_full_rest(rule: RestRule, work: [Span], pause: Span) -> Bool {
  pause.end - pause.start >= rule.min_rest_minutes and is_clear_of(work, pause)
}

spec fn has_room_for(rule: RestRule, work: [Span], shift: Span) -> Bool {
  is_clear_of(work, shift) and is_rested(rule, work, shift)
}

// From `from` on, the same shifts fit beside `kept` as beside `work`, whatever is added to both.
spec fn stands_in_for(rule: RestRule, kept: [Span], work: [Span], from: Instant) -> Bool {
  every added: List<Span>, shift: Span {
    if shift.start >= from and (every duty in added { duty.start >= from }) {
      has_room_for(rule, kept + added, shift) == has_room_for(rule, work + added, shift)
    }
  }
}

// `kept` is some of the work, including all of it that ends after the cutoff.
spec fn is_cut_at(kept: [Span], work: [Span], cutoff: Instant) -> Bool {
  (every duty in kept { work.has(duty) })
    and every duty in work { duty.end <= cutoff or kept.has(duty) }
}

// Work that ended by the returned time isn't needed to judge any shift that starts at `from` or
// later. That time is `from` itself for someone who has just had a full rest.
pub fn find_cutoff(rule: RestRule, work: [Span], from: Instant) -> Instant {
  claim result <= from
  claim every kept: List<Span> {
    if is_cut_at(kept, work, result) { stands_in_for(rule, kept, work, from) }
  }

  claim every duty in work {
    if is_rested_from(rule, work, duty, from) { duty.end <= result }
  }

  // Walk back through the stretch that a shift would join, until it's too long for any to join it.
  var cutoff = from, since = from, until = from
  while until - since < rule.max_stretch_minutes {
    // The work that's kept reaches as far each way as the walk has.
    invariant is_walked(work, from, cutoff, since, until)

    earlier = work.filter(duty => duty.start < since)
    latest = earlier.max_by(duty => duty.end) else break
    if latest.end + rule.min_rest_minutes <= since { break }

    // This duty has to stay, and work that ends just at the cutoff is left out. So the cutoff can
    // be no later than the minute before it ends.
    cutoff = min(cutoff, latest.end - 1)
    since = latest.start
    until = max(until, latest.end)
  }

  prove every kept: List<Span> {
    if is_cut_at(kept, work, cutoff) { stands_in_for(rule, kept, work, from) }
  } by {
    safe_cut(rule, kept, work, from, cutoff, since, until)
  }

  cutoff
}

spec fn is_all_after(kept: [Span], whole: [Span], cutoff: Instant) -> Bool {
  kept == whole.filter(span => span.end > cutoff)
}

// All that ends after `from` stays, whole and in order, and nothing is added.
spec fn keeps_the_future(kept: [Span], whole: [Span], from: Instant) -> Bool {
  any cutoff: Instant { cutoff <= from and is_all_after(kept, whole, cutoff) }
}

// No past leave stays, and nor does any work or owed shift that a full rest from both has followed.
// The same later shifts fit beside their work, with what they're owed or without it. Nothing else
// changes.
pub spec fn lacks_only_the_past(
  rule: RestRule,
  whole: Person,
  next: Person,
  from: Instant,
) -> Bool {
  busy = whole.roster + whole.owed
  next == Person { ..whole, roster: next.roster, leave: next.leave, owed: next.owed }
    and next.leave == whole.leave.filter(span => span.end > from)
    and keeps_the_future(next.roster, whole.roster, from)
    and keeps_the_future(next.owed, whole.owed, from)
    and stands_in_for(rule, next.roster, whole.roster, from)
    and stands_in_for(rule, next.roster + next.owed, busy, from)
    and every span in next.roster + next.owed { not is_rested_from(rule, busy, span, from) }
}

fn ending_after(spans: [Span], cutoff: Instant) -> List<Span> {
  claim is_all_after(result, spans, cutoff)

  spans.filter(span => span.end > cutoff)
}

pub fn without_past(rule: RestRule, person: Person, from: Instant) -> Person {
  claim lacks_only_the_past(rule, person, result, from)

  // The roster decides what clashes together with `owed`, and who is eligible by itself. Either of
  // those can need more of it than the other.
  owed_cutoff = find_cutoff(rule, person.roster + person.owed, from)
  roster_cutoff = min(owed_cutoff, find_cutoff(rule, person.roster, from))
  Person {
    ..person,
    roster: ending_after(person.roster, roster_cutoff),
    leave: ending_after(person.leave, from),
    owed: ending_after(person.owed, owed_cutoff),
  }
}
