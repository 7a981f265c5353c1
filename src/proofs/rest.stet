// Why it's enough to check the rest around each new shift: it can't take away an earlier one's.
part of rest

proof fn rested_within(rule: RestRule, work: [Span], shift: Span, stretch: Span) {
  require rests_around(rule, work, shift, stretch)
  require stretch.end - stretch.start <= rule.max_stretch_minutes
  claim is_rested(rule, work, shift)
}

// Either the earlier shift is in the added one's stretch, or its own can be cut back to clear that.
proof fn keeps_a_stretch(
  rule: RestRule,
  work: [Span],
  earlier: Span,
  own: Span,
  added: Span,
  other: Span,
) {
  require work.has(earlier)
  require rests_around(rule, work, earlier, own), own.end - own.start <= rule.max_stretch_minutes
  require rests_around(rule, work, added, other),
    other.end - other.start <= rule.max_stretch_minutes
  claim is_rested(rule, work + [added], earlier)

  if earlier.end + rule.min_rest_minutes <= other.start {
    end = min(own.end, other.start - rule.min_rest_minutes)
    rested_within(rule, work + [added], earlier, Span { start: own.start, end })
  } else if other.end + rule.min_rest_minutes <= earlier.start {
    start = max(own.start, other.end + rule.min_rest_minutes)
    rested_within(rule, work + [added], earlier, Span { start, end: own.end })
  } else {
    rested_within(rule, work + [added], earlier, other)
  }
}

pub proof fn rested_beside_less(rule: RestRule, work: [Span], less: [Span], shift: Span) {
  require is_rested(rule, work, shift), every duty in less { duty == shift or work.has(duty) }
  claim is_rested(rule, less, shift)
}

pub proof fn stays_rested(rule: RestRule, work: [Span], earlier: Span, added: Span) {
  require work.has(earlier), is_rested(rule, work, earlier), is_rested(rule, work, added)
  claim is_rested(rule, work + [added], earlier)

  prove every own: Span, other: Span {
    if rests_around(rule, work, earlier, own)
        and own.end - own.start <= rule.max_stretch_minutes
        and rests_around(rule, work, added, other)
        and other.end - other.start <= rule.max_stretch_minutes {
      is_rested(rule, work + [added], earlier)
    }
  } by {
    keeps_a_stretch(rule, work, earlier, own, added, other)
  }
}

pub proof fn stays_safe(rule: RestRule, work: [Span], rostered: Int, added: Span) {
  require is_safe(rule, work, rostered), is_clear_of(work, added), is_rested(rule, work, added)
  claim is_safe(rule, work + [added], rostered)

  prove every at in 0..work.size {
    if at >= rostered { is_rested(rule, work + [added], work[at]) }
  } by {
    stays_rested(rule, work, work[at], added)
  }
}

// The rest of this file says why `cutoff` is safe. Its walk has covered `since` to `until`, and
// work that's kept marks each end of that, unless the end is `from`.
spec fn is_walked(
  work: [Span],
  from: Instant,
  cutoff: Instant,
  since: Instant,
  until: Instant,
) -> Bool {
  since <= cutoff <= from <= until
    and (since == from or any duty in work { duty.start == since and duty.end > cutoff })
    and (until == from or any duty in work { duty.start < from and duty.end == until })
}

// The stretch is full, or there's a full rest just before it.
spec fn ends_the_walk(rule: RestRule, work: [Span], since: Instant, until: Instant) -> Bool {
  until - since >= rule.max_stretch_minutes or every duty in work {
    duty.start >= since or duty.end + rule.min_rest_minutes <= since
  }
}

// A shift's stretch among the kept work serves for all of it, once it's cut back to `since`.
proof fn same_room(
  rule: RestRule,
  kept: [Span],
  work: [Span],
  shift: Span,
  from: Instant,
  cutoff: Instant,
  since: Instant,
  until: Instant,
) {
  require is_walked(work, from, cutoff, since, until), ends_the_walk(rule, work, since, until)
  require is_cut_at(kept, work, cutoff), shift.start >= from
  claim has_room_for(rule, kept, shift) == has_room_for(rule, work, shift)

  prove is_clear_of(kept, shift) == is_clear_of(work, shift)
  prove every own: Span {
    if rests_around(rule, work, shift, own) { rests_around(rule, kept, shift, own) }
  }

  prove every own: Span {
    if is_clear_of(work, shift)
        and rests_around(rule, kept, shift, own)
        and own.end - own.start <= rule.max_stretch_minutes {
      is_rested(rule, work, shift)
    }
  } by {
    rested_within(rule, work, shift, Span { start: max(own.start, since), end: own.end })
  }
}

proof fn safe_cut(
  rule: RestRule,
  kept: [Span],
  work: [Span],
  from: Instant,
  cutoff: Instant,
  since: Instant,
  until: Instant,
) {
  require is_walked(work, from, cutoff, since, until), ends_the_walk(rule, work, since, until)
  require is_cut_at(kept, work, cutoff)
  claim stands_in_for(rule, kept, work, from)

  prove every added: List<Span>, shift: Span {
    if shift.start >= from and (every duty in added { duty.start >= from }) {
      has_room_for(rule, kept + added, shift) == has_room_for(rule, work + added, shift)
    }
  } by {
    same_room(rule, kept + added, work + added, shift, from, cutoff, since, until)
  }
}
