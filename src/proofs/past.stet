// Why the work before a cutoff makes no difference to a later shift.
part of past

// The walk in `find_cutoff` has covered `since` to `until`, and work that's kept marks each end of
// that, unless the end is `from`.
spec fn is_walked(
  work: [Span],
  from: Instant,
  cutoff: Instant,
  since: Instant,
  until: Instant,
) -> Bool {
  since <= cutoff <= from <= until
    and (since == from or any duty in work { duty.start == since and duty.end > cutoff })
    and (until == from or any duty in work { duty.start < from and duty.end == until })
}

// The stretch is full, or there's a full rest just before it.
spec fn ends_the_walk(rule: RestRule, work: [Span], since: Instant, until: Instant) -> Bool {
  until - since >= rule.max_stretch_minutes or every duty in work {
    duty.start >= since or duty.end + rule.min_rest_minutes <= since
  }
}

// A shift's stretch among the kept work serves for all of it, once it's cut back to `since`.
proof fn same_room(
  rule: RestRule,
  kept: [Span],
  work: [Span],
  shift: Span,
  from: Instant,
  cutoff: Instant,
  since: Instant,
  until: Instant,
) {
  require is_walked(work, from, cutoff, since, until), ends_the_walk(rule, work, since, until)
  require is_cut_at(kept, work, cutoff), shift.start >= from
  claim has_room_for(rule, kept, shift) == has_room_for(rule, work, shift)

  prove is_clear_of(kept, shift) == is_clear_of(work, shift)
  prove every own: Span {
    if rests_around(rule, work, shift, own) { rests_around(rule, kept, shift, own) }
  }

  prove every own: Span {
    if is_clear_of(work, shift)
        and rests_around(rule, kept, shift, own)
        and own.end - own.start <= rule.max_stretch_minutes {
      is_rested(rule, work, shift)
    }
  } by {
    rested_within(rule, work, shift, Span { start: max(own.start, since), end: own.end })
  }
}

proof fn safe_cut(
  rule: RestRule,
  kept: [Span],
  work: [Span],
  from: Instant,
  cutoff: Instant,
  since: Instant,
  until: Instant,
) {
  require is_walked(work, from, cutoff, since, until), ends_the_walk(rule, work, since, until)
  require is_cut_at(kept, work, cutoff)
  claim stands_in_for(rule, kept, work, from)

  prove every added: List<Span>, shift: Span {
    if shift.start >= from and (every duty in added { duty.start >= from }) {
      has_room_for(rule, kept + added, shift) == has_room_for(rule, work + added, shift)
    }
  } by {
    same_room(rule, kept + added, work + added, shift, from, cutoff, since, until)
  }
}
