// Why it's enough to check the rest around each new shift: it can't take away an earlier one's.
part of rest

pub proof fn rested_within(rule: RestRule, work: [Span], shift: Span, stretch: Span) {
  require rests_around(rule, work, shift, stretch)
  require stretch.end - stretch.start <= rule.max_stretch_minutes
  claim is_rested(rule, work, shift)
}

// Either the earlier shift is in the added one's stretch, or its own can be cut back to clear that.
proof fn keeps_a_stretch(
  rule: RestRule,
  work: [Span],
  earlier: Span,
  own: Span,
  added: Span,
  other: Span,
) {
  require work.has(earlier)
  require rests_around(rule, work, earlier, own), own.end - own.start <= rule.max_stretch_minutes
  require rests_around(rule, work, added, other),
    other.end - other.start <= rule.max_stretch_minutes
  claim is_rested(rule, work + [added], earlier)

  if earlier.end + rule.min_rest_minutes <= other.start {
    end = min(own.end, other.start - rule.min_rest_minutes)
    rested_within(rule, work + [added], earlier, Span { start: own.start, end })
  } else if other.end + rule.min_rest_minutes <= earlier.start {
    start = max(own.start, other.end + rule.min_rest_minutes)
    rested_within(rule, work + [added], earlier, Span { start, end: own.end })
  } else {
    rested_within(rule, work + [added], earlier, other)
  }
}

pub proof fn rested_beside_less(rule: RestRule, work: [Span], less: [Span], shift: Span) {
  require is_rested(rule, work, shift), every duty in less { duty == shift or work.has(duty) }
  claim is_rested(rule, less, shift)
}

pub proof fn stays_rested(rule: RestRule, work: [Span], earlier: Span, added: Span) {
  require work.has(earlier), is_rested(rule, work, earlier), is_rested(rule, work, added)
  claim is_rested(rule, work + [added], earlier)

  prove every own: Span, other: Span {
    if rests_around(rule, work, earlier, own)
        and own.end - own.start <= rule.max_stretch_minutes
        and rests_around(rule, work, added, other)
        and other.end - other.start <= rule.max_stretch_minutes {
      is_rested(rule, work + [added], earlier)
    }
  } by {
    keeps_a_stretch(rule, work, earlier, own, added, other)
  }
}

pub proof fn stays_safe(rule: RestRule, work: [Span], rostered: Int, added: Span) {
  require is_safe(rule, work, rostered), is_clear_of(work, added), is_rested(rule, work, added)
  claim is_safe(rule, work + [added], rostered)

  prove every at in 0..work.size {
    if at >= rostered { is_rested(rule, work + [added], work[at]) }
  } by {
    stays_rested(rule, work, work[at], added)
  }
}
