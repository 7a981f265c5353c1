// What follows for a whole period if each decision keeps the rules.
part of settlement

proof fn keeps_its_members(period: Period, decisions: [Decision]) {
  require every_turn_is_kept(period, decisions)
  claim every id: PersonId {
    rotation_after(period, decisions).has(id) == period.rotation.has(id)
  }

  claim every decision in decisions {
    if decision.outcome is :compelled(id) { period.rotation.has(id) }
  }

  if decisions.size > 0 { keeps_its_members(period, decisions[..decisions.size - 1]) }
}

// More work never makes someone eligible, so whoever is free at the end was free at each decision.
proof fn leaves_nobody_free(period: Period, decisions: [Decision]) {
  require every_turn_is_kept(period, decisions)
  claim every decision in decisions { overlooks_nobody(period, decisions, decision) }

  if decisions.size > 0 {
    earlier = decisions[..decisions.size - 1]
    leaves_nobody_free(period, earlier)
    keeps_its_members(period, earlier)
  }
}

proof fn suits_everyone(period: Period, decisions: [Decision]) {
  require every_turn_is_kept(period, decisions)
  claim every decision in decisions { is_suitable(period, decision) }

  if decisions.size > 0 { suits_everyone(period, decisions[..decisions.size - 1]) }
}

proof fn rests_everyone(period: Period, decisions: [Decision]) {
  require every_turn_is_kept(period, decisions)
  claim everyone_rests(period, decisions)

  if decisions.last() is some(last) {
    earlier = decisions[..decisions.size - 1]
    rests_everyone(period, earlier)
    if last.outcome.worker() is some(id) {
      work = work_of(period, earlier, id)
      span = period.shifts[last.shift].span
      stays_safe(period.agreement.rest, work, period.staff[id].roster.size, span)
    }
  }
}

// The decisions are for a whole number of groups, and each group is in an order that it may have.
spec fn is_ordered_so_far(period: Period, by_start: [ShiftId], decisions: [Decision]) -> Bool {
  decisions.size <= by_start.size
    and is_boundary(period, by_start, decisions.size)
    and is_permutation(shifts_in(decisions), by_start[..decisions.size])
    and keeps_days_apart(period, shifts_in(decisions))
    and every_group_earns_its_order(period, by_start, decisions)
}

proof fn adds_a_group(period: Period, by_start: [ShiftId], earlier: [Decision], made: [Decision]) {
  require is_by_start_from(period, by_start, 0), is_ordered_so_far(period, by_start, earlier)
  require is_group(period, by_start, earlier.size, earlier.size + made.size)
  require earns_its_order(period, earlier, made, by_start[earlier.size..earlier.size + made.size])
  require keeps_days_apart(period, shifts_in(made))
  claim is_ordered_so_far(period, by_start, earlier + made)

  prove shifts_in(earlier + made) == shifts_in(earlier) + shifts_in(made)

  ordering.joins(period, by_start, shifts_in(earlier), shifts_in(made))
}

spec fn are_alike(a: Decision, b: Decision) -> Bool {
  a.outcome == b.outcome and every id: PersonId {
    a.minutes_charged(id) == b.minutes_charged(id)
      and a.charges.get(id)?.reason == b.charges.get(id)?.reason
  }
}

proof fn leaves_no_choice(period: Period, books: Books, a: Decision, b: Decision) {
  require keeps_the_rules(period, books, a), keeps_the_rules(period, books, b), a.shift == b.shift
  claim are_alike(a, b)
}

// An order has just one set of outcomes that keeps the rules. So what `earns_its_order` compares a
// group with is what order of starts really gives.
pub proof fn order_decides_outcomes(period: Period, a: [Decision], b: [Decision]) {
  require every_turn_is_kept(period, a), every_turn_is_kept(period, b)
  require shifts_in(a) == shifts_in(b)
  claim a.map(each => each.outcome) == b.map(each => each.outcome)
  claim rotation_after(period, a) == rotation_after(period, b)
  claim every id: PersonId { work_of(period, a, id) == work_of(period, b, id) }
  claim every id: PersonId { makeup_after(period, a, id) == makeup_after(period, b, id) }
  claim every id: PersonId {
    a.sum(each => each.minutes_charged(id)) == b.sum(each => each.minutes_charged(id))
  }

  if a.size > 0 {
    last = a.size - 1
    order_decides_outcomes(period, a[..last], b[..last])
    prove every ours: Books {
      every theirs: Books {
        if are_books_after(period, a[..last], ours)
            and keeps_the_rules(period, ours, a[last])
            and are_books_after(period, b[..last], theirs)
            and keeps_the_rules(period, theirs, b[last]) {
          are_alike(a[last], b[last])
        }
      }
    } by {
      // The earlier decisions lead to the same books, so the last ones are alike too.
      prove ours.totals == theirs.totals
      prove ours.makeup == theirs.makeup
      prove ours == theirs
      leaves_no_choice(period, ours, a[last], b[last])
    }

    prove are_alike(a[last], b[last])
  }
}
