// Compares the library with people who work by hand, on random wards under random agreements.
import ./auditing { audit_by_id }
import ./auditor
import ./awards { AwardById }
import ./bookkeeper
import ./clerk
import ./closing { close_by_id }
import ./explanation { explain }
import ./samples {
  careless_award_list, eager_wards, random_award_list, random_awards, random_wards, repeated_wards,
}
import ./settlement { settle }

test "the settlement agrees with a clerk who works by hand" (seed: u64) {
  for period in random_wards(seed) + repeated_wards(seed) {
    settled = settle(period)
    by_hand = clerk.settle(period)
    expect settled.decisions == by_hand.decisions
    expect settled.totals == by_hand.totals
    expect settled.makeup == by_hand.makeup
    expect settled.rotation == by_hand.rotation
  }
}

test "no group is worse off than it would be in order of starts" (seed: u64) {
  for period in random_wards(seed) + repeated_wards(seed) {
    order = settle(period).decisions.map(decision => decision.shift)
    var start = 0
    for group in clerk.groups(period) {
      end = start + group.size
      expect order[start..end].sorted() == group.sorted()
      expect clerk.trouble(period, order[..end]) <= clerk.trouble(period, order[..start] + group)
      start = end
    }
  }
}

test "the random wards have moved shifts, refusals, compulsion and uncovered shifts" {
  var moved = 0, refused = 0, compelled = 0, uncovered = 0
  for period in List.filled_by(10, seed => random_wards(u64(seed))).flat_map(wards => wards) {
    decisions = settle(period).decisions
    if decisions.map(each => each.shift) != period.shifts_by_start() { moved += 1 }
    if decisions.any(each => each.charges.any((_, charge) => charge.reason == :refused)) {
      refused += 1
    }

    if decisions.any(each => each.outcome is :compelled(_)) { compelled += 1 }
    if decisions.any(each => each.outcome == :uncovered) { uncovered += 1 }
  }

  // Each is in at least a tenth of these 200 wards.
  expect [moved, refused, compelled, uncovered].all(count => count >= 20)
}

test "the audit agrees with an auditor who works by hand" (seed: u64) {
  for period in random_wards(seed) {
    settled = settle(period)
    awards = random_awards(seed, period, settled)
    by_hand = auditor.audit(period, settled, awards) catch expected {
      found = audit_by_id(settled, awards) catch e {
        expect e == expected
        continue
      }

      panic("{found} was returned, though {expected}")
    }

    expect audit_by_id(settled, awards) == by_hand
  }
}

test "each explanation agrees with the clerk's books at the time" (seed: u64) {
  for period in random_wards(seed) {
    settled = settle(period)
    order = settled.decisions.map(decision => decision.shift)
    for at, shift in order {
      expect explain(settled, shift) == clerk.explain(period, order[..at], shift)
    }
  }
}

test "the closing agrees with a bookkeeper who works by hand" (seed: u64) {
  is_careless = each(false, true)
  for period in random_wards(seed) + eager_wards(seed) {
    settled = settle(period)
    awards = if is_careless {
      careless_award_list(seed, period, settled)
    } else {
      random_award_list(seed, period, settled)
    }

    by_hand = bookkeeper.close(period, awards) catch expected {
      _ = close_by_id(period, awards) catch e {
        expect "{e}" == "{expected}"
        continue
      }

      panic("the period was closed, though {expected}")
    }

    closed = close_by_id(period, awards)
    expect closed.rulings.map(ruling => ruling.actual) == by_hand.books.decisions
    expect closed.differences == by_hand.differences
    expect closed.breaches == by_hand.breaches
    expect closed.passed_over == by_hand.passed_over
    expect closed.totals == by_hand.books.totals
    expect closed.makeup == by_hand.books.makeup
    expect closed.rotation == by_hand.books.rotation
  }
}

test "awards that follow the settlement close with no differences, and its figures" (seed: u64) {
  for period in random_wards(seed) + repeated_wards(seed) {
    settled = settle(period)
    awards =
      settled.decisions.map(each => AwardById { shift: each.shift, person: each.outcome.worker() })
    closed = close_by_id(period, awards)
    expect closed.differences == [] and closed.breaches == [] and closed.passed_over == []
    expect closed.totals == settled.totals
    expect closed.makeup == settled.makeup
    expect closed.rotation == settled.rotation
  }
}

test "a shift that passed over someone who had room for it is owed to one person" (seed: u64) {
  for ward in eager_wards(seed) {
    var period = copy ward
    period.agreement.remedy = :makeup_turns
    closed = close_by_id(period, random_award_list(seed, period, settle(period)))

    var books = clerk.open_books(period)
    for decision in closed.rulings.map(ruling => ruling.actual) {
      shift = period.shifts[decision.shift]
      owed = closed.passed_over.count(debt => debt.missed.has(decision.shift))
      expect owed <= 1
      for id in clerk.call_list(books, shift) {
        if (decision.outcome.worker() else break) == id { break }
        busy = closed.work[id] + closed.owed[id]
        if shift.is_wanted_by(id) and clerk.obstacle(period, id, busy, shift) is none {
          expect owed == 1
        }
      }

      clerk.write_down(period, edit books, decision)
    }
  }
}
