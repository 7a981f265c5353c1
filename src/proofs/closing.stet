// Why awards that follow the settlement close just as it did.
part of closing

// The awards are in the order of the decisions, and are to nobody where a shift is uncovered.
spec fn follow(awards: [AwardById], decisions: [Decision]) -> Bool {
  awards.size == decisions.size and every at, award in awards {
    award.shift == decisions[at].shift and award.person == decisions[at].outcome.worker()
  }
}

proof fn all_are_upheld(
  period: Period,
  decisions: [Decision],
  awards: [AwardById],
  rulings: [Ruling],
) {
  require every_turn_is_kept(period, decisions), follow(awards, decisions)
  require are_judged(period, awards, rulings)
  claim every ruling in rulings { ruling.actual.outcome == ruling.due }
  claim every award in awards { not is_rostered(period, award) }
  claim every_turn_is_kept(period, actual_in(rulings))
  claim shifts_in(actual_in(rulings)) == shifts_in(decisions)

  if awards.size > 0 {
    last = awards.size - 1
    all_are_upheld(period, decisions[..last], awards[..last], rulings[..last])
    order_decides_outcomes(period, decisions[..last], actual_in(rulings[..last]))
    prove every planned: Books {
      every real: Books {
        if are_books_after(period, decisions[..last], planned)
            and keeps_the_rules(period, planned, decisions[last])
            and are_books_after(period, actual_in(rulings[..last]), real)
            and is_judged(period, real, awards[last], rulings[last]) {
          rulings[last].actual.outcome == rulings[last].due
            and not is_rostered(period, awards[last])
            and keeps_the_rules(period, real, rulings[last].actual)
        }
      }
    } by {
      // The earlier awards left the books that the settlement had at this point.
      prove planned.totals == real.totals
      prove planned == real
    }

    prove actual_in(rulings)[..last] == actual_in(rulings[..last])
  }
}

// Awards that follow the settlement close with no differences, owe nothing, and end with its
// totals, makeup minutes and rotation.
pub fn closes_as_settled(period: Period, awards: [AwardById]) -> ProofOnly<Bool> {
  claim result

  settled = settle(period)
  replayed = replay.replay(period, awards)
  prove if follow(awards, settled.decisions) {
    every id: PersonId { newly_owed(period, replayed.rulings, id) == [] }
  } by {
    all_are_upheld(period, settled.decisions, awards, replayed.rulings)
    prove every id: PersonId { newly_owed(period, replayed.rulings, id) == [] } by {
      losses_are_listed(period, replayed.rulings, replayed.rulings.size, id)
    }
  }

  closed = close_by_id(period, awards) catch _ {
    return proof_only(not follow(awards, settled.decisions))
  }

  spec agrees = closed.differences == []
    and closed.passed_over == []
    and closed.totals == settled.totals
    and closed.makeup == settled.makeup
    and closed.rotation == settled.rotation
  prove if follow(awards, settled.decisions) { agrees } by {
    all_are_upheld(period, settled.decisions, awards, closed.rulings)
    order_decides_outcomes(period, settled.decisions, actual_in(closed.rulings))
    prove every ruling in closed.rulings { ruling.passed_over() is none }
    prove every id: PersonId { newly_owed(period, closed.rulings, id) == [] } by {
      losses_are_listed(period, closed.rulings, closed.rulings.size, id)
    }

    prove closed.differences == []
    prove every debt in closed.passed_over { false }
    prove every id in 0..period.staff.size { closed.totals[id] == settled.totals[id] }
    prove every id in 0..period.staff.size { closed.makeup[id] == settled.makeup[id] }
  }

  proof_only(not follow(awards, settled.decisions) or agrees)
}
