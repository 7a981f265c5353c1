// Takes random wards through a run of short periods, each carried from the one before.
import random
import overtime {
  EarlyShiftError, Instant, Period, Person, Shift, carry, carry_from, close, read_period, settle,
  write_period,
}
import ../src/clerk
import ../src/samples { random_named_awards, random_wards }
import ./hospital { next_period }

// The shifts of one period, and the time that the next is carried from, if there is one.
data Batch { shifts: List<Shift>, next_from: Instant? = none }

// Deals out the ward's shifts in order of starts. Each time is at or before all the later shifts.
fn random_batches(seed: u64, ward: Period) -> List<Batch> {
  var rng = random.new(seed)
  by_start = ward.shifts.sorted_by(shift => shift.span.start)
  var batches = by_start.chunks(1 + rng.below(3)).map(shifts => Batch { shifts })
  for at in 1..batches.size {
    if rng.below(3) > 0 {
      batches[at - 1].next_from = batches[at].shifts[0].span.start - rng.below(3) * 240
    }
  }

  batches
}

// The ward before any of its shifts, with a rate for everyone so that any pay can be worked out.
fn opening(ward: Period) -> Period {
  Period {
    ..ward,
    staff: ward.staff.map(person => Person { ..person, hourly_rate: 40 }),
    shifts: [],
  }
}

test "wherever periods end, nobody is owed a shift that clashes with any so far" (seed: u64) {
  for ward in random_wards(seed) {
    // Each diary has all that a person has worked or been owed, whatever `carry` remembers.
    var period = opening(ward), diaries = ward.staff.map(person => person.owed)
    for batch in random_batches(seed, ward) {
      period.shifts = batch.shifts
      closed = close(period, random_named_awards(seed, period))
      for ruling in closed.rulings {
        worker = ruling.actual.outcome.worker() else continue
        diaries[worker].push(period.shifts[ruling.actual.shift].span)
      }

      for debt in closed.passed_over {
        for shift in debt.missed.map(id => period.shifts[id]) {
          expect clerk.obstacle(ward, debt.person, diaries[debt.person], shift) is none
          diaries[debt.person].push(shift.span)
        }

        // Nor is anyone denied a shift that they could have worked.
        for shift in debt.clashing.map(id => period.shifts[id]) {
          expect clerk.obstacle(ward, debt.person, diaries[debt.person], shift) is not none
        }
      }

      period = next_period(closed, batch.next_from)
    }
  }
}

test "however often the past is left behind, the same is due and the same is owed" (seed: u64) {
  for ward in random_wards(seed) {
    var whole = opening(ward), trimmed = opening(ward)
    for batch in random_batches(seed, ward) {
      whole.shifts = batch.shifts
      trimmed.shifts = batch.shifts
      expect settle(trimmed).decisions == settle(whole).decisions

      awards = random_named_awards(seed, whole)
      expected = close(whole, awards)
      closed = close(trimmed, awards)
      expect closed.rulings == expected.rulings and closed.passed_over == expected.passed_over
      whole = carry(expected)
      trimmed = next_period(closed, batch.next_from)
    }
  }
}

// The file for the first period, with the second one's shifts pasted in by a clerk.
fn with_shifts_pasted(period: Period, other: Period) -> Text {
  field = `"shifts": `
  (top, _) = write_period(period).cut_text(field)
  (_, shifts) = write_period(other).cut_text(field)
  top + field + (shifts else panic("a period's shifts are always written"))
}

test "a carried file is refused just if a shift is too early, or else judged as ever" (seed: u64) {
  var rng = random.new(seed)
  for ward in random_wards(seed) {
    shifts = copy ward.shifts.first_items(3)
    from = (rng.choice(shifts) else continue).span.start + rng.below(3) - 1
    first = opening(ward)
    closed = close(first, Map())
    whole = Period { ..carry(closed), shifts }
    is_too_early = shifts.any(shift => shift.span.start < from)
    trimmed = read_period(with_shifts_pasted(carry_from(closed, from), whole)) catch _ {
      expect is_too_early
      continue
    }

    awards = random_named_awards(seed, whole)
    expect settle(trimmed).decisions == settle(whole).decisions
    expect close(trimmed, awards).passed_over == close(whole, awards).passed_over
    expect not is_too_early
  }
}

test "nobody is charged in a later period for a shift that they've worked" (seed: u64) {
  for ward in random_wards(seed) {
    var period = opening(ward), worked = List<(Shift, Text)>()
    for batch in random_batches(seed, ward) {
      period.shifts = batch.shifts
      awards = random_named_awards(seed, period)
      worked += batch.shifts.filter_map(shift => (shift, try try awards.get(shift.name)))
      period = next_period(close(period, awards), batch.next_from)
    }

    for (shift, person) in worked {
      again = Period { ..ward, shifts: [Shift { ..shift, name: "again" }] }
      next = read_period(with_shifts_pasted(period, again)) catch EarlyShiftError(_) { continue }
      expect close(next, Map.of_pairs([("again", person)])) fails
    }
  }
}
