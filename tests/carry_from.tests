// Leaving the past behind, as `carry --from` does.
import json
import overtime {
  Awards, Debt, Instant, Period, Span, audit, audit_text, carry, carry_from, close, closing_text,
  read_period, settle, settlement_text, write_period,
}
import ../src/samples { ann, bo, cy, hours, random_named_awards, random_wards }
import ./hospital {
  ann_far_behind, assignments, day_shift, daytime, four_nurses, makeup_monday, next_period, nurse,
  ward_shift,
}

const thursday: Instant = 72 * 60
const wednesday_night = hours(71, 79)
const midweek_leave = hours(24, 72)
const saturday_leave = hours(120, 144)

fn rostered_week() -> Period {
  var week = makeup_monday()
  week.agreement.charges.refused_percent = 100
  week.staff[ann].roster = [daytime(5), daytime(1), daytime(3)]
  week.staff[bo].leave = [midweek_leave, saturday_leave]
  week.staff[cy].roster = [wednesday_night]
  week.shifts.push(ward_shift("fri", daytime(4), []))
  week
}

const rostered_awards: Awards = Map.of_pairs([("mon", "Cy"), ("fri", "Ann")])

fn rostered_week_from(from: Instant) -> Period {
  next_period(close(rostered_week(), rostered_awards), from)
}

// What is left out.

test "carrying from before the period leaves nothing out" {
  next = next_period(close(rostered_week(), rostered_awards))
  expect next.staff[ann].roster == [daytime(5), daytime(1), daytime(3), daytime(4)]
  expect next.staff[bo].leave == [midweek_leave, saturday_leave]
  expect next.staff[cy].roster == [wednesday_night, daytime(0)]
  expect rostered_week_from(-10 * 1440) == Period { ..next, from: -10 * 1440 }
}

test "what ended by the time is left out, and the rest stays whole and in order" {
  is_over = each(true, false)
  next = rostered_week_from(if is_over { thursday } else { thursday - 1 })
  expect next.staff[ann].roster == [daytime(5), daytime(3), daytime(4)]
  expect next.staff[cy].roster == [wednesday_night]
  leave: List<Span> = if is_over { [saturday_leave] } else { [midweek_leave, saturday_leave] }
  expect next.staff[bo].leave == leave
}

test "carrying from after the period leaves everyone on the staff, with no roster or leave" {
  next = rostered_week_from(7 * 1440)
  expect next.staff.map(person => person.name) == ["Ann", "Bo", "Cy"]
  expect next.staff.all(person => person.roster.is_empty() and person.leave.is_empty())
}

test "a time before the period's from leaves that alone, and drops only what had ended by then" {
  var week = Period { ..four_nurses([]), from: thursday }
  week.staff[ann].roster = [daytime(0), daytime(1)]
  next = next_period(close(week, Awards()), from: 24 * 60)
  expect next.from == thursday and next.staff[ann].roster == [daytime(1)]
}

// What stays, because rest or a clash depends on it.

test "someone whose work ends just as the next period begins still gets their rest" {
  var next = next_period(close(makeup_monday(), Map.of_pairs([("mon", "Cy")])), 15 * 60)
  expect next.staff[cy].roster == [daytime(0)]
  next.shifts = [ward_shift("eve", hours(15, 23), [cy])]
  expect assignments(settle(next)) == [("eve", :compelled(ann))]
}

test "a night is left out once a full rest has followed it" {
  expect rostered_week_from(wednesday_night.end + 479).staff[cy].roster == [wednesday_night]
  expect rostered_week_from(wednesday_night.end + 480).staff[cy].roster == []
}

// Ann worked on Sunday until 15:00, and is owed a shift that would have been in the same stretch.
fn monday_after_dusk(from: Instant?) -> Period {
  var first = ann_far_behind([ward_shift("dusk", hours(-5, -1), [ann, bo])])
  first.staff[ann].roster = [hours(-13, -9)]
  early = ward_shift("early", hours(0, 4), [ann, cy])
  next_period(close(first, Map.of_pairs([("dusk", "Bo")])), from, [early])
}

test "work stays for as long as it shares a stretch with a shift that's owed" {
  next = monday_after_dusk(each(none, 0))
  closed = close(next, Map.of_pairs([("early", "Cy")]))
  expect closed.passed_over == [Debt { person: ann, missed: [], clashing: [0], remedy: :nothing }]
  expect closed.totals == [240, 2240, 2240]
  expect monday_after_dusk(thursday).staff[ann] == nurse("Ann", 240)
}

test "work that rest depends on stays, even where an owed shift fills the stretch" {
  var first = ann_far_behind([])
  first.staff[ann].roster = [hours(-9, -1)]
  first.staff[ann].owed = [hours(-12, 0)]
  next = next_period(close(first, Awards()), 0, [ward_shift("early", hours(0, 8), [ann, bo])])
  expect assignments(settle(next)) == [("early", :volunteered(bo))]
}

// What doesn't change.

test "the time that's carried from changes no figure" {
  from = each(-10_000_000_000, thursday - 1, thursday, 7 * 1440, 10_000_000_000)
  week = rostered_week()
  next = carry_from(close(week, rostered_awards), from)
  expect next.staff.map(person => person.opening_minutes) == [480, 60, 600]
  expect next.staff.map(person => person.makeup_minutes) == [0, 480, 0]
  expect next.rotation == [bo, cy, ann] and next.shifts == []
  if from.abs() == 10_000_000_000 {
    expect write_period(next) fails json.Error { path: "from", .. }  // No file can hold this time.
  } else {
    expect read_period(write_period(next)) == next
  }
}

test "the work and leave that stay still count in the next period" {
  var next = rostered_week_from(thursday)
  next.shifts = [day_shift("sat", 5), day_shift("sun", 6)]
  settled = settle(next)
  expect assignments(settled) == [("sat", :volunteered(cy)), ("sun", :volunteered(bo))]
  expect settled.totals == [480, 540, 1080]
}

test "the next period is settled and closed the same, with its past or without" (seed: u64) {
  for ward in random_wards(seed) {
    from = ward.shifts.first()?.span.start else continue
    var first = Period { ..ward, shifts: ward.shifts.filter(shift => shift.span.start < from) }
    first.agreement.remedy = :makeup_turns
    closed = close(first, random_named_awards(seed, first))

    shifts = ward.shifts.filter(shift => shift.span.start >= from)
    whole = Period { ..carry(closed), shifts }
    trimmed = Period { ..carry_from(closed, from), shifts }
    awards = random_named_awards(seed, whole)
    expect settlement_text(settle(trimmed)) == settlement_text(settle(whole))
    expect audit_text(audit(settle(trimmed), awards)) == audit_text(audit(settle(whole), awards))
    expect closing_text(close(trimmed, awards)) == closing_text(close(whole, awards))
  }
}
