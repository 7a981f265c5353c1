// Settling a period, and explaining one of its shifts.
import overtime {
  Breach, Charge, Period, Span, Standing, audit, audit_text, close, explain, explanation_text,
  instant_of, read_awards, settle, settlement_text,
}
import time
import ../src/samples { ann, bo, cy, hours }
import ./hospital {
  assignments, crowded_monday, day_shift, four_nurses, icu_shift, nurse, three_nurses, ward_shift,
}

// Who is eligible.

test "leave doesn't cancel a rostered duty, or the rest that's needed after it" {
  var week = four_nurses([ward_shift("tue", hours(24, 32), [ann, bo])])
  week.staff[ann].roster = [hours(7, 19)]
  week.staff[ann].leave = [hours(0, 24)]
  expect explanation_text(explain(settle(week), 0)) == """
    VOLUNTEERS
    Person  Total  What happened
    Ann         0  skipped: not enough rest
    Bo         60  worked: charged 480 min

    Goes to: Bo

    """
}

test "nobody is due a 12-hour night when the clocks go back, and nobody is owed it" {
  span = Span {
    start: instant_of(try time.parse("2027-11-06T19:00:00-04:00")),
    end: instant_of(try time.parse("2027-11-07T07:00:00-05:00")),
  }

  week = four_nurses([ward_shift("night", span, [ann, bo])])
  expect assignments(settle(week)) == [("night", :uncovered)]

  closed = close(week, Map.of_pairs([("night", "Bo")]))
  expect closed.breaches == [Breach { shift: 0, person: bo, obstacle: :unrested }]
  expect closed.passed_over == [] and closed.totals == [0, 840, 120, 180]
}

// The order of the shifts.

test "a move isn't kept if it leaves a shift uncovered that order of starts covers" {
  monday = crowded_monday()
  settled = settle(monday)
  expect assignments(settled)
    == [("day", :volunteered(bo)), ("short", :compelled(ann)), ("icu", :compelled(ann))]
  expect settled.totals == [780, 480] and settled.rotation == [bo, ann]
}

test "a move that spares someone a compulsory shift is kept" {
  var monday = crowded_monday()
  monday.shifts.truncate(2)
  settled = settle(monday)
  expect assignments(settled) == [("short", :volunteered(bo)), ("day", :volunteered(ann))]
  expect settled.totals == [540, 240]
}

test "a tie goes to order of starts" {
  var monday = crowded_monday()
  monday.shifts[2].volunteers[ann] = :accepts
  monday.staff.push(nurse("Cy", 900, ["RN", "ICU"]))
  monday.rotation = [cy, ann, bo]
  settled = settle(monday)
  expect assignments(settled)
    == [("day", :volunteered(bo)), ("short", :compelled(cy)), ("icu", :volunteered(ann))]
  expect settled.totals == [540, 480, 1140] and settled.rotation == [ann, bo, cy]
}

test "an audit and an explanation follow the order that's kept" {
  monday = crowded_monday()
  settled = settle(monday)
  source = `
    [{"shift": "day", "person": "Bo"},
     {"shift": "short", "person": "Ann"},
     {"shift": "icu", "person": "Ann"}]
    `
  expect audit_text(audit(settled, read_awards(source, monday)))
    == "Shifts that match: 3 of 3. People owed a remedy: 0.\n"
  expect explain(settled, 0).volunteers == [
    Standing { person: bo, total: 0, turn: :charged(Charge { reason: :worked, minutes: 480 }) },
    Standing { person: ann, total: 60, turn: :not_reached },
  ]
}

// Groups of shifts.

fn with_tuesday(day2: Span) -> Period {
  var days = crowded_monday()
  days.shifts += [ward_shift("day2", day2, [ann]), icu_shift("icu2", hours(47, 55))]
  days
}

test "a shift that starts a stretch and a rest after the last begins a group with its own moves" {
  days = with_tuesday(hours(39, 47))
  settled = settle(days)
  expect assignments(settled) == [
    ("day", :volunteered(bo)),
    ("short", :compelled(ann)),
    ("icu", :compelled(ann)),
    ("icu2", :compelled(ann)),
    ("day2", :compelled(bo)),
  ]
  expect settled.totals == [1260, 960] and settled.rotation == [ann, bo]
}

test "a shift that starts a minute sooner is in the same group, whose moves fall together" {
  days = with_tuesday(Span { start: 39 * 60 - 1, end: 47 * 60 - 1 })
  settled = settle(days)
  expect assignments(settled) == [
    ("day", :volunteered(bo)),
    ("short", :compelled(ann)),
    ("icu", :compelled(ann)),
    ("day2", :volunteered(ann)),
    ("icu2", :uncovered),
  ]
  expect settled.totals == [1260, 480] and settled.rotation == [bo, ann]
}

test "a group's moves are found from the rotation that the group before it finally left" {
  // Monday's move would have left Ann next in the rotation, and then Wednesday would need none.
  var days = crowded_monday()
  days.shifts += [ward_shift("early", hours(55, 63), []), ward_shift("late", hours(63, 71), [bo])]
  expect assignments(settle(days))[3..] == [("late", :volunteered(bo)), ("early", :compelled(ann))]
}

// Makeup minutes.

fn makeup_week() -> Period {
  var week = three_nurses([day_shift("mon", 0), day_shift("wed", 2, [bo]), day_shift("fri", 4)])
  week.staff[bo].makeup_minutes = 240
  week.staff[bo].leave = [hours(0, 24)]
  week.staff[cy].makeup_minutes = 600
  week
}

test "a settlement serves makeup minutes, and shows what was used" {
  week = makeup_week()
  expect settlement_text(settle(week)) == """
    ASSIGNMENTS
    Shift  Goes to
    mon    Cy
    wed    Cy
    fri    Ann

    TOTALS IN MINUTES
    Person  Opening  Charged  Closing
    Ann           0      480      480
    Bo           60      240      300
    Cy          120      960     1080

    MAKEUP MINUTES
    Person  Opening  Used  Added  Closing
    Bo          240   240      0        0
    Cy          600   600      0        0

    Next rotation: Ann, Bo, Cy

    """
}

test "an explanation shows the makeup minutes that volunteers held at the time, if any" {
  week = makeup_week()
  expect explanation_text(explain(settle(week), 1)) == """
    VOLUNTEERS
    Person  Total  Makeup  What happened
    Bo         60     240  refused: charged 240 min
    Cy        600     120  worked: charged 480 min
    Ann         0       0  not reached

    Goes to: Cy

    """
  expect not explanation_text(explain(settle(week), 2)).contains("Makeup")
}
