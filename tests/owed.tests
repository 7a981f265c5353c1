// Who is owed each shift of a closing, and what they get for it.
import overtime {
  Awards, Debt, Difference, Instant, PassedOver, Period, audit, carry, close, closing_text, settle,
}
import ../src/samples { ann, bo, cy, dee, hours }
import ./hospital {
  assignments, day_shift, daytime, east_and_west, four_nurses, makeup_monday, monday_and_wednesday,
  next_period, nurse, sunday, sunday_night, three_nurses, ward_shift,
}

// The remedies.

test "pay is charged for each shift after the last award, and uses no makeup minutes" {
  var week = monday_and_wednesday()
  week.staff[ann].makeup_minutes = 100
  week.agreement.charges.worked_percent = 2  // This is 9.6 minutes a shift.
  closed = close(week, Map.of_pairs([("mon", "Bo"), ("wed", "Cy")]))
  expect closed.passed_over
    == [Debt { person: ann, missed: [0, 1], clashing: [], remedy: :pay(960) }]
  expect closed.totals == [20, 70, 130] and closed.makeup == [100, 0, 0]
}

test "a makeup turn is added to the person's makeup minutes, and isn't charged" {
  monday = makeup_monday()
  expect closing_text(close(monday, Map.of_pairs([("mon", "Cy")]))) == """
    DIFFERENCES
    Shift  Due to  Went to
    mon    Bo      Cy

    PASSED OVER
    Person  Owed                     Missed  Clashing
    Bo      1 makeup turn (480 min)  mon     -

    TOTALS IN MINUTES
    Person  Opening  Charged  Closing
    Ann           0        0        0
    Bo           60        0       60
    Cy          120      480      600

    MAKEUP MINUTES
    Person  Opening  Used  Added  Closing
    Bo            0     0    480      480

    Next rotation: Ann, Bo, Cy

    """
}

test "a later award can't use the makeup minutes that the same closing adds" {
  var week = makeup_monday()
  week.shifts.push(day_shift("wed", 2))
  week.staff[bo].makeup_minutes = 100
  expect closing_text(close(week, Map.of_pairs([("mon", "Cy"), ("wed", "Bo")])))
    .contains("Person  Opening  Used  Added  Closing\nBo          100   100    480      480\n")
}

// Shifts that clash for whoever was due them.

test "nobody is owed for two shifts at the same hours, or for one while they really worked" {
  monday = three_nurses([day_shift("mon", 0), day_shift("mon2", 0)])
  lost_both = close(monday, Map.of_pairs([("mon", "Bo"), ("mon2", "Cy")]))
  expect lost_both.differences.map(each => each.due) == [:volunteered(ann), :volunteered(ann)]
  expect lost_both.passed_over
    == [Debt { person: ann, missed: [0], clashing: [1], remedy: :pay(480) }]
  expect lost_both.totals == [480, 540, 600]

  got_one = close(monday, Map.of_pairs([("mon", "Bo"), ("mon2", "Ann")]))
  expect got_one.differences.map(each => each.shift) == [0]
  expect got_one.passed_over == [Debt { person: ann, missed: [], clashing: [0], remedy: :nothing }]
  expect got_one.totals == [480, 540, 120]
}

test "someone whose only lost shift clashes is still listed" {
  monday = three_nurses([day_shift("mon", 0), day_shift("mon2", 0)])
  expect closing_text(close(monday, Map.of_pairs([("mon", "Bo"), ("mon2", "Ann")])))
    .contains("Person  Owed     Missed  Clashing\nAnn     nothing  -       mon\n")
}

// The next in line.

test "a shift that clashes for whoever was due it is owed to the next in line" {
  monday = east_and_west()
  closed = close(monday, Map.of_pairs([("east", "Cy"), ("west", "Dee")]))
  expect closed.differences.map(each => each.due) == [:volunteered(ann), :volunteered(ann)]
  expect closed.passed_over == [
    Debt { person: ann, missed: [0], clashing: [1], remedy: :pay(480) },
    Debt { person: bo, missed: [1], clashing: [], remedy: :pay(480) },
  ]
  expect closed.totals == [480, 540, 600, 660]
  expect carry(closed).staff[bo].owed == [daytime(0)]
}

test "the next in line gets a makeup turn too, and both turns are carried" {
  var monday = east_and_west()
  monday.agreement.remedy = :makeup_turns
  closed = close(monday, Map.of_pairs([("east", "Cy"), ("west", "Dee")]))
  expect closing_text(closed).contains("""
    Person  Owed                     Missed  Clashing
    Ann     1 makeup turn (480 min)  east    west
    Bo      1 makeup turn (480 min)  west    -

    """)
  expect closed.totals == [0, 60, 600, 660]
  expect next_period(closed).staff.map(person => (person.makeup_minutes, person.owed))
    == [(480, [daytime(0)]), (480, [daytime(0)]), (0, []), (0, [])]
}

test "only the first in line who could have worked a shift is owed it" {
  monday = east_and_west()
  closed = close(monday, Map.of_pairs([("east", "Dee"), ("west", "Ann")]))
  expect closed.passed_over == [
    Debt { person: ann, missed: [], clashing: [0], remedy: :nothing },
    Debt { person: bo, missed: [0], clashing: [], remedy: :pay(480) },
  ]
  expect closed.totals == [480, 540, 120, 660]
}

test "the line stops before whoever got the shift" {
  monday = east_and_west()
  closed = close(monday, Map.of_pairs([("east", "Bo"), ("west", "Cy")]))
  expect closed.passed_over == [Debt { person: ann, missed: [0], clashing: [1], remedy: :pay(480) }]
  expect closed.totals == [480, 540, 600, 180]
}

const eve = 4

test "a shift that someone was due comes before one that they were next in line for" {
  var monday = east_and_west()
  monday.staff.push(nurse("Eve", 240))
  monday.shifts.push(ward_shift("late", hours(15, 23), [bo, eve]))
  closed = close(monday, Map.of_pairs([("east", "Cy"), ("west", "Dee"), ("late", "Eve")]))
  expect closed.passed_over == [
    Debt { person: ann, missed: [0], clashing: [1], remedy: :pay(480) },
    Debt { person: bo, missed: [2], clashing: [], remedy: :pay(480) },
  ]
  expect closed.totals == [480, 540, 600, 660, 720]
}

// Shifts that earlier periods owed.

const monday_day = hours(7, 19)

fn monday_after_missing(first: Period, from: Instant?) -> Period {
  mon = ward_shift("mon", monday_day, [ann, cy])
  next_period(close(first, Map.of_pairs([("sun", "Bo")])), from, [mon])
}

test "nothing is owed for a shift that clashes with one that was owed in the last period" {
  first = sunday()
  expect close(first, Map.of_pairs([("sun", "Bo")])).passed_over
    == [Debt { person: ann, missed: [0], clashing: [], remedy: :pay(720) }]

  next = monday_after_missing(first, each(none, 0))
  expect next.staff[ann].owed == [sunday_night] and next.staff[ann].roster == []

  closed = close(next, Map.of_pairs([("mon", "Cy")]))
  expect closed.differences == [Difference { shift: 0, due: :volunteered(ann), actual: cy }]
  expect closed.passed_over == [Debt { person: ann, missed: [], clashing: [0], remedy: :nothing }]
  expect closed.totals == [720, 2720, 2720]
}

test "two clashing shifts in different periods make one makeup turn" {
  var first = sunday()
  first.agreement.remedy = :makeup_turns
  next = monday_after_missing(first, each(none, 0))
  expect close(next, Map.of_pairs([("mon", "Cy")])).makeup == [720, 0, 0]
}

test "a shift that clashes with `owed` goes down its line, though an audit takes no notice" {
  var monday = four_nurses([ward_shift("east", daytime(0), [ann, bo])])
  monday.staff[ann].owed = [daytime(0)]
  awards: Awards = Map.of_pairs([("east", "Cy")])
  closed = close(monday, awards)
  expect closing_text(closed).starts_with("""
    DIFFERENCES
    Shift  Due to  Went to
    east   Ann     Cy (compelled)

    PASSED OVER
    Person  Owed        Missed  Clashing
    Ann     nothing     -       east
    Bo      pay 480.00  east    -

    TOTALS IN MINUTES
    """)
  expect closed.totals == [0, 540, 600, 180] and closed.rotation == [ann, bo, dee, cy]
  expect audit(settle(monday), awards).passed_over
    == [PassedOver { person: ann, missed: [0], extra: [], remedy: :pay(480) }]
}

test "a shift that's only owed doesn't stop anyone from working" {
  next = monday_after_missing(sunday(), each(none, 0))
  expect assignments(settle(next)) == [("mon", :volunteered(ann))]

  closed = close(next, Map.of_pairs([("mon", "Ann")]))
  expect closed.differences == [] and closed.breaches == [] and closed.totals == [1440, 2720, 2000]
  expect carry(closed).staff[ann].owed == [sunday_night]
}
