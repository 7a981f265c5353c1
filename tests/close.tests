// Closing a period: how its awards are judged, charged or refused. owed.tests has what's owed.
import overtime {
  AlreadyRosteredError, Awards, Breach, Debt, Difference, NameError, Period, Span, audit, close,
  closing_text, read_awards, settle,
}
import ../src/samples { ann, bo, cy, hours, random_named_awards, random_wards }
import ./hospital {
  day_shift, daytime, east_and_west, four_nurses, monday_and_wednesday, next_period, sunday,
  sunday_night, three_nurses, ward_shift,
}

// Judging and charging the awards.

test "awards are judged in the order that they're listed" {
  week = monday_and_wednesday()
  wed = `{"shift": "wed", "person": "Ann"}`
  mon = `{"shift": "mon", "person": "Bo"}`
  fair = close(week, read_awards("[{wed}, {mon}]", week))
  expect fair.differences == [] and fair.totals == [480, 540, 120]

  unfair = close(week, read_awards("[{mon}, {wed}]", week))
  expect unfair.passed_over == [Debt { person: ann, missed: [0], clashing: [], remedy: :pay(480) }]
  expect unfair.totals == [960, 540, 120]
}

test "after a skipped call, a closing pays whoever was skipped, though an audit doesn't" {
  week = monday_and_wednesday()
  awards: Awards = Map.of_pairs([("mon", "Cy"), ("wed", "Ann")])
  expect audit(settle(week), awards).passed_over.map(each => (each.person, each.remedy))
    == [(ann, :nothing), (bo, :pay(480))]
  expect closing_text(close(week, awards)) == """
    DIFFERENCES
    Shift  Due to  Went to
    mon    Ann     Cy

    PASSED OVER
    Person  Owed        Missed  Clashing
    Ann     pay 480.00  mon     -

    TOTALS IN MINUTES
    Person  Opening  Charged  Closing
    Ann           0      960      960
    Bo           60        0       60
    Cy          120      480      600

    Next rotation: Ann, Bo, Cy

    """
}

test "an ineligible award is listed, is charged and moves the rotation" {
  var week =
    three_nurses([day_shift("mon", 0, refuses: [bo]), ward_shift("wed", hours(55, 63), [])])
  week.staff[cy].leave = [hours(48, 72)]
  week.rotation = [bo, cy, ann]
  expect closing_text(close(week, Map.of_pairs([("mon", "Cy"), ("wed", "Cy")]))) == """
    DIFFERENCES
    Shift  Due to          Went to
    mon    Ann             Cy
    wed    Bo (compelled)  Cy (compelled)

    INELIGIBLE AWARDS
    Shift  Went to  Problem
    wed    Cy       on leave

    PASSED OVER
    Person  Owed        Missed  Clashing
    Ann     pay 480.00  mon     -

    TOTALS IN MINUTES
    Person  Opening  Charged  Closing
    Ann           0      480      480
    Bo           60      240      300
    Cy          120      960     1080

    Next rotation: Bo, Ann, Cy

    """
}

test "an award to nobody charges its refusals, and a canceled shift charges nobody" {
  week = three_nurses([day_shift("mon", 0, refuses: [ann, cy]), day_shift("wed", 2)])
  unworked = close(week, Map.of_pairs([("mon", none), ("wed", "Bo")]))
  expect unworked.differences == [Difference { shift: 0, due: :volunteered(bo), actual: none }]
  expect unworked.passed_over == [] and unworked.totals == [240, 540, 360]

  canceled = close(week, Map.of_pairs([("wed", "Ann")]))
  expect canceled.differences == [] and canceled.totals == [480, 60, 120]
}

// Awards that are refused.

test "a closing is refused over an unknown name, or pay that's owed to someone with no rate" {
  var week = monday_and_wednesday()
  week.staff[ann].hourly_rate = none
  expect close(week, Map.of_pairs([("sun", none)])) fails NameError { name: "sun", .. }
  expect close(week, Map.of_pairs([("mon", "Di")])) fails NameError { name: "Di", .. }
  expect close(week, Map.of_pairs([("mon", "Bo")])) fails :no_rate("Ann")
  expect close(week, Map.of_pairs([("mon", "Ann")])).totals == [480, 60, 120]
}

// Ann worked sun, and the next period lists a shift of that name at these times.
fn sunday_again(span: Span) -> Period {
  again = ward_shift("sun", span, [ann, bo])
  next_period(close(sunday(), Map.of_pairs([("sun", "Ann")])), shifts: [again])
}

test "a shift that was carried can't be awarded to the same person again" {
  next = sunday_again(sunday_night)
  expect close(next, Map.of_pairs([("sun", "Ann")])) fails AlreadyRosteredError {
    shift: "sun",
    person: "Ann",
  }

  expect close(next, Map.of_pairs([("sun", each("Bo", none))])) succeeds
}

test "an award that only overlaps a roster's entry is ineligible, and is charged" {
  next = sunday_again(each(hours(-5, 6), hours(-4, 7)))
  closed = close(next, Map.of_pairs([("sun", "Ann")]))
  expect closed.breaches == [Breach { shift: 0, person: ann, obstacle: :already_working }]
  expect closed.passed_over == [Debt { person: bo, missed: [0], clashing: [], remedy: :pay(660) }]
  expect closed.totals == [1380, 2660, 2000]
}

test "two awards to one person at the same hours aren't refused, and are both ineligible" {
  monday = four_nurses(["east", "west"].map(name => ward_shift(name, daytime(0), [ann, bo])))
  closed = close(monday, Map.of_pairs([("east", "Ann"), ("west", "Ann")]))
  expect closed.breaches == [
    Breach { shift: 0, person: ann, obstacle: :already_working },
    Breach { shift: 1, person: ann, obstacle: :already_working },
  ]
  expect closed.differences == [Difference { shift: 1, due: :volunteered(bo), actual: ann }]
  expect closed.passed_over == [Debt { person: bo, missed: [1], clashing: [], remedy: :pay(480) }]
  expect closed.totals == [960, 540, 120, 180]
}

// Shifts that have no award.

test "a shift with no award is listed, though one that's awarded to nobody isn't" {
  monday = east_and_west()
  figures = """
    TOTALS IN MINUTES
    Person  Opening  Charged  Closing
    Ann           0      480      480
    Bo           60        0       60
    Cy          120        0      120
    Dee         180        0      180

    Next rotation: Ann, Bo, Cy, Dee

    """
  expect closing_text(close(monday, Map.of_pairs([("west", "Ann")])))
    == "NO AWARD\nShift\neast\n\n" + figures
  expect closing_text(close(monday, Map.of_pairs([("east", none), ("west", "Ann")])))
    == "DIFFERENCES\nShift  Due to  Went to\neast   Ann     nobody\n\n" + figures
}

test "shifts with no award come after those passed over, in the period's order" {
  week = three_nurses([day_shift("fri, late", 4), day_shift("wed", 2), day_shift("mon", 0)])
  expect closing_text(close(week, Map.of_pairs([("wed", "Bo")]))).contains("""
    Ann     pay 480.00  wed     -

    NO AWARD
    Shift
    "fri, late"
    mon

    TOTALS IN MINUTES
    """)
}

test "every shift either has an award or is reported as having none" (seed: u64) {
  for ward in random_wards(seed) {
    awards = random_named_awards(seed, ward)
    closed = close(ward, awards) catch :no_rate(_) { continue }
    printed = closing_text(closed)
    (_, rest) = printed.cut_text("NO AWARD\nShift\n")
    (listed, _) = (rest else "").cut_text("\n\n")
    left_out = ward.shifts.map(shift => shift.name).filter(name => not awards.has(name))
    expect listed == left_out.join("\n")
  }
}
