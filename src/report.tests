import ./auditing { audit_by_id }
import ./explanation { explain }
import ./period { Shift }
import ./samples { ann, bo, cy, hours, open_shift, random_awards, random_wards, ward }
import ./settlement { settle }

// Ann, Bo and Cy start level, and the shifts are named s0, s1 and so on.
fn named_ward(take shifts: List<Shift>) -> Period {
  var period = ward([0, 0, 0], shifts)
  for id, name in ["Ann", "Bo", "Cy"] { period.staff[id].name = name }
  for id in 0..period.shifts.size { period.shifts[id].name = "s{id}" }
  period
}

fn audited(period: Period, awards: [(ShiftId, PersonId)]) -> Text {
  audit_text(audit_by_id(settle(period), Map.of_pairs(awards)))
}

test "someone whose missed shift was made up is listed, but isn't counted as owed" {
  period = named_ward([open_shift(hours(0, 12), [ann, bo]), open_shift(hours(0, 8), [ann, bo])])
  expect audited(period, [(0, bo), (1, ann)]) == """
    DIFFERENCES
    Shift  Due to  Went to
    s0     Ann     Bo
    s1     Bo      Ann

    PASSED OVER
    Person  Owed                     Missed  Got instead
    Ann     1 makeup turn (240 min)  s0      s1
    Bo      nothing                  s1      s0

    Shifts that match: 0 of 2. People owed a remedy: 1.

    """
}

test "an award to someone who refused is shown as compelled, and an unworked shift as nobody's" {
  period = named_ward([
    open_shift(hours(0, 8), accepts: [ann], refuses: [cy]),
    open_shift(hours(24, 28), [ann]),
    open_shift(hours(48, 56), [bo]),
  ])
  expect audited(period, [(0, cy), (1, bo)]) == """
    DIFFERENCES
    Shift  Due to  Went to
    s0     Ann     Cy (compelled)
    s1     Ann     Bo (compelled)
    s2     Bo      nobody

    PASSED OVER
    Person  Owed                               Missed  Got instead
    Ann     2 makeup turns (240 min, 480 min)  s0, s1  -

    Shifts that match: 0 of 3. People owed a remedy: 1.

    """
}

test "an uncovered shift is explained by the whole rotation" {
  var period = named_ward([open_shift(hours(0, 8), [bo]), open_shift(hours(0, 8), refuses: [cy])])
  period.staff[ann].qualifications = []
  period.rotation = [bo, ann]
  expect explanation_text(explain(settle(period), 1)) == """
    VOLUNTEERS
    Person  Total  What happened
    Cy          0  refused: charged 240 min

    ROTATION
    Person  Total  What happened
    Bo        480  skipped: already working
    Ann         0  skipped: not qualified

    Goes to: UNCOVERED

    """
}

test "a settlement with no shifts or staff still says who is next" {
  period = ward([], [])
  expect settlement_text(settle(period)) == "Next rotation: nobody\n"
}

test "a name with a comma isn't taken for two people" {
  var period = named_ward([])
  period.staff[ann].name = "Lee, Kim"
  expect settlement_text(settle(period)).ends_with("Next rotation: \"Lee, Kim\", Bo, Cy\n")
}

// Reads back the cells under a table's header. Columns are at least two spaces apart.
fn rows_under(title: Str, report: Str) -> List<List<Text>> {
  lines = report.lines()
  start = lines.find(title) else return []
  var rows = List<List<Text>>()
  for line in lines[start + 2..] {
    if line.is_empty() { break }
    rows.push(
      line.split_text("  ").filter(cell => not cell.is_blank()).map(cell => Text(cell.trim()))
    )
  }

  rows
}

fn listed(period: Period, shifts: [ShiftId]) -> List<Text> {
  shifts.map(id => period.shifts[id].name)
}

fn names_in(cell: Str) -> List<Text> {
  if cell == "-" { [] } else { cell.split_text(", ").map(name => Text(name)) }
}

test "an audit's report leaves out none of its findings" (seed: u64) {
  for period in random_wards(seed) {
    settled = settle(period)
    findings = audit_by_id(settled, random_awards(seed, period, settled)) catch :no_rate(_) {
      continue
    }

    report = audit_text(findings)

    expect rows_under("DIFFERENCES", report).map(row => row[0])
      == listed(period, findings.differences.map(each => each.shift))
    expect rows_under("INELIGIBLE AWARDS", report).map(row => (row[0], row[1]))
      == findings.breaches.map(
        each => (period.shifts[each.shift].name, period.staff[each.person].name)
      )

    rows = rows_under("PASSED OVER", report)
    expect rows.size == findings.passed_over.size
    for at, found in findings.passed_over {
      [name, owed, missed, extra] = rows[at] else panic("a row has four cells")
      expect name == period.staff[found.person].name
      expect names_in(missed) == listed(period, found.missed)
      expect names_in(extra) == listed(period, found.extra)
      match found.remedy {
        :nothing => expect owed == "nothing"
        :makeup_turns(turns) =>
          expect owed.ends_with("({turns.map(turn => "{turn} min").join(", ")})")
        :pay(pay) => expect owed == "pay {pay.units / 100}.{(pay.units % 100).zero_pad(2)}"
      }
    }
  }
}

// Every name that is one to three of the words and marks that the reports themselves use.
fn awkward_names() -> List<Text> {
  pieces = ["", "a", " ", ", ", "\"", "\\", "-", "nobody", "UNCOVERED", " (compelled)"]
  names = pieces.flat_map(a => pieces.flat_map(b => pieces.map(c => "{a}{b}{c}")))
  Set.of(names.filter(name => not name.is_blank())).keys()
}

// A reader can't see the spaces at either end of a cell.
fn expect_all_to_differ(cells: [Text]) {
  var seen = Set<Text>(), ambiguous = List<Text>()
  for cell in cells {
    if not seen.add(cell.trim()) { ambiguous.push(cell) }
  }

  expect ambiguous == []
}

fn first_row(title: Str, report: Str) -> Text {
  lines = report.lines()
  lines[2 + (lines.find(title) else panic("there's no {title}"))]
}

test "whatever people are named, no two outcomes of a shift read the same" {
  var periods: List<Period> = [ward([], [open_shift(hours(0, 8))])]
  for name in awkward_names() {
    for shift in [open_shift(hours(0, 8), [ann]), open_shift(hours(0, 8))] {
      var period = ward([0], [shift])
      period.staff[ann].name = name
      periods.push(period)
    }
  }

  var assigned = List<Text>(), awarded = List<Text>(), explained = List<Text>()
  for period in periods {
    settled = settle(period)
    assigned.push(first_row("ASSIGNMENTS", settlement_text(settled)).trim_prefix("shift"))
    explained.push(try explanation_text(explain(settled, 0)).cut_text("Goes to:").1)
    actual = settled.decisions[0].outcome.worker()
    awarded.push(actual_text(period, Difference { shift: 0, due: :uncovered, actual }))
  }

  for cells in [assigned, awarded, explained] { expect_all_to_differ(cells) }
}

test "whatever people and shifts are named, no two lists of them read the same" {
  var lists: List<List<Text>> = [[]]
  for name in awkward_names() {
    lists.push([name])
    for other in ["a", "\"a", "-\""] {
      if other != name { lists.push([other, name]) }
    }
  }

  var rotations = List<Text>(), shifts = List<Text>()
  for names in lists {
    var period = ward(names.map(_ => u32(0)), names.map(_ => open_shift(hours(0, 99))))
    for id, name in names {
      period.staff[id].name = name
      period.shifts[id].name = name
    }

    rotations.push(try settlement_text(settle(period)).cut_text("Next rotation:").1)
    shifts.push(shift_names(period, period.shifts_by_start()))
  }

  for cells in [rotations, shifts] { expect_all_to_differ(cells) }
}
