// Writes results as plain text for a pay clerk.
import json
import unicode { Align }
import ./auditing { Audit }
import ./breaches { Breach }
import ./closing { Closing }
import ./comparison { Difference }
import ./explanation { Explanation, Standing, Turn }
import ./ledger { Outcome }
import ./period { Period, PersonId, ShiftId }
import ./remedies { Remedy }
import ./replay { actual_outcome }
import ./settlement { Settlement }

// A titled table, or nothing if there are no rows.
fn section(title: Str, header: [Text], rows: [List<Text>], alignments: [Align] = []) -> Text {
  if rows.is_empty() { return "" }
  "{title}\n{unicode.format_table([copy header] + rows, alignments)}\n"
}

// Quotes a name that could be taken for two names, for another one or for the report's own words.
fn name_text(name: Text) -> Text {
  could_mislead = name is "UNCOVERED" | "nobody" | "-"
    or [",", "\"", "  ", "(compelled)"].any(mark => name.contains(mark))
    or unicode.trim(name) != name
  if could_mislead { json.encode(name) } else { name }
}

fn person_name(period: Period, id: PersonId) -> Text { name_text(period.staff[id].name) }
fn shift_name(period: Period, id: ShiftId) -> Text { name_text(period.shifts[id].name) }

fn outcome_text(period: Period, outcome: Outcome) -> Text {
  match outcome {
    :volunteered(id) => person_name(period, id)
    :compelled(id) => "{person_name(period, id)} (compelled)"
    :uncovered => "UNCOVERED"
  }
}

fn assignments_section(settlement: Settlement) -> Text {
  period = settlement.period
  var rows = List<List<Text>>()
  for decision in settlement.decisions {
    rows.push([shift_name(period, decision.shift), outcome_text(period, decision.outcome)])
  }

  section("ASSIGNMENTS", ["Shift", "Goes to"], rows)
}

fn totals_section(period: Period, totals: [Int]) -> Text {
  var rows = List<List<Text>>()
  for id, person in period.staff {
    opening = person.opening_minutes
    closing = totals[id]
    rows.push([person_name(period, id), "{opening}", "{closing - opening}", "{closing}"])
  }

  section("TOTALS IN MINUTES", ["Person", "Opening", "Charged", "Closing"], rows, [
    :left,
    :right,
    :right,
    :right,
  ])
}

fn makeup_section(period: Period, added: [Int], closing: [Int]) -> Text {
  var rows = List<List<Text>>()
  for id, person in period.staff {
    opening = Int(person.makeup_minutes)
    figures = [opening, opening + added[id] - closing[id], added[id], closing[id]]
    if figures.any(minutes => minutes > 0) {
      rows.push([person_name(period, id)] + figures.map(minutes => "{minutes}"))
    }
  }

  header: List<Text> = ["Person", "Opening", "Used", "Added", "Closing"]
  section("MAKEUP MINUTES", header, rows, [:left, :right, :right, :right, :right])
}

fn rotation_line(period: Period, rotation: [PersonId]) -> Text {
  names = rotation.map(id => person_name(period, id)).join(", ")
  "Next rotation: {if names.is_empty() { "nobody" } else { names }}\n"
}

pub fn settlement_text(settlement: Settlement) -> Text {
  period = settlement.period
  assignments_section(settlement)
    + totals_section(period, settlement.totals)
    + makeup_section(period, List.filled(period.staff.size, 0), settlement.makeup)
    + rotation_line(period, settlement.rotation)
}

fn actual_text(period: Period, difference: Difference) -> Text {
  id = difference.actual else return "nobody"
  outcome_text(period, actual_outcome(period.shifts[difference.shift], id))
}

fn differences_section(period: Period, differences: [Difference]) -> Text {
  var rows = List<List<Text>>()
  for difference in differences {
    rows.push([
      shift_name(period, difference.shift),
      outcome_text(period, difference.due),
      actual_text(period, difference),
    ])
  }

  section("DIFFERENCES", ["Shift", "Due to", "Went to"], rows)
}

fn breaches_section(period: Period, breaches: [Breach]) -> Text {
  var rows = List<List<Text>>()
  for breach in breaches {
    rows.push([
      shift_name(period, breach.shift),
      person_name(period, breach.person),
      breach.obstacle.description,
    ])
  }

  section("INELIGIBLE AWARDS", ["Shift", "Went to", "Problem"], rows)
}

fn shift_names(period: Period, ids: [ShiftId]) -> Text {
  if ids.is_empty() { "-" } else { ids.map(id => shift_name(period, id)).join(", ") }
}

fn remedy_text(remedy: Remedy) -> Text {
  match remedy {
    :nothing => "nothing"
    :makeup_turns(turns) => {
      lengths = turns.map(minutes => "{minutes} min").join(", ")
      "{turns.size.with_noun("makeup turn", "makeup turns")} ({lengths})"
    }
    :pay(amount) => "pay {amount}"
  }
}

// An audit and a closing print the same table, but for its last column.
fn passed_over_section(last_heading: Text, rows: [List<Text>]) -> Text {
  section("PASSED OVER", ["Person", "Owed", "Missed", last_heading], rows)
}

fn passed_over_row(
  period: Period,
  id: PersonId,
  remedy: Remedy,
  missed: [ShiftId],
  last_column: [ShiftId],
) -> List<Text> {
  [
    person_name(period, id),
    remedy_text(remedy),
    shift_names(period, missed),
    shift_names(period, last_column),
  ]
}

fn audit_passed_over_section(audit: Audit) -> Text {
  passed_over_section("Got instead", audit.passed_over.map(found => {
    passed_over_row(audit.period, found.person, found.remedy, found.missed, found.extra)
  }))
}

pub fn audit_text(audit: Audit) -> Text {
  period = audit.period
  matching = period.shifts.size - audit.differences.size
  owed = audit.passed_over.count(found => found.remedy is not :nothing)
  differences_section(period, audit.differences)
    + breaches_section(period, audit.breaches)
    + audit_passed_over_section(audit)
    + "Shifts that match: {matching} of {period.shifts.size}. People owed a remedy: {owed}.\n"
}

fn closing_passed_over_section(closing: Closing) -> Text {
  passed_over_section("Clashing", closing.passed_over.map(debt => {
    passed_over_row(closing.period, debt.person, debt.remedy, debt.missed, debt.clashing)
  }))
}

fn unawarded_section(closing: Closing) -> Text {
  var rows = List<List<Text>>()
  for shift in closing.unawarded { rows.push([shift_name(closing.period, shift)]) }
  section("NO AWARD", ["Shift"], rows)
}

pub fn closing_text(closing: Closing) -> Text {
  period = closing.period
  differences_section(period, closing.differences)
    + breaches_section(period, closing.breaches)
    + closing_passed_over_section(closing)
    + unawarded_section(closing)
    + totals_section(period, closing.totals)
    + makeup_section(period, closing.makeup_added, closing.makeup)
    + rotation_line(period, closing.rotation)
}

fn turn_text(turn: Turn) -> Text {
  match turn {
    :charged(charge) => "{charge.reason.name}: charged {charge.minutes} min"
    :skipped(obstacle) => "skipped: {obstacle.description}"
    :not_reached => "not reached"
  }
}

fn standings_section(
  period: Period,
  title: Str,
  standings: [Standing],
  shows_makeup: Bool,
) -> Text {
  var rows = List<List<Text>>()
  for standing in standings {
    var row: List<Text> = [person_name(period, standing.person), "{standing.total}"]
    if shows_makeup { row.push("{standing.makeup}") }
    row.push(turn_text(standing.turn))
    rows.push(row)
  }

  if shows_makeup {
    section(title, ["Person", "Total", "Makeup", "What happened"], rows, [:left, :right, :right])
  } else {
    section(title, ["Person", "Total", "What happened"], rows, [:left, :right])
  }
}

pub fn explanation_text(explanation: Explanation) -> Text {
  period = explanation.period
  has_makeup = explanation.volunteers.any(standing => standing.makeup != 0)
  standings_section(period, "VOLUNTEERS", explanation.volunteers, shows_makeup: has_makeup)
    + standings_section(period, "ROTATION", explanation.rotation, shows_makeup: false)
    + "Goes to: {outcome_text(period, explanation.outcome)}\n"
}
