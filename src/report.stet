// Writes results as plain text for a pay clerk.
import unicode { Align }
import ./ledger { Outcome }
import ./period { Period }
import ./settlement { Settlement }

// A titled table, or nothing if there are no rows.
fn section(title: Str, header: [Text], rows: [List<Text>], alignments: [Align] = []) -> Text {
  if rows.is_empty() { return "" }
  "{title}\n{unicode.format_table([copy header] + rows, alignments)}\n"
}

fn outcome_text(period: Period, outcome: Outcome) -> Text {
  match outcome {
    :volunteered(id) => period.staff[id].name
    :compelled(id) => "{period.staff[id].name} (compelled)"
    :uncovered => "UNCOVERED"
  }
}

fn assignments_section(period: Period, settlement: Settlement) -> Text {
  var rows = List<List<Text>>()
  for decision in settlement.decisions {
    rows.push([period.shifts[decision.shift].name, outcome_text(period, decision.outcome)])
  }

  section("ASSIGNMENTS", ["Shift", "Goes to"], rows)
}

fn totals_section(period: Period, settlement: Settlement) -> Text {
  var rows = List<List<Text>>()
  for id, person in period.staff {
    opening = person.opening_minutes
    closing = settlement.totals[id]
    rows.push([person.name, "{opening}", "{closing - opening}", "{closing}"])
  }

  section("TOTALS IN MINUTES", ["Person", "Opening", "Charged", "Closing"], rows, [
    :left,
    :right,
    :right,
    :right,
  ])
}

pub fn settlement_text(period: Period, settlement: Settlement) -> Text {
  rotation = settlement.rotation.map(id => period.staff[id].name).join(", ")
  assignments_section(period, settlement)
    + totals_section(period, settlement)
    + "Next rotation: {if rotation.is_empty() { "nobody" } else { rotation }}\n"
}
