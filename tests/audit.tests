// Auditing the actual awards, which go by name. src/auditing.tests has what an audit owes.
import overtime {
  Audit, NameError, PassedOver, Period, Settlement, audit, audit_text, read_awards, settle,
}
import random
import ../src/samples { ann, bo, hours, random_wards }
import ./hospital { crowded_monday, hospital, monday_and_wednesday, nurse, ward_shift }

test "awards stay with their people when someone is added to the staff" {
  first = hospital([nurse("Ann", 0), nurse("Bo", 60)], [ward_shift("mon", hours(7, 15), [0, 1])])
  awards = read_awards(`[{"shift": "mon", "person": "Ann"}]`, first)
  corrected = hospital([nurse("Cy", 900)] + first.staff, [ward_shift("mon", hours(7, 15), [1, 2])])
  expect audit_text(audit(settle(corrected), awards))
    == "Shifts that match: 1 of 1. People owed a remedy: 0.\n"
}

test "awards stay with their shifts when those are listed in another order" {
  first = hospital(
    [nurse("Ann", 0), nurse("Bo", 60)],
    [ward_shift("mon", hours(7, 15), [ann]), ward_shift("wed", hours(55, 63), [bo])],
  )
  source = `[{"shift": "mon", "person": "Ann"}, {"shift": "wed", "person": "Bo"}]`
  awards = read_awards(source, first)
  corrected = Period { ..first, shifts: first.shifts.reversed() }
  expect audit_text(audit(settle(corrected), awards))
    == "Shifts that match: 2 of 2. People owed a remedy: 0.\n"
}

// The names of each shift that the audit takes to have been worked, and of who worked it.
fn awards_as_audited(settled: Settlement, findings: Audit) -> Map<Text, Text> {
  var workers = Map.of(settled.decisions, each => (each.shift, each.outcome.worker()))
  for difference in findings.differences { workers[difference.shift] = difference.actual }
  Map.of_pairs(workers.filter_map((shift, id) => {
    (settled.period.shifts[shift].name, settled.period.staff[try id].name)
  }))
}

test "whatever period awards were read for, an audit goes by their names or refuses them" (
  seed: u64,
) {
  var rng = random.new(seed)
  wards = random_wards(seed)
  for at in 1..wards.size {
    // Random wards share their names, but have different numbers of people and shifts.
    first = wards[at - 1]
    var second = copy wards[at]
    rng.shuffle(edit second.staff)
    rng.shuffle(edit second.shifts)
    second.agreement.remedy = :makeup_turns

    var named = Map<Text, Text>()
    for shift in first.shifts {
      if rng.below(2) == 0 {
        named[shift.name] = first.staff[rng.below(first.staff.size)].name
      }
    }

    entries = named.map((shift, person) => "\{\"shift\": \"{shift}\", \"person\": \"{person}\"}")
    awards = read_awards("[{entries.join(",")}]", first)
    are_known = named.all((shift, person) => {
      second.shifts.any(each => each.name == shift)
        and second.staff.any(each => each.name == person)
    })

    settled = settle(second)
    findings = audit(settled, awards) catch _ {
      expect not are_known
      continue
    }

    expect awards_as_audited(settled, findings) == named
  }
}

test "awards can be built by hand, and a name that's unknown or could mean two is refused" {
  var monday = crowded_monday()
  expect audit(settle(monday), Map.of_pairs([("day", "Ann")])).passed_over
    == [PassedOver { person: bo, missed: [0], extra: [], remedy: :pay(480) }]
  expect audit(settle(monday), Map.of_pairs([("day", "Cy")])) fails NameError {
    path: "awards",
    name: "Cy",
    problem: :unknown_person,
  }

  expect audit(settle(monday), Map.of_pairs([("sun", "Ann")])) fails NameError {
    path: "awards",
    name: "sun",
    problem: :unknown_shift,
  }

  if each(true, false) { monday.staff[bo].name = "Ann" } else { monday.shifts[1].name = "day" }
  expect audit(settle(monday), Map.of_pairs([("day", "Ann")])) fails NameError {
    problem: :repeated,
    ..,
  }
}

test "an audit treats an award to nobody as left out, once it has checked the shift's name" {
  week = monday_and_wednesday()
  settled = settle(week)
  expect audit(settled, Map.of_pairs([("mon", none), ("wed", "Ann")]))
    == audit(settled, Map.of_pairs([("wed", "Ann")]))
  expect audit(settled, Map.of_pairs([("sun", none)])) fails NameError { name: "sun", .. }
}
