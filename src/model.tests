// A clerk who rings down the list by hand, under the sample agreement. It shares no logic with the
// library, and takes only the order of the shifts from it.
import ./ledger { Outcome }
import ./period { Person, PersonId, Shift }
import ./rest { Span }
import ./samples { random_ward }
import ./settlement { settle }

// Walks an hour at a time from a worked hour, and returns the last one before 8 idle hours.
fn edge_of_stretch(worked: [Int], from: Int, step: Int) -> Int {
  var edge = from, hour = from
  while (hour - edge).abs() < 8 {
    hour += step
    if worked.has(hour) { edge = hour }
  }

  edge
}

fn hours_in(spans: [Span]) -> List<Int> {
  spans.flat_map(span => List.filled_by((span.end - span.start) / 60, n => span.start / 60 + n))
}

fn can_work(person: Person, shift: Shift) -> Bool {
  wanted = hours_in([shift.span])
  if shift.requires.any(needed => not person.qualifications.has(needed)) { return false }
  if hours_in(person.roster + person.leave).any(hour => wanted.has(hour)) { return false }

  worked = hours_in(person.roster) + wanted
  edge_of_stretch(worked, wanted[0], 1) - edge_of_stretch(worked, wanted[0], -1) < 12
}

test "the settlement agrees with a clerk who works by hand" (seed: u64) {
  period = random_ward(seed)
  settled = settle(period)

  var staff = copy period.staff, rotation = copy period.rotation
  var totals = staff.map(person => Int(person.opening_minutes))
  for decision in settled.decisions {
    shift = period.shifts[decision.shift]
    length = shift.span.end - shift.span.start
    var outcome = Outcome.uncovered, charged = List.filled(staff.size, 0)
    for id in shift.volunteers.keys().sorted_by(each => (totals[each], each)) {
      if not can_work(staff[id], shift) { continue }
      if shift.volunteers[id] == :refuses {
        charged[id] = length / 2
      } else {
        outcome = :volunteered(id)
        charged[id] = length
        staff[id].roster.push(shift.span)
        break
      }
    }

    if outcome == :uncovered and rotation.find_where(id => can_work(staff[id], shift)) is some(at) {
      id = rotation.remove(at)
      rotation.push(id)
      outcome = :compelled(id)
      charged[id] = length / 4
      staff[id].roster.push(shift.span)
    }

    expect decision.outcome == outcome
    for id, minutes in charged { totals[id] += minutes }
  }

  expect settled.totals == totals
  expect settled.rotation == rotation
}
