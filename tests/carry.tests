// Carrying a closing into the next period. runs.tests goes through several periods in a row.
import overtime { Awards, Period, Person, carry, close, settle, settlement_text }
import ../src/samples { ann, bo, cy, hours, random_named_awards, random_wards }
import ./hospital { assignments, day_shift, makeup_monday, next_period, nurse, ward_shift }

test "the next period opens with the closing totals and makeup minutes, and the real work" {
  monday = makeup_monday()
  staff: List<Person> = [
    nurse("Ann", 0),
    Person { ..nurse("Bo", 60), makeup_minutes: 480, owed: [hours(7, 15)] },
    Person { ..nurse("Cy", 600), roster: [hours(7, 15)] },
  ]
  expect next_period(close(monday, Map.of_pairs([("mon", "Cy")])))
    == Period { ..monday, staff, shifts: [] }
}

test "the next period opens with exactly what this one closed with" (seed: u64) {
  for period in random_wards(seed) {
    awards = random_named_awards(seed, period)
    closed = close(period, awards) catch :no_rate(_) { continue }
    var expected = Period { ..period, rotation: closed.rotation, shifts: [] }
    for id in 0..period.staff.size {
      expected.staff[id].opening_minutes = u32(closed.totals[id])
      expected.staff[id].makeup_minutes = u32(closed.makeup[id])
    }

    spans = Map.of(period.shifts, shift => (shift.name, shift.span))
    for edit person in expected.staff {
      for shift, worker in awards {
        if worker == person.name { person.roster.push(spans[shift]) }
      }
    }

    for debt in closed.passed_over {
      expected.staff[debt.person].owed += debt.missed.map(id => period.shifts[id].span)
    }

    expect next_period(closed) == expected
  }
}

test "rest holds across periods, and a makeup turn is served in the next" {
  var next = next_period(close(makeup_monday(), Map.of_pairs([("mon", "Cy")])))
  next.shifts = [ward_shift("eve", hours(15, 23), [cy]), day_shift("wed", 2)]
  settled = settle(next)
  expect assignments(settled) == [("eve", :compelled(ann)), ("wed", :volunteered(bo))]
  expect settled.totals == [480, 540, 600]
  expect settlement_text(settled).ends_with("""
    MAKEUP MINUTES
    Person  Opening  Used  Added  Closing
    Bo          480   480      0        0

    Next rotation: Bo, Cy, Ann

    """)
}

test "figures are carried up to the most that can be read back, and no further" {
  awards: Awards = Map.of_pairs([("mon", "Cy")])
  var monday = makeup_monday()
  monday.staff[bo].makeup_minutes = 4_294_967_295 - 480
  monday.staff[cy].opening_minutes = 4_294_967_295 - 480
  next = next_period(close(monday, awards))
  expect next.staff[bo].makeup_minutes == 4_294_967_295
  expect next.staff[cy].opening_minutes == 4_294_967_295

  monday.staff[cy].opening_minutes += 1
  expect carry(close(monday, awards)) fails :total_too_large("Cy")
  monday.staff[bo].makeup_minutes += 1
  expect carry(close(monday, awards)) fails :makeup_too_large("Bo")
}
