const rule = RestRule { min_rest_minutes: 480, max_stretch_minutes: 720 }
const shift = Shift { name: "icu", span: Span { start: 1000, end: 1480 }, requires: ["RN", "ICU"] }
const nurse = Person { name: "Ann", qualifications: ["ICU", "ER", "RN"] }

test "every one of the shift's qualifications is needed" {
  expect find_obstacle(rule, nurse, [], shift) is none
  expect find_obstacle(rule, Person { ..nurse, qualifications: ["RN"] }, [], shift) == :unqualified
}

fn away_until(end: spans.Instant) -> Person { Person { ..nurse, leave: [Span { start: 0, end }] } }

test "leave rules out a shift that it overlaps, and needs no rest after it" {
  expect find_obstacle(rule, away_until(1001), [], shift) == :on_leave
  expect find_obstacle(rule, away_until(1000), [], shift) is none
}

test "other work rules out a shift that it overlaps or comes too close to" {
  expect find_obstacle(rule, nurse, [Span { start: 1479, end: 1500 }], shift) == :already_working
  expect find_obstacle(rule, nurse, [Span { start: 1480, end: 1500 }], shift) is none
  expect find_obstacle(rule, nurse, [Span { start: 1480, end: 1960 }], shift) == :unrested
}
