import ./names { NameError }
import ./reading { EarlyShiftError, read_period }
import ./samples { ann, hours, open_shift, random_wards, ward }

// These are the first and the last minutes that a file can hold.
const all_time = Span { start: -9_607_679_205, end: 9_607_679_205 }

test "a period that's written reads back the same" (seed: u64) {
  for period in random_wards(seed) { expect read_period(write_period(period)) == period }
}

test "any one person reads back the same, unless no file could hold them" (person: Person) {
  period = Period { ..ward([0], []), staff: [person] }
  names = [person.name] + person.qualifications
  spans = person.roster + person.leave + person.owed
  if names.all(name => Name.of(name) is not none)
      and spans.all(span => all_time.start <= span.start and span.end <= all_time.end) {
    expect read_period(write_period(period)) == period
  } else {
    expect write_period(period) fails json.Error { path: "staff", .. }
  }
}

// Leave until the end of 9999 in a western offset runs into the year 10000 in UTC.
test "times outside the years 0 to 9999, awkward names and the largest rate all read back" {
  var period = ward([4_294_967_295], [])
  period.staff[ann].name = ` "Zoë", {a\b}: [c] `
  period.staff[ann].hourly_rate = 922_337_203_685_477.5807
  period.staff[ann].leave = [all_time]
  expect read_period(write_period(period)) == period
}

test "a time that was built by hand, and that no file can hold, is refused" {
  var period = ward([0], [])
  period.staff[ann].leave = [Span { start: each(-9_607_679_206, -10_000_000_000), end: 0 }]
  expect write_period(period) fails json.Error { path: "staff", .. }
  far = ward([0], [open_shift(Span { start: 0, end: each(9_607_679_206, 10_000_000_000) })])
  expect write_period(far) fails json.Error { path: "shifts", .. }
}

test "a period that repeats a person, a shift or a place in the rotation isn't written" {
  expect write_period(ward([0, 0], [])) fails NameError { path: "staff", .. }
  expect write_period(ward([0], List.filled(2, open_shift(hours(0, 8))))) fails NameError {
    path: "shifts",
    ..,
  }

  twice = Period { ..ward([0], []), rotation: [ann, ann] }
  expect write_period(twice) fails NameError { path: "rotation", .. }
}

test "a period isn't written with a shift that starts before its from" {
  period = Period { ..ward([0], [open_shift(hours(0, 8))]), from: 0 }
  expect read_period(write_period(period)) == period
  expect write_period(Period { ..period, from: 1 }) fails EarlyShiftError { shift: "shift", .. }
}
