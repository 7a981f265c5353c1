import ./samples { random_wards }

const sample = `
  {
    "agreement": {
      "rest": {"min_rest_minutes": 480, "max_stretch_minutes": 720},
      "charges": {"worked_percent": 100, "refused_percent": 50, "compelled_percent": 0},
      "remedy": {"pay_percent": 150}
    },
    "staff": [
      {"name": "Ann", "qualifications": ["RN"], "opening_minutes": 5, "hourly_rate": 41.125,
       "roster": [{"start": "1970-01-01T00:00:00Z", "end": "1970-01-01T08:00:00Z"}],
       "leave": [{"start": "1969-12-31T23:00:00Z", "end": "1969-12-31T23:59:00Z"}]},
      {"name": "Bo", "qualifications": [], "opening_minutes": 0, "roster": []}
    ],
    "rotation": ["Bo", "Ann"],
    "shifts": [
      {"name": "night", "start": "2027-03-13T23:00:00-05:00", "end": "2027-03-14T07:00:00-04:00",
       "requires": ["ICU"], "volunteers": ["Ann", "Bo"], "refusals": ["Bo"]}
    ]
  }
  `

test "every field is read" {
  period = read_period(sample)
  expect period.staff[0] == Person {
    name: "Ann",
    qualifications: ["RN"],
    opening_minutes: 5,
    hourly_rate: 41.125,
    roster: [Span { start: 0, end: 480 }],
    leave: [Span { start: -60, end: -1 }],
  }

  expect period.agreement.remedy == :pay_percent(150)
  expect period.rotation == [1, 0]
  expect period.shifts[0].requires == ["ICU"]
  expect period.shifts[0].volunteers.into_list() == [(0, :accepts), (1, :refuses)]
}

test "a night when the clocks go forward is an hour shorter" {
  expect read_period(sample).shifts[0].span.minutes() == 420
}

fn complaint(from: Str, to: Str) -> Text {
  _ = read_period(sample.replace(from, to)) catch e { return "{e}" }
  "accepted"
}

test "a mistake in a name says where it is" {
  expect complaint(`"name": "Bo"`, `"name": "Ann"`) == `"staff": Ann is listed twice`
  expect complaint(`["Bo", "Ann"]`, `["Bo", "Bo"]`) == `"rotation": Bo is listed twice`
  expect complaint(`["Bo", "Ann"]`, `["Cy"]`) == `"rotation": Cy isn't on the staff`
  expect complaint(`["Ann", "Bo"]`, `["ann"]`) == `"shifts[0].volunteers": ann isn't on the staff`
  expect complaint(`["Ann", "Bo"]`, `["Ann"]`)
    == `"shifts[0].refusals": Bo isn't one of this shift's volunteers`
  expect complaint(`"night"`, `"a\nb"`).contains("control characters")
}

test "two shifts can't have one name" {
  times = `"start": "2027-04-01T00:00:00Z", "end": "2027-04-01T08:00:00Z"`
  another = `{"name": "night", "requires": [], ` + times + "},"
  expect complaint(`"shifts": [`, `"shifts": [` + another) == `"shifts": night is listed twice`
}

test "bad times, numbers and fields are refused" {
  expect complaint("14T07:00:00", "14T00:00:00").contains("must end after it starts")
  expect complaint("T08:00:00Z", "T00:00:00Z").contains("must end after it starts")
  expect complaint("T07:00:00", "T07:00:30").contains("must be on a whole minute")
  expect complaint("-04:00", "").contains("shifts[0].end")
  expect complaint("41.125", "-1").contains("staff[0].hourly_rate")
  expect complaint(": 5,", ": -5,").contains("staff[0].opening_minutes")
  expect complaint(`"leave"`, `"laeve"`).contains("laeve")
  expect complaint(`"requires": ["ICU"],`, "").contains("requires")
}

test "numbers are read up to their limits, and no further" {
  expect complaint(": 5,", ": 4294967295,") == "accepted"
  expect complaint(": 5,", ": 4294967296,").contains("must be 0 to 4294967295")
  expect complaint(": 5,", ": 5.5,").contains("must be a whole number")
  expect complaint(": 150", ": 65535") == "accepted"
  expect complaint(": 150", ": 65536").contains("must be 0 to 65535")
  expect complaint("41.125", "41.1255") == "accepted"
  expect complaint("41.125", "41.12555").contains("at most 4 digits")
}

test "makeup minutes are read up to the same limit, and are 0 if they're left out" {
  most = sample.replace(`"leave"`, `"makeup_minutes": 4294967295, "leave"`)
  expect read_period(most).staff.map(person => person.makeup_minutes) == [4_294_967_295, 0]
  bad = each("4294967296", "-1", "0.5", "null")
  expect complaint(`"leave"`, `"makeup_minutes": ` + bad + `, "leave"`)
    .contains("staff[0].makeup_minutes")
}

fn complaint_from(time: Str) -> Text { complaint(`"staff":`, "\"from\": \"{time}\", \"staff\":") }

test "from is a time like any other, and no shift may start even a minute before it" {
  expect complaint_from("2027-03-14T04:00:00Z") == "accepted"
  expect complaint_from("2027-03-14T09:31:00+05:30")
    == "shift night starts before `from` (2027-03-14T04:01:00.000Z)"
  expect complaint_from("2027-03-14T03:00:30Z") == `"from": must be on a whole minute`
}

test "a shortest rest of 0 is refused, since it would switch off the longest stretch" {
  expect complaint(": 480", ": 0").contains("min_rest_minutes")
  expect complaint(": 480", ": 1") == "accepted"
}

test "a field that decides who is eligible can't be left out, or given twice" {
  expect complaint(`, "roster": []`, "").contains("staff[1].roster")
  expect complaint(`"qualifications": [], `, "").contains("staff[1].qualifications")
  expect complaint(`, "opening_minutes": 0`, "").contains("staff[1].opening_minutes")
  expect complaint(`"rotation": ["Bo", "Ann"],`, "").contains("rotation")
  expect complaint(`"leave":`, `"leave": [], "leave":`).contains("appears twice")
  expect complaint(`"night"`, `" "`).contains("can't be blank")
}

test "a repeated volunteer counts once" {
  repeated = sample.replace(`["Ann", "Bo"]`, `["Ann", "Bo", "Ann", "Bo"]`)
  expect read_period(repeated) == read_period(sample)
}

test "each award names a known person and a known shift, once" {
  period = read_period(sample)
  award = `{"shift": "night", "person": "Bo"}`
  expect read_awards("[{award}]", period).into_list() == [("night", "Bo")]
  expect read_awards("[{award}, {award}]", period) fails NameError { problem: :repeated, .. }
  expect read_awards(`[{"shift": "day", "person": "Bo"}]`, period) fails NameError {
    problem: :unknown_shift,
    ..,
  }

  expect read_awards(`[{"shift": "night", "person": "Cy"}]`, period) fails NameError {
    problem: :unknown_person,
    ..,
  }
}

test "an award's person may be null, but can't be left out" {
  period = read_period(sample)
  unworked = `{"shift": "night", "person": null}`
  expect read_awards("[{unworked}]", period).into_list() == [("night", none)]
  expect read_awards("[{unworked}, {unworked}]", period) fails NameError { problem: :repeated, .. }
  expect read_awards(`[{"shift": "day", "person": null}]`, period) fails NameError {
    name: "day",
    ..,
  }

  expect read_awards(`[{"shift": "night"}]`, period) fails json.Error { path: "[0].person", .. }
}

test "an award with an unknown field is refused" {
  award = `[{"shift": "night", "person": "Bo", "minutes": 240}]`
  expect read_awards(award, read_period(sample)) fails json.Error { .. }
}

fn moment(minute: Int) -> Moment { Moment.from_seconds(minute * 60) }

fn span_entry(span: Span) -> SpanEntry {
  SpanEntry { start: moment(span.start), end: moment(span.end) }
}

fn names(period: Period, ids: [PersonId]) -> List<Name> {
  ids.map(id => Name(period.staff[id].name))
}

fn written(period: Period) -> Text {
  staff = period.staff.map(person => PersonEntry {
    name: person.name,
    qualifications: person.qualifications.map(each => Name(each)),
    opening_minutes: person.opening_minutes,
    makeup_minutes: person.makeup_minutes,
    hourly_rate: person.hourly_rate,
    roster: person.roster.map(span_entry),
    leave: person.leave.map(span_entry),
    owed: person.owed.map(span_entry),
  })

  shifts = period.shifts.map(shift => ShiftEntry {
    name: shift.name,
    start: moment(shift.span.start),
    end: moment(shift.span.end),
    requires: shift.requires.map(each => Name(each)),
    volunteers: names(period, shift.volunteers.keys()),
    refusals: names(period, shift.volunteers.keys().filter(id => shift.volunteers[id] == :refuses)),
  })

  rotation = names(period, period.rotation)
  json.encode(PeriodFile { agreement: period.agreement, staff, rotation, shifts })
}

test "a period reads back as it was written" (seed: u64) {
  for period in random_wards(seed) { expect read_period(written(period)) == period }
}
