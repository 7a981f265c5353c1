const sample = `
  {
    "agreement": {
      "rest": {"min_rest_minutes": 480, "max_stretch_minutes": 720},
      "charges": {"worked_percent": 100, "refused_percent": 50, "compelled_percent": 0},
      "remedy": {"pay_percent": 150}
    },
    "staff": [
      {"name": "Ann", "qualifications": ["RN"], "opening_minutes": 5, "hourly_rate": 41.125,
       "roster": [{"start": "1970-01-01T00:00:00Z", "end": "1970-01-01T08:00:00Z"}],
       "leave": [{"start": "1969-12-31T23:00:00Z", "end": "1969-12-31T23:59:00Z"}]},
      {"name": "Bo", "qualifications": [], "opening_minutes": 0, "roster": []}
    ],
    "rotation": ["Bo", "Ann"],
    "shifts": [
      {"name": "night", "start": "2027-03-13T23:00:00-05:00", "end": "2027-03-14T07:00:00-04:00",
       "requires": ["ICU"], "volunteers": ["Ann", "Bo"], "refusals": ["Bo"]}
    ]
  }
  `

test "every field is read" {
  period = read_period(sample)
  expect period.staff[0] == Person {
    name: "Ann",
    qualifications: ["RN"],
    opening_minutes: 5,
    hourly_rate: 41.125,
    roster: [Span { start: 0, end: 480 }],
    leave: [Span { start: -60, end: -1 }],
  }

  expect period.agreement.remedy == :pay_percent(150)
  expect period.rotation == [1, 0]
  expect period.shifts[0].requires == ["ICU"]
  expect period.shifts[0].volunteers.into_list() == [(0, :accepts), (1, :refuses)]
}

test "a night when the clocks go forward is an hour shorter" {
  expect read_period(sample).shifts[0].span.minutes() == 420
}

fn complaint(from: Str, to: Str) -> Text {
  _ = read_period(sample.replace(from, to)) catch e { return "{e}" }
  "accepted"
}

test "a mistake in a name says where it is" {
  expect complaint(`"name": "Bo"`, `"name": "Ann"`) == `"staff": Ann is listed twice`
  expect complaint(`["Bo", "Ann"]`, `["Bo", "Bo"]`) == `"rotation": Bo is listed twice`
  expect complaint(`["Bo", "Ann"]`, `["Cy"]`) == `"rotation": Cy isn't on the staff`
  expect complaint(`["Ann", "Bo"]`, `["ann"]`) == `"shifts[0].volunteers": ann isn't on the staff`
  expect complaint(`["Ann", "Bo"]`, `["Ann"]`)
    == `"shifts[0].refusals": Bo isn't one of this shift's volunteers`
  expect complaint(`"night"`, `"a\nb"`).contains("control characters")
}

test "two shifts can't have one name" {
  times = `"start": "2027-04-01T00:00:00Z", "end": "2027-04-01T08:00:00Z"`
  another = `{"name": "night", "requires": [], ` + times + "},"
  expect complaint(`"shifts": [`, `"shifts": [` + another) == `"shifts": night is listed twice`
}

test "bad times, numbers and fields are refused" {
  expect complaint("14T07:00:00", "14T00:00:00").contains("must end after it starts")
  expect complaint("T08:00:00Z", "T00:00:00Z").contains("must end after it starts")
  expect complaint("T07:00:00", "T07:00:30").contains("must be on a whole minute")
  expect complaint("-04:00", "").contains("shifts[0].end")
  expect complaint("41.125", "-1").contains("staff[0].hourly_rate")
  expect complaint(": 5,", ": -5,").contains("staff[0].opening_minutes")
  expect complaint(`"leave"`, `"laeve"`).contains("laeve")
  expect complaint(`"requires": ["ICU"],`, "").contains("requires")
}

test "each award names a known person and a known shift, once" {
  period = read_period(sample)
  award = `{"shift": "night", "person": "Bo"}`
  expect read_awards("[{award}]", period).into_list() == [(0, 1)]
  expect read_awards("[{award}, {award}]", period) fails NameError { problem: :repeated, .. }
  expect read_awards(`[{"shift": "day", "person": "Bo"}]`, period) fails NameError {
    problem: :unknown_shift,
    ..,
  }

  expect read_awards(`[{"shift": "night", "person": "Cy"}]`, period) fails NameError {
    problem: :unknown_person,
    ..,
  }
}
