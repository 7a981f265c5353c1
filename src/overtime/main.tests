// These tests run the real main on a simulated machine.
import server/scenarios { CommandResult, run_command, write_file }

const week: Str = embed "../../examples/week.json"
const settled_week: Str = embed "../../examples/settle.txt"
const awards: Str = embed "../../examples/awards.json"
const audited_week: Str = embed "../../examples/audit.txt"
const closed_week: Str = embed "../../examples/close.txt"
const next_week: Str = embed "../../examples/next.json"

fn with_tool(scene: fn()) {
  scenarios.run(
    main,
    autostart: false,
    files: [("week.json", week), ("awards.json", awards)],
    scene,
  )
}

// These all refuse bad input in the same way.
const award_commands: List<Text> = ["audit", "close", "carry"]

test "the example week is settled" with scenarios {
  with_tool(() => {
    expect run_command("settle week.json") == CommandResult { stdout: settled_week }
  })
}

test "a shift that nobody can work stands out" with scenarios {
  with_tool(() => {
    write_file("short.json", week.replace(`"requires": ["RN", "ICU"]`, `"requires": ["NICU"]`))
    expect run_command("settle short.json").stdout.contains("mon-icu    UNCOVERED\n")
  })
}

test "bad input names its file, and prints no report" with scenarios {
  with_tool(() => {
    write_file("bad.json", week.replace(`"volunteers": ["Ann"]`, `"volunteers": ["Anne"]`))
    expect run_command("settle bad.json") == CommandResult {
      exit_code: 2,
      stderr: "overtime: bad.json: \"shifts[1].volunteers\": Anne isn't on the staff\n",
    }

    expect run_command("settle gone.json")
      == CommandResult { exit_code: 2, stderr: "overtime: gone.json: no such file or folder\n" }
  })
}

test "the example week is audited" with scenarios {
  with_tool(() => {
    expect run_command("audit week.json awards.json") == CommandResult { stdout: audited_week }
  })
}

test "the example week is closed" with scenarios {
  with_tool(() => {
    expect run_command("close week.json awards.json") == CommandResult { stdout: closed_week }
  })
}

test "the example week is carried, and the next one can be settled" with scenarios {
  with_tool(() => {
    expect run_command("carry week.json awards.json") == CommandResult { stdout: next_week }
    write_file("next.json", next_week)
    expect run_command("settle next.json").stdout.contains("Bo         1200        0     1200\n")
  })
}

test "carrying from before the week only adds that time" with scenarios {
  expected = "\{\n  \"from\": \"2027-01-01T00:00:00.000Z\"," + next_week.trim_prefix("\{")
  with_tool(() => {
    expect run_command("carry week.json awards.json --from 2027-01-01T00:00:00Z")
      == CommandResult { stdout: expected }
  })
}

test "the past is left out to the minute, in any offset" with scenarios {
  (time, is_leave_over) = each(
    ("2027-01-16T05:00:00Z", true),
    ("2027-01-16T00:00:00-05:00", true),
    ("2027-01-16T04:59:00Z", false),
    ("2027-01-16T10:29:00+05:30", false),
  )

  var expected = read_period(next_week)
  leave_end = expected.staff[2].leave[0].end
  expected.from = if is_leave_over { leave_end } else { leave_end - 1 }
  for edit person in expected.staff {
    person.roster.clear()
    person.owed.clear()
    if is_leave_over { person.leave.clear() }
  }

  with_tool(() => {
    expect run_command("carry week.json awards.json --from {time}")
      == CommandResult { stdout: overtime.write_period(expected) }
  })
}

fn refuses_from(result: CommandResult) -> Bool {
  result.exit_code == 2 and result.stdout.is_empty() and result.stderr.contains("--from")
}

test "--from needs a time that a period could hold" with scenarios {
  time = each("2027-01-14", "2027-01-14T00:00:00", "2027-01-14T00:00:30Z", "")
  with_tool(() => {
    expect refuses_from(run_command("carry week.json awards.json --from {time}"))
  })
}

test "no other command takes --from" with scenarios {
  command = each(
    "settle week.json",
    "audit week.json awards.json",
    "close week.json awards.json",
    "explain week.json tue-night",
  )

  with_tool(() => {
    expect refuses_from(run_command("{command} --from 2027-01-14T00:00:00Z"))
  })
}

test "a total that couldn't be read back is closed, but isn't carried" with scenarios {
  with_tool(() => {
    write_file("full.json", week.replace(`"opening_minutes": 240`, `"opening_minutes": 4294967295`))
    expect run_command("close full.json awards.json").stdout.contains("960  4294968255\n")
    expect run_command("carry full.json awards.json") == CommandResult {
      exit_code: 2,
      stderr: "overtime: full.json: the closing total of Bo is too large to carry\n",
    }
  })
}

test "an agreement can give makeup turns in place of pay" with scenarios {
  with_tool(() => {
    write_file("turns.json", week.replace(`{"pay_percent": 150}`, `"makeup_turns"`))
    expect run_command("audit turns.json awards.json").stdout
      .contains("Dee     1 makeup turn (480 min)")
  })
}

test "pay isn't guessed for someone who has no rate" with scenarios {
  command = each(award_commands)
  with_tool(() => {
    write_file("bad.json", week.replace(`"hourly_rate": 37.75,`, ""))
    expect run_command("{command} bad.json awards.json") == CommandResult {
      exit_code: 2,
      stderr: "overtime: bad.json: pay is owed to Dee, who has no hourly_rate\n",
    }
  })
}

test "pay that is too large to count is refused" with scenarios {
  command = each(award_commands)
  with_tool(() => {
    write_file("bad.json", week.replace("37.75", "900000000000000").replace(": 150", ": 65535"))
    expect run_command("{command} bad.json awards.json") == CommandResult {
      exit_code: 2,
      stderr: "overtime: bad.json: the pay owed to Dee is too large to count\n",
    }
  })
}

test "a mistake in the awards names their file" with scenarios {
  command = each(award_commands)
  with_tool(() => {
    write_file("bad.json", awards.replace("Cy", "Di"))
    expect run_command("{command} week.json bad.json") == CommandResult {
      exit_code: 2,
      stderr: "overtime: bad.json: \"[3].person\": Di isn't on the staff\n",
    }
  })
}

test "an award with no person is refused, and the message says which" with scenarios {
  command = each(award_commands)
  with_tool(() => {
    write_file("bad.json", awards.replace(`, "person": "Ann"`, ""))
    expect run_command("{command} week.json bad.json")
      == CommandResult { exit_code: 2, stderr: "overtime: bad.json: \"[1].person\": is needed\n" }
  })
}

test "a missing command is bad input" with scenarios {
  with_tool(() => {
    expect run_command("")
      == CommandResult { exit_code: 2, stderr: "overtime: a command is needed (see --help)\n" }
  })
}

test "an offer is explained by the totals at the time" with scenarios {
  expected = """
    VOLUNTEERS
    Person  Total  What happened
    Cy        300  skipped: not enough rest
    Dee       300  worked: charged 480 min
    Bo        720  not reached

    Goes to: Dee

    """
  with_tool(() => {
    expect run_command("explain week.json tue-night") == CommandResult { stdout: expected }
    expect run_command("explain week.json sun")
      == CommandResult { exit_code: 2, stderr: "overtime: week.json: there's no shift named sun\n" }
  })
}

test "a compulsory shift is explained by the rotation" with scenarios {
  expected = """
    ROTATION
    Person  Total  What happened
    Cy        300  skipped: on leave
    Bo        720  compelled: charged 480 min

    Goes to: Bo (compelled)

    """
  with_tool(() => {
    expect run_command("explain week.json thu-ward") == CommandResult { stdout: expected }
  })
}

const worked_monday = `
  {
    "agreement": {
      "rest": {"min_rest_minutes": 480, "max_stretch_minutes": 720},
      "charges": {"worked_percent": 100, "refused_percent": 100, "compelled_percent": 100},
      "remedy": {"pay_percent": 150}
    },
    "staff": [
      {"name": "Ann", "qualifications": [], "opening_minutes": 0, "hourly_rate": 40,
       "roster": [{"start": "2027-01-11T07:00:00Z", "end": "2027-01-11T19:00:00Z"}]},
      {"name": "Bo", "qualifications": [], "opening_minutes": 2000, "hourly_rate": 40,
       "roster": []},
      {"name": "Cy", "qualifications": [], "opening_minutes": 2000, "hourly_rate": 40,
       "roster": []}
    ],
    "rotation": ["Ann", "Bo", "Cy"],
    "shifts": []
  }
  `

// Adds a shift with no volunteers to a period that has no shifts, as a clerk would.
fn with_shift(period: Str, name: Str, start: Str, end: Str) -> Text {
  shift = "\{\"name\": \"{name}\", \"start\": \"{start}\", \"end\": \"{end}\", \"requires\": []}"
  period.replace(`"shifts": []`, "\"shifts\": [{shift}]")
}

fn carry_to_thursday() -> Text {
  write_file("monday.json", worked_monday)
  write_file("none.json", "[]")
  run_command("carry monday.json none.json --from 2027-01-14T00:00:00Z").stdout
}

test "every command refuses a shift that starts before the time carried from" with scenarios {
  command = each(
    "settle next.json",
    "audit next.json none.json",
    "close next.json none.json",
    "carry next.json none.json",
    "explain next.json night",
  )

  with_tool(() => {
    next = with_shift(carry_to_thursday(), "night", "2027-01-11T19:00:00Z", "2027-01-12T07:00:00Z")
    write_file("next.json", next)
    expect run_command(command) == CommandResult {
      exit_code: 2,
      stderr: "overtime: next.json: shift night starts before `from` (2027-01-14T00:00:00.000Z)\n",
    }
  })
}

test "a shift may start just at the time carried from" with scenarios {
  with_tool(() => {
    next = with_shift(carry_to_thursday(), "night", "2027-01-14T00:00:00Z", "2027-01-14T12:00:00Z")
    write_file("next.json", next)
    expect run_command("settle next.json").stdout.contains("night  Ann (compelled)\n")
  })
}

test "the time carried from is kept, and only ever moves forward" with scenarios {
  (option, day) =
    each(("", 14), (" --from 2027-01-11T00:00:00Z", 14), (" --from 2027-01-18T00:00:00Z", 18))

  with_tool(() => {
    write_file("next.json", carry_to_thursday())
    expect run_command("carry next.json none.json{option}").stdout
      .contains("\"from\": \"2027-01-{day}T00:00:00.000Z\"")
  })
}

test "an award that's already in the roster is refused, except by an audit" with scenarios {
  command = each("close", "carry")
  with_tool(() => {
    next =
      with_shift(next_week, "mon-icu", "2027-01-11T15:00:00-05:00", "2027-01-11T23:00:00-05:00")
    write_file("next.json", next)
    write_file("again.json", `[{"shift": "mon-icu", "person": "Ann"}]`)
    expect run_command("{command} next.json again.json") == CommandResult {
      exit_code: 2,
      stderr: "overtime: next.json: shift mon-icu is awarded to Ann, whose roster already has it\n",
    }

    expect run_command("audit next.json again.json").stdout.contains("Ann      already working\n")
  })
}
