// Reads a period and its actual awards from JSON, where people and shifts go by their names.
// Unknown fields are refused, since a misspelled "leave" would otherwise make someone eligible.
import json { Json }
import ./awards { Awards }
import ./names { NameError, check_no_repeats, find_person, find_shift, has_no_repeats, index_names }
import ./period { Agreement, Answer, HourlyRate, Period, Person, PersonId, Shift }
import ./spans { Instant, Minutes, Span }

// A name goes into the report, where a line break in it could pass for a finding.
pub type Name = Text
  where not it.is_blank() and not it.char_list().any(c => c.is_unsafe_to_print()),
    "can't be blank or hold control characters"

pub type Time = Moment where it.micros() % 60_000_000 == 0, "must be on a whole minute"

pub data SpanEntry { start: Time, end: Time } where start < end, "must end after it starts"

// The roster has no default, and nor do a shift's requirements, so that neither can be forgotten.
pub data PersonEntry {
  name: Name,
  qualifications: List<Name>,
  opening_minutes: Minutes,
  makeup_minutes: Minutes = 0,
  hourly_rate: HourlyRate?,
  roster: List<SpanEntry>,
  leave: List<SpanEntry> = [],
  owed: List<SpanEntry> = [],
}

pub data ShiftEntry {
  name: Name,
  start: Time,
  end: Time,
  requires: List<Name>,
  volunteers: List<Name> = [],
  refusals: List<Name> = [],
} where start < end, "must end after it starts"

pub data PeriodFile is Json {
  from: Time? = none,
  agreement: Agreement,
  staff: List<PersonEntry>,
  rotation: List<Name>,
  shifts: List<ShiftEntry>,
}

pub data EarlyShiftError { shift: Text, from: Time }

pub EarlyShiftError is Shown {
  fn text(self) -> LogLine { "shift {@shift} starts before `from` ({@from})" }
}

// An earlier shift would be judged without the work and leave that were left behind.
fn PeriodFile.check_starts(self) {
  from = @from else return
  if @shifts.first_where(shift => shift.start < from) is some(early) {
    fail EarlyShiftError { shift: early.name, from }
  }
}

// Refuses a file that repeats a person, a shift or a place in the rotation, or has a shift before
// its `from`. Returns each person's id, since looking for repeats finds those anyway.
pub fn PeriodFile.check(self) -> Map<Text, PersonId> {
  ids = index_names(@staff.map(entry => entry.name), "staff")
  check_no_repeats(@shifts.map(entry => entry.name), "shifts")
  check_no_repeats(@rotation, "rotation")
  @check_starts()
  ids
}

// The person is `some(none)` for a null, and none if the field was forgotten.
data AwardEntry is Json { shift: Name, person: Name?? }

pub fn instant_of(time: Time) -> Instant { time.seconds() / 60 }

fn span_of(start: Time, end: Time) -> Span {
  Span { start: instant_of(start), end: instant_of(end) }
}

fn PersonEntry.person(self) -> Person {
  Person {
    name: @name,
    qualifications: @qualifications,
    opening_minutes: @opening_minutes,
    makeup_minutes: @makeup_minutes,
    hourly_rate: @hourly_rate,
    roster: @roster.map(entry => span_of(entry.start, entry.end)),
    leave: @leave.map(entry => span_of(entry.start, entry.end)),
    owed: @owed.map(entry => span_of(entry.start, entry.end)),
  }
}

fn ShiftEntry.shift(self, ids: Map<Text, PersonId>, path: Str) -> Shift {
  var volunteers = Map<PersonId, Answer>()
  for name in @volunteers {
    volunteers[find_person(ids, name, "{path}.volunteers")] = :accepts
  }

  for name in @refusals {
    edit answer = volunteers.get(find_person(ids, name, "{path}.refusals"))
      else fail NameError { path: "{path}.refusals", name, problem: :not_a_volunteer }
    answer = :refuses
  }

  Shift { name: @name, span: span_of(@start, @end), requires: @requires, volunteers }
}

pub fn read_period(source: [u8]) -> Period {
  // A name in a report or an award can only mean one person, or one shift.
  claim if succeeds { has_no_repeats(result.staff.map(person => person.name)) }
  claim if succeeds { has_no_repeats(result.shifts.map(shift => shift.name)) }

  claim if succeeds { result.has_no_early_shift() }

  file = json.decode_strict<PeriodFile>(source)
  ids = file.check()

  var shifts = List<Shift>()
  for at, entry in file.shifts {
    invariant shifts.size == at
      and every done in 0..at { shifts[done].name == file.shifts[done].name }

    invariant every done in 0..at {
      shifts[done].span.start == instant_of(file.shifts[done].start)
    }

    shifts.push(entry.shift(ids, "shifts[{at}]"))
  }

  Period {
    agreement: file.agreement,
    staff: file.staff.map(entry => entry.person()),
    rotation: file.rotation.map(name => find_person(ids, name, "rotation")),
    shifts,
    from: file.from.map(instant_of),
  }
}

// A message shows * for a path that json didn't write itself, unless it's given as the logged one.
fn missing_person(at: Size) -> json.Error {
  error = json.Error { path: "[{at}].person", reason: "is needed", cause: :missing }
  error.with_logged_path("[{at}].person")
}

// The names are checked here as well as in the audit, so that an error can say where in the file.
pub fn read_awards(source: [u8], period: Period) -> Awards {
  person_ids = index_names(period.staff.map(person => person.name), "staff")
  shift_ids = index_names(period.shifts.map(shift => shift.name), "shifts")

  var awards = Awards()
  for at, entry in json.decode_strict<List<AwardEntry>>(source) {
    person = entry.person else fail missing_person(at)
    path = "[{at}].shift"
    _ = find_shift(shift_ids, entry.shift, path)
    if awards.has(entry.shift) {
      fail NameError { path, name: entry.shift, problem: :repeated }
    }

    if person is some(name) { _ = find_person(person_ids, name, "[{at}].person") }
    awards[entry.shift] = person
  }

  awards
}
