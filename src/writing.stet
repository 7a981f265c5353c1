// Writes a period as JSON that can be read back.
import json
import ./period { Period, Person, PersonId, Shift }
import ./reading { Name, PeriodFile, PersonEntry, ShiftEntry, SpanEntry, Time }
import ./spans { Instant, Span }

spec fn are_entries_for(entries: [SpanEntry], spans: [Span]) -> Bool {
  entries.size == spans.size and every at, span in spans {
    entries[at].start.seconds() == span.start * 60 and entries[at].end.seconds() == span.end * 60
  }
}

spec fn is_entry_for(entry: PersonEntry, person: Person) -> Bool {
  entry.name == person.name
    and entry.qualifications.size == person.qualifications.size
    and (every at, name in person.qualifications { entry.qualifications[at] == name })
    and entry.opening_minutes == person.opening_minutes
    and entry.makeup_minutes == person.makeup_minutes
    and entry.hourly_rate == person.hourly_rate
    and are_entries_for(entry.roster, person.roster)
    and are_entries_for(entry.leave, person.leave)
    and are_entries_for(entry.owed, person.owed)
}

spec fn opens_alike(file: PeriodFile, period: Period) -> Bool {
  file.agreement == period.agreement
    and file.from.map(time => time.seconds()) == period.from.map(minute => minute * 60)
    and file.staff.size == period.staff.size
    and (every id, person in period.staff { is_entry_for(file.staff[id], person) })
    and file.rotation.size == period.rotation.size
    and every place, id in period.rotation { file.rotation[place] == period.staff[id].name }
}

// Only a period that was built by hand can have a name that the reader would refuse.
fn checked_name(name: Text, path: Str) -> Name {
  Name.of(name)
    else fail json.Error { path, reason: "has a name that's blank or holds control characters" }
}

// The same goes for a time, since an Instant's range is a little wider than a Moment's.
fn checked_time(minute: Instant, path: Str) -> Time {
  Moment.checked_from_seconds(minute * 60)
    else fail json.Error { path, reason: "has a time that's out of range" }
}

fn span_entry(span: Span, path: Str) -> SpanEntry {
  SpanEntry { start: checked_time(span.start, path), end: checked_time(span.end, path) }
}

fn person_entry(person: Person) -> PersonEntry {
  claim if succeeds { is_entry_for(result, person) }

  PersonEntry {
    name: checked_name(person.name, "staff"),
    qualifications: person.qualifications.map(name => checked_name(name, "staff")),
    opening_minutes: person.opening_minutes,
    makeup_minutes: person.makeup_minutes,
    hourly_rate: person.hourly_rate,
    roster: person.roster.map(span => span_entry(span, "staff")),
    leave: person.leave.map(span => span_entry(span, "staff")),
    owed: person.owed.map(span => span_entry(span, "staff")),
  }
}

fn names_of(staff: [PersonEntry], ids: [PersonId]) -> List<Name> { ids.map(id => staff[id].name) }

fn shift_entry(staff: [PersonEntry], shift: Shift) -> ShiftEntry {
  SpanEntry { start, end } = span_entry(shift.span, "shifts")
  volunteers = shift.volunteers.keys()
  ShiftEntry {
    name: checked_name(shift.name, "shifts"),
    start,
    end,
    requires: shift.requires.map(name => checked_name(name, "shifts")),
    volunteers: names_of(staff, volunteers),
    refusals: names_of(staff, volunteers.filter(id => not shift.is_wanted_by(id))),
  }
}

pub fn write_period(period: Period) -> Text {
  // The text has all that a period opens with, so nothing that's carried is lost in writing it.
  claim if succeeds {
    any written: PeriodFile { json.means(result, written) and opens_alike(written, period) }
  }

  staff = period.staff.map(person => person_entry(person))
  file = PeriodFile {
    from: period.from.map(minute => checked_time(minute, "from")),
    agreement: period.agreement,
    rotation: names_of(staff, period.rotation),
    shifts: period.shifts.map(shift => shift_entry(staff, shift)),
    staff,
  }

  _ = file.check()  // What `read_period` would refuse isn't written.
  json.pretty(json.encode(file)) + "\n"
}
