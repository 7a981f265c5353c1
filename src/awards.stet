// The awards that were actually made.
import ./names { find_person, find_shift, has_no_repeats, index_names }
import ./period { Period, PersonId, ShiftId }

// Each shift's name, and the name of whoever got it. A shift that nobody worked is left out.
// These aren't ids, since those come to mean something else when a period is corrected.
pub type Awards = Map<Text, Text>

// The same, as positions in one period. These never leave the library.
pub type AwardIds = Map<ShiftId, PersonId>

// The ids are for just the shifts that the awards name, and give each to the person named for it.
pub spec fn are_as_named(period: Period, awards: Awards, ids: AwardIds) -> Bool {
  (every shift, id in ids {
    shift < period.shifts.size
      and id < period.staff.size
      and awards.get(period.shifts[shift].name) == period.staff[id].name
  })
    and every name, _ in awards {
      any shift in 0..period.shifts.size { period.shifts[shift].name == name and ids.has(shift) }
    }
}

// The period has every name that's in the awards, and repeats none of its own.
pub spec fn can_look_up(period: Period, awards: Awards) -> Bool {
  people = period.staff.map(person => person.name)
  shifts = period.shifts.map(shift => shift.name)
  has_no_repeats(people)
    and has_no_repeats(shifts)
    and every shift, person in awards { shifts.has(shift) and people.has(person) }
}

pub fn look_up(period: Period, awards: Awards) -> AwardIds {
  claim succeeds == can_look_up(period, awards)
  claim if succeeds { are_as_named(period, awards, result) }

  person_ids = index_names(period.staff.map(person => person.name), "staff")
  shift_ids = index_names(period.shifts.map(shift => shift.name), "shifts")

  var ids = AwardIds()
  for shift, person in awards {
    invariant every name, _ in awards {
      _rest.has(name) or (shift_ids.get(name) is some(done) and ids.has(done))
    }

    ids[find_shift(shift_ids, shift, "awards")] = find_person(person_ids, person, "awards")
  }

  ids
}
