// The awards that were actually made, and how their names are looked up in a period.
import ./names { find_person, find_shift, has_no_repeats, index_names }
import ./period { Period, PersonId, ShiftId }

// What a user passes: each shift's name, and the name of whoever got it, in the order that the
// awards were made. A shift that was offered and that nobody worked has none, and a canceled one is
// left out. These aren't ids, since those come to mean something else when a period is corrected.
pub type Awards = Map<Text, Text?>

// One of those, as positions in one period. A closing goes through a list of these in order.
pub data AwardById { shift: ShiftId, person: PersonId? }

// Who worked each shift, with no awards to nobody. That's all that an audit or a breach goes by.
pub type WorkerByShift = Map<ShiftId, PersonId>

spec fn is_as_named(period: Period, awards: Awards, name: Text, award: AwardById) -> Bool {
  shift = period.shifts.get(award.shift) else return false
  named = awards.get(name) else return false
  shift.name == name
    and if award.person is some(id) {
      id < period.staff.size and named == period.staff[id].name
    } else {
      named is none
    }
}

// The list has each of the awards, in their order.
pub spec fn are_awards_as_named(period: Period, awards: Awards, listed: [AwardById]) -> Bool {
  listed.size == awards.size
    and every at, name in awards.keys() { is_as_named(period, awards, name, listed[at]) }
}

pub spec fn repeats_no_shift(awards: [AwardById]) -> Bool {
  every later in 0..awards.size {
    every earlier in 0..later { awards[earlier].shift != awards[later].shift }
  }
}

// The ids are for just the shifts that the awards name a person for, and give each to that person.
pub spec fn are_workers_as_named(period: Period, awards: Awards, ids: WorkerByShift) -> Bool {
  (every shift, id in ids {
    shift < period.shifts.size
      and id < period.staff.size
      and awards.get(period.shifts[shift].name) is some(named)
      and named == period.staff[id].name
  })
    and every name, person in awards {
      person is none or any shift in 0..period.shifts.size {
        period.shifts[shift].name == name and ids.has(shift)
      }
    }
}

// The period has every name that's in the awards, and repeats none of its own.
pub spec fn can_look_up(period: Period, awards: Awards) -> Bool {
  people = period.staff.map(person => person.name)
  shifts = period.shifts.map(shift => shift.name)
  has_no_repeats(people) and has_no_repeats(shifts) and every shift, person in awards {
    shifts.has(shift) and if person is some(name) { people.has(name) } else { true }
  }
}

// Keeps the awards' order, and those to nobody.
pub fn look_up_awards(period: Period, awards: Awards) -> List<AwardById> {
  claim succeeds == can_look_up(period, awards)
  claim if succeeds { are_awards_as_named(period, awards, result) }
  claim if succeeds { repeats_no_shift(result) }

  person_ids = index_names(period.staff.map(person => person.name), "staff")
  shift_ids = index_names(period.shifts.map(shift => shift.name), "shifts")

  names = awards.keys()
  var listed = List<AwardById>()
  for at, name in names {
    invariant listed.size == at
    invariant every done in 0..at { is_as_named(period, awards, names[done], listed[done]) }

    var award = AwardById { shift: find_shift(shift_ids, name, "awards"), person: none }
    if awards[name] is some(person) { award.person = find_person(person_ids, person, "awards") }
    listed.push(award)
  }

  listed
}

pub fn workers_in(awards: [AwardById]) -> WorkerByShift {
  claim every shift, id in result { awards.has(AwardById { shift, person: id }) }
  claim every award in awards { award.person is none or result.has(award.shift) }

  var ids = WorkerByShift()
  for award in awards {
    if award.person is some(id) { ids[award.shift] = id }
  }

  ids
}

pub fn look_up_workers(period: Period, awards: Awards) -> WorkerByShift {
  claim succeeds == can_look_up(period, awards)
  claim if succeeds { are_workers_as_named(period, awards, result) }

  workers_in(look_up_awards(period, awards))
}
