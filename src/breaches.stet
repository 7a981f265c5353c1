// Finds the awards that went to someone who wasn't eligible, in an audit or a closing.
import ./awards { WorkerByShift }
import ./eligibility { Obstacle, find_obstacle, is_eligible }
import ./period { Period, PersonId, ShiftId }
import ./spans { Span }

// An actual award to someone who wasn't eligible for it.
pub data Breach { shift: ShiftId, person: PersonId, obstacle: Obstacle }

// The person's roster, and all that they were awarded apart from this shift.
spec fn other_work(period: Period, awards: WorkerByShift, id: PersonId, shift: ShiftId) -> [Span] {
  person = period.staff.get(id) else return []
  others = awards.keys().filter(other => awards.get(other) == id).filter(other => other != shift)
  person.roster + others.filter_map(other => period.shifts.get(other)?.span)
}

// The shift was awarded to someone who wasn't eligible for it.
spec fn is_wrongful(period: Period, awards: WorkerByShift, shift: ShiftId) -> Bool {
  id = awards.get(shift) else return false
  person = period.staff.get(id) else return false
  open = period.shifts.get(shift) else return false
  not is_eligible(period.agreement.rest, person, other_work(period, awards, id, shift), open)
}

spec fn is_true(period: Period, awards: WorkerByShift, breach: Breach) -> Bool {
  person = period.staff.get(breach.person) else return false
  open = period.shifts.get(breach.shift) else return false
  work = other_work(period, awards, breach.person, breach.shift)
  awards.get(breach.shift) == breach.person
    and breach.obstacle.is_true_of(period.agreement.rest, person, work, open)
}

// Each ineligible award is listed once, with a reason that's true, and no other award is listed.
pub spec fn are_the_breaches(period: Period, awards: WorkerByShift, listed: [Breach]) -> Bool {
  (every breach in listed { is_true(period, awards, breach) })
    and every shift in 0..period.shifts.size {
      listed.count(breach => breach.shift == shift)
        == if is_wrongful(period, awards, shift) { 1 } else { 0 }
    }
}

// Judges each award by the person's roster and their other actual awards, so when two awards clash,
// both are listed.
pub fn find_breaches(period: Period, awards: WorkerByShift) -> List<Breach> {
  claim are_the_breaches(period, awards, result)

  shifts_of = awards.keys().group_by(shift => awards[shift])
  order = period.shifts_by_start()
  var listed = List<Breach>()
  for at, shift in order {
    invariant every breach in listed { is_true(period, awards, breach) }
    invariant every each in 0..period.shifts.size {
      listed.count(breach => breach.shift == each)
        == if is_wrongful(period, awards, each) { order[..at].count_of(each) } else { 0 }
    }

    id = awards.get(shift) else continue
    prove shifts_of[id] == awards.keys().filter(other => awards.get(other) == id)
    person = period.staff[id]
    others = shifts_of[id].filter(other => other != shift).map(other => period.shifts[other].span)
    work = person.roster + others
    prove work == other_work(period, awards, id, shift)
    if find_obstacle(period.agreement.rest, person, work, period.shifts[shift]) is some(obstacle) {
      listed.push(Breach { shift, person: id, obstacle })
    }
  }

  prove every each in 0..period.shifts.size { order.count_of(each) == 1 }
  listed
}
