// An auditor who checks the actual awards by hand. Like the clerk, this is written from README.md
// and NOTES.md, and uses none of the library's functions.
import ./auditing { Audit }
import ./awards { WorkerByShift }
import ./breaches { Breach }
import ./clerk { length, rounded }
import ./comparison { Difference }
import ./offsetting { PassedOver }
import ./period { Period, PersonId, ShiftId }
import ./remedies { Money, PayError, Remedy }
import ./settlement { Settlement }

fn differences(settled: Settlement, awards: WorkerByShift) -> List<Difference> {
  var found = List<Difference>()
  for decision in settled.decisions {
    actual = awards.get(decision.shift)
    was_followed = match decision.outcome {
      :volunteered(id) | :compelled(id) => actual == id
      :uncovered => actual is none
    }

    if not was_followed {
      found.push(Difference { shift: decision.shift, due: decision.outcome, actual })
    }
  }

  found
}

pub fn breaches(period: Period, awards: WorkerByShift) -> List<Breach> {
  var found = List<Breach>()
  for shift, id in awards {
    others = awards.filter_map((other, worker) => {
      if worker == id and other != shift { period.shifts[other].span } else { none }
    })

    if clerk.obstacle(period, id, others, period.shifts[shift]) is some(obstacle) {
      found.push(Breach { shift, person: id, obstacle })
    }
  }

  found.sorted_by(breach => (period.shifts[breach.shift].span.start, breach.shift))
}

// Crosses off one minute of the shortest turn for each extra minute.
fn turns_left(period: Period, missed: [ShiftId], extra: [ShiftId]) -> List<Size> {
  var turns = missed.map(shift => Size(length(period.shifts[shift].span))).sorted()
  for shift in extra {
    for _ in 0..length(period.shifts[shift].span) {
      if turns.is_empty() { break }
      turns[0] -= 1
      if turns[0] == 0 { _ = turns.remove(0) }
    }
  }

  turns
}

pub fn remedy(period: Period, id: PersonId, turns: [Size]) -> Remedy {
  if turns.is_empty() { return :nothing }
  :pay_percent(percent) = period.agreement.remedy else return :makeup_turns(turns)
  rate = period.staff[id].hourly_rate else fail PayError.no_rate(period.staff[id].name)
  an_hour_in_millionths = rate.units * percent
  :pay(Money.units(rounded(turns.sum() * an_hour_in_millionths, 60 * 10_000)))
}

pub fn audit(period: Period, settled: Settlement, awards: WorkerByShift) -> Audit {
  var passed_over = List<PassedOver>()
  for id in 0..period.staff.size {
    var missed = List<ShiftId>(), extra = List<ShiftId>()
    for decision in settled.decisions {
      actual = awards.get(decision.shift) else continue
      if decision.outcome == :volunteered(id) {
        if actual != id { missed.push(decision.shift) }
      } else if actual == id and period.shifts[decision.shift].volunteers.get(id) == :accepts {
        extra.push(decision.shift)
      }
    }

    if missed.is_empty() { continue }
    owed = remedy(period, id, turns_left(period, missed, extra))
    passed_over.push(PassedOver { person: id, missed, extra, remedy: owed })
  }

  Audit {
    period,
    differences: differences(settled, awards),
    breaches: breaches(period, awards),
    passed_over,
  }
}
