// Short ways to write a period in a test.
import random
import ./charges { ChargeRule }
import ./period { Agreement, Answer, Period, Person, PersonId, Shift }
import ./rest { Minutes, RestRule, Span }

pub const ann = 0
pub const bo = 1
pub const cy = 2

pub const agreement = Agreement {
  rest: RestRule { min_rest_minutes: 480, max_stretch_minutes: 720 },
  charges: ChargeRule { worked_percent: 100, refused_percent: 50, compelled_percent: 25 },
  remedy: :makeup_turns,
}

pub fn hours(from: Int, to: Int) -> Span { Span { start: from * 60, end: to * 60 } }

pub fn open_shift(span: Span, accepts: [PersonId] = [], refuses: [PersonId] = []) -> Shift {
  var volunteers = Map<PersonId, Answer>()
  for id in accepts { volunteers[id] = :accepts }
  for id in refuses { volunteers[id] = :refuses }
  Shift { name: "shift", span, requires: ["RN"], volunteers }
}

// Makes a period with a nurse for each opening total, who are in the rotation in that order.
pub fn ward(totals: [Minutes], take shifts: List<Shift>) -> Period {
  staff =
    totals.map(total => Person { name: "nurse", qualifications: ["RN"], opening_minutes: total })
  Period { agreement, staff, rotation: List.filled_by(totals.size, id => id), shifts }
}

fn random_span(edit rng: random.Rng) -> Span {
  start = rng.below(18) * 4
  hours(start, start + 4 + rng.below(3) * 4)
}

// Three crowded days on a small ward, where ties, clashes and refusals are all common.
pub fn random_ward(seed: u64) -> Period {
  var rng = random.new(seed)
  var staff = List<Person>(), rotation = List<PersonId>(), shifts = List<Shift>()
  for id in 0..1 + rng.below(6) {
    staff.push(Person {
      name: "nurse {id}",
      qualifications: if rng.below(2) == 0 { ["RN"] } else { ["RN", "ICU"] },
      opening_minutes: u32(rng.below(3) * 240),
      roster: List.filled_by(rng.below(3), _ => random_span(edit rng)),
      leave: List.filled_by(rng.below(2), _ => random_span(edit rng)),
    })

    if rng.below(4) > 0 { rotation.push(id) }
  }

  for _ in 0..rng.below(14) {
    var shift = open_shift(random_span(edit rng))
    if rng.below(3) == 0 { shift.requires.push("ICU") }
    for _ in 0..rng.below(6) {
      id = rng.below(staff.size)
      shift.volunteers[id] = if rng.below(3) == 0 { :refuses } else { :accepts }
    }

    shifts.push(shift)
  }

  rng.shuffle(edit rotation)
  Period { agreement, staff, rotation, shifts }
}
