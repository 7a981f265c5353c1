// Short ways to write a period in a test.
import ./charges { ChargeRule }
import ./period { Agreement, Answer, Period, Person, PersonId, Shift }
import ./rest { Minutes, RestRule, Span }

pub const ann = 0
pub const bo = 1
pub const cy = 2

pub const agreement = Agreement {
  rest: RestRule { min_rest_minutes: 480, max_stretch_minutes: 720 },
  charges: ChargeRule { worked_percent: 100, refused_percent: 50, compelled_percent: 25 },
}

pub fn hours(from: Int, to: Int) -> Span { Span { start: from * 60, end: to * 60 } }

pub fn open_shift(span: Span, accepts: [PersonId] = [], refuses: [PersonId] = []) -> Shift {
  var volunteers = Map<PersonId, Answer>()
  for id in accepts { volunteers[id] = :accepts }
  for id in refuses { volunteers[id] = :refuses }
  Shift { name: "shift", span, requires: ["RN"], volunteers }
}

// Makes a period with a nurse for each opening total, who are in the rotation in that order.
pub fn ward(totals: [Minutes], take shifts: List<Shift>) -> Period {
  staff =
    totals.map(total => Person { name: "nurse", qualifications: ["RN"], opening_minutes: total })
  Period { agreement, staff, rotation: List.filled_by(totals.size, id => id), shifts }
}
