// All that a pay clerk supplies about one batch of open shifts.
import ./charges { ChargeRule, Percent }
import ./rest { RestRule }
import ./spans { Instant, Minutes, Span }

// A position in a period's staff, so a lower id is a more senior person.
pub type PersonId = Size

// A position in a period's shifts.
pub type ShiftId = Size

pub type HourlyRate = Decimal(4) where it >= 0

// How a missed shift is made good. Pay is a percentage of the person's own rate.
pub type RemedyRule = makeup_turns | pay_percent(Percent)

pub data Agreement { rest: RestRule, charges: ChargeRule, remedy: RemedyRule }

pub data Person {
  name: Text,
  qualifications: List<Text> = [],
  opening_minutes: Minutes = 0,  // The overtime total before any of these shifts.
  makeup_minutes: Minutes = 0,   // Until these are used up, they're offered shifts first.
  hourly_rate: HourlyRate? = none,
  roster: List<Span> = [],
  leave: List<Span> = [],
  owed: List<Span> = [],  // What earlier closings owed them. It only decides what clashes.
}

// What a volunteer says if the offer reaches them.
pub type Answer = accepts | refuses

pub data Shift {
  name: Text,
  span: Span,
  requires: List<Text> = [],
  volunteers: Map<PersonId, Answer> = Map(),
}

pub fn Shift.is_wanted_by(self, id: PersonId) -> Bool { @volunteers.get(id) == :accepts }

pub data Period {
  agreement: Agreement,
  staff: List<Person>,       // The most senior is first.
  rotation: List<PersonId>,  // The next to be compelled is first. Anyone left out is exempt.
  shifts: List<Shift>,
  from: Instant? = none,  // A shift that starts before this may depend on what was left out.
}
  where every id in rotation { id < staff.size },
    every shift in shifts {
      every id, _ in shift.volunteers { id < staff.size }
    }

pub spec fn Period.has_no_early_shift(self) -> Bool {
  time = @from else return true
  every shift in @shifts { shift.span.start >= time }
}

// Shifts that start together keep the order that they were listed in.
pub fn Period.shifts_by_start(self) -> List<ShiftId> {
  claim is_permutation(result, range_list(0, @shifts.size))
  claim every at in 1..result.size {
    @shifts[result[at - 1]].span.start <= @shifts[result[at]].span.start
  }

  claim every at in 1..result.size {
    if @shifts[result[at - 1]].span.start == @shifts[result[at]].span.start {
      result[at - 1] < result[at]
    }
  }

  ids: List<ShiftId> = List.filled_by(@shifts.size, id => id)
  prove ids == range_list(0, @shifts.size)
  ids.sorted_by(id => @shifts[id].span.start)
}

pub fn Period.lengths(self, ids: [ShiftId]) -> List<Size> {
  ids.map(id => @shifts[id].span.minutes())
}
