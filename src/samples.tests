// Short ways to write a period in a test.
import random
import ./awards { AwardById, Awards, WorkerByShift }
import ./charges { ChargeRule, Percent }
import ./period { Agreement, Answer, HourlyRate, Period, Person, PersonId, Shift, ShiftId }
import ./rest { RestRule }
import ./settlement { Settlement, settle }
import ./spans { Minutes, Span }

pub const ann = 0
pub const bo = 1
pub const cy = 2
pub const dee = 3

pub const agreement = Agreement {
  rest: RestRule { min_rest_minutes: 480, max_stretch_minutes: 720 },
  charges: ChargeRule { worked_percent: 100, refused_percent: 50, compelled_percent: 25 },
  remedy: :makeup_turns,
}

pub fn hours(from: Int, to: Int) -> Span { Span { start: from * 60, end: to * 60 } }

pub fn open_shift(span: Span, accepts: [PersonId] = [], refuses: [PersonId] = []) -> Shift {
  var volunteers = Map<PersonId, Answer>()
  for id in accepts { volunteers[id] = :accepts }
  for id in refuses { volunteers[id] = :refuses }
  Shift { name: "shift", span, requires: ["RN"], volunteers }
}

// Makes a period with a nurse for each opening total, who are in the rotation in that order.
pub fn ward(totals: [Minutes], take shifts: List<Shift>) -> Period {
  staff =
    totals.map(total => Person { name: "nurse", qualifications: ["RN"], opening_minutes: total })
  Period { agreement, staff, rotation: List.filled_by(totals.size, id => id), shifts }
}

// Awards the period's first shifts, in the order that they're listed, to these people.
pub fn awards_to(people: [PersonId?]) -> List<AwardById> {
  List.filled_by(people.size, shift => AwardById { shift, person: people[shift] })
}

fn pick<T: Copy + Owned>(edit rng: random.Rng, choices: [T]) -> T {
  choices[rng.below(choices.size)]
}

// Anything from a minute under the round number to a minute over it, if the ward is ragged.
fn near(edit rng: random.Rng, minutes: Int, is_ragged: Bool) -> Int {
  if is_ragged { minutes + rng.below(3) - 1 } else { minutes }
}

fn random_percent(edit rng: random.Rng) -> Percent {
  pick(edit rng, [0, 1, 33, 50, 100, 150, 65_535])
}

fn random_agreement(edit rng: random.Rng) -> Agreement {
  if rng.below(4) == 0 { return agreement }
  Agreement {
    rest: RestRule {
      min_rest_minutes: pick(edit rng, [1, 2, 240, 479, 480, 481, 660, 1440]),
      max_stretch_minutes: pick(edit rng, [480, 719, 720, 721, 960, 1440, 4_294_967_295]),
    },
    charges: ChargeRule {
      worked_percent: random_percent(edit rng),
      refused_percent: random_percent(edit rng),
      compelled_percent: random_percent(edit rng),
    },
    remedy: if rng.below(2) == 0 { :makeup_turns } else { :pay_percent(random_percent(edit rng)) },
  }
}

// Times are near a whole number of steps, so that spans often just touch or just miss.
data Calendar { step: Int, days: Int, is_ragged: Bool }

fn Calendar.random_span(self, edit rng: random.Rng) -> Span {
  start = rng.below(@days * 1440 / @step) * @step - 1440
  end = start + 240 + rng.below(480 / @step + 1) * @step
  Span { start: near(edit rng, start, @is_ragged), end: near(edit rng, end, @is_ragged) }
}

// A few crowded days on a small ward, where ties, clashes and refusals are all common.
fn random_ward(edit rng: random.Rng) -> Period {
  calendar = Calendar {
    step: pick(edit rng, [240, 240, 60, 1]),
    days: pick(edit rng, [1, 3, 3, 7]),
    is_ragged: rng.below(2) == 0,
  }

  var staff = List<Person>(), rotation = List<PersonId>(), shifts = List<Shift>()
  for id in 0..1 + rng.below(6) {
    staff.push(Person {
      name: "nurse {id}",
      qualifications: if rng.below(2) == 0 { ["RN"] } else { ["RN", "ICU"] },
      opening_minutes: u32(rng.below(3) * 240),
      makeup_minutes: if rng.below(3) == 0 { pick(edit rng, [1, 240, 480, 481, 2000]) } else { 0 },
      hourly_rate: if rng.below(12) == 0 { none } else { HourlyRate.units(rng.below(1_000_000)) },
      roster: List.filled_by(rng.below(3), _ => calendar.random_span(edit rng)),
      leave: List.filled_by(rng.below(2), _ => calendar.random_span(edit rng)),
      owed: List.filled_by(rng.below(2), _ => calendar.random_span(edit rng)),
    })

    if rng.below(4) > 0 { rotation.push(id) }
  }

  for id in 0..rng.below(14) {
    var shift = Shift { ..open_shift(calendar.random_span(edit rng)), name: "shift {id}" }
    if rng.below(3) == 0 { shift.requires.push("ICU") }
    for _ in 0..rng.below(6) {
      shift.volunteers[rng.below(staff.size)] = if rng.below(3) == 0 { :refuses } else { :accepts }
    }

    shifts.push(shift)
  }

  rng.shuffle(edit rotation)
  Period { agreement: random_agreement(edit rng), staff, rotation, shifts }
}

// A test gets several wards from each seed, since most slips show in only a few of them.
pub fn random_wards(seed: u64) -> List<Period> {
  var rng = random.new(seed)
  List.filled_by(20, _ => random_ward(edit rng))
}

// Everyone accepts each shift that they don't refuse, so the lines for them are long.
pub fn eager_wards(seed: u64) -> List<Period> {
  var wards = random_wards(seed)
  for edit period in wards {
    period.shifts = period.shifts.map(shift => {
      var volunteers = copy shift.volunteers
      for id in 0..period.staff.size { _ = volunteers.get_or_insert(id, :accepts) }
      Shift { ..shift, volunteers }
    })
  }

  wards
}

// Each ward's shifts happen twice. The second run starts within a minute of where a group would
// begin, and meets the totals, work and rotation that the first one left.
pub fn repeated_wards(seed: u64) -> List<Period> {
  var rng = random.new(~seed), wards = random_wards(seed)
  for edit period in wards {
    starts = period.shifts.map(shift => shift.span.start)
    (some(first), some(last)) = (starts.min(), starts.max()) else continue
    rule = period.agreement.rest
    delay = near(edit rng, last - first + rule.max_stretch_minutes + rule.min_rest_minutes, true)
    period.shifts += period.shifts.map(shift => {
      span = Span { start: shift.span.start + delay, end: shift.span.end + delay }
      Shift { ..shift, name: "{shift.name} again", span }
    })
  }

  wards
}

// Each shift goes to whoever was due it, to one of its volunteers, to anyone at all or to nobody.
pub fn random_awards(seed: u64, period: Period, settled: Settlement) -> WorkerByShift {
  var rng = random.new(~seed), awards = List<(ShiftId, PersonId)>()
  for decision in settled.decisions {
    volunteers = period.shifts[decision.shift].volunteers.keys()
    worker: PersonId? = match rng.below(8) {
      0 | 1 => decision.outcome.worker()
      2..=5 if not volunteers.is_empty() => pick(edit rng, volunteers)
      6 => none
      else => rng.below(period.staff.size)
    }

    if worker is some(id) { awards.push((decision.shift, id)) }
  }

  rng.shuffle(edit awards)
  Map.of_pairs(awards)
}

// The same, in any order. A shift that nobody worked is awarded to nobody, or else canceled.
pub fn careless_award_list(seed: u64, period: Period, settled: Settlement) -> List<AwardById> {
  workers = random_awards(seed, period, settled)
  var rng = random.new(seed), awards = List<AwardById>()
  for shift in 0..period.shifts.size {
    person = workers.get(shift)
    if person is not none or rng.below(2) == 0 { awards.push(AwardById { shift, person }) }
  }

  rng.shuffle(edit awards)
  awards
}

// The same, less those that a closing refuses because they're in their person's roster.
pub fn random_award_list(seed: u64, period: Period, settled: Settlement) -> List<AwardById> {
  careless_award_list(seed, period, settled).filter(award => {
    id = award.person else return true
    not period.staff[id].roster.has(period.shifts[award.shift].span)
  })
}

pub fn random_named_awards(seed: u64, period: Period) -> Awards {
  Map.of(random_award_list(seed, period, settle(period)), award => {
    (period.shifts[award.shift].name, award.person.map(id => period.staff[id].name))
  })
}
