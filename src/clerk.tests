// A clerk who rings down the list by hand. This is written from README.md and NOTES.md, and has
// to stay apart from the library: it uses the library's types, and none of its functions.
import ./charges { Charge, Reason }
import ./eligibility { Obstacle }
import ./explanation { Explanation, Standing, Turn }
import ./ledger { Decision, Outcome }
import ./period { Period, PersonId, Shift, ShiftId }
import ./rest { RestRule }
import ./spans { Span }

pub data Daybook {
  decisions: List<Decision>,
  totals: List<Int>,
  makeup: List<Int>,
  rotation: List<PersonId>,
}

pub fn length(span: Span) -> Int { span.end - span.start }

fn share_a_minute(a: Span, b: Span) -> Bool { max(a.start, b.start) < min(a.end, b.end) }

// Goes through the work from first to last, and begins a new stretch after each full rest.
fn stretches(rule: RestRule, work: [Span]) -> List<Span> {
  var found = List<Span>()
  for duty in work.sorted_by(each => each.start) {
    if found.last() is some(open) and duty.start - open.end < rule.min_rest_minutes {
      found[found.size - 1] = Span { start: open.start, end: max(open.end, duty.end) }
    } else {
      found.push(duty)
    }
  }

  found
}

pub fn obstacle(period: Period, id: PersonId, overtime: [Span], shift: Shift) -> Obstacle? {
  person = period.staff[id]
  rule = period.agreement.rest
  work = person.roster + overtime
  if shift.requires.any(needed => not person.qualifications.has(needed)) { return :unqualified }
  if person.leave.any(span => share_a_minute(span, shift.span)) { return :on_leave }
  if work.any(span => share_a_minute(span, shift.span)) { return :already_working }
  for stretch in stretches(rule, work + [shift.span]) {
    if share_a_minute(stretch, shift.span) and length(stretch) > rule.max_stretch_minutes {
      return :unrested
    }
  }

  none
}

// Divides, and rounds a half up.
pub fn rounded(amount: Int, divisor: Int) -> Int {
  amount / divisor + if amount % divisor * 2 >= divisor { 1 } else { 0 }
}

pub fn charge(reason: Reason, shift: Shift, percent: Int) -> Charge {
  Charge { reason, minutes: rounded(length(shift.span) * percent, 100) }
}

// Looks through the decisions so far for this person's shifts.
pub fn obstacle_after(period: Period, books: Daybook, id: PersonId, shift: Shift) -> Obstacle? {
  own = books.decisions.filter(each => {
    each.outcome == :volunteered(id) or each.outcome == :compelled(id)
  })

  obstacle(period, id, own.map(each => period.shifts[each.shift].span), shift)
}

pub fn call_list(books: Daybook, shift: Shift) -> List<PersonId> {
  by_total = shift.volunteers.keys().sorted_by(id => (books.totals[id], id))
  by_total.filter(id => books.makeup[id] != 0) + by_total.filter(id => books.makeup[id] == 0)
}

pub fn ring_round(period: Period, books: Daybook, shift_id: ShiftId) -> Decision {
  shift = period.shifts[shift_id]
  rule = period.agreement.charges
  var charges = Map<PersonId, Charge>()
  for id in call_list(books, shift) {
    if obstacle_after(period, books, id, shift) is not none { continue }
    if shift.volunteers[id] == :accepts {
      charges[id] = charge(:worked, shift, rule.worked_percent)
      return Decision { shift: shift_id, outcome: :volunteered(id), charges }
    }

    charges[id] = charge(:refused, shift, rule.refused_percent)
  }

  for id in books.rotation {
    if obstacle_after(period, books, id, shift) is none {
      charges[id] = charge(:compelled, shift, rule.compelled_percent)
      return Decision { shift: shift_id, outcome: :compelled(id), charges }
    }
  }

  Decision { shift: shift_id, outcome: :uncovered, charges }
}

pub fn open_books(period: Period) -> Daybook {
  totals = period.staff.map(person => Int(person.opening_minutes))
  makeup = period.staff.map(person => Int(person.makeup_minutes))
  Daybook { decisions: [], totals, makeup, rotation: period.rotation }
}

pub fn write_down(period: Period, edit books: Daybook, decision: Decision) {
  for id, charged in decision.charges {
    books.totals[id] += charged.minutes
    if charged.reason == :compelled { continue }
    books.makeup[id] -= min(books.makeup[id], length(period.shifts[decision.shift].span))
  }

  if decision.outcome is :compelled(id) and books.rotation.find(id) is some(place) {
    books.rotation = books.rotation[..place] + books.rotation[place + 1..] + [id]
  }

  books.decisions.push(decision)
}

fn settle_in_order(period: Period, order: [ShiftId]) -> Daybook {
  var books = open_books(period)
  for shift in order {
    write_down(period, edit books, ring_round(period, books, shift))
  }

  books
}

// How many shifts this order leaves uncovered, and then how many it makes compulsory.
pub fn trouble(period: Period, order: [ShiftId]) -> (Int, Int) {
  outcomes = settle_in_order(period, order).decisions.map(decision => decision.outcome)
  (outcomes.count(each => each == :uncovered), outcomes.count(each => each is :compelled(_)))
}

fn is_recent(period: Period, id: ShiftId, newest: ShiftId) -> Bool {
  rule = period.agreement.rest
  since = period.shifts[newest].span.start - rule.max_stretch_minutes - rule.min_rest_minutes
  period.shifts[id].span.start > since
}

// Goes through the shifts by start, and begins a new group whenever the last one isn't recent.
pub fn groups(period: Period) -> List<List<ShiftId>> {
  ids = List.filled_by(period.shifts.size, id => ShiftId(id))
  by_start = ids.sorted_by(id => (period.shifts[id].span.start, id))
  var found = List<List<ShiftId>>()
  for at, id in by_start {
    if at == 0 or not is_recent(period, by_start[at - 1], id) { found.push([]) }
    found[found.size - 1].push(id)
  }

  found
}

// From the first recent shift on, finds one that took someone who would be better for the newest.
fn first_rival(period: Period, order: [ShiftId], newest: ShiftId) -> Size? {
  shift = period.shifts[newest]
  recent = try order.find_where(id => is_recent(period, id, newest))
  before_recent = settle_in_order(period, order[..recent])

  decisions = settle_in_order(period, order + [newest]).decisions
  outcome = decisions[order.size].outcome
  if outcome is :volunteered(_) { return none }

  for place in recent..order.size {
    id = match decisions[place].outcome {
      :volunteered(worker) | :compelled(worker) => worker
      :uncovered => continue
    }

    is_needed =
      shift.volunteers.get(id) == :accepts or (outcome == :uncovered and period.rotation.has(id))
    if is_needed and obstacle_after(period, before_recent, id, shift) is none { return place }
  }

  none
}

// Adds the group's shifts one by one, and works every trial out again from the first shift.
pub fn with_moves(period: Period, earlier: [ShiftId], group: [ShiftId]) -> List<ShiftId> {
  var order = copy earlier
  for newest in group {
    place = first_rival(period, order, newest) else order.size
    var ahead = copy order[..place], behind = List<ShiftId>()
    for id in order[place..] {
      if is_recent(period, id, newest) { behind.push(id) } else { ahead.push(id) }
    }

    moved = ahead + [newest] + behind
    order.push(newest)
    if trouble(period, moved) < trouble(period, order) { order = moved }
  }

  order
}

pub fn settle(period: Period) -> Daybook {
  var order = List<ShiftId>()
  for group in groups(period) {
    moved = with_moves(period, order, group)
    order += group
    if trouble(period, moved) < trouble(period, order) { order = moved }
  }

  settle_in_order(period, order)
}

fn standing(period: Period, books: Daybook, decision: Decision, id: PersonId) -> Standing {
  var turn = Turn.not_reached
  if obstacle_after(period, books, id, period.shifts[decision.shift]) is some(found) {
    turn = :skipped(found)
  } else if decision.charges.get(id) is some(charged) {
    turn = :charged(charged)
  }

  Standing { person: id, total: books.totals[id], makeup: books.makeup[id], turn }
}

// Explains the shift from the books as they were after the earlier ones.
pub fn explain(period: Period, earlier: [ShiftId], shift: ShiftId) -> Explanation {
  books = settle_in_order(period, earlier)
  decision = ring_round(period, books, shift)

  var tried = List<Standing>()
  if decision.outcome is not :volunteered(_) {
    for id in books.rotation {
      tried.push(standing(period, books, decision, id))
      if decision.outcome == :compelled(id) { break }
    }
  }

  called = call_list(books, period.shifts[shift])
  Explanation {
    period,
    outcome: decision.outcome,
    volunteers: called.map(id => standing(period, books, decision, id)),
    rotation: tried,
  }
}
