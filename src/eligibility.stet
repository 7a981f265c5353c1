// Who may work a shift.
import ./period { Person, Shift }
import ./rest { RestRule, is_rested }
import ./spans { Span, is_clear_of }

pub table Obstacle | description: Str {
  unqualified      | "not qualified"
  on_leave         | "on leave"
  already_working  | "already working"
  unrested         | "not enough rest"
}

pub spec fn is_qualified(person: Person, shift: Shift) -> Bool {
  every needed in shift.requires { person.qualifications.has(needed) }
}

pub spec fn is_eligible(rule: RestRule, person: Person, work: [Span], shift: Shift) -> Bool {
  is_qualified(person, shift)
    and is_clear_of(person.leave, shift.span)
    and is_clear_of(work, shift.span)
    and is_rested(rule, work, shift.span)
}

pub spec fn Obstacle.is_true_of(
  self,
  rule: RestRule,
  person: Person,
  work: [Span],
  shift: Shift,
) -> Bool {
  match self {
    :unqualified => not is_qualified(person, shift)
    :on_leave => not is_clear_of(person.leave, shift.span)
    :already_working => not is_clear_of(work, shift.span)
    :unrested => not is_rested(rule, work, shift.span)
  }
}

// Returns the first reason why the person can't work the shift. `work` is their roster and all of
// their other overtime.
pub fn find_obstacle(rule: RestRule, person: Person, work: [Span], shift: Shift) -> Obstacle? {
  claim (result is none) == is_eligible(rule, person, work, shift)
  claim if result is some(obstacle) { obstacle.is_true_of(rule, person, work, shift) }

  if not shift.requires.all(needed => person.qualifications.has(needed)) { return :unqualified }
  if person.leave.any(span => span.overlaps(shift.span)) { return :on_leave }
  if work.any(span => span.overlaps(shift.span)) { return :already_working }
  if not rule.allows(work, shift.span) { return :unrested }
  none
}
