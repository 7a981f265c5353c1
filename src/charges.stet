// How the agreement counts worked and refused time toward a person's total.
import ./rest { Span }

pub type Percent = u16

// The share of a shift's length that is charged in each case.
pub data ChargeRule {
  worked_percent: Percent,
  refused_percent: Percent,
  compelled_percent: Percent,
}

pub type Reason = worked | refused | compelled
pub data Charge { reason: Reason, minutes: Size }

pub fn ChargeRule.charge(self, reason: Reason, shift: Span) -> Charge {
  claim result.reason == reason

  percent = match reason {
    :worked => @worked_percent
    :refused => @refused_percent
    :compelled => @compelled_percent
  }

  Charge { reason, minutes: (shift.minutes() * percent + 50) / 100 }
}
