// How the agreement counts worked and refused time toward a person's total.
import ./rest { Span }

pub type Percent = u16

// The share of a shift's length that is charged in each case.
pub data ChargeRule {
  worked_percent: Percent,
  refused_percent: Percent,
  compelled_percent: Percent,
}

pub type Reason = worked | refused | compelled
pub data Charge { reason: Reason, minutes: Size }

spec fn is_nearest_minute(minutes: Int, shift: Span, percent: Int) -> Bool {
  -50 < minutes * 100 - (shift.end - shift.start) * percent <= 50
}

pub fn ChargeRule.charge(self, reason: Reason, shift: Span) -> Charge {
  claim result.reason == reason
  claim if reason == :worked { is_nearest_minute(result.minutes, shift, @worked_percent) }
  claim if reason == :refused { is_nearest_minute(result.minutes, shift, @refused_percent) }
  claim if reason == :compelled { is_nearest_minute(result.minutes, shift, @compelled_percent) }

  percent = match reason {
    :worked => @worked_percent
    :refused => @refused_percent
    :compelled => @compelled_percent
  }

  Charge { reason, minutes: (shift.minutes() * percent + 50) / 100 }
}
