// How the agreement counts worked and refused time toward a person's total.
import ./spans { Span }

pub type Percent = u16

// The share of a shift's length that is charged in each case.
pub data ChargeRule {
  worked_percent: Percent,
  refused_percent: Percent,
  compelled_percent: Percent,
}

pub type Reason = worked | refused | compelled
pub data Charge { reason: Reason, minutes: Size }

spec fn is_nearest_minute(minutes: Int, shift: Span, percent: Int) -> Bool {
  -50 < minutes * 100 - (shift.end - shift.start) * percent <= 50
}

// The charge is the rule's share of the shift, for the reason that it gives.
pub spec fn ChargeRule.sets(self, charge: Charge, shift: Span) -> Bool {
  match charge.reason {
    :worked => is_nearest_minute(charge.minutes, shift, @worked_percent)
    :refused => is_nearest_minute(charge.minutes, shift, @refused_percent)
    :compelled => is_nearest_minute(charge.minutes, shift, @compelled_percent)
  }
}

pub fn ChargeRule.charge(self, reason: Reason, shift: Span) -> Charge {
  claim result.reason == reason and @sets(result, shift)

  percent = match reason {
    :worked => @worked_percent
    :refused => @refused_percent
    :compelled => @compelled_percent
  }

  Charge { reason, minutes: (shift.minutes() * percent + 50) / 100 }
}
