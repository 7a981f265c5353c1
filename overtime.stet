// Says whose turn it is for each open shift, and who was passed over. See examples/demo.stet.
pub module

import json
import ./src/auditing
import ./src/awards
import ./src/breaches
import ./src/carrying
import ./src/charges
import ./src/closing
import ./src/comparison
import ./src/debts
import ./src/eligibility
import ./src/explanation
import ./src/ledger
import ./src/names
import ./src/offsetting
import ./src/period
import ./src/reading
import ./src/remedies
import ./src/replay
import ./src/report
import ./src/rest
import ./src/screening
import ./src/settlement
import ./src/spans
import ./src/writing

// What a pay clerk supplies.
pub type Period = period.Period
pub type Person = period.Person
pub type PersonId = period.PersonId
pub type HourlyRate = period.HourlyRate
pub type Shift = period.Shift
pub type ShiftId = period.ShiftId
pub type Answer = period.Answer
pub type Span = spans.Span
pub type Instant = spans.Instant
pub type Time = reading.Time
pub type Minutes = spans.Minutes
pub type Awards = awards.Awards

// The union agreement.
pub type Agreement = period.Agreement
pub type RestRule = rest.RestRule
pub type RestMinutes = rest.RestMinutes
pub type ChargeRule = charges.ChargeRule
pub type RemedyRule = period.RemedyRule
pub type Percent = charges.Percent

// Who is due each shift, and why.
pub type Settlement = settlement.Settlement
pub type Decision = ledger.Decision
pub type Outcome = ledger.Outcome
pub type Charge = charges.Charge
pub type Reason = charges.Reason
pub type Explanation = explanation.Explanation
pub type Standing = explanation.Standing
pub type Turn = explanation.Turn
pub type Obstacle = eligibility.Obstacle

// What an audit finds.
pub type Audit = auditing.Audit
pub type Difference = comparison.Difference
pub type Breach = breaches.Breach
pub type PassedOver = offsetting.PassedOver
pub type Remedy = remedies.Remedy
pub type Money = remedies.Money

// How a period closes on its actual awards.
pub type Closing = closing.Closing
pub type Ruling = replay.Ruling
pub type Debt = debts.Debt

// Why a call fails.
pub type NameError = names.NameError
pub type NameProblem = names.NameProblem
pub type EarlyShiftError = reading.EarlyShiftError
pub type AlreadyRosteredError = screening.AlreadyRosteredError
pub type PayError = remedies.PayError
pub type CarryError = carrying.CarryError

// Reads a period from JSON like examples/week.json. No shift may start before its `from`.
pub fn read_period(source: [u8]) -> Period fails json.Error | NameError | EarlyShiftError {
  reading.read_period(source)
}

// Writes JSON that `read_period` reads back. It fails only for a period that was built by hand,
// with a name or a time that `read_period` would refuse.
pub fn write_period(period: Period) -> Text fails json.Error | NameError | EarlyShiftError {
  writing.write_period(period)
}

// Reads the period's actual awards from JSON like examples/awards.json.
pub fn read_awards(source: [u8], period: Period) -> Awards fails json.Error | NameError {
  reading.read_awards(source, period)
}

// Converts a Moment that's on a whole minute to the minutes that spans and `carry_from` go by.
pub fn instant_of(time: Time) -> Instant { reading.instant_of(time) }

// Says who is due each shift, and what the totals and the rotation are afterward.
pub fn settle(period: Period) -> Settlement { settlement.settle(period) }

// Compares the actual awards with the settlement, and works out what's owed. The awards' names are
// looked up in the settlement's period, so they needn't have been read for that one.
pub fn audit(settled: Settlement, awards: Awards) -> Audit fails NameError | PayError {
  auditing.audit(settled, awards)
}

// Judges each actual award by what the earlier ones really left, and works out what's owed and what
// the period closes with. The order of the awards matters here, though `==` ignores it. An award is
// refused if its person's roster already has exactly that shift's times.
pub fn close(period: Period, awards: Awards) -> Closing
    fails NameError | AlreadyRosteredError | PayError {
  closing.close(period, awards)
}

// Returns the next period, which opens with what this one closed with, and has no shifts yet.
pub fn carry(closed: Closing) -> Period fails CarryError { carrying.carry(closed) }

// The same, for a next period whose shifts all start at `from` or later. It leaves out the leave,
// work and owed shifts that had ended by then, except where rest or a clash still depends on them.
// That time becomes the period's `from`, unless it already has a later one.
pub fn carry_from(closed: Closing, from: Instant) -> Period fails CarryError {
  carrying.carry_from(closed, from)
}

// Shows where everyone stood when the shift was settled.
pub fn explain(settled: Settlement, shift: ShiftId) -> Explanation {
  explanation.explain(settled, shift)
}

// These are the reports that the command prints.
pub fn settlement_text(settled: Settlement) -> Text { report.settlement_text(settled) }
pub fn audit_text(findings: Audit) -> Text { report.audit_text(findings) }
pub fn closing_text(closed: Closing) -> Text { report.closing_text(closed) }
pub fn explanation_text(explained: Explanation) -> Text { report.explanation_text(explained) }
