// Calls the library with plain values. A person's or a shift's id is its position in its list.
import overtime { Agreement, ChargeRule, Period, Person, RestRule, Shift, Span, audit, settle }

const ann = 0
const bo = 1

fn main() {
  period = Period {
    agreement: Agreement {
      rest: RestRule { min_rest_minutes: 480, max_stretch_minutes: 720 },
      charges: ChargeRule { worked_percent: 100, refused_percent: 100, compelled_percent: 0 },
      remedy: :makeup_turns,
    },
    staff: [
      Person { name: "Ann", qualifications: ["RN"], opening_minutes: 600 },
      Person { name: "Bo", qualifications: ["RN"], opening_minutes: 120 },
    ],
    rotation: [bo, ann],
    shifts: [
      Shift {
        name: "night",
        span: Span { start: 0, end: 480 },
        requires: ["RN"],
        volunteers: Map.of_pairs([(ann, :accepts), (bo, :accepts)]),
      },
    ],
  }

  // Bo has the lower total, but the shift went to Ann.
  findings = audit(settle(period), Map.of_pairs([("night", "Ann")]))
  Console.print(overtime.audit_text(findings).trim_end())
}
