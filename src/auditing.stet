// Checks the actual awards against a settlement.
import ./comparison { Awards, Breach, Difference }
import ./period { Period }
import ./remedies { PassedOver, is_owed_exactly }
import ./settlement { Settlement }

pub data Audit {
  differences: List<Difference>,
  breaches: List<Breach>,
  passed_over: List<PassedOver>,
}

spec fn lost_a_shift(settlement: Settlement, awards: Awards, id: Int) -> Bool {
  any decision in settlement.decisions {
    decision.outcome is :volunteered(due)
      and due == id
      and awards.get(decision.shift) is some(actual)
      and actual != id
  }
}

pub fn audit(period: Period, settlement: Settlement, awards: Awards) -> Audit {
  require every shift, id in awards { shift < period.shifts.size and id < period.staff.size }

  // A volunteer whose shift went to someone else is listed once, and nobody else is listed.
  claim if succeeds {
    every id in 0..period.staff.size {
      result.passed_over.count(found => found.person == id)
        == if lost_a_shift(settlement, awards, id) { 1 } else { 0 }
    }
  }

  claim if succeeds {
    every found in result.passed_over { is_owed_exactly(period, found) }
  }

  differences = comparison.differences(settlement, awards)
  passed_over = remedies.passed_over(period, differences)
  Audit { differences, breaches: comparison.breaches(period, awards), passed_over }
}
