// Why a move can't put a shift ahead of one that starts long before it.
part of ordering

// From this place on, no shift starts before one that's ahead of it.
spec fn is_by_start_from(period: Period, order: [ShiftId], place: Int) -> Bool {
  every second in 0..order.size {
    every first in 0..second {
      second < place or start_of(period, order[first]) <= start_of(period, order[second])
    }
  }
}

// Rearranging a run of shifts changes nothing between them and the shifts outside it.
proof fn rearranges(period: Period, order: [ShiftId], start: Int, end: Int, run: [ShiftId]) {
  require 0 <= start <= end <= order.size
  require is_permutation(run, order[start..end]), keeps_days_apart(period, run)
  require keeps_days_apart(period, order), is_by_start_from(period, order, end)
  claim is_permutation(order[..start] + run + order[end..], order)
  claim keeps_days_apart(period, order[..start] + run + order[end..])
  claim is_by_start_from(period, order[..start] + run + order[end..], end)
}
