// Why a move can't put a shift ahead of one that starts long before it.
part of ordering

// Rearranging a run of shifts changes nothing between them and the shifts outside it.
proof fn rearranges(period: Period, order: [ShiftId], start: Int, end: Int, run: [ShiftId]) {
  require 0 <= start <= end <= order.size
  require is_permutation(run, order[start..end]), keeps_days_apart(period, run)
  require keeps_days_apart(period, order), is_by_start_from(period, order, end)
  claim is_permutation(order[..start] + run + order[end..], order)
  claim keeps_days_apart(period, order[..start] + run + order[end..])
  claim is_by_start_from(period, order[..start] + run + order[end..], end)
}

// If each of two runs only rearranges its own part of the order of starts, they can be joined.
pub proof fn joins(period: Period, by_start: [ShiftId], first: [ShiftId], second: [ShiftId]) {
  require first.size + second.size <= by_start.size, is_by_start_from(period, by_start, 0)
  require is_permutation(first, by_start[..first.size]), keeps_days_apart(period, first)
  require is_permutation(second, by_start[first.size..first.size + second.size])
  require keeps_days_apart(period, second)
  claim keeps_days_apart(period, first + second)
}
