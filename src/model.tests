// Compares the library with a clerk who works by hand, on random wards under random agreements.
import ./clerk
import ./samples { random_wards }
import ./settlement { settle }

test "the settlement agrees with a clerk who works by hand" (seed: u64) {
  for period in random_wards(seed) {
    settled = settle(period)
    order = settled.decisions.map(decision => decision.shift)
    expect settled == clerk.settle_in_order(period, order)
  }
}
