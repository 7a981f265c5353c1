// What follows for a whole period if each decision keeps the rules.
part of settlement

proof fn keeps_its_members(period: Period, decisions: [Decision]) {
  require every_turn_is_kept(period, decisions)
  claim every id: PersonId {
    rotation_after(period, decisions).has(id) == period.rotation.has(id)
  }

  claim every decision in decisions {
    if decision.outcome is :compelled(id) { period.rotation.has(id) }
  }

  if decisions.size > 0 { keeps_its_members(period, decisions[..decisions.size - 1]) }
}

// More work never makes someone eligible, so whoever is free at the end was free at each decision.
proof fn leaves_nobody_free(period: Period, decisions: [Decision]) {
  require every_turn_is_kept(period, decisions)
  claim every decision in decisions { overlooks_nobody(period, decisions, decision) }

  if decisions.size > 0 {
    earlier = decisions[..decisions.size - 1]
    leaves_nobody_free(period, earlier)
    keeps_its_members(period, earlier)
  }
}
