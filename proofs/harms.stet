// Why an assignment that keeps the rules does no harm.

part of harms

proof fn kept_amplifier_has_power(limit: Limit, carriers: [Carrier], routes: [Size]) {
  about overdrives_amplifier(limit, carriers, routes)

  require routes.size == carriers.size and rules.keeps(limit, carriers, routes)

  claim not overdrives_amplifier(limit, carriers, routes)
}

proof fn kept_pool_has_slots(limit: Limit, carriers: [Carrier], routes: [Size]) {
  about runs_out_of_slots(limit, carriers, routes)

  require routes.size == carriers.size and rules.keeps(limit, carriers, routes)

  claim not runs_out_of_slots(limit, carriers, routes)

  prove users(limit, routes).sum(i => rules.taken_by(limit.measure, carriers[i]))
    == rules.total_under(limit, carriers, routes)
  if limit.measure is :sized_slots(slot_khz) {
    prove every carrier in carriers {
      slots_to_cover(carrier.width_khz, slot_khz) == rules.taken_by(limit.measure, carrier)
    }
  }
}
