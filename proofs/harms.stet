// Why an assignment that keeps the rules does no harm.

part of harms

proof fn kept_amplifier_has_power(limit: Limit, carriers: [Carrier], routes: [List<Size>]) {
  about overdrives_amplifier(limit, carriers, routes)

  require routes.size == carriers.size and rules.keeps(limit, carriers, routes)

  claim not overdrives_amplifier(limit, carriers, routes)
}

proof fn kept_pool_has_slots(limit: Limit, carriers: [Carrier], routes: [List<Size>]) {
  about runs_out_of_slots(limit, carriers, routes)

  require routes.size == carriers.size and rules.keeps(limit, carriers, routes)

  claim not runs_out_of_slots(limit, carriers, routes)
}
