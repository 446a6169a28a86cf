// Why an assignment that keeps the rules does no harm.

part of harms

proof fn route_is_safe(carrier: Carrier, paths: [Path], route: [Size]) {
  about is_placed_safely(carrier, paths, route)

  require rules.is_route(paths, carrier, route)

  claim is_placed_safely(carrier, paths, route)
}

proof fn branches_add_up(limit: Limit, carriers: [Carrier], routes: [List<Size>]) {
  require routes.size == carriers.size
  claim add_up(limit, routes, i => rules.taken_by(limit.measure, carriers[i]))
    == rules.total_of(limit.measure, carriers, rules.counts_under(limit, routes))

  prove every i, route in routes {
    route.sum(path => if limit.paths.has(path) {
      rules.taken_by(limit.measure, carriers[i])
    } else {
      0
    }) == rules.counts_under(limit, routes)[i] * rules.taken_by(limit.measure, carriers[i])
  }
}

proof fn kept_amplifier_has_power(limit: Limit, carriers: [Carrier], routes: [List<Size>]) {
  about overdrives_amplifier(limit, carriers, routes)

  require routes.size == carriers.size and rules.keeps(limit, carriers, routes)

  claim not overdrives_amplifier(limit, carriers, routes)

  branches_add_up(limit, carriers, routes)
}

proof fn kept_span_is_short(limit: Limit, carriers: [Carrier], routes: [List<Size>]) {
  about overstretches_span(limit, carriers, routes)

  require routes.size == carriers.size and rules.keeps(limit, carriers, routes)

  claim not overstretches_span(limit, carriers, routes)
}

proof fn kept_antenna_has_its_gaps(limit: Limit, carriers: [Carrier], routes: [List<Size>]) {
  about crowds_antenna(limit, carriers, routes)

  require routes.size == carriers.size and rules.keeps(limit, carriers, routes)

  claim not crowds_antenna(limit, carriers, routes) and not shares_antenna(limit, routes)
}

proof fn kept_pool_has_slots(limit: Limit, carriers: [Carrier], routes: [List<Size>]) {
  about runs_out_of_slots(limit, carriers, routes)

  require routes.size == carriers.size and rules.keeps(limit, carriers, routes)

  claim not runs_out_of_slots(limit, carriers, routes)

  branches_add_up(limit, carriers, routes)
  if limit.measure is :sized_slots(slot_khz) {
    prove every carrier in carriers {
      slots_to_cover(carrier.width_khz, slot_khz) == rules.taken_by(limit.measure, carrier)
    }
  }
}

proof fn staying_drops_no_calls(carriers: [Carrier], routes: [List<Size>]) {
  about drops_calls(carriers, routes)

  require routes.size == carriers.size

  claim drops_calls(carriers, routes) != rules.moves_none(carriers, routes)
}
