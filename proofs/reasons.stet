// Why a carrier with too few antennas has no assignment, and nor do those that overload a limit.

part of reasons

proof fn too_few_antennas_block(problem: Problem, index: Size, antennas: [Size]) {
  require index < problem.carriers.size and causes.is_stranded(problem, problem.carriers[index])
  require antennas == causes.antennas_for(problem, problem.carriers[index])
  claim problem.is_blocked([index], antennas)

  carrier = problem.carriers[index]
  limits = antennas.map(i => problem.limits[i])
  prove every routes: List<List<Size>> {
    not rules.is_assignment(problem.paths, limits, [carrier], routes)
  } by {
    if rules.is_assignment(problem.paths, limits, [carrier], routes) {
      prove every limit in limits {
        limit.measure is :gap and rules.counts_under(limit, routes)[0] <= 1
      }

      each_branch_needs_an_antenna(problem, carrier, routes[0])
    }
  }

  prove [index].map(i => problem.carriers[i]) == [carrier]
}

proof fn overload_is_impossible(paths: [Path], limit: Limit, carriers: [Carrier]) {
  require limit.measure is not :gap and paths.size <= Size.max_items()
  require every carrier in carriers {
    makes_sense(paths, carrier) and causes.fewest_under(limit, paths, carrier) > 0
  }

  require not causes.is_enough(limit.budget, limit, paths, carriers)
  claim is_impossible(paths, [limit], carriers)

  fewest = carriers.map(carrier => causes.fewest_under(limit, paths, carrier))
  prove every routes: List<List<Size>> {
    not rules.is_assignment(paths, [limit], carriers, routes)
  } by {
    if rules.is_assignment(paths, [limit], carriers, routes) {
      counts = rules.counts_under(limit, routes)
      prove every i, carrier in carriers { fewest[i] <= counts[i] } by {
        route_puts_the_fewest_under(limit, paths, carrier, routes[i])
      }

      usage.fewer_branches_are_allowed(limit, carriers, counts, fewest)
    }
  }
}

proof fn route_puts_the_fewest_under(limit: Limit, paths: [Path], carrier: Carrier, route: [Size]) {
  require paths.size <= Size.max_items()
  require makes_sense(paths, carrier) and rules.is_route(paths, carrier, route)
  claim route.count(path => limit.paths.has(path)) >= causes.fewest_under(limit, paths, carrier)

  under = limit.paths
  pins = carrier.pins
  counting.list_counts_as_set(
    pins,
    n => under.has(n),
    n => pins.has(n) and under.has(n),
    paths.size,
  )
  counting.list_counts_as_set(
    route,
    n => under.has(n),
    n => rules.includes(route, n) and under.has(n),
    paths.size,
  )
  counting.list_counts_as_set(
    route,
    n => not under.has(n),
    n => rules.includes(route, n) and not under.has(n),
    paths.size,
  )
  prove pins.count(pin => under.has(pin)) <= route.count(path => under.has(path))
  prove route.count(path => not under.has(path)) <= range_list(0, paths.size)
    .count(n => rules.is_in_range(paths, carrier, n) and not under.has(n))
}
