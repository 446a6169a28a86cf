// Why a stranded carrier has no route, even under just its antennas.

part of reach

pub proof fn any_path_gives_an_antenna(problem: Problem, carrier: Carrier) {
  claim (causes.antenna_count(problem, carrier) == 0) == causes.has_no_path(problem.paths, carrier)

  prove every path: Int {
    if is_in_range(problem.paths, carrier, path) { causes.antenna_count(problem, carrier) > 0 }
  }
}

pub proof fn each_branch_needs_an_antenna(problem: Problem, carrier: Carrier, route: [Size]) {
  spec antennas = causes.antennas_for(problem, carrier).map(i => problem.limits[i])

  require is_route(problem.paths, carrier, route)
  require every antenna in antennas { route.count(path => antenna.paths.has(path)) <= 1 }

  claim not causes.is_stranded(problem, carrier)

  counting.limits_cover_paths(
    route,
    antennas,
    path => causes.has_antenna(problem.limits, path),
    _ => 1,
  )
  counting.list_counts_as_set(
    route,
    path => not causes.has_antenna(problem.limits, path),
    path => rules.includes(route, path) and not causes.has_antenna(problem.limits, path),
    problem.paths.size,
  )
  prove route.count(path => not causes.has_antenna(problem.limits, path))
    <= causes.bare_paths_for(problem, carrier)
  prove route.count(path => causes.has_antenna(problem.limits, path)) <= antennas.size
}

pub proof fn assigned_carrier_is_not_stranded(problem: Problem, routes: [List<Size>], index: Int) {
  require problem.is_solved_by(routes) and 0 <= index < problem.carriers.size
  claim not causes.is_stranded(problem, problem.carriers[index])

  prove every limit in problem.limits {
    if limit.measure is :gap { rules.counts_under(limit, routes)[index] <= 1 }
  }

  each_branch_needs_an_antenna(problem, problem.carriers[index], routes[index])
}
