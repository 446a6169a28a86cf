// Why a carrier or a limit that a conflict needed is still needed after others are left out.

part of conflict

// Says that the carriers from position `from` on are each needed.
spec fn needs_carriers(problem: Problem, carriers: [Size], limits: [Size], from: Int) -> Bool {
  every at in max(from, 0)..carriers.size { problem.has_room(carriers.without(at), limits) }
}

spec fn needs_limits(problem: Problem, carriers: [Size], limits: [Size], from: Int) -> Bool {
  every at in max(from, 0)..limits.size { problem.has_room(carriers, limits.without(at)) }
}

proof fn dropping_limit_keeps_needs(
  problem: Problem,
  carriers: [Size],
  limits: [Size],
  dropped: Int,
) {
  require 0 <= dropped < limits.size and needs_limits(problem, carriers, limits, dropped + 1)
  claim needs_limits(problem, carriers, limits.without(dropped), dropped)

  prove every at in dropped..limits.size - 1 {
    problem.has_room(carriers, limits.without(dropped).without(at))
  } by {
    fewer_limits_have_room(problem, carriers, limits.without(at + 1), dropped)
  }
}

proof fn dropping_carrier_keeps_needs(
  problem: Problem,
  carriers: [Size],
  limits: [Size],
  dropped: Int,
) {
  require 0 <= dropped < carriers.size and needs_carriers(problem, carriers, limits, dropped + 1)
  require needs_limits(problem, carriers, limits, 0)
  claim needs_carriers(problem, carriers.without(dropped), limits, dropped)
  claim needs_limits(problem, carriers.without(dropped), limits, 0)

  prove every at in dropped..carriers.size - 1 {
    problem.has_room(carriers.without(dropped).without(at), limits)
  } by {
    fewer_carriers_have_room(problem, carriers.without(at + 1), limits, dropped)
  }

  // The limits were tried with every carrier, and what fitted then still fits with one fewer.
  prove every at in 0..limits.size {
    problem.has_room(carriers.without(dropped), limits.without(at))
  }
}

proof fn fewer_limits_have_room(problem: Problem, carriers: [Size], limits: [Size], at: Int) {
  require problem.has_room(carriers, limits) and 0 <= at < limits.size
  claim problem.has_room(carriers, limits.without(at))
}

proof fn fewer_carriers_have_room(problem: Problem, carriers: [Size], limits: [Size], at: Int) {
  require problem.has_room(carriers, limits) and 0 <= at < carriers.size
  claim problem.has_room(carriers.without(at), limits)

  chosen = carriers.map(i => problem.carriers[i])
  under = limits.map(i => problem.limits[i])
  prove every routes: List<List<Size>> {
    if rules.is_assignment(problem.paths, under, chosen, routes) {
      not is_impossible(problem.paths, under, chosen.without(at))
    }
  } by {
    assignment_shrinks(problem.paths, under, chosen, routes, at)
  }
}

proof fn assignment_shrinks(
  paths: [Path],
  limits: [Limit],
  carriers: [Carrier],
  routes: [List<Size>],
  at: Int,
) {
  require rules.is_assignment(paths, limits, carriers, routes) and 0 <= at < carriers.size
  claim rules.is_assignment(paths, limits, carriers.without(at), routes.without(at))

  prove every limit in limits { rules.keeps(limit, carriers.without(at), routes.without(at)) } by {
    limit_is_still_kept(limit, carriers, routes, at)
  }
}

proof fn limit_is_still_kept(limit: Limit, carriers: [Carrier], routes: [List<Size>], at: Int) {
  require rules.keeps(limit, carriers, routes) and 0 <= at < carriers.size == routes.size
  claim rules.keeps(limit, carriers.without(at), routes.without(at))

  counts = rules.counts_under(limit, routes)
  prove rules.counts_under(limit, routes.without(at)) == counts.without(at)
  shares = shares_of(limit, carriers, counts)
  prove shares_of(limit, carriers.without(at), counts.without(at)) == shares.without(at)
  prove shares.without(at).sum() <= shares.sum()
}

spec fn shares_of(limit: Limit, carriers: [Carrier], counts: [Int]) -> List<Int> {
  require counts.size == carriers.size
  claim result.sum() == rules.total_of(limit.measure, carriers, counts)

  range_list(0, carriers.size).map(i => counts[i] * rules.taken_by(limit.measure, carriers[i]))
}
