// Why a search with enough steps reaches a verdict. Its steps are counted in visits, and it stays
// on course to finish within those that progress.stet allows.

part of search

spec fn cost_of(visits: Int, problem: Problem) -> Int {
  opaque
  visits * steps_per_visit(problem)
}

spec fn ways_in(nodes: [Node]) -> Int { nodes.sum(node => node.choices.ways()) }

// Says that the visits so far leave enough for the nodes that are waiting, and for any restarts.
// With 2^62 ways or more, no budget is as large as what's allowed, so there's nothing to show.
spec fn is_on_course(
  problem: Problem,
  strategy: Strategy,
  visits: Int,
  ways_left: Int,
  node_count: Int,
) -> Bool {
  ways = progress.ways_to_place(problem)
  visits_left = 2 * ways_left - node_count + progress.visits_after_restarts(strategy.patience, ways)
  ways >= 1 << 62
    or (strategy.since_restart + ways_left <= ways
      and visits + visits_left
        <= 1 + 2 * ways + progress.visits_after_restarts(progress.first_patience, ways))
}

proof fn setting_up_costs_one_visit(problem: Problem) {
  spec pass = problem.carriers.size
  claim pass + (pass + 1 + problem.limits.size) * pass
    <= cost_of(1, problem)
    <= steps_for_plain_search(problem)
}

proof fn search_starts_on_course(
  problem: Problem,
  root: Choices,
  strategy: Strategy,
  pending: [Node],
) {
  require root.is_root_of(problem) and pending.size == 1 and identical(pending[0].choices, root)
  require every carrier in problem.carriers { not causes.is_stranded(problem, carrier) }
  require strategy.patience == progress.first_patience and strategy.since_restart == 0
  claim root.ways() == progress.ways_to_place(problem)
  claim is_on_course(problem, strategy, 1, ways_in(pending), 1)

  root_has_every_way(problem, root)
}

proof fn each_node_has_a_way(nodes: [Node], problem: Problem) {
  require every node in nodes { node.is_of(problem) }
  claim ways_in(nodes) >= nodes.size
}

proof fn node_is_affordable(
  problem: Problem,
  strategy: Strategy,
  visits: Int,
  ways: Int,
  other_ways: Int,
  other_count: Int,
) {
  require problem.carriers.size > 0 and ways >= 1 and other_ways >= other_count >= 0
  require is_on_course(problem, strategy, visits, other_ways + ways, other_count + 1)
  claim cost_of(visits + ways, problem) == cost_of(visits, problem) + cost_of(ways, problem)
  claim min(cost_of(visits + ways, problem), 1 << 64) <= steps_for_plain_search(problem)
}

proof fn costs_add_up(a: Int, b: Int, problem: Problem) {
  claim cost_of(a + b, problem) == cost_of(a, problem) + cost_of(b, problem)
}

proof fn visits_cover_their_passes(visits: Int, most: Int, pool_count: Int, problem: Problem) {
  spec pass = problem.carriers.size

  require 1 <= visits <= most and pool_count <= (problem.carriers.size + 1) * problem.limits.size

  claim visits * (problem.limits.size * pass) + max_passes_per_pool * pool_count * pass + pass
    <= cost_of(visits, problem)
    <= cost_of(most, problem)
}

// The search's proof is much quicker with this step set apart.
proof fn root_offers_every_assignment(problem: Problem, root: Choices) {
  require root.is_root_of(problem) and root.has_limits_below(problem.limits.size)
  claim every routes: List<List<Size>> {
    if problem.is_solved_by(routes) { root.offers(routes) }
  }

  claim if root.options.any(options => options.spare < 0) {
    every routes: List<List<Size>> { not problem.is_solved_by(routes) }
  } else {
    root.is_live_in(problem)
  }

  prove every routes: List<List<Size>> {
    every i, route in routes {
      if problem.is_solved_by(routes) {
        root.options[i].offers(route) and root.options[i].spare >= 0
      }
    }
  } by {
    options.offered_route_has_paths(root.options[i].value, route)
  }
}

proof fn stranded_carrier_has_no_assignment(problem: Problem) {
  claim every routes: List<List<Size>> {
    every i, carrier in problem.carriers {
      if problem.is_solved_by(routes) { not causes.is_stranded(problem, carrier) }
    }
  } by {
    reach.assigned_carrier_is_not_stranded(problem, routes, i)
  }
}
