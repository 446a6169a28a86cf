// Says how many steps are always enough to decide a request. None of this is built.

part proofs/progress

import ./problem { Problem }
import ./rules { Carrier, branches_of, is_in_range }
import ./sheet { Path }

// These say the search's own numbers a second time, so that changing one there can't loosen the
// figure unnoticed.

// The dead ends that a search meets before it first restarts.
pub const first_patience = 30

// The most passes that checking a pool takes.
const passes_per_pool = 6

// The groups that antennas are tried in, and the most carriers that are tried in them.
const group_count = 4
const max_grouped_carriers = 16

// The steps that a search takes before it tries groups, and the most that it has taken after that.
const steps_before_groups = 1_000_000
const steps_after_groups = 10_000_000

// A search visits fewer than two nodes for each way to place the carriers, and may do so again
// after each restart. Setting it up costs no more than one visit.
pub spec fn steps_for_plain_search(problem: Problem) -> Int {
  opaque
  ways = ways_to_place(problem)
  (1 + 2 * ways + visits_after_restarts(first_patience, ways)) * steps_per_visit(problem)
}

// A long search may first spend ten million steps on trying the antennas in groups.
pub spec fn steps_for_search_with_groups(problem: Problem) -> Int {
  plain = steps_for_plain_search(problem)
  if plain > steps_before_groups and splits_into_groups(problem) {
    plain + steps_after_groups
  } else {
    plain
  }
}

// Says that the antennas make equal groups of two or more, and that a few carriers each take whole
// groups.
spec fn splits_into_groups(problem: Problem) -> Bool {
  antennas = antennas_in(problem)
  group_size = antennas / group_count
  antennas % group_count == 0
    and group_size >= 2
    and problem.carriers.size <= max_grouped_carriers
    and every carrier in problem.carriers { branches_of(carrier) % group_size == 0 }
}

spec fn antennas_in(problem: Problem) -> Int {
  problem.limits.count(limit => limit.measure is :gap)
}

// A request with present paths may take two searches, and the first has no more ways to try.
pub spec fn steps_for_request(problem: Problem) -> Int {
  is_all_new = every carrier in problem.carriers { carrier.present_paths.is_empty() }
  if is_all_new {
    steps_for_search_with_groups(problem)
  } else {
    2 * steps_for_search_with_groups(problem)
  }
}

// README.md's example, which keeps the limit from growing too loose to mean anything.
pub proof fn small_request_needs_few_steps(problem: Problem) {
  require problem.carriers.size == 4 and problem.limits.size == 5 and ways_to_place(problem) <= 16
  claim steps_for_search_with_groups(problem) <= 21_000
}

// Some of the requests that are never tried in groups, and so are allowed no steps for that.
pub proof fn ungrouped_request_needs_no_more_steps(problem: Problem) {
  require antennas_in(problem) < 8
    or antennas_in(problem) == 9
    or problem.carriers.size >= 17
    or (antennas_in(problem) == 16
      and any carrier in problem.carriers { branches_of(carrier) == 6 })
  claim steps_for_search_with_groups(problem) == steps_for_plain_search(problem)
}

// The number of ways to give each carrier paths that its range and pins allow, ignoring the limits.
pub spec fn ways_to_place(problem: Problem) -> Int {
  opaque
  product(problem.carriers.map(carrier => ways_for(problem.paths, carrier)))
}

pub spec fn ways_for(paths: [Path], carrier: Carrier) -> Int {
  if any pin in carrier.pins { not is_in_range(paths, carrier, pin) } { return 0 }
  usable = range_list(0, paths.size).count(path => is_in_range(paths, carrier, path))
  ways_to_choose(branches_of(carrier) - carrier.pins.size, usable - branches_of(carrier))
}

// The number of ways to take `wanted` paths out of some, and leave `spare` of them.
pub spec fn ways_to_choose(wanted: Int, spare: Int) -> Int {
  decreases max(wanted + spare, 0)
  claim result >= 0 and (result >= 1) == (wanted >= 0 and spare >= 0)

  if wanted < 0 or spare < 0 { return 0 }
  if wanted == 0 or spare == 0 { return 1 }
  ways_to_choose(wanted - 1, spare) + ways_to_choose(wanted, spare - 1)
}

pub spec fn product(factors: [Int]) -> Int {
  claim if every factor in factors { factor >= 0 } { result >= 0 }
  claim if every factor in factors { factor >= 1 } { result >= 1 }

  last = factors.last() else return 1
  product(factors[..factors.size - 1]) * last
}

// A search only restarts after `patience` dead ends, and each of those rules out a way.
pub spec fn visits_after_restarts(patience: Int, ways: Int) -> Int {
  require patience >= 2
  decreases max(ways + 1 - patience, 0)
  claim result >= 0

  if patience > ways {
    0
  } else {
    2 * ways + visits_after_restarts(patience + patience / 2, ways)
  }
}

// A visit makes a pass for each limit, a few for each pool, and one to choose a carrier.
pub spec fn steps_per_visit(problem: Problem) -> Int {
  most_pools = (problem.carriers.size + 1) * max(problem.limits.size, 1)
  (problem.limits.size + passes_per_pool * most_pools + 1) * problem.carriers.size
}
