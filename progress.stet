// Says how many steps are always enough to decide a request. None of this is built.

part proofs/progress

import ./problem { Problem }
import ./rules { Carrier, branches_of, is_in_range }
import ./sheet { Path }

// A search visits fewer than two branches for each way to place the carriers, and may do so again
// after each restart. Setting it up costs no more than one visit.
pub spec fn steps_to_decide(problem: Problem) -> Int {
  opaque
  ways = ways_to_place(problem)
  (1 + 2 * ways + visits_after_restarts(30, ways)) * steps_per_visit(problem)
}

// A long search of many antennas may first spend ten million steps on trying them in groups.
pub spec fn steps_for_search(problem: Problem) -> Int {
  may_try_groups = steps_to_decide(problem) > 1_000_000
    and problem.limits.count(limit => limit.measure is :gap) >= 8
    and every carrier in problem.carriers { branches_of(carrier) >= 2 }
  steps_to_decide(problem) + if may_try_groups { 10_000_000 } else { 0 }
}

// A request with present paths may take two searches, and the first has no more ways to try.
pub spec fn steps_for_request(problem: Problem) -> Int {
  is_all_new = every carrier in problem.carriers { carrier.present_paths.is_empty() }
  if is_all_new { steps_for_search(problem) } else { 2 * steps_for_search(problem) }
}

// README.md's example, which keeps the limit from growing too loose to mean anything.
pub proof fn small_request_needs_few_steps(problem: Problem) {
  require problem.carriers.size == 4 and problem.limits.size == 5 and ways_to_place(problem) <= 16
  claim steps_for_search(problem) <= 21_000
}

// The number of ways to give each carrier paths that its range and pins allow, ignoring the limits.
pub spec fn ways_to_place(problem: Problem) -> Int {
  opaque
  product(problem.carriers.map(carrier => ways_for(problem.paths, carrier)))
}

pub spec fn ways_for(paths: [Path], carrier: Carrier) -> Int {
  if any pin in carrier.pins { not is_in_range(paths, carrier, pin) } { return 0 }
  usable = range_list(0, paths.size).count(path => is_in_range(paths, carrier, path))
  ways_to_choose(branches_of(carrier) - carrier.pins.size, usable - branches_of(carrier))
}

// The number of ways to take `wanted` paths out of some, and leave `spare` of them.
pub spec fn ways_to_choose(wanted: Int, spare: Int) -> Int {
  decreases max(wanted + spare, 0)
  claim result >= 0 and (result >= 1) == (wanted >= 0 and spare >= 0)

  if wanted < 0 or spare < 0 { return 0 }
  if wanted == 0 or spare == 0 { return 1 }
  ways_to_choose(wanted - 1, spare) + ways_to_choose(wanted, spare - 1)
}

pub spec fn product(factors: [Int]) -> Int {
  claim if every factor in factors { factor >= 0 } { result >= 0 }
  claim if every factor in factors { factor >= 1 } { result >= 1 }

  last = factors.last() else return 1
  product(factors[..factors.size - 1]) * last
}

// A search only restarts after `patience` dead ends, and each of those rules out a way.
pub spec fn visits_after_restarts(patience: Int, ways: Int) -> Int {
  require patience >= 2
  decreases max(ways + 1 - patience, 0)
  claim result >= 0

  if patience > ways {
    0
  } else {
    2 * ways + visits_after_restarts(patience + patience / 2, ways)
  }
}

// A visit makes a pass for each limit, up to six for each pool, and one to choose a carrier.
pub spec fn steps_per_visit(problem: Problem) -> Int {
  most_pools = (problem.carriers.size + 1) * max(problem.limits.size, 1)
  (problem.limits.size + 6 * most_pools + 1) * problem.carriers.size
}
