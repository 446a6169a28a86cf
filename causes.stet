// Says what each cause of a refusal means. None of this is built.

import ./problem { Problem }
import ./rules { Carrier, branches_of, is_in_range, taken_by, twice_bottom, twice_top }
import ./sheet { Limit, Path }

// A stranded carrier has a reason of its own, and isn't held against any limit. One that no path
// can hold has no antennas at all.
pub spec fn is_stranded(problem: Problem, carrier: Carrier) -> Bool {
  first_bad_pin(problem.paths, carrier) is not none
    or antenna_count(problem, carrier) < branches_of(carrier)
}

pub spec fn first_bad_pin(paths: [Path], carrier: Carrier) -> Int? {
  carrier.pins[try carrier.pins.find_where(pin => not is_in_range(paths, carrier, pin))]
}

pub spec fn has_no_path(paths: [Path], carrier: Carrier) -> Bool {
  every path: Int { not is_in_range(paths, carrier, path) }
}

pub spec fn antenna_count(problem: Problem, carrier: Carrier) -> Int {
  antennas_for(problem, carrier).size + bare_paths_for(problem, carrier)
}

// The indexes of the antennas that have a path whose range holds the carrier.
pub spec fn antennas_for(problem: Problem, carrier: Carrier) -> List<Int> {
  range_list(0, problem.limits.size).filter(i => serves(problem.limits[i], problem.paths, carrier))
}

pub spec fn serves(limit: Limit, paths: [Path], carrier: Carrier) -> Bool {
  limit.measure is :gap
    and any path: Int { limit.paths.has(path) and is_in_range(paths, carrier, path) }
}

// The number of such paths that have no antenna.
pub spec fn bare_paths_for(problem: Problem, carrier: Carrier) -> Int {
  range_list(0, problem.paths.size).count(path => {
    is_in_range(problem.paths, carrier, path) and not has_antenna(problem.limits, path)
  })
}

pub spec fn has_antenna(limits: [Limit], path: Int) -> Bool {
  any limit in limits { limit.measure is :gap and limit.paths.has(path) }
}

// The fewest branches that a carrier must put under a limit: those that are pinned there, or else
// those for which there's no path elsewhere.
pub spec fn fewest_under(limit: Limit, paths: [Path], carrier: Carrier) -> Int {
  elsewhere = range_list(0, paths.size).count(path => {
    is_in_range(paths, carrier, path) and not limit.paths.has(path)
  })

  max(carrier.pins.count(pin => limit.paths.has(pin)), branches_of(carrier) - elsewhere)
}

pub spec fn is_bound_to(problem: Problem, carrier: Carrier, limit: Limit) -> Bool {
  not is_stranded(problem, carrier) and fewest_under(limit, problem.paths, carrier) > 0
}

// Says that a budget is enough for what all of these carriers must put under a limit.
pub spec fn is_enough(budget: Int, limit: Limit, paths: [Path], carriers: [Carrier]) -> Bool {
  if limit.measure is :span {
    every a in carriers {
      every b in carriers { twice_top(a) - twice_bottom(b) <= 2 * budget }
    }
  } else {
    carriers.sum(carrier => fewest_under(limit, paths, carrier) * taken_by(limit.measure, carrier))
      <= budget
  }
}

pub spec fn is_just_enough(budget: Int, limit: Limit, paths: [Path], carriers: [Carrier]) -> Bool {
  is_enough(budget, limit, paths, carriers) and not is_enough(budget - 1, limit, paths, carriers)
}

pub spec fn is_overloaded(problem: Problem, limit: Limit) -> Bool {
  bound = bound_carriers(problem, limit).map(i => problem.carriers[i])
  limit.measure is not :gap and not is_enough(limit.budget, limit, problem.paths, bound)
}

// Says that without any one of these carriers or limits, the rest of them would fit.
pub spec fn needs_all(problem: Problem, carriers: [Size], limits: [Size]) -> Bool {
  every at in 0..carriers.size { problem.has_room(carriers.without(at), limits) }
    and every at in 0..limits.size { problem.has_room(carriers, limits.without(at)) }
}

// These three list indexes, in ascending order.
pub spec fn bound_carriers(problem: Problem, limit: Limit) -> List<Int> {
  range_list(0, problem.carriers.size).filter(i => is_bound_to(problem, problem.carriers[i], limit))
}

pub spec fn stranded_carriers(problem: Problem) -> List<Int> {
  range_list(0, problem.carriers.size).filter(i => is_stranded(problem, problem.carriers[i]))
}

pub spec fn overloaded_limits(problem: Problem) -> List<Int> {
  range_list(0, problem.limits.size).filter(i => is_overloaded(problem, problem.limits[i]))
}
