// Says what each cause of a refusal means. None of this is built.

import ./problem { Problem }
import ./rules { Carrier, may_use, taken_by, twice_bottom, twice_top }
import ./sheet { Limit, Measure, Path }

pub spec fn is_stranded(paths: [Path], carrier: Carrier) -> Bool {
  every path: Int { not may_use(paths, carrier, path) }
}

// A stranded carrier has a reason of its own, and isn't held against any limit.
pub spec fn is_bound_to(paths: [Path], carrier: Carrier, limit: Limit) -> Bool {
  not is_stranded(paths, carrier) and every path: Int {
    if may_use(paths, carrier, path) { limit.paths.has(path) }
  }
}

// Says that a budget is enough for all of these carriers at once.
pub spec fn is_enough(budget: Int, measure: Measure, carriers: [Carrier]) -> Bool {
  if measure is :span {
    every a in carriers {
      every b in carriers { twice_top(a) - twice_bottom(b) <= 2 * budget }
    }
  } else {
    carriers.sum(carrier => taken_by(measure, carrier)) <= budget
  }
}

pub spec fn is_just_enough(budget: Int, measure: Measure, carriers: [Carrier]) -> Bool {
  is_enough(budget, measure, carriers) and not is_enough(budget - 1, measure, carriers)
}

pub spec fn is_overloaded(problem: Problem, limit: Limit) -> Bool {
  bound = bound_carriers(problem, limit).map(i => problem.carriers[i])
  limit.measure is not :gap and not is_enough(limit.budget, limit.measure, bound)
}

// Says that without any one of these carriers or limits, the rest of them would fit.
pub spec fn needs_all(problem: Problem, carriers: [Size], limits: [Size]) -> Bool {
  every at in 0..carriers.size { problem.has_room(carriers.without(at), limits) }
    and every at in 0..limits.size { problem.has_room(carriers, limits.without(at)) }
}

// These three list indexes, in ascending order.
pub spec fn bound_carriers(problem: Problem, limit: Limit) -> List<Int> {
  range_list(0, problem.carriers.size)
    .filter(i => is_bound_to(problem.paths, problem.carriers[i], limit))
}

pub spec fn stranded_carriers(problem: Problem) -> List<Int> {
  range_list(0, problem.carriers.size).filter(i => is_stranded(problem.paths, problem.carriers[i]))
}

pub spec fn overloaded_limits(problem: Problem) -> List<Int> {
  range_list(0, problem.limits.size).filter(i => is_overloaded(problem, problem.limits[i]))
}
