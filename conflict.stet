// Cuts an impossible problem down to the carriers and limits that make it so.

import ./problem { Problem, indexes, is_selection }
import ./rules { is_impossible }
import ./search { search }

// A part of a problem that has no assignment. It's minimal if it would have one without any one of
// these carriers or limits.
pub data Conflict { carriers: List<Size>, limits: List<Size>, is_minimal: Bool }

// Tries the problem without each limit and then without each carrier, and leaves out those that it
// stays impossible without. Whatever there are no steps to try is kept.
pub fn find_conflict(problem: Problem, edit steps_left: u64) -> Conflict {
  proved require is_impossible(problem.paths, problem.limits, problem.carriers)
  claim problem.is_blocked(result.carriers, result.limits)
  claim steps_left <= old steps_left

  var carriers = indexes(problem.carriers.size), limits = indexes(problem.limits.size)
  var is_minimal = true

  for at in reverse 0..problem.limits.size {
    invariant problem.is_blocked(carriers, limits) and at <= limits.size

    if steps_left / 2 < u64(carriers.size) {
      return Conflict { carriers, limits, is_minimal: false }
    }

    var fewer = copy limits
    _ = fewer.remove(at)
    match try_part(problem, carriers, fewer, edit steps_left) {
      :impossible => limits = fewer
      :possible => {}
      :unknown => is_minimal = false
    }
  }

  for at in reverse 0..problem.carriers.size {
    invariant problem.is_blocked(carriers, limits) and at <= carriers.size

    if steps_left / 2 < u64(carriers.size) {
      return Conflict { carriers, limits, is_minimal: false }
    }

    var fewer = copy carriers
    _ = fewer.remove(at)
    match try_part(problem, fewer, limits, edit steps_left) {
      :impossible => carriers = fewer
      :possible => {}
      :unknown => is_minimal = false
    }
  }

  Conflict { carriers, limits, is_minimal }
}

type Trial = possible | impossible | unknown

// Searches a part of the problem. It may only use half of the steps, so that one hard part doesn't
// keep all the others from being tried.
fn try_part(problem: Problem, carriers: [Size], limits: [Size], edit steps_left: u64) -> Trial {
  proved require is_selection(carriers, problem.carriers.size)
    and is_selection(limits, problem.limits.size)
  claim if result is :impossible { problem.is_blocked(carriers, limits) }
  claim steps_left <= old steps_left

  part_limits = limits.map(i => problem.limits[i])
  part_carriers = carriers.map(i => problem.carriers[i])
  part = Problem { paths: problem.paths, limits: part_limits, carriers: part_carriers }

  reserve = steps_left / 2
  var allowance = steps_left - reserve
  trial = classify(part, edit allowance)
  steps_left = reserve + allowance
  trial
}

fn classify(problem: Problem, edit steps_left: u64) -> Trial {
  found = search(problem, edit steps_left) catch _ { return :unknown }
  if found is none { :impossible } else { :possible }
}
