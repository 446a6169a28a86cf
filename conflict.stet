// Cuts an impossible problem down to the carriers and limits that make it so.

part proofs/conflict

import bitset { BitSet }
import ./causes
import ./choices { Choices }
import ./problem { Problem, indexes, is_selection }
import ./rules { Carrier, is_impossible }
import ./search { passes_made, search }
import ./sheet { Limit, Path }
import ./steps { Outcome, lend }

// A part of a problem that has no assignment. It's minimal if it would have one without any one of
// these carriers or limits.
pub data Conflict { carriers: List<Size>, limits: List<Size>, is_minimal: Bool }

// Tries the problem without each limit and then without each carrier, and leaves out those that it
// stays impossible without. Whatever there are no steps to try is kept.
pub fn find_conflict(problem: Problem, edit steps_left: u64) -> Conflict {
  proved require problem.is_small_enough() and problem.is_well_formed()
  proved require is_impossible(problem.paths, problem.limits, problem.carriers)
  claim problem.is_blocked(result.carriers, result.limits)
  claim if result.is_minimal { causes.needs_all(problem, result.carriers, result.limits) }
  claim steps_left <= old steps_left
  claim passes_made() <= old steps_left - steps_left
  claim result.is_minimal or steps_left <= old steps_left / 2 + problem.carriers.size

  var carriers = indexes(problem.carriers.size), limits = indexes(problem.limits.size)
  var is_minimal = true

  // Other bands may have far more limits than there are steps to try one by one.
  in_reach = limits_in_reach(problem)
  if in_reach.size < limits.size
      and try_part(problem, carriers, in_reach, edit steps_left) is :nothing {
    limits = in_reach
  }

  for at in reverse 0..limits.size {
    invariant problem.is_blocked(carriers, limits) and at <= limits.size
    invariant if is_minimal { needs_limits(problem, carriers, limits, at) }

    if steps_left / 2 < u64(carriers.size) {
      return Conflict { carriers, limits, is_minimal: false }
    }

    proof if is_minimal { dropping_limit_keeps_needs(problem, carriers, limits, at) }
    var fewer = copy limits
    _ = fewer.remove(at)
    match try_part(problem, carriers, fewer, edit steps_left) {
      :nothing => limits = fewer
      :found(_) => {}
      :cut_short => is_minimal = false
    }
  }

  for at in reverse 0..problem.carriers.size {
    invariant problem.is_blocked(carriers, limits) and at <= carriers.size
    invariant if is_minimal {
      needs_limits(problem, carriers, limits, 0) and needs_carriers(problem, carriers, limits, at)
    }

    if steps_left / 2 < u64(carriers.size) {
      return Conflict { carriers, limits, is_minimal: false }
    }

    proof if is_minimal { dropping_carrier_keeps_needs(problem, carriers, limits, at) }
    var fewer = copy carriers
    _ = fewer.remove(at)
    match try_part(problem, fewer, limits, edit steps_left) {
      :nothing => carriers = fewer
      :found(_) => {}
      :cut_short => is_minimal = false
    }
  }

  Conflict { carriers, limits, is_minimal }
}

// Returns the limits that are on a path which some carrier could use.
fn limits_in_reach(problem: Problem) -> List<Size> {
  proved require problem.is_well_formed()
  claim is_selection(result, problem.limits.size)

  var usable = BitSet.new()
  for options in Choices.new(problem).options {
    usable.add_all(options.taken)
    usable.add_all(options.free)
  }

  indexes(problem.limits.size).filter(i => problem.limits[i].paths.has_any(usable))
}

// Searches a part of the problem. It may only use half of the steps, so that one hard part doesn't
// keep all the others from being tried.
fn try_part(problem: Problem, carriers: [Size], limits: [Size], edit steps_left: u64) -> Outcome {
  proved require problem.is_well_formed()
  proved require problem.is_small_enough() and carriers.size <= problem.carriers.size
  proved require is_selection(carriers, problem.carriers.size)
    and is_selection(limits, problem.limits.size)
  claim if result is :found(_) { problem.has_room(carriers, limits) }
  claim if result is :nothing { problem.is_blocked(carriers, limits) }
  claim if result is :cut_short { steps_left <= old steps_left / 2 + carriers.size }
  claim steps_left <= old steps_left
  claim passes_made() <= old steps_left - steps_left

  part_limits = limits.map(i => problem.limits[i])
  part_carriers = carriers.map(i => problem.carriers[i])
  part = Problem { paths: problem.paths, limits: part_limits, carriers: part_carriers }

  outcome =
    lend(steps_left - steps_left / 2, edit steps_left, (edit steps) => search(part, edit steps))

  // If the setup takes all that's left, this is the last trial.
  steps_left = steps_left.saturating_sub(setup_steps(part))
  outcome
}

// Each trial sets a search up again, so every path or limit beyond this many costs it a pass.
// Otherwise the trials on a large sheet would take minutes, and hardly any steps.
const free_paths_and_limits = 256

fn setup_steps(part: Problem) -> u64 {
  passes = max(part.paths.size + part.limits.size - free_paths_and_limits, 0)
  u64(passes).saturating_mul(u64(part.carriers.size))
}
