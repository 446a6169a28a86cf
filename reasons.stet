// Explains why a request has no assignment.

import ./choices { Choices }
import ./conflict { Conflict, find_conflict }
import ./load { load_of }
import ./problem { Problem, indexes }
import ./rules { is_assignment, is_impossible, is_under, may_use }
import ./wording

// In the limit's own unit, which is milliwatts, kilohertz or slots.
pub data Excess { needed: Int, budget: u32 }

pub type Cause =
  // No path's range holds the one carrier.
  | out_of_range
  // The one carrier is pinned to a path whose range doesn't hold it.
  | outside_pinned_path
  // The carriers can only use paths that are under the one limit, and need more than it allows.
  | over_limit(Excess)
  // Every way to place the carriers breaks at least one of the limits. Without any one of these
  // carriers or limits, the rest would fit.
  | conflict
  // A conflict that there weren't enough steps to cut down, so it may name more than it has to.
  | broad_conflict

// Some carriers that couldn't all be placed, even if the request had no others and the sheet had
// only these limits.
pub data Reason {
  cause: Cause,
  // Indexes into the request, in ascending order.
  carriers: List<Size>,
  // Indexes into the sheet's limits, in ascending order.
  limits: List<Size>,
  // For people, so it counts carriers from 1.
  message: Text,
}

// Returns the reasons why a problem that's known to be impossible is so.
pub fn explain(problem: Problem, edit steps_left: u64) -> List<Reason> {
  proved require is_impossible(problem.paths, problem.limits, problem.carriers)
  claim not result.is_empty()
  claim every reason in result { problem.is_blocked(reason.carriers, reason.limits) }
  claim steps_left <= old steps_left

  choices = Choices.new(problem)
  var reasons = List<Reason>()
  for carrier, paths in choices.open {
    if paths.is_empty() { reasons.push(stranded(problem, carrier)) }
  }

  for limit in 0..problem.limits.size {
    if overload(problem, choices, limit) is some(reason) { reasons.push(reason) }
  }

  if reasons.is_empty() { reasons.push(joint_reason(problem, edit steps_left)) }
  reasons
}

// The reason for a carrier that has no path at all.
fn stranded(problem: Problem, carrier: Size) -> Reason {
  proved require carrier < problem.carriers.size
  proved require every path: Int { not may_use(problem.paths, problem.carriers[carrier], path) }
  claim problem.is_blocked(result.carriers, result.limits)

  Reason {
    cause: if problem.carriers[carrier].pin is none { :out_of_range } else { :outside_pinned_path },
    carriers: [carrier],
    limits: [],
    message: wording.stranded(problem, carrier),
  }
}

// Returns a reason if the carriers that have no way around a limit break it.
fn overload(problem: Problem, choices: Choices, index: Size) -> Reason? {
  proved require index < problem.limits.size and choices.is_root_of(problem)
  claim if result is some(reason) { problem.is_blocked(reason.carriers, reason.limits) }

  limit = problem.limits[index]

  // A stranded carrier has a reason of its own, and isn't held against any limit.
  carriers = indexes(problem.carriers.size).filter(i => {
    choices.is_confined(i, limit.paths) and not choices.open[i].is_empty()
  })

  confined = carriers.map(i => problem.carriers[i])
  needed = load_of(limit.measure, confined, _ => true).needed(limit.measure)
  if needed <= limit.budget { return none }
  prove every routes: List<Size> {
    if is_assignment(problem.paths, [limit], confined, routes) {
      every i in 0..confined.size { is_under(limit, routes, i) }
    }
  }

  prove is_impossible(problem.paths, [limit], confined)

  message = wording.over_limit(problem, carriers, limit, needed)
  Reason {
    cause: :over_limit(Excess { needed, budget: limit.budget }),
    carriers,
    limits: [index],
    message,
  }
}

fn joint_reason(problem: Problem, edit steps_left: u64) -> Reason {
  proved require is_impossible(problem.paths, problem.limits, problem.carriers)
  claim problem.is_blocked(result.carriers, result.limits)

  Conflict { carriers, limits, is_minimal } = find_conflict(problem, edit steps_left)
  message = wording.conflict(problem, carriers, limits)
  Reason { cause: if is_minimal { :conflict } else { :broad_conflict }, carriers, limits, message }
}
