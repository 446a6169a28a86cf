// Explains why a request has no assignment.

part proofs/reasons

import ./causes
import ./choices { Choices }
import ./conflict { Conflict, find_conflict }
import ./load { Count, load_of, max_carriers }
import ./problem { Problem, indexes, is_selection, is_stranded }
import ./rules { Carrier, is_impossible, may_use }
import ./sheet { Limit, Measure }
import ./wording

// In the limit's own unit, which is milliwatts, kilohertz or slots.
pub data Excess { needed: i128, budget: u32 }

pub type Cause =
  // No path's range holds the one carrier.
  | out_of_range
  // The one carrier is pinned to a path whose range doesn't hold it.
  | outside_pinned_path
  // The carriers can only use paths that are under the one limit, and need more than it allows.
  | over_limit(Excess)
  // Every way to place the carriers breaks at least one of the limits. Without any one of these
  // carriers or limits, the rest would fit.
  | conflict
  // A conflict that there weren't enough steps to cut down, so it may name more than it has to.
  | broad_conflict

// Some carriers that couldn't all be placed, even if the request had no others and the sheet had
// only these limits.
pub data Reason {
  cause: Cause,
  // Indexes into the request, in ascending order.
  carriers: List<Size>,
  // Indexes into the sheet's limits, in ascending order.
  limits: List<Size>,
  // For people, so it counts carriers from 1.
  message: Text,
}

// Says that a reason has the right cause and numbers for the carriers and limits that it names.
pub spec fn Reason.has_true_cause(self, problem: Problem) -> Bool {
  match @cause {
    :out_of_range | :outside_pinned_path => {
      @carriers is [index]
        and @limits.is_empty()
        and problem.carriers.get(index) is some(carrier)
        and causes.is_stranded(problem.paths, carrier)
        and (@cause is :out_of_range) == carrier.pins.is_empty()
    }
    :over_limit(excess) => {
      @limits is [index]
        and problem.limits.get(index) is some(limit)
        and @carriers == causes.bound_carriers(problem, limit)
        and causes.is_just_enough(
          excess.needed,
          limit.measure,
          @carriers.map(i => problem.carriers[i]),
        )
        and excess.budget == limit.budget < excess.needed
    }
    :conflict => {
      problem.is_blocked(@carriers, @limits) and causes.needs_all(problem, @carriers, @limits)
    }
    :broad_conflict => problem.is_blocked(@carriers, @limits)
  }
}

// Says that there's a reason for each stranded carrier and then for each overloaded limit, in order
// and with no others. If there are none of those, there's one conflict.
pub spec fn is_full_list(reasons: [Reason], problem: Problem) -> Bool {
  carriers = causes.stranded_carriers(problem)
  limits = causes.overloaded_limits(problem)
  if carriers.is_empty() and limits.is_empty() {
    reasons is [reason] and reason.cause is :conflict | :broad_conflict
  } else {
    lists(reasons, carriers, limits)
  }
}

spec fn lists(reasons: [Reason], carriers: [Int], limits: [Int]) -> Bool {
  reasons.size == carriers.size + limits.size and every at, reason in reasons {
    if at < carriers.size {
      reason.cause is :out_of_range | :outside_pinned_path and reason.carriers == [carriers[at]]
    } else {
      reason.cause is :over_limit(_) and reason.limits == [limits[at - carriers.size]]
    }
  }
}

// Returns the reasons why a problem that's known to be impossible is so.
pub fn explain(problem: Problem, edit steps_left: u64) -> List<Reason> {
  proved require problem.is_small_enough() and problem.is_well_formed()
  proved require is_impossible(problem.paths, problem.limits, problem.carriers)
  claim not result.is_empty()
  claim every reason in result { problem.is_blocked(reason.carriers, reason.limits) }
  claim every reason in result { reason.has_true_cause(problem) }
  claim is_full_list(result, problem)
  claim steps_left <= old steps_left
  claim if result[0].cause is :broad_conflict {
    steps_left <= old steps_left / 2 + problem.carriers.size
  }

  choices = Choices.new(problem)
  var reasons = List<Reason>()
  for carrier in 0..problem.carriers.size {
    invariant lists(
      reasons,
      range_list(0, carrier).filter(i => causes.is_stranded(problem.paths, problem.carriers[i])),
      [],
    )

    if is_stranded(problem.paths, problem.carriers[carrier]) {
      reasons.push(stranded(problem, carrier))
    }
  }

  for limit in 0..problem.limits.size {
    invariant lists(
      reasons,
      causes.stranded_carriers(problem),
      range_list(0, limit).filter(i => causes.is_overloaded(problem, problem.limits[i])),
    )

    if overload(problem, choices, limit) is some(reason) { reasons.push(reason) }
  }

  if reasons.is_empty() { reasons.push(joint_reason(problem, edit steps_left)) }
  reasons
}

// The reason for a carrier that has no path at all.
fn stranded(problem: Problem, carrier: Size) -> Reason {
  proved require problem.is_well_formed()
  proved require carrier < problem.carriers.size
  proved require every path: Int { not may_use(problem.paths, problem.carriers[carrier], path) }
  claim problem.is_blocked(result.carriers, result.limits) and result.has_true_cause(problem)
  claim result.cause is :out_of_range | :outside_pinned_path and result.carriers == [carrier]

  Reason {
    cause: if problem.carriers[carrier].pins.is_empty() {
      :out_of_range
    } else {
      :outside_pinned_path
    },
    carriers: [carrier],
    limits: [],
    message: wording.stranded(problem, carrier),
  }
}

// Returns a reason if the carriers that have no way around a limit break it. An antenna has no
// budget to overload, so carriers that can't be kept apart are left to a conflict.
fn overload(problem: Problem, choices: Choices, index: Size) -> Reason? {
  proved require problem.is_small_enough() and problem.is_well_formed()
  proved require index < problem.limits.size and choices.is_root_of(problem)
  claim if result is some(reason) { problem.is_blocked(reason.carriers, reason.limits) }
  claim (result is not none) == causes.is_overloaded(problem, problem.limits[index])
  claim if result is some(reason) {
    reason.cause is :over_limit(_) and reason.limits == [index] and reason.has_true_cause(problem)
  }

  limit = problem.limits[index]
  if limit.measure is :gap { return none }
  carriers = find_bound(problem, choices, limit)
  confined = carriers.map(i => problem.carriers[i])
  needed = least_budget(limit.measure, confined)
  if needed <= limit.budget { return none }
  proof overload_is_impossible(problem.paths, limit, confined)

  message = wording.over_limit(problem, carriers, limit, needed)
  Reason {
    cause: :over_limit(Excess { needed, budget: limit.budget }),
    carriers,
    limits: [index],
    message,
  }
}

// Returns the carriers that have a path, but none that's free of the limit.
fn find_bound(problem: Problem, choices: Choices, limit: Limit) -> List<Size> {
  proved require choices.is_root_of(problem)
  claim result == causes.bound_carriers(problem, limit)
  claim is_selection(result, problem.carriers.size)

  indexes(problem.carriers.size).filter(i => {
    choices.options[i].fewest_on(limit.paths) > 0
      and not is_stranded(problem.paths, problem.carriers[i])
  })
}

fn least_budget(measure: Measure, carriers: [Carrier]) -> i128 {
  proved require carriers.size <= max_carriers
  claim causes.is_enough(result, measure, carriers)
  claim result == 0 or not causes.is_enough(result - 1, measure, carriers)

  load_of(measure, carriers, List.filled(carriers.size, Count(1))).needed(measure)
}

fn joint_reason(problem: Problem, edit steps_left: u64) -> Reason {
  proved require problem.is_small_enough() and problem.is_well_formed()
  proved require is_impossible(problem.paths, problem.limits, problem.carriers)
  claim problem.is_blocked(result.carriers, result.limits) and result.has_true_cause(problem)
  claim result.cause is :conflict | :broad_conflict

  Conflict { carriers, limits, is_minimal } = find_conflict(problem, edit steps_left)
  message = wording.conflict(problem, carriers, limits)
  Reason { cause: if is_minimal { :conflict } else { :broad_conflict }, carriers, limits, message }
}
