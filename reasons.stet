// Explains why a request has no assignment.

part proofs/reasons

import ./causes
import ./choices { Choices }
import ./counting
import ./conflict { Conflict, find_conflict }
import ./load { Count, load_of, max_carriers }
import ./problem { Problem, branch_count, indexes, is_selection, makes_sense }
import ./reach {
  any_path_gives_an_antenna, each_branch_needs_an_antenna, first_bad_pin, is_stranded, reach_of,
}
import ./rules { Carrier, branches_of, is_impossible }
import ./sheet { Limit, Path }
import ./usage
import ./wording

// In the limit's own unit, which is milliwatts, kilohertz or slots.
pub data Excess { needed: i128, budget: u32 }

// A path that has no antenna counts as one that's available.
pub data Shortage { needed: u32, available: Int }

pub type Cause =
  // No path's range holds the one carrier.
  | out_of_range
  // The one carrier is pinned to the path with this index, whose range doesn't hold it.
  | outside_pinned_path(Size)
  // The carriers have branches with no way around the one limit, which need more than it allows.
  | over_limit(Excess)
  // Every way to place the carriers breaks at least one of the limits. Without any one of these
  // carriers or limits, the rest would fit.
  | conflict
  // A conflict that there weren't enough steps to cut down, so it may name more than it has to. Its
  // message says so.
  | broad_conflict
  // The one carrier has more branches than there are antennas for it. The limits are those
  // antennas.
  | too_few_antennas(Shortage)

// Some carriers that couldn't all be placed, even if the request had no others and the sheet had
// only these limits.
pub data Reason {
  cause: Cause,
  // Indexes into the request, in ascending order.
  carriers: List<Size>,
  // Indexes into the sheet's limits, in ascending order.
  limits: List<Size>,
  // For people, so it counts carriers from 1.
  message: Text,
}

// Says that a reason has the right cause and numbers for the carriers and limits that it names.
pub spec fn Reason.has_true_cause(self, problem: Problem) -> Bool {
  match @cause {
    :out_of_range | :outside_pinned_path(_) | :too_few_antennas(_) => {
      @carriers is [index]
        and problem.carriers.get(index) is some(carrier)
        and @is_own_reason_of(problem, carrier)
    }
    :over_limit(excess) => {
      @limits is [index]
        and problem.limits.get(index) is some(limit)
        and @carriers == causes.bound_carriers(problem, limit)
        and causes.is_just_enough(
          excess.needed,
          limit,
          problem.paths,
          @carriers.map(i => problem.carriers[i]),
        )
        and excess.budget == limit.budget < excess.needed
    }
    :conflict => {
      problem.is_blocked(@carriers, @limits) and causes.needs_all(problem, @carriers, @limits)
    }
    :broad_conflict => problem.is_blocked(@carriers, @limits)
  }
}

// Says that a reason which may name more than it has to warns the person who reads it.
pub spec fn Reason.is_candid(self) -> Bool {
  @cause is not :broad_conflict
    or @message.ends_with(" (some of these may play no part, as the steps ran short)")
}

// A carrier's own reason is the first of these that applies.
spec fn Reason.is_own_reason_of(self, problem: Problem, carrier: Carrier) -> Bool {
  if causes.first_bad_pin(problem.paths, carrier) is some(pin) {
    @cause is :outside_pinned_path(path) and path == pin and @limits.is_empty()
  } else if causes.has_no_path(problem.paths, carrier) {
    @cause is :out_of_range and @limits.is_empty()
  } else {
    @cause is :too_few_antennas(shortage)
      and shortage.available == causes.antenna_count(problem, carrier)
      and shortage.available < shortage.needed == branches_of(carrier)
      and @limits == causes.antennas_for(problem, carrier)
  }
}

spec fn Cause.is_own(self) -> Bool {
  self is :out_of_range | :outside_pinned_path(_) | :too_few_antennas(_)
}

// Says that there's a reason for each stranded carrier and then for each overloaded limit, in order
// and with no others. If there are none of those, there's one conflict.
pub spec fn is_full_list(reasons: [Reason], problem: Problem) -> Bool {
  carriers = causes.stranded_carriers(problem)
  limits = causes.overloaded_limits(problem)
  if carriers.is_empty() and limits.is_empty() {
    reasons is [reason] and reason.cause is :conflict | :broad_conflict
  } else {
    lists(reasons, carriers, limits)
  }
}

spec fn lists(reasons: [Reason], carriers: [Int], limits: [Int]) -> Bool {
  reasons.size == carriers.size + limits.size and every at, reason in reasons {
    if at < carriers.size {
      reason.cause.is_own() and reason.carriers == [carriers[at]]
    } else {
      reason.cause is :over_limit(_) and reason.limits == [limits[at - carriers.size]]
    }
  }
}

// Returns the reasons why a problem that's known to be impossible is so.
pub fn explain(problem: Problem, edit steps_left: u64) -> List<Reason> {
  proved require problem.is_small_enough() and problem.is_well_formed()
  proved require is_impossible(problem.paths, problem.limits, problem.carriers)
  claim not result.is_empty()
  claim every reason in result { problem.is_blocked(reason.carriers, reason.limits) }
  claim every reason in result { reason.has_true_cause(problem) }
  claim every reason in result { reason.is_candid() }
  claim is_full_list(result, problem)
  claim steps_left <= old steps_left
  claim if result[0].cause is :broad_conflict {
    steps_left <= old steps_left / 2 + problem.carriers.size
  }

  stranded = problem.carriers.map(carrier => is_stranded(problem, carrier))
  var reasons = List<Reason>()
  for carrier in 0..problem.carriers.size {
    invariant lists(
      reasons,
      range_list(0, carrier).filter(i => causes.is_stranded(problem, problem.carriers[i])),
      [],
    )

    if stranded[carrier] { reasons.push(own_reason(problem, carrier)) }
  }

  choices = Choices.new(problem)
  for limit in 0..problem.limits.size {
    invariant lists(
      reasons,
      causes.stranded_carriers(problem),
      range_list(0, limit).filter(i => causes.is_overloaded(problem, problem.limits[i])),
    )

    if overload(problem, choices, stranded, limit) is some(reason) { reasons.push(reason) }
  }

  if reasons.is_empty() { reasons.push(joint_reason(problem, edit steps_left)) }
  reasons
}

fn own_reason(problem: Problem, index: Size) -> Reason {
  proved require problem.is_well_formed() and index < problem.carriers.size
  proved require causes.is_stranded(problem, problem.carriers[index])
  claim problem.is_blocked(result.carriers, result.limits) and result.has_true_cause(problem)
  claim result.cause.is_own() and result.carriers == [index]

  carrier = problem.carriers[index]
  if first_bad_pin(problem.paths, carrier) is some(pin) {
    message = wording.outside_pin(problem, index, pin)
    return Reason { cause: :outside_pinned_path(pin), carriers: [index], limits: [], message }
  }

  proof any_path_gives_an_antenna(problem, carrier)
  reach = reach_of(problem, carrier)
  if reach.size() == 0 {
    message = wording.out_of_range(problem, index)
    return Reason { cause: :out_of_range, carriers: [index], limits: [], message }
  }

  proof too_few_antennas_block(problem, index, reach.antennas)
  Reason {
    cause: :too_few_antennas(Shortage { needed: branch_count(carrier), available: reach.size() }),
    carriers: [index],
    limits: reach.antennas,
    message: wording.too_few_antennas(problem, index, reach),
  }
}

// Returns a reason if the branches that have no way around a limit break it. The stranded carriers
// are left out. An antenna has no budget to overload, so carriers that can't be kept apart are left
// to a conflict.
fn overload(problem: Problem, choices: Choices, stranded: [Bool], index: Size) -> Reason? {
  proved require problem.is_small_enough() and problem.is_well_formed()
  proved require index < problem.limits.size and choices.is_root_of(problem)
  proved require stranded == problem.carriers.map(carrier => causes.is_stranded(problem, carrier))
  claim if result is some(reason) { problem.is_blocked(reason.carriers, reason.limits) }
  claim (result is not none) == causes.is_overloaded(problem, problem.limits[index])
  claim if result is some(reason) {
    reason.cause is :over_limit(_) and reason.limits == [index] and reason.has_true_cause(problem)
  }

  limit = problem.limits[index]
  if limit.measure is :gap { return none }
  carriers = find_bound(problem, choices, stranded, limit)
  confined = carriers.map(i => problem.carriers[i])
  counts = carriers.map(i => choices.options[i].fewest_on(limit.paths))
  needed = least_budget(limit, problem.paths, confined, counts)
  if needed <= limit.budget { return none }
  proof overload_is_impossible(problem.paths, limit, confined)

  message = wording.over_limit(problem, carriers, limit, needed)
  Reason {
    cause: :over_limit(Excess { needed, budget: limit.budget }),
    carriers,
    limits: [index],
    message,
  }
}

// Returns the carriers that aren't stranded, and must put a branch under the limit.
fn find_bound(problem: Problem, choices: Choices, stranded: [Bool], limit: Limit) -> List<Size> {
  proved require choices.is_root_of(problem)
  proved require stranded == problem.carriers.map(carrier => causes.is_stranded(problem, carrier))
  claim result == causes.bound_carriers(problem, limit)
  claim is_selection(result, problem.carriers.size)
  claim every i in result {
    choices.options[i].fewest(limit.paths)
      == causes.fewest_under(limit, problem.paths, problem.carriers[i])
  }

  prove every i, carrier in problem.carriers {
    stranded[i]
      or choices.options[i].fewest(limit.paths)
        == causes.fewest_under(limit, problem.paths, carrier)
  }

  prove every i, carrier in problem.carriers {
    causes.is_bound_to(problem, carrier, limit)
      == (not stranded[i] and choices.options[i].fewest(limit.paths) > 0)
  }

  indexes(problem.carriers.size).filter(i => {
    not stranded[i] and choices.options[i].fewest_on(limit.paths) > 0
  })
}

fn least_budget(limit: Limit, _paths: [Path], carriers: [Carrier], counts: [Count]) -> i128 {
  proved require counts.size == carriers.size <= max_carriers
  proved require every i, carrier in carriers {
    counts[i] == causes.fewest_under(limit, _paths, carrier) and counts[i] > 0
  }

  claim causes.is_enough(result, limit, _paths, carriers)
  claim result == 0 or not causes.is_enough(result - 1, limit, _paths, carriers)

  load_of(limit.measure, carriers, counts).needed(limit.measure)
}

fn joint_reason(problem: Problem, edit steps_left: u64) -> Reason {
  proved require problem.is_small_enough() and problem.is_well_formed()
  proved require is_impossible(problem.paths, problem.limits, problem.carriers)
  claim problem.is_blocked(result.carriers, result.limits) and result.has_true_cause(problem)
  claim result.cause is :conflict | :broad_conflict and result.is_candid()

  Conflict { carriers, limits, is_minimal } = find_conflict(problem, edit steps_left)
  message = wording.conflict(problem, carriers, limits)
  if is_minimal {
    return Reason { cause: :conflict, carriers, limits, message }
  }

  Reason { cause: :broad_conflict, carriers, limits, message: wording.with_warning(message) }
}
