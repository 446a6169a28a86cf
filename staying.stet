// Leaves the carriers that are on air where they are, if that can be done.

part proofs/staying

import bitset { BitSet }
import ./groups { search_with_groups }
import ./harms
import ./problem { Problem, branch_count, covers, makes_sense }
import ./progress { steps_for_request, steps_for_search_with_groups }
import ./rules { Carrier, branches_of, held_paths, is_on_two, spares_the_rest }
import ./search { passes_made }
import ./sheet { Limit, Path }
import ./steps { OutOfSteps }

// Searches for an assignment that only moves the carriers that have to move, and if there's none,
// for any other. Running out of steps doesn't show that there's none, so that fails the whole
// search.
pub fn search_staying_first(problem: Problem, edit steps_left: u64) -> List<List<Size>>?
    fails OutOfSteps {
  proved require problem.is_small_enough() and problem.is_well_formed()
  claim if succeeds and result is some(routes) {
    problem.is_solved_by(routes) and every others: List<List<Size>> {
      if problem.is_solved_by(others)
          and spares_the_rest(problem.paths, problem.limits, problem.carriers, others) {
        spares_the_rest(problem.paths, problem.limits, problem.carriers, routes)
      }
    }
  }

  claim if succeeds and result is none {
    every routes: List<List<Size>> { not problem.is_solved_by(routes) }
  }

  claim steps_left <= old steps_left
  claim passes_made() * problem.carriers.size <= old steps_left - steps_left
  claim if problem.carriers.is_empty() { passes_made() == 0 }
  claim if fails { steps_left < problem.carriers.size }
  claim if fails { old steps_left < steps_for_request(problem) }

  if pin_all_in_place(problem) is some(carriers) {
    in_place = Problem { ..problem, carriers }
    proof pinning_keeps_just_the_stays(problem, in_place)
    proof pinning_needs_no_more_steps(problem, in_place)
    if search_with_groups(in_place, edit steps_left) is some(routes) { return routes }
  }

  search_with_groups(problem, edit steps_left)
}

// Returns none if that would add no pin, and so leave the problem as it is.
fn pin_all_in_place(problem: Problem) -> List<Carrier>? {
  proved require problem.is_well_formed()
  claim if result is some(pinned) {
    are_pinned_in_place(pinned, problem)
      and every carrier in pinned { makes_sense(problem.paths, carrier) }
      and any carrier in problem.carriers { not carrier.present_paths.is_empty() }
  }

  claim if result is none { are_pinned_in_place(problem.carriers, problem) }

  if problem.carriers.all(carrier => carrier.present_paths.is_empty()) { return none }
  pinned = problem.carriers.map(carrier => pin_in_place(problem, carrier))
  for i, carrier in problem.carriers {
    if pinned[i].pins.size > carrier.pins.size { return pinned }
  }

  none
}

// Adds a carrier's present paths to its pins, unless it has to move.
fn pin_in_place(problem: Problem, carrier: Carrier) -> Carrier {
  proved require makes_sense(problem.paths, carrier)
  claim is_pinned_in_place(result, carrier, problem) and makes_sense(problem.paths, result)

  pinned = BitSet.of(carrier.pins.map(pin => Size(pin)))
  held = carrier.pins + carrier.present_paths.filter(path => not pinned.has(path))
  has_to_move = held.size > branch_count(carrier)
    or held.any(path => not covers(problem.paths[path], carrier))
    or share_an_antenna(problem.limits, held)
  if has_to_move { carrier } else { Carrier { ..carrier, pins: held } }
}

// Returns true if any two of these paths are on one antenna.
fn share_an_antenna(limits: [Limit], paths: [Int]) -> Bool {
  proved require every path in paths { Size.of(path) is not none }
  claim result == any limit in limits { limit.measure is :gap and is_on_two(limit, paths) }

  if paths.size < 2 { return false }
  all = BitSet.of(paths.map(path => Size(path)))
  limits.any(limit => limit.measure is :gap and have_two_in_common(limit.paths, all))
}

fn have_two_in_common(a: BitSet, b: BitSet) -> Bool {
  var common = copy a
  common.retain_all(b)
  first = common.first_from(0) else return false
  common.first_from(first + 1) is not none
}

// Returns true if a carrier is moved by the paths that it was assigned, because they leave out one
// of its present paths.
export fn is_moved(carrier: Carrier, route: [Int]) -> Bool {
  claim result != every path in carrier.present_paths {
    any listed in route { listed == path }
  }

  carrier.present_paths.any(path => not route.has(path))
}
