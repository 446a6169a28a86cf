// Leaves the carriers that are on air where they are, if that can be done.

part proofs/staying

import bitset { BitSet }
import ./harms
import ./problem { Problem, branch_count, makes_sense }
import ./progress { steps_for_request, steps_to_decide }
import ./rules { Carrier, branches_of, moves_none }
import ./search { passes_made, search }
import ./sheet { Limit, Path }
import ./steps { OutOfSteps }

pub spec fn has_known_present_paths(paths: [Path], carrier: Carrier) -> Bool {
  every path in carrier.present_paths { 0 <= path < paths.size }
}

// Searches for an assignment that moves no carrier, and only if there's none, for any other.
// Running out of steps doesn't show that there's none, so that fails the whole search.
pub fn search_staying_first(problem: Problem, edit steps_left: u64) -> List<List<Size>>?
    fails OutOfSteps {
  proved require problem.is_small_enough() and problem.is_well_formed()
  proved require every carrier in problem.carriers {
    has_known_present_paths(problem.paths, carrier)
  }

  claim if succeeds and result is some(routes) {
    problem.is_solved_by(routes) and every others: List<List<Size>> {
      if problem.is_solved_by(others) and moves_none(problem.carriers, others) {
        moves_none(problem.carriers, routes)
      }
    }
  }

  claim if succeeds and result is none {
    every routes: List<List<Size>> { not problem.is_solved_by(routes) }
  }

  claim steps_left <= old steps_left
  claim passes_made() * problem.carriers.size <= old steps_left - steps_left
  claim if problem.carriers.is_empty() { passes_made() == 0 }
  claim if fails { steps_left < problem.carriers.size }
  claim if fails { old steps_left < steps_for_request(problem) }

  if problem.carriers.any(carrier => not carrier.present_paths.is_empty())
      and pin_all_in_place(problem) is some(carriers) {
    in_place = Problem { ..problem, carriers }
    proof pinning_keeps_just_the_stays(problem, in_place)
    proof pinning_needs_no_more_steps(problem, in_place)
    if search(in_place, edit steps_left) is some(routes) { return routes }
  }

  search(problem, edit steps_left)
}

// Returns none if some carrier has too few branches for both its pins and its present paths.
fn pin_all_in_place(problem: Problem) -> List<Carrier>? {
  proved require problem.is_well_formed()
  proved require every carrier in problem.carriers {
    has_known_present_paths(problem.paths, carrier)
  }

  claim if result is some(pinned) {
    are_pinned_in_place(pinned, problem.carriers)
      and every carrier in pinned { makes_sense(problem.paths, carrier) }
  }

  claim if result is none {
    every routes: List<List<Size>> {
      not (problem.is_solved_by(routes) and moves_none(problem.carriers, routes))
    }
  }

  pinned = problem.carriers.map(carrier => pin_in_place(carrier))
  proof staying_needs_a_branch_for_each_pin(problem, pinned)
  if pinned.any(carrier => carrier.pins.size > branch_count(carrier)) { none } else { pinned }
}

// Adds a carrier's present paths to its pins.
fn pin_in_place(carrier: Carrier) -> Carrier {
  proved require every pin in carrier.pins { Size.of(pin) is not none }
  proved require every path in carrier.present_paths { Size.of(path) is not none }
  claim is_pinned_in_place(result, carrier)

  var paths = BitSet.of(carrier.pins.map(pin => Size(pin)))
  paths.add_all(BitSet.of(carrier.present_paths.map(path => Size(path))))
  prove every path: Int {
    paths.has(path) == (carrier.pins.has(path) or carrier.present_paths.has(path))
  }

  Carrier { ..carrier, pins: paths.list().map(path => Int(path)) }
}

// Returns true if a carrier is moved by the paths that it was assigned, because they leave out one
// of its present paths.
export fn is_moved(carrier: Carrier, route: [Int]) -> Bool {
  claim result != every path in carrier.present_paths {
    any listed in route { listed == path }
  }

  carrier.present_paths.any(path => not route.has(path))
}
