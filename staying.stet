// Leaves the carriers that are on air where they are, if that can be done.

import bitset { BitSet }
import ./problem { Problem, branch_count }
import ./rules { Carrier }
import ./search { search }
import ./steps { OutOfSteps }

// Searches for an assignment that moves no carrier, and only if there's none, for any other.
// Running out of steps doesn't show that there's none, so that fails the whole search.
pub fn search_staying_first(problem: Problem, edit steps_left: u64) -> List<List<Size>>?
    fails OutOfSteps {
  proved require problem.is_small_enough() and problem.is_well_formed()

  if problem.carriers.any(carrier => not carrier.present_paths.is_empty())
      and pin_all_in_place(problem) is some(carriers)
      and search(Problem { ..problem, carriers }, edit steps_left) is some(routes) {
    return routes
  }

  search(problem, edit steps_left)
}

// Returns none if some carrier has too few branches for both its pins and its present paths.
fn pin_all_in_place(problem: Problem) -> List<Carrier>? {
  pinned = problem.carriers.map(carrier => pin_in_place(carrier))
  if pinned.any(carrier => carrier.pins.size > branch_count(carrier)) { none } else { pinned }
}

// Adds a carrier's present paths to its pins.
fn pin_in_place(carrier: Carrier) -> Carrier {
  var paths = BitSet.of(carrier.pins.map(pin => Size(pin)))
  for path in carrier.present_paths { paths.add(Size(path)) }
  Carrier { ..carrier, pins: paths.list().map(path => Int(path)) }
}

// Returns true if a carrier is moved by the paths that it was assigned, because they leave out one
// of its present paths.
export fn is_moved(carrier: Carrier, route: [Int]) -> Bool {
  carrier.present_paths.any(path => not route.has(path))
}
