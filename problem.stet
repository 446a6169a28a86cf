// A set of carriers, with the paths and limits that they have to fit.

import bitset { BitSet }
import ./counting { count_shared }
import ./load { Count, extent_of, max_carriers }
import ./rules {
  Carrier, branches_of, includes, is_ascending, is_assignment, is_impossible, is_route, keeps,
}
import ./sheet { Limit, Path }
import ./usage { usage_of }

pub data Problem { paths: [Path], limits: [Limit], carriers: [Carrier] }

pub spec fn Problem.is_solved_by(self, routes: [List<Size>]) -> Bool {
  is_assignment(@paths, @limits, @carriers, routes)
}

pub spec fn Problem.is_small_enough(self) -> Bool { @carriers.size <= max_carriers }

pub spec fn Problem.is_well_formed(self) -> Bool {
  every carrier in @carriers { makes_sense(@paths, carrier) }
}

// Says that a carrier has at least one branch and one for each pin, and that its pins and present
// paths are the sheet's, with no repeats.
pub spec fn makes_sense(paths: [Path], carrier: Carrier) -> Bool {
  max(carrier.pins.size, 1) <= branches_of(carrier)
    and are_distinct_paths(paths, carrier.pins)
    and are_distinct_paths(paths, carrier.present_paths)
}

spec fn are_distinct_paths(paths: [Path], listed: [Int]) -> Bool {
  listed.all_distinct(path => path) and every path in listed { 0 <= path < paths.size }
}

// Says that the chosen carriers alone have no assignment under the chosen limits alone.
pub spec fn Problem.is_blocked(self, carriers: [Size], limits: [Size]) -> Bool {
  is_selection(carriers, @carriers.size)
    and is_selection(limits, @limits.size)
    and is_impossible(@paths, limits.map(i => @limits[i]), carriers.map(i => @carriers[i]))
}

// Says that they do have one.
pub spec fn Problem.has_room(self, carriers: [Size], limits: [Size]) -> Bool {
  opaque
  is_selection(carriers, @carriers.size)
    and is_selection(limits, @limits.size)
    and not is_impossible(@paths, limits.map(i => @limits[i]), carriers.map(i => @carriers[i]))
}

// Says that some indexes are in range and ascend, so that none is counted twice.
pub spec fn is_selection(chosen: [Size], count: Int) -> Bool {
  every at, index in chosen {
    index < count and every earlier in 0..at { chosen[earlier] < index }
  }
}

// Returns true if `routes`, which has the indexes of each carrier's paths, breaks no rule.
pub fn Problem.accepts(self, routes: [List<Size>]) -> Bool {
  proved require @is_small_enough()
  claim result == @is_solved_by(routes)

  if routes.size != @carriers.size { return false }
  for i, carrier in @carriers {
    if not can_use(@paths, carrier, routes[i]) { return false }
  }

  // As sets, so that a long route isn't walked again for each limit.
  used = routes.map(route => BitSet.of(route))
  @limits.all(limit => is_within(limit, @carriers, routes, used))
}

fn is_within(limit: Limit, carriers: [Carrier], _routes: [List<Size>], used: [BitSet]) -> Bool {
  proved require _routes.size == used.size and used.size == carriers.size <= max_carriers
  proved require every i, route in _routes {
    is_ascending(route) and every path: Int { used[i].has(path) == includes(route, path) }
  }

  claim result == keeps(limit, carriers, _routes)

  counts = used.map(paths => Count(count_shared(paths, limit.paths)))
  prove every i, route in _routes { counts[i] == route.count(path => limit.paths.has(path)) } by {
    counting.route_counts_as_set(route, used[i], limit.paths)
  }

  usage_of(limit, carriers, counts) is not none
}

// Returns true if each branch has a path of its own whose range holds it, and each pin is kept.
fn can_use(paths: [Path], carrier: Carrier, route: [Size]) -> Bool {
  claim result == is_route(paths, carrier, route)

  for at, index in route {
    if at > 0 and route[at - 1] >= index { return false }
    if index >= paths.size or not covers(paths[index], carrier) { return false }
  }

  used = BitSet.of(route)
  route.size == branch_count(carrier) and carrier.pins.all(pin => used.has(pin))
}

pub fn branch_count(carrier: Carrier) -> u32 { carrier.branches else 1 }

// Returns true if the carrier's full width is in the path's range.
pub fn covers(path: Path, carrier: Carrier) -> Bool {
  extent = extent_of(carrier)
  2 * Int(path.low_khz) <= extent.low and extent.high <= 2 * Int(path.high_khz)
}

pub fn indexes(count: Size) -> List<Size> { List.filled_by(count, i => Size(i)) }
