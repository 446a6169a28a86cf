// A set of carriers, with the paths and limits that they have to fit.

import ./load { Count, extent_of, max_carriers }
import ./rules { Carrier, is_assignment, is_impossible, keeps, may_use }
import ./sheet { Limit, Path }
import ./usage { usage_of }

pub data Problem { paths: [Path], limits: [Limit], carriers: [Carrier] }

pub spec fn Problem.is_solved_by(self, routes: [List<Size>]) -> Bool {
  is_assignment(@paths, @limits, @carriers, routes)
}

pub spec fn Problem.is_small_enough(self) -> Bool { @carriers.size <= max_carriers }

pub spec fn Problem.is_well_formed(self) -> Bool {
  every carrier in @carriers {
    carrier.pins.size <= 1 and every pin in carrier.pins { 0 <= pin < @paths.size }
  }
}

// Says that the chosen carriers alone have no assignment under the chosen limits alone.
pub spec fn Problem.is_blocked(self, carriers: [Size], limits: [Size]) -> Bool {
  is_selection(carriers, @carriers.size)
    and is_selection(limits, @limits.size)
    and is_impossible(@paths, limits.map(i => @limits[i]), carriers.map(i => @carriers[i]))
}

// Says that they do have one.
pub spec fn Problem.has_room(self, carriers: [Size], limits: [Size]) -> Bool {
  opaque
  is_selection(carriers, @carriers.size)
    and is_selection(limits, @limits.size)
    and not is_impossible(@paths, limits.map(i => @limits[i]), carriers.map(i => @carriers[i]))
}

// Says that some indexes are in range and ascend, so that none is counted twice.
pub spec fn is_selection(chosen: [Size], count: Int) -> Bool {
  every at, index in chosen {
    index < count and every earlier in 0..at { chosen[earlier] < index }
  }
}

// Returns true if `routes`, which has the indexes of each carrier's paths, breaks no rule.
pub fn Problem.accepts(self, routes: [List<Size>]) -> Bool {
  proved require @is_small_enough()
  claim result == @is_solved_by(routes)

  if routes.size != @carriers.size { return false }
  for i, carrier in @carriers {
    if not (routes[i] is [path] and can_use(@paths, carrier, path)) { return false }
  }

  @limits.all(limit => is_within(limit, @carriers, routes))
}

// Returns true if the carrier's pin allows the path, and its full width is in the path's range.
pub fn can_use(paths: [Path], carrier: Carrier, index: Size) -> Bool {
  claim result == may_use(paths, carrier, index)

  path = paths.get(index) else return false
  carrier.pins.all(pin => pin == index) and covers(path, carrier)
}

// Returns true if the carrier's full width is in the path's range.
pub fn covers(path: Path, carrier: Carrier) -> Bool {
  extent = extent_of(carrier)
  2 * Int(path.low_khz) <= extent.low and extent.high <= 2 * Int(path.high_khz)
}

fn is_within(limit: Limit, carriers: [Carrier], routes: [List<Size>]) -> Bool {
  require routes.size == carriers.size
  proved require carriers.size <= max_carriers
  claim result == keeps(limit, carriers, routes)

  counts = routes.map(route => Count(route.count(path => limit.paths.has(path))))
  usage_of(limit, carriers, counts) is not none
}

// Returns true if the carrier has no path, or a pin that can't hold it.
pub fn is_stranded(paths: [Path], carrier: Carrier) -> Bool {
  carrier.pins.any(pin => not covers(paths[pin], carrier))
    or not paths.any(path => covers(path, carrier))
}

pub fn indexes(count: Size) -> List<Size> { List.filled_by(count, i => Size(i)) }
