// Says what an assignment is. The claims in the other modules are stated in these terms, and none
// of this is built, so the code shares nothing with it but the Carrier type.

import ./sheet { Limit, Measure, Path }

// A requested channel, which reaches half of its width to each side of its center.
pub data Carrier {
  center_khz: u32,
  width_khz: u32,
  power_mw: u32,
  // How many paths it's sent from at once, each with its full width and power. None means one.
  branches: u32? = none,
  // The indexes of paths that each have to get one of its branches.
  pins: List<Int> = [],
  // The indexes of the paths that it's on today, in any order. A new carrier has none.
  present_paths: List<Int> = [],
}

// A carrier's route is the indexes of its branches' paths, in ascending order.
pub spec fn is_assignment(
  paths: [Path],
  limits: [Limit],
  carriers: [Carrier],
  routes: [List<Size>],
) -> Bool {
  routes.size == carriers.size
    and every i, carrier in carriers { is_route(paths, carrier, routes[i]) }
    and every limit in limits { keeps(limit, carriers, routes) }
}

pub spec fn is_impossible(paths: [Path], limits: [Limit], carriers: [Carrier]) -> Bool {
  every routes: List<List<Size>> { not is_assignment(paths, limits, carriers, routes) }
}

pub spec fn moves_none(carriers: [Carrier], routes: [List<Size>]) -> Bool {
  routes.size == carriers.size and every i, carrier in carriers { stays(carrier, routes[i]) }
}

// Says that the only carriers that are moved are those that have to be.
pub spec fn spares_the_rest(
  paths: [Path],
  limits: [Limit],
  carriers: [Carrier],
  routes: [List<Size>],
) -> Bool {
  routes.size == carriers.size and every i, carrier in carriers {
    has_to_move(paths, limits, carrier) or stays(carrier, routes[i])
  }
}

// Its pins and present paths, taken together, include a path whose range doesn't hold it, two paths
// on one antenna, or more paths than it has branches.
pub spec fn has_to_move(paths: [Path], limits: [Limit], carrier: Carrier) -> Bool {
  held = held_paths(carrier)
  any path in held { not is_in_range(paths, carrier, path) }
    or any limit in limits { limit.measure is :gap and is_on_two(limit, held) }
    or held.size > branches_of(carrier)
}

pub spec fn held_paths(carrier: Carrier) -> List<Int> {
  carrier.pins + carrier.present_paths.filter(path => not carrier.pins.has(path))
}

pub spec fn is_on_two(limit: Limit, paths: [Int]) -> Bool {
  any a in paths {
    any b in paths { a < b and limit.paths.has(a) and limit.paths.has(b) }
  }
}

pub spec fn stays(carrier: Carrier, route: [Size]) -> Bool {
  every path in carrier.present_paths { includes(route, path) }
}

pub spec fn is_route(paths: [Path], carrier: Carrier, route: [Size]) -> Bool {
  route.size == branches_of(carrier)
    and is_ascending(route)
    and every path in route { is_in_range(paths, carrier, path) }
    and every pin in carrier.pins { includes(route, pin) }
}

pub spec fn includes(route: [Size], path: Int) -> Bool {
  any listed in route { listed == path }
}

pub spec fn is_ascending(route: [Size]) -> Bool {
  every at, path in route {
    every earlier in 0..at { route[earlier] < path }
  }
}

pub spec fn branches_of(carrier: Carrier) -> Int { carrier.branches else 1 }

pub spec fn is_in_range(paths: [Path], carrier: Carrier, path: Int) -> Bool {
  0 <= path < paths.size
    and 2 * paths[path].low_khz <= twice_bottom(carrier)
    and twice_top(carrier) <= 2 * paths[path].high_khz
}

pub spec fn keeps(limit: Limit, carriers: [Carrier], routes: [List<Size>]) -> Bool {
  allows(limit, carriers, counts_under(limit, routes))
}

// How many branches each carrier has on a limit's paths.
pub spec fn counts_under(limit: Limit, routes: [List<Size>]) -> List<Int> {
  routes.map(route => route.count(path => limit.paths.has(path)))
}

// Says that a limit holds if each carrier has this many branches on its paths.
pub spec fn allows(limit: Limit, carriers: [Carrier], counts: [Int]) -> Bool {
  counts.size == carriers.size and match limit.measure {
    :span => {
      every i, a in carriers {
        every j, b in carriers {
          if counts[i] > 0 and counts[j] > 0 { twice_top(a) - twice_bottom(b) <= 2 * limit.budget }
        }
      }
    }
    :gap => {
      every count in counts { count <= 1 } and every i, a in carriers {
        every j, b in carriers {
          if i != j and counts[i] > 0 and counts[j] > 0 { are_apart(a, b, limit.budget) }
        }
      }
    }
    :power | :slots | :sized_slots(_) => total_of(limit.measure, carriers, counts) <= limit.budget
  }
}

pub spec fn are_apart(a: Carrier, b: Carrier, gap_khz: Int) -> Bool {
  twice_bottom(b) - twice_top(a) >= 2 * gap_khz or twice_bottom(a) - twice_top(b) >= 2 * gap_khz
}

pub spec fn total_of(measure: Measure, carriers: [Carrier], counts: [Int]) -> Int {
  require counts.size >= carriers.size

  range_list(0, carriers.size).sum(i => counts[i] * taken_by(measure, carriers[i]))
}

// How much a branch takes of a budget that's added up.
pub spec fn taken_by(measure: Measure, carrier: Carrier) -> Int {
  match measure {
    :power => carrier.power_mw
    :span | :gap => 0
    :slots => 1
    :sized_slots(slot_khz) => (carrier.width_khz + slot_khz - 1) / slot_khz
  }
}

// The edges are doubled because an odd width puts them between two whole kilohertz.
pub spec fn twice_bottom(carrier: Carrier) -> Int { 2 * carrier.center_khz - carrier.width_khz }
pub spec fn twice_top(carrier: Carrier) -> Int { 2 * carrier.center_khz + carrier.width_khz }
