// Cuts a problem down to the paths of a few antennas, so that they can be searched by themselves.
// None of this costs steps.

import bitset { BitSet }
import ./problem { Problem, branch_count, indexes, makes_sense }
import ./rules { Carrier }
import ./sheet { Limit, Path }

// Some of a problem's paths, numbered afresh, with the limits on them and all of its carriers.
pub data Excerpt {
  // For each path, its index in the whole problem.
  kept: List<Size>,
  paths: List<Path>,
  limits: List<Limit>,
  carriers: List<Carrier>,
}

// Ignores pins to other paths. Returns none if a carrier has no branches, or too few for the pins
// that are left.
pub fn Excerpt.of(problem: Problem, paths: BitSet) -> Excerpt? {
  claim if result is some(excerpt) {
    excerpt.paths.size == excerpt.kept.size
      and excerpt.carriers.size == problem.carriers.size
      and every carrier in excerpt.carriers { makes_sense(excerpt.paths, carrier) }
  }

  kept = distinct_paths(problem, paths)
  carriers = problem.carriers.map(carrier => renumber_pins(carrier, kept))
  if carriers.any(carrier => branch_count(carrier) < max(carrier.pins.size, 1)) { return none }

  limits = problem.limits
    .filter(limit => limit.paths.has_any(paths))
    .map(limit => renumber_paths(limit, kept))
  Excerpt { paths: kept.map(path => problem.paths[path]), kept, limits, carriers }
}

pub fn Excerpt.problem(self) -> Problem {
  Problem { paths: @paths, limits: @limits, carriers: @carriers }
}

// Returns the paths of the whole problem that a route in the excerpt stands for.
pub fn Excerpt.original_paths(self, route: [Size]) -> BitSet {
  proved require every path in route { path < @kept.size }

  BitSet.of(route.map(path => @kept[path]))
}

fn renumber_paths(limit: Limit, kept: [Size]) -> Limit {
  Limit { ..limit, paths: BitSet.of(indexes(kept.size).filter(at => limit.paths.has(kept[at]))) }
}

// A search takes no notice of present paths, so those are dropped.
fn renumber_pins(carrier: Carrier, kept: [Size]) -> Carrier {
  claim result.pins.all_distinct(pin => pin) and every pin in result.pins { 0 <= pin < kept.size }

  var pins = List<Int>()
  for at, path in kept {
    if carrier.pins.has(path) { pins.push(at) }
  }

  Carrier { ..carrier, pins, present_paths: [] }
}

// Lists these paths, which have antennas, but for those that are just like an earlier one and have
// no pin. No carrier could take both, and a search would meet each dead end on both.
fn distinct_paths(problem: Problem, paths: BitSet) -> List<Size> {
  claim every path in result { path < problem.paths.size }

  var kept = List<Size>(), seen = Set<(u32, u32, List<Size>)>()
  for index, path in problem.paths {
    if not paths.has(index) { continue }
    limits = indexes(problem.limits.size).filter(i => problem.limits[i].paths.has(index))
    if seen.add((path.low_khz, path.high_khz, limits))
        or problem.carriers.any(carrier => carrier.pins.has(index)) {
      kept.push(index)
    }
  }

  kept
}
