// The paths that are still open to each carrier at one point in a search, and how the limits close
// them.

import bitset { BitSet }
import ./load { load_of }
import ./problem { Problem, can_use }
import ./rules { Carrier }
import ./sheet { Limit, Path }
import ./steps { OutOfSteps, spend }

pub data Choices {
  // Each carrier's open paths. A branch shares the sets that it hasn't changed with its parent.
  open: List<Frozen<BitSet>>,
  // The limits that carriers have been confined to since they were last enforced.
  stale_limits: BitSet,
}

// Opens every path that a carrier's range and pin allow.
pub fn Choices.new(problem: Problem) -> Choices {
  Choices {
    open: problem.carriers.map(carrier => Frozen.of(usable_paths(problem.paths, carrier))),
    stale_limits: BitSet.new().complement(problem.limits.size),
  }
}

pub fn usable_paths(paths: [Path], carrier: Carrier) -> BitSet {
  var usable = BitSet.new()
  for path in 0..paths.size {
    if can_use(paths, carrier, path) { usable.add(path) }
  }

  usable
}

// Returns true if the carrier has no way around these paths.
pub fn Choices.is_confined(self, carrier: Int, paths: BitSet) -> Bool {
  paths.has_all(@open[carrier].value)
}

// Leaves a carrier only these paths.
pub fn Choices.restrict(edit self, limits: [Limit], carrier: Int, take paths: BitSet) {
  for index, limit in limits {
    if limit.paths.has_all(paths) and not @is_confined(carrier, limit.paths) {
      @stale_limits.add(index)
    }
  }

  @open[carrier] = Frozen.of(paths)
}

pub fn Choices.close(edit self, limits: [Limit], carrier: Int, closed: BitSet) {
  var rest = copy @open[carrier].value
  rest.remove_all(closed)
  @restrict(limits, carrier, rest)
}

// Closes the paths that no assignment can use, as far as each limit shows that by itself. Returns
// false if there's no assignment among these choices.
pub fn Choices.narrow(edit self, problem: Problem, edit steps_left: u64) -> Bool fails OutOfSteps {
  while @stale_limits.first_from(0) is some(index) {
    @stale_limits.remove(index)
    spend(edit steps_left, problem.carriers.size)
    if not @enforce(problem, problem.limits[index]) { return false }
  }

  true
}

// Returns false if the carriers that are confined to a limit break it. Otherwise closes its paths
// to each carrier that can't join them.
fn Choices.enforce(edit self, problem: Problem, limit: Limit) -> Bool {
  load = load_of(limit.measure, problem.carriers, i => @is_confined(i, limit.paths))
  if load.needed(limit.measure) > limit.budget { return false }

  for i, carrier in problem.carriers {
    could_join = limit.paths.has_any(@open[i].value) and not @is_confined(i, limit.paths)
    if could_join and load.plus(limit.measure, carrier).needed(limit.measure) > limit.budget {
      @close(problem.limits, i, limit.paths)
    }
  }

  true
}
