// The paths that are still open to each carrier at one point in a search, and how the limits close
// them.

part proofs/choices

import bitset { BitSet }
import ./load { Count }
import ./problem { Problem, can_use }
import ./progress
import ./rules { Carrier, may_use }
import ./sheet { Limit, Path }
import ./steps { OutOfSteps, spend }
import ./usage { usage_of }

pub data Choices {
  // Each carrier's open paths. A branch shares the sets that it hasn't changed with its parent.
  open: List<Frozen<BitSet>>,
  // The limits that carriers have been confined to since they were last enforced.
  stale_limits: BitSet,
  // The limits on each path that has any, so that closing a path needn't look at all the others.
  limits_on: Frozen<Map<Size, List<Size>>>,
}

// Says that each carrier's path in `routes` is still open to it.
pub spec fn Choices.offers(self, routes: [List<Size>]) -> Bool {
  opaque
  routes.size == @open.size and every i, route in routes { route is [path] and @open[i].has(path) }
}

// Says that `routes` is an assignment among these choices.
pub spec fn Choices.holds(self, problem: Problem, routes: [List<Size>]) -> Bool {
  problem.is_solved_by(routes) and @offers(routes)
}

// Says that these are the choices before any limit has closed a path.
pub spec fn Choices.is_root_of(self, problem: Problem) -> Bool {
  @open.size == problem.carriers.size and every i, carrier in problem.carriers {
    every path: Int { @open[i].has(path) == may_use(problem.paths, carrier, path) }
  }
}

// Says that these choices are for this problem, and leave every carrier a path.
pub spec fn Choices.is_live_in(self, problem: Problem) -> Bool {
  @open.size == problem.carriers.size and @has_only_parts_of(problem)
}

pub spec fn Choices.has_only_parts_of(self, problem: Problem) -> Bool {
  opaque
  every paths in @open {
    any path: Int { paths.has(path) }
  }
    and every paths in @open {
      every path: Int {
        if paths.has(path) { 0 <= path < problem.paths.size }
      }
    }
    and @has_limits_below(problem.limits.size)
}

// The number of ways to give each carrier one of its open paths.
pub spec fn Choices.ways(self, problem: Problem) -> Int {
  opaque

  claim result >= 0

  progress.product(@open_counts(problem))
}

pub spec fn Choices.open_counts(self, problem: Problem) -> List<Int> {
  @open.map(paths => count_below(paths.value, problem.paths.size))
}

pub spec fn count_below(set: BitSet, end: Int) -> Int {
  claim 0 <= result <= max(end, 0)

  if end <= 0 { 0 } else { count_below(set, end - 1) + Int(set.has(end - 1)) }
}

pub spec fn Choices.has_limits_below(self, count: Int) -> Bool {
  every index: Int {
    if @stale_limits.has(index) { index < count }
  } and lists_only_below(@limits_on.value, count)
}

spec fn lists_only_below(limits_on: Map<Size, List<Size>>, count: Int) -> Bool {
  every _, listed in limits_on {
    every index in listed { index < count }
  }
}

// Opens every path that a carrier's range and pin allow.
pub fn Choices.new(problem: Problem) -> Choices {
  claim result.is_root_of(problem) and result.has_limits_below(problem.limits.size)

  Choices {
    open: problem.carriers.map(carrier => Frozen.of(usable_paths(problem.paths, carrier))),
    stale_limits: BitSet.new().complement(problem.limits.size),
    limits_on: Frozen.of(limits_by_path(problem.limits)),
  }
}

fn limits_by_path(limits: [Limit]) -> Map<Size, List<Size>> {
  claim lists_only_below(result, limits.size)

  var limits_on = Map<Size, List<Size>>()
  for index, limit in limits {
    for path in limit.paths.iter() { limits_on.get_or_insert(path, []).push(index) }
  }

  limits_on
}

fn usable_paths(paths: [Path], carrier: Carrier) -> BitSet {
  claim every path: Int { result.has(path) == may_use(paths, carrier, path) }

  var usable = BitSet.new()
  for path in 0..paths.size {
    if can_use(paths, carrier, path) { usable.add(path) }
  }

  usable
}

// Returns true if the carrier has no way around these paths.
pub fn Choices.is_confined(self, carrier: Int, paths: BitSet) -> Bool {
  require 0 <= carrier < @open.size
  claim result == @confines(carrier, paths)

  paths.has_all(@open[carrier].value)
}

pub spec fn Choices.confines(self, carrier: Int, paths: BitSet) -> Bool {
  0 <= carrier < @open.size and every path: Int {
    if @open[carrier].has(path) { paths.has(path) }
  }
}

// Leaves a carrier only these paths.
pub fn Choices.restrict(edit self, limits: [Limit], carrier: Int, take paths: BitSet) {
  proved require 0 <= carrier < @open.size and @has_limits_below(limits.size)
  claim @open.size == old @open.size
  claim every i in 0..@open.size { i == carrier or identical(@open[i], (old self).open[i]) }
  claim identical(@open[carrier].value, paths)
  claim @has_limits_below(limits.size)

  // A limit that's on all of the paths is on the first.
  if paths.first_from(0) is some(first) and @limits_on.get(first) is some(candidates) {
    for index in candidates {
      covered = limits[index].paths
      if covered.has_all(paths) and not @is_confined(carrier, covered) { @stale_limits.add(index) }
    }
  }

  @open[carrier] = Frozen.of(paths)
}

pub fn Choices.close(edit self, limits: [Limit], carrier: Int, closed: BitSet) {
  proved require 0 <= carrier < @open.size and @has_limits_below(limits.size)
  claim @open.size == old @open.size
  claim every i in 0..@open.size { i == carrier or identical(@open[i], (old self).open[i]) }
  claim every path: Int {
    @open[carrier].has(path) == ((old self).open[carrier].has(path) and not closed.has(path))
  }

  claim @has_limits_below(limits.size)

  var rest = copy @open[carrier].value
  rest.remove_all(closed)
  @restrict(limits, carrier, rest)
}

// Closes the paths that no assignment can use, as far as each limit shows that by itself. Returns
// false if there's no assignment among these choices.
pub fn Choices.narrow(edit self, problem: Problem, edit steps_left: u64) -> Bool fails OutOfSteps {
  proved require problem.is_small_enough()
  proved require @is_live_in(problem) and problem.carriers.size > 0
  claim @is_live_in(problem)
  claim if succeeds {
    every routes: List<List<Size>> {
      if (old self).holds(problem, routes) { result and @offers(routes) }
    }
  }

  claim steps_left <= old steps_left and (succeeds or steps_left < problem.carriers.size)
  claim Choices.enforce.calls.size * problem.carriers.size == old steps_left - steps_left

  // A limit is only enforced again after a way has been ruled out.
  spec round = problem.limits.size * problem.carriers.size
  spec first_ways = (old self).ways(problem)
  claim @ways(problem) <= first_ways
  claim old steps_left - steps_left <= (1 + first_ways - @ways(problem)) * round
  claim if fails { old steps_left < first_ways * round }

  spec var passes = 0
  while @stale_limits.first_from(0) is some(index) {
    decreases steps_left
    invariant @is_live_in(problem) and @ways(problem) <= first_ways
    invariant passes == Choices.enforce.calls.size
    invariant passes * problem.carriers.size == old steps_left - steps_left
    invariant passes + count_below(@stale_limits, problem.limits.size)
      <= (1 + first_ways - @ways(problem)) * problem.limits.size

    spec before = self
    @stale_limits.remove(index)
    proof removing_lowers_count(before.stale_limits, @stale_limits, index, problem.limits.size)
    prove @ways(problem) == before.ways(problem)
    spec passes += 1
    prove passes * problem.carriers.size
      <= (1 + first_ways - @ways(problem)) * round
      <= first_ways * round
    spend(edit steps_left, problem.carriers.size)
    if not @enforce(problem, index) { return false }
  }

  true
}

// Returns false if the carriers that are confined to a limit break it. Otherwise closes its paths
// to each carrier that can't join them.
fn Choices.enforce(edit self, problem: Problem, index: Size) -> Bool {
  proved require problem.is_small_enough()
  proved require @is_live_in(problem) and index < problem.limits.size
  claim @is_live_in(problem)
  claim identical(self, old self) or @ways(problem) < (old self).ways(problem)
  claim every routes: List<List<Size>> {
    if (old self).holds(problem, routes) { result and @offers(routes) }
  }

  limit = problem.limits[index]
  counts = List.filled_by(@open.size, i => Count(Int(@is_confined(i, limit.paths))))
  usage = usage_of(limit, problem.carriers, counts) else return false

  for i in 0..problem.carriers.size {
    invariant @open.size == old @open.size
      and every later in i..@open.size { identical(@open[later], (old self).open[later]) }

    invariant every routes: List<List<Size>> {
      if (old self).holds(problem, routes) { @offers(routes) }
    }

    could_join = limit.paths.has_any(@open[i].value) and not @is_confined(i, limit.paths)
    if could_join and not usage.has_room_for(limit, problem.carriers, i) {
      spec before = self
      @close(problem.limits, i, limit.paths)
      proof closing_rules_out_ways(problem, before, self, i)
    }
  }

  true
}
