// The paths that are still open to each carrier at one point in a search, and how the limits close
// them.

part proofs/choices

import bitset { BitSet }
import ./causes
import ./counting { count_up_to, how_many, overlap, past_any_member, size_of }
import ./options { Options, is_completion, route_has_the_fewest }
import ./problem { Problem, branch_count, covers, makes_sense }
import ./progress
import ./rules { Carrier, branches_of, includes, is_in_range, is_route }
import ./sheet { Limit, Path }
import ./steps { OutOfSteps, spend }
import ./usage { fewer_branches_are_allowed, plus_one, usage_of }

pub data Choices {
  // Each carrier's options. A node of the search shares those that it hasn't changed.
  options: List<Frozen<Options>>,
  // The limits that have gained branches since they were last enforced.
  stale_limits: BitSet,
  // The limits on each path that has any, so that closing a path needn't look at all the others.
  limits_on: Frozen<Map<Size, List<Size>>>,
}

// Says that each carrier's route is still among its options.
pub spec fn Choices.offers(self, routes: [List<Size>]) -> Bool {
  opaque
  routes.size == @options.size and every i, route in routes { @options[i].offers(route) }
}

// Says that `routes` is an assignment among these choices.
pub spec fn Choices.holds(self, problem: Problem, routes: [List<Size>]) -> Bool {
  problem.is_solved_by(routes) and @offers(routes)
}

// Says that these are the choices before any limit has closed a path.
pub spec fn Choices.is_root_of(self, problem: Problem) -> Bool {
  @options.size == problem.carriers.size and every i, carrier in problem.carriers {
    are_first_options(@options[i].value, problem.paths, carrier)
  }
}

// Says that some options have all of a carrier's routes, and count them and their branches rightly.
pub spec fn are_first_options(options: Options, paths: [Path], carrier: Carrier) -> Bool {
  opaque
  every route: List<Size> {
    if is_route(paths, carrier, route) { options.offers(route) }
  }
    and if causes.first_bad_pin(paths, carrier) is none {
      options.ways() == progress.ways_for(paths, carrier) and every limit: Limit {
        options.fewest(limit.paths) == causes.fewest_under(limit, paths, carrier)
      }
    }
}

// Says that these choices are for this problem, and leave every carrier enough paths.
pub spec fn Choices.is_live_in(self, problem: Problem) -> Bool {
  @options.size == problem.carriers.size and @has_only_parts_of(problem)
}

pub spec fn Choices.has_only_parts_of(self, problem: Problem) -> Bool {
  opaque
  every options in @options { options.spare >= 0 } and @has_limits_below(problem.limits.size)
}

// The number of ways to give each carrier the paths that it still wants.
pub spec fn Choices.ways(self) -> Int {
  opaque

  claim result >= 0

  progress.product(@ways_for_each())
}

pub spec fn Choices.ways_for_each(self) -> List<Int> { @options.map(options => options.ways()) }

pub spec fn count_below(set: BitSet, end: Int) -> Int {
  claim 0 <= result <= max(end, 0)

  if end <= 0 { 0 } else { count_below(set, end - 1) + Int(set.has(end - 1)) }
}

pub spec fn Choices.has_limits_below(self, count: Int) -> Bool {
  every index: Int {
    if @stale_limits.has(index) { index < count }
  } and lists_only_below(@limits_on.value, count)
}

spec fn lists_only_below(limits_on: Map<Size, List<Size>>, count: Int) -> Bool {
  every _, listed in limits_on {
    every index in listed { index < count }
  }
}

// Gives each carrier its pins, and leaves it free to take any other path whose range holds it.
pub fn Choices.new(problem: Problem) -> Choices {
  proved require problem.is_well_formed()
  claim result.is_root_of(problem) and result.has_limits_below(problem.limits.size)

  Choices {
    options: problem.carriers.map(carrier => Frozen.of(first_options(problem.paths, carrier))),
    stale_limits: BitSet.new().complement(problem.limits.size),
    limits_on: Frozen.of(limits_by_path(problem.limits)),
  }
}

fn limits_by_path(limits: [Limit]) -> Map<Size, List<Size>> {
  claim lists_only_below(result, limits.size)

  var limits_on = Map<Size, List<Size>>()
  for index, limit in limits {
    for path in limit.paths.iter() { limits_on.get_or_insert(path, []).push(index) }
  }

  limits_on
}

fn first_options(paths: [Path], carrier: Carrier) -> Options {
  proved require makes_sense(paths, carrier)
  claim are_first_options(result, paths, carrier)

  pinned = BitSet.of(carrier.pins.map(pin => Size(pin)))
  wanted = u32(branch_count(carrier) - carrier.pins.size)
  prove every n: Int { pinned.has(n) == carrier.pins.has(n) }
  var free = BitSet.new(), count = 0
  for path in 0..paths.size {
    invariant count == count_up_to(path, n => wanted > 0 and is_unpinned(paths, carrier, n))
    invariant every n: Int {
      free.has(n) == (n < path and wanted > 0 and is_unpinned(paths, carrier, n))
    }

    if wanted > 0 and covers(paths[path], carrier) and not pinned.has(path) {
      free.add(path)
      count += 1
    }
  }

  spec start = Start { paths, carrier, pinned, free }
  proof free_paths_are_counted(start)
  prove every route: List<Size> {
    if is_route(paths, carrier, route) { is_completion(route, pinned, free, wanted) }
  } by {
    route_completes_the_pins(start, route)
  }

  prove every limit: Limit {
    if causes.first_bad_pin(paths, carrier) is none {
      overlap(pinned, limit.paths) + max(overlap(free, limit.paths) - (count - wanted), 0)
        == causes.fewest_under(limit, paths, carrier)
    }
  } by {
    fewest_follow_the_rule(start, limit)
  }

  Options.new(pinned, free, wanted, count - wanted)
}

// Leaves a carrier only some of its options.
pub fn Choices.restrict(edit self, limits: [Limit], carrier: Int, take after: Options) {
  proved require 0 <= carrier < @options.size and @has_limits_below(limits.size)
  claim @options.size == old @options.size
  claim every i in 0..@options.size {
    i == carrier or identical(@options[i], (old self).options[i])
  }

  claim identical(@options[carrier].value, after)
  claim @has_limits_below(limits.size)

  // A limit that was already on all of the free paths has counted these branches.
  before = @options[carrier].value
  for path in after.taken.iter() {
    if before.taken.has(path) { continue }
    candidates = @limits_on.get(path) else continue
    for index in candidates {
      if not limits[index].paths.has_all(before.free) { @stale_limits.add(index) }
    }
  }

  // A limit that's now on all of them is on the first.
  if after.free.first_from(0) is some(first) and @limits_on.get(first) is some(candidates) {
    for index in candidates {
      covered = limits[index].paths
      if covered.has_all(after.free) and not covered.has_all(before.free) {
        @stale_limits.add(index)
      }
    }
  }

  @options[carrier] = Frozen.of(after)
}

// Closes the paths that no assignment can use, as far as each limit shows that by itself. Returns
// false if there's no assignment among these choices.
pub fn Choices.narrow(edit self, problem: Problem, edit steps_left: u64) -> Bool fails OutOfSteps {
  proved require problem.is_small_enough()
  proved require @is_live_in(problem) and problem.carriers.size > 0
  claim @is_live_in(problem)
  claim if succeeds {
    every routes: List<List<Size>> {
      if (old self).holds(problem, routes) { result and @offers(routes) }
    }
  }

  claim steps_left <= old steps_left and (succeeds or steps_left < problem.carriers.size)
  claim Choices.enforce.calls.size * problem.carriers.size == old steps_left - steps_left

  // A limit is only enforced again after a way has been ruled out.
  spec round = problem.limits.size * problem.carriers.size
  spec first_ways = (old self).ways()
  claim @ways() <= first_ways
  claim old steps_left - steps_left <= (1 + first_ways - @ways()) * round
  claim if fails { old steps_left < first_ways * round }

  spec var passes = 0
  while @stale_limits.first_from(0) is some(index) {
    decreases steps_left
    invariant @is_live_in(problem) and @ways() <= first_ways
    invariant passes == Choices.enforce.calls.size
    invariant passes * problem.carriers.size == old steps_left - steps_left
    invariant passes + count_below(@stale_limits, problem.limits.size)
      <= (1 + first_ways - @ways()) * problem.limits.size

    spec before = self
    @stale_limits.remove(index)
    proof removing_lowers_count(before.stale_limits, @stale_limits, index, problem.limits.size)
    prove @ways() == before.ways()
    spec passes += 1
    prove passes * problem.carriers.size <= (1 + first_ways - @ways()) * round <= first_ways * round
    spend(edit steps_left, problem.carriers.size)
    if not @enforce(problem, index) { return false }
  }

  true
}

// Returns false if the branches that have no way around a limit break it. Otherwise closes its
// paths to each carrier that can't add a branch to those.
fn Choices.enforce(edit self, problem: Problem, index: Size) -> Bool {
  proved require problem.is_small_enough()
  proved require @is_live_in(problem) and index < problem.limits.size
  claim @is_live_in(problem)
  claim identical(self, old self) or @ways() < (old self).ways()
  claim every routes: List<List<Size>> {
    if (old self).holds(problem, routes) { result and @offers(routes) }
  }

  limit = problem.limits[index]
  counts = @options.map(options => options.fewest_on(limit.paths))
  prove every routes: List<List<Size>> {
    if @holds(problem, routes) { rules.allows(limit, problem.carriers, counts) }
  } by {
    fewest_are_allowed(self, limit, problem.carriers, counts, routes)
  }

  usage = usage_of(limit, problem.carriers, counts) else return false

  for i in 0..problem.carriers.size {
    invariant @options.size == old @options.size
      and every later in i..@options.size { identical(@options[later], (old self).options[later]) }

    invariant @is_live_in(problem)
    invariant identical(self, old self) or @ways() < (old self).ways()
    invariant every routes: List<List<Size>> {
      if (old self).holds(problem, routes) { @offers(routes) }
    }

    if @options[i].can_avoid(limit.paths)
        and not usage.has_room_for(limit, problem.carriers, counts, i) {
      prove every routes: List<List<Size>> {
        if (old self).holds(problem, routes) { @options[i].more_on(routes[i], limit.paths) == 0 }
      } by {
        full_limit_is_avoided(old self, limit, problem.carriers, counts, routes, i)
      }

      spec before = self
      proof progress.fewer_paths_have_fewer_ways(
        @options[i].wanted,
        @options[i].spare - overlap(@options[i].free, limit.paths),
        @options[i].spare,
      )
      @restrict(problem.limits, i, @options[i].avoiding(limit.paths))
      proof closing_rules_out_ways(before, self, i)
    }
  }

  true
}
