// Chooses which limits to add up as pools. A search does that once, before its first turn.

import bitset { BitSet }
import ./choices { Choices }
import ./cover { cheapest_cover }
import ./pools { Pool, all_have }
import ./problem { Problem, indexes }
import ./resources { Resource, busy_spots }
import ./sheet { Limit, Measure }
import ./steps { OutOfSteps, spend }

// Returns the pools that are worth checking. Each band gets its own, since room in one band is no
// help to the carriers of another.
pub fn find_pools(problem: Problem, root: Choices, edit steps_left: u64) -> List<Pool>
    fails OutOfSteps {
  proved require root.options.size == problem.carriers.size
  proved require root.has_limits_below(problem.limits.size)
  claim if succeeds {
    every pool in result { pool.is_of(problem.limits) }
  }

  claim steps_left <= old steps_left and (succeeds or steps_left < problem.carriers.size)

  // Each carrier adds at most one band, and each limit at most one tier.
  spec most_steps = (root.options.size + 1 + problem.limits.size) * problem.carriers.size
  claim if succeeds { result.size <= (root.options.size + 1) * problem.limits.size }
  claim if succeeds {
    old steps_left - steps_left <= most_steps
  } else {
    old steps_left < most_steps
  }

  tiers = find_tiers(problem, edit steps_left)
  sources = sources_of(tiers, problem.limits)
  placed = placed_paths(root)
  var pools = List<Pool>(), seen = Set<List<Size>>()
  for done, band in find_bands(root) {
    // A band adds no more pools than there are limits.
    invariant pools.size <= done * problem.limits.size
    invariant old steps_left - steps_left <= (problem.limits.size + done) * problem.carriers.size

    spend(edit steps_left, problem.carriers.size)
    for at, source in sources {
      invariant pools.size <= done * problem.limits.size + most_pools_from(sources[..at])

      members = source.members_for(band, placed, problem.limits, root)
      if members.size < 2 or not seen.add(members.sorted()) { continue }
      for resource in resources_of(problem, root, source.measure(), members) {
        pools.push(Pool.new(problem, resource, members))
      }
    }
  }

  pools
}

// A band is all the paths of a carrier that still has a choice. Returns each band once, and then
// all of them together.
fn find_bands(root: Choices) -> List<BitSet> {
  claim result.size <= root.options.size + 1

  var bands = List<BitSet>(), seen = Set<List<u64>>(), everywhere = BitSet.new()
  for options in root.options {
    if options.wanted == 0 { continue }
    var band = copy options.free
    band.add_all(options.taken)
    everywhere.add_all(band)
    if seen.add(band.key()) { bands.push(band) }
  }

  if seen.add(everywhere.key()) { bands.push(everywhere) }
  bands
}

// Returns the paths that have a branch before the search starts.
fn placed_paths(root: Choices) -> BitSet {
  var placed = BitSet.new()
  for options in root.options { placed.add_all(options.taken) }
  placed
}

// Where the members of a band's pool come from.
type Source =
  | tier(Tier)
  // The cheapest limits with this measure that cover the band, from any of its tiers.
  | cover(Measure)

// If a measure has several tiers, the limits that really bound a band may be spread over them, so
// it needs a cover too. One tier is its own cover, and one cover serves however many there are, so
// it's added with the second. Pools are checked in this order, which decides the steps that a
// search takes.
fn sources_of(take tiers: List<Tier>, _limits: [Limit]) -> List<Source> {
  proved require every tier in tiers { tier.is_of(_limits) }
  claim every source in result { source.is_of(_limits) }
  claim most_pools_from(result) <= limits_in(old tiers)

  var sources = List<Source>()
  for at, tier in take tiers {
    invariant most_pools_from(sources) <= limits_in((old tiers)[..at])

    measure = tier.measure
    is_second = sources.count(source => source.measure() == measure) == 1
    sources.push(:tier(tier))

    // Antennas have no budgets to compare.
    if is_second and measure is not :gap { sources.push(:cover(measure)) }
  }

  sources
}

fn Source.measure(self) -> Measure {
  match self {
    :tier(tier) => tier.measure
    :cover(measure) => measure
  }
}

// Returns the indexes of the limits that it has for a band.
fn Source.members_for(
  self,
  band: BitSet,
  placed: BitSet,
  limits: [Limit],
  root: Choices,
) -> List<Size> {
  proved require @is_of(limits) and root.has_limits_below(limits.size)
  claim all_measure(limits, result, @measure())
  claim if self is :tier(tier) { result.size <= tier.limits.size }

  match self {
    :tier(tier) => tier.limits.filter(i => limits[i].paths.has_any(band))
    :cover(measure) => {
      // Branches that are placed already use the cover up too.
      var used = copy band
      used.add_all(placed)
      cheapest_cover(limits, root.limits_on.value, measure, used)
        .filter(i => limits[i].paths.has_any(band))
    }
  }
}

spec fn Source.is_of(self, limits: [Limit]) -> Bool {
  match self {
    :tier(tier) => tier.is_of(limits)
    :cover(measure) => measure is not :span | :gap
  }
}

// A tier of antennas may give a band a pool for each of them. Any other gives one pool at most, and
// needs two limits for it, which leaves a limit over to pay for a cover.
spec fn most_pools_from(sources: [Source]) -> Int {
  sources.sum(source => match source {
    :tier(tier) => if tier.measure is :gap {
      tier.limits.size
    } else {
      max(tier.limits.size - 1, 0)
    }
    :cover(_) => 1
  })
}

spec fn all_measure(limits: [Limit], chosen: [Size], measure: Measure) -> Bool {
  measure is not :span
    and every index in chosen { index < limits.size and limits[index].measure == measure }
}

// Each pool costs passes at every turn of a search, so only this many frequencies get one.
const max_spots = 8

// Returns what's worth adding up over some limits with one measure.
fn resources_of(
  problem: Problem,
  root: Choices,
  measure: Measure,
  members: [Size],
) -> List<Resource> {
  proved require root.options.size == problem.carriers.size
  proved require all_measure(problem.limits, members, measure) and members.size > 0
  claim result.size <= if measure is :gap { members.size } else { 1 }
  claim every resource in result { all_have(problem.limits, members, resource) }

  if measure is not :gap { return [:budget(measure)] }

  var paths = BitSet.new(), gap_khz = u32.max_value()
  for done, index in members {
    invariant every earlier in members[..done] { gap_khz <= problem.limits[earlier].budget }

    paths.add_all(problem.limits[index].paths)
    gap_khz = min(gap_khz, problem.limits[index].budget)
  }

  spots = busy_spots(problem.carriers, root, paths, gap_khz)
  spots.first_items(min(max_spots, members.size)).map(spot => Resource.frequency(spot))
}

// Limits with one measure and no path in common, such as all the amplifiers, or all the power
// supplies that feed pairs of them.
type Tier { measure: Measure, limits: List<Size> = [], paths: BitSet = BitSet.new() }

spec fn Tier.is_of(self, limits: [Limit]) -> Bool {
  all_measure(limits, @limits, @measure) and @limits.size > 0
}

spec fn limits_in(tiers: [Tier]) -> Int { tiers.sum(tier => tier.limits.size) }

fn Tier.has_place_for(self, limit: Limit) -> Bool {
  @measure == limit.measure and not @paths.has_any(limit.paths)
}

// Each limit is compared with each tier, so every tier beyond this many costs a pass. Otherwise a
// sheet with thousands of limits on one path would take seconds, however small the budget.
const free_tiers = 16

fn find_tiers(problem: Problem, edit steps_left: u64) -> List<Tier> fails OutOfSteps {
  claim if succeeds {
    every tier in result { tier.is_of(problem.limits) }
  }

  spec most_steps = problem.limits.size * problem.carriers.size
  claim if succeeds { limits_in(result) <= problem.limits.size }
  claim if succeeds {
    old steps_left - steps_left <= most_steps
  } else {
    old steps_left < most_steps
  }

  limits = problem.limits
  var tiers = List<Tier>()
  for done, index in indexes(limits.size).sorted_by(i => limits[i].paths.count()) {
    invariant limits_in(tiers) <= done
      and old steps_left - steps_left <= done * problem.carriers.size

    limit = limits[index]
    if limit.measure is :span { continue }
    at = tiers.find_where(tier => tier.has_place_for(limit)) else tiers.size
    if at == tiers.size {
      if at >= free_tiers { spend(edit steps_left, problem.carriers.size) }
      tiers.push(Tier { measure: limit.measure })
    }

    tiers[at].limits.push(index)
    tiers[at].paths.add_all(limit.paths)
  }

  tiers
}
