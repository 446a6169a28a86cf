// Chooses which limits to add up as pools. A search does that once, before its first turn.

import bitset { BitSet }
import ./choices { Choices }
import ./cover { cheapest_cover }
import ./pools { Pool, all_have }
import ./problem { Problem, indexes }
import ./resources { Resource, busy_spots }
import ./sheet { Limit, Measure }
import ./steps { OutOfSteps, spend }

// Returns the pools that are worth checking. Each band gets its own, since room in one band is no
// help to the carriers of another.
pub fn find_pools(problem: Problem, root: Choices, edit steps_left: u64) -> List<Pool>
    fails OutOfSteps {
  proved require root.options.size == problem.carriers.size
  proved require root.has_limits_below(problem.limits.size)
  claim if succeeds {
    every pool in result { pool.is_of(problem.limits) }
  }

  claim steps_left <= old steps_left and (succeeds or steps_left < problem.carriers.size)

  // Each carrier adds at most one band, and each limit at most one tier.
  spec most_steps = (root.options.size + 1 + problem.limits.size) * problem.carriers.size
  claim if succeeds { result.size <= (root.options.size + 1) * problem.limits.size }
  claim if succeeds {
    old steps_left - steps_left <= most_steps
  } else {
    old steps_left < most_steps
  }

  var bands = Map<List<u64>, BitSet>(), everywhere = BitSet.new(), taken = BitSet.new()
  for carrier, options in root.options {
    invariant bands.size <= carrier

    taken.add_all(options.taken)
    if options.wanted == 0 { continue }
    var band = copy options.free
    band.add_all(options.taken)
    _ = bands.get_or_insert(band.key(), band)
    everywhere.add_all(band)
  }

  _ = bands.get_or_insert(everywhere.key(), everywhere)

  var pools = List<Pool>(), seen = Set<List<Size>>()
  tiers = find_tiers(problem, edit steps_left)
  for done, band in bands.values() {
    invariant pools.size <= done * problem.limits.size
    invariant old steps_left - steps_left <= (problem.limits.size + done) * problem.carriers.size

    spend(edit steps_left, problem.carriers.size)
    for at, tier in tiers {
      invariant pools.size <= done * problem.limits.size + limits_in(tiers[..at])

      members = tier.limits.filter(i => problem.limits[i].paths.has_any(band))
      if members.size >= 2 and seen.add(members.sorted()) {
        for resource in resources_of(problem, root, tier.measure, members) {
          pools.push(Pool.new(problem, resource, members))
        }
      }

      // If a measure has several tiers, the limits that really bound a band may be spread over
      // them. Branches that are placed already use those up too.
      if not tier.is_second or tier.measure is :gap { continue }
      var used = copy band
      used.add_all(taken)
      cover = cheapest_cover(problem.limits, root.limits_on.value, tier.measure, used)
        .filter(i => problem.limits[i].paths.has_any(band))
      if cover.size >= 2 and seen.add(cover) {
        pools.push(Pool.new(problem, :budget(tier.measure), cover))
      }
    }
  }

  pools
}

spec fn all_measure(limits: [Limit], chosen: [Size], measure: Measure) -> Bool {
  measure is not :span
    and every index in chosen { index < limits.size and limits[index].measure == measure }
}

// Each pool costs passes at every turn of a search, so only this many frequencies get one.
const max_spots = 8

// Returns what's worth adding up over some limits with one measure.
fn resources_of(
  problem: Problem,
  root: Choices,
  measure: Measure,
  members: [Size],
) -> List<Resource> {
  proved require root.options.size == problem.carriers.size
  proved require all_measure(problem.limits, members, measure) and members.size > 0
  claim result.size <= if measure is :gap { members.size } else { 1 }
  claim every resource in result { all_have(problem.limits, members, resource) }

  if measure is not :gap { return [:budget(measure)] }

  var paths = BitSet.new(), gap_khz = u32.max_value()
  for done, index in members {
    invariant every earlier in members[..done] { gap_khz <= problem.limits[earlier].budget }

    paths.add_all(problem.limits[index].paths)
    gap_khz = min(gap_khz, problem.limits[index].budget)
  }

  spots = busy_spots(problem.carriers, root, paths, gap_khz)
  spots.first_items(min(max_spots, members.size)).map(spot => Resource.frequency(spot))
}

// Limits with one measure and no path in common, such as all the amplifiers, or all the power
// supplies that feed pairs of them.
type Tier {
  measure: Measure,
  // Whether just one tier before it has its measure.
  is_second: Bool,
  limits: List<Size> = [],
  paths: BitSet = BitSet.new(),
}

spec fn limits_in(tiers: [Tier]) -> Int { tiers.sum(tier => tier.limits.size) }

fn Tier.has_place_for(self, limit: Limit) -> Bool {
  @measure == limit.measure and not @paths.has_any(limit.paths)
}

// Each limit is compared with each tier, so every tier beyond this many costs a pass. Otherwise a
// sheet with thousands of limits on one path would take seconds, however small the budget.
const free_tiers = 16

fn find_tiers(problem: Problem, edit steps_left: u64) -> List<Tier> fails OutOfSteps {
  claim if succeeds {
    every tier in result {
      all_measure(problem.limits, tier.limits, tier.measure) and tier.limits.size > 0
    }
  }

  spec most_steps = problem.limits.size * problem.carriers.size
  claim if succeeds { limits_in(result) <= problem.limits.size }
  claim if succeeds {
    old steps_left - steps_left <= most_steps
  } else {
    old steps_left < most_steps
  }

  limits = problem.limits
  var tiers = List<Tier>()
  for done, index in indexes(limits.size).sorted_by(i => limits[i].paths.count()) {
    invariant limits_in(tiers) <= done
      and old steps_left - steps_left <= done * problem.carriers.size

    limit = limits[index]
    if limit.measure is :span { continue }
    at = tiers.find_where(tier => tier.has_place_for(limit)) else tiers.size
    if at == tiers.size {
      if at >= free_tiers { spend(edit steps_left, problem.carriers.size) }
      is_second = tiers.count(tier => tier.measure == limit.measure) == 1
      tiers.push(Tier { measure: limit.measure, is_second })
    }

    tiers[at].limits.push(index)
    tiers[at].paths.add_all(limit.paths)
  }

  tiers
}
