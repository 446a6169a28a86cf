// Adds up several limits of one kind, to see that carriers don't fit without trying every way to
// share them out. Nine carriers of 25 W don't fit eight amplifiers of 40 W, though each amplifier
// alone sees nothing wrong.

part proofs/pools

import bitset { BitSet }
import ./choices { Choices }
import ./load { share_of }
import ./problem { Problem, indexes }
import ./rules { Carrier }
import ./sheet { Limit, Measure, Positive }
import ./steps { OutOfSteps, spend }

// Limits with one measure, and the paths that are under them.
pub type Pool {
  measure: Measure,
  // Indexes into the problem's limits.
  members: List<Size>,
  paths: BitSet,
  // For each path, the position in `members` of the limit that it's under.
  member_on: Map<Size, Size>,
}
  claim every _, position in @member_on { position < @members.size }

pub spec fn Pool.is_of(self, limits: [Limit]) -> Bool {
  all_measure(limits, @members, @measure) and every path: Int {
    if @paths.has(path) {
      any index in @members { limits[index].paths.has(path) }
    }
  }
}

spec fn all_measure(limits: [Limit], chosen: [Size], measure: Measure) -> Bool {
  every index in chosen { index < limits.size and limits[index].measure == measure }
}

fn Pool.new(problem: Problem, measure: Measure, take members: List<Size>) -> Pool {
  proved require all_measure(problem.limits, members, measure)
  claim result.is_of(problem.limits)

  var paths = BitSet.new(), member_on = Map<Size, Size>()
  for position, index in members {
    paths.add_all(problem.limits[index].paths)
    for path in problem.limits[index].paths.iter() { member_on[path] = position }
  }

  Pool { measure, members, paths, member_on }
}

// Returns the pools that are worth checking. Each band gets its own, since room in one band is no
// help to the carriers of another.
pub fn find_pools(problem: Problem, root: Choices, edit steps_left: u64) -> List<Pool>
    fails OutOfSteps {
  claim if succeeds {
    every pool in result { pool.is_of(problem.limits) }
  }

  claim steps_left <= old steps_left and (succeeds or steps_left < problem.carriers.size)

  // Each carrier adds at most one band, and each limit at most one tier.
  spec most_steps = (root.open.size + 1 + problem.limits.size) * problem.carriers.size
  claim if succeeds { result.size <= (root.open.size + 1) * problem.limits.size }
  claim if succeeds {
    old steps_left - steps_left <= most_steps
  } else {
    old steps_left < most_steps
  }

  var bands = Map<List<u64>, BitSet>(), everywhere = BitSet.new()
  for carrier, paths in root.open {
    invariant bands.size <= carrier

    if paths.count() < 2 { continue }
    _ = bands.get_or_insert(paths.key(), paths.value)
    everywhere.add_all(paths.value)
  }

  _ = bands.get_or_insert(everywhere.key(), everywhere)

  var pools = List<Pool>(), seen = Set<List<Size>>()
  tiers = find_tiers(problem, edit steps_left)
  for done, band in bands.values() {
    invariant pools.size <= done * tiers.size
    invariant old steps_left - steps_left <= (problem.limits.size + done) * problem.carriers.size

    spend(edit steps_left, problem.carriers.size)
    for tier in tiers {
      members = tier.limits.filter(i => problem.limits[i].paths.has_any(band))
      if members.size < 2 or not seen.add(members) { continue }
      pools.push(Pool.new(problem, tier.measure, members))
    }
  }

  pools
}

// Limits with one measure and no path in common, such as all the amplifiers, or all the power
// supplies that feed pairs of them.
type Tier { measure: Measure, limits: List<Size> = [], paths: BitSet = BitSet.new() }

fn Tier.has_place_for(self, limit: Limit) -> Bool {
  @measure == limit.measure and not @paths.has_any(limit.paths)
}

// Each limit is compared with each tier, so every tier beyond this many costs a pass. Otherwise a
// sheet with thousands of limits on one path would take seconds, however small the budget.
const free_tiers = 16

fn find_tiers(problem: Problem, edit steps_left: u64) -> List<Tier> fails OutOfSteps {
  claim if succeeds {
    every tier in result { all_measure(problem.limits, tier.limits, tier.measure) }
  }

  spec most_steps = problem.limits.size * problem.carriers.size
  claim if succeeds { result.size <= problem.limits.size }
  claim if succeeds {
    old steps_left - steps_left <= most_steps
  } else {
    old steps_left < most_steps
  }

  limits = problem.limits
  var tiers = List<Tier>()
  for done, index in indexes(limits.size).sorted_by(i => limits[i].paths.count()) {
    invariant tiers.size <= done and old steps_left - steps_left <= done * problem.carriers.size

    limit = limits[index]
    if limit.measure is :span | :gap { continue }
    at = tiers.find_where(tier => tier.has_place_for(limit)) else tiers.size
    if at == tiers.size {
      if at >= free_tiers { spend(edit steps_left, problem.carriers.size) }
      tiers.push(Tier { measure: limit.measure })
    }

    tiers[at].limits.push(index)
    tiers[at].paths.add_all(limit.paths)
  }

  tiers
}

// Returns true if the pool lacks room for the carriers that have no way around it.
pub fn Pool.is_overfull(self, problem: Problem, choices: Choices, edit steps_left: u64) -> Bool
    fails OutOfSteps {
  proved require problem.is_small_enough()
  proved require @is_of(problem.limits) and choices.open.size == problem.carriers.size
  claim if succeeds and result {
    every routes: List<List<Size>> { not choices.holds(problem, routes) }
  }

  claim (Pool.take_census.calls.size + Census.lacks_room_in.calls.size) * problem.carriers.size
    == old steps_left - steps_left
  claim steps_left <= old steps_left and (succeeds or steps_left < problem.carriers.size)
  spec most_steps = 6 * problem.carriers.size
  claim if succeeds {
    old steps_left - steps_left <= most_steps
  } else {
    old steps_left < most_steps
  }

  spend(edit steps_left, problem.carriers.size)
  census = @take_census(problem, choices)

  for unit in units_to_try(census.loose) {
    spend(edit steps_left, problem.carriers.size)
    if census.lacks_room_in(unit) { return true }
  }

  false
}

// What's left to share out in a pool. A carrier is loose if it's confined to the pool, but not yet
// to one of its members.
type Census {
  // Each carrier's share if it's loose, and otherwise 0.
  loose: List<u32>,
  // The room that each member has for the loose carriers.
  spare: List<u32>,
}

// Shares that fit in some room still do if they and the room are rounded down to whole units.
fn Census.lacks_room_in(self, unit: Positive) -> Bool {
  whole_units(@loose, unit) > whole_units(@spare, unit)
}

fn Pool.take_census(self, problem: Problem, choices: Choices) -> Census {
  proved require problem.is_small_enough()
  proved require @is_of(problem.limits) and choices.open.size == problem.carriers.size
  claim every routes: List<List<Size>> {
    if choices.holds(problem, routes) { result.is_met_by(self, problem.limits, routes) }
  }

  var used = List.filled(@members.size, 0), loose = List<u32>(), reachable = BitSet.new()
  for i, carrier in problem.carriers {
    invariant loose.size == i and used.size == @members.size
    invariant every k, share in loose {
      share == 0 or (choices.confines(k, @paths) and choices.confines(k, reachable))
    }

    share = share_of(@measure, carrier)
    if @sole_member(problem.limits, choices, i) is some(position) {
      used[position] += share
      loose.push(0)
    } else if choices.is_confined(i, @paths) {
      reachable.add_all(choices.open[i].value)
      loose.push(share)
    } else {
      loose.push(0)
    }
  }

  // The room in a member that no loose carrier can reach is wasted.
  var spare = List<u32>()
  for position, index in @members {
    invariant spare.size == position
    invariant every routes: List<List<Size>> {
      if choices.holds(problem, routes) {
        every done, room in spare {
          sum_under(problem.limits[@members[done]], routes, loose) <= room
        }
      }
    }

    limit = problem.limits[index]
    has_room = used[position] < limit.budget and limit.paths.has_any(reachable)
    spare.push(if has_room { u32(limit.budget - used[position]) } else { 0 })
  }

  Census { loose, spare }
}

// Returns the position of the member that a carrier is confined to, if there is one.
fn Pool.sole_member(self, limits: [Limit], choices: Choices, carrier: Int) -> Size? {
  proved require @is_of(limits) and 0 <= carrier < choices.open.size
  claim if result is some(position) {
    position < @members.size and choices.confines(carrier, limits[@members[position]].paths)
  }

  position = try @member_on.get(try choices.open[carrier].first_from(0))
  if choices.is_confined(carrier, limits[@members[position]].paths) { position } else { none }
}

// Nothing limits how many members a pool has, so the sum is wide.
fn whole_units(amounts: [u32], unit: Positive) -> i128 {
  claim result == amounts.sum(amount => amount / unit)

  var total: i128 = 0
  for amount in amounts { total += i128(amount / unit) }
  total
}

// A unit of 1 compares totals, and a carrier's share counts the carriers that are at least as big.
// Each unit costs a pass, so only a few shares are tried, spread from the smallest up.
fn units_to_try(shares: [u32]) -> List<Positive> {
  claim result.size <= 5

  var distinct = shares.filter_map(share => Positive.of(share))
  distinct.sort()
  distinct.dedup()

  var units: List<Positive> = [1]
  stride = distinct.size / max_share_units + 1
  for i in 0..distinct.size by stride {
    invariant (units.size - 1) * stride <= i and units.size <= 5

    units.push_unique(distinct[i])
  }

  units
}

const max_share_units = 4
