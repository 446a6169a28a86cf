// Adds up several limits of one kind, to see that carriers don't fit without trying every way to
// share them out. Nine carriers of 25 W don't fit eight amplifiers of 40 W, though each amplifier
// alone sees nothing wrong.

import bitset { BitSet }
import ./choices { Choices }
import ./load { add_share, share_of }
import ./problem { Problem, indexes }
import ./sheet { Limit, Measure, Positive }
import ./steps { OutOfSteps, spend }

// Limits with one measure, and the paths that are under them.
pub type Pool {
  measure: Measure,
  members: List<Limit> = [],
  paths: BitSet = BitSet.new(),
  // The index of the member that each path is under.
  member_on: List<Size?>,
}

fn Pool.new(measure: Measure, path_count: Size) -> Pool {
  Pool { measure, member_on: List.filled(path_count, none) }
}

fn Pool.add(edit self, limit: Limit) {
  for path in limit.paths.iter() { @member_on[path] = @members.size }
  @paths.add_all(limit.paths)
  @members.push(limit)
}

// Returns the pools that are worth checking. Each band gets its own, since room in one band is no
// help to the carriers of another.
pub fn find_pools(problem: Problem, root: Choices, edit steps_left: u64) -> List<Pool>
    fails OutOfSteps {
  var bands = Map<List<u64>, BitSet>(), everywhere = BitSet.new()
  for paths in root.open {
    if paths.count() < 2 { continue }
    _ = bands.get_or_insert(paths.key(), paths.value)
    everywhere.add_all(paths.value)
  }

  _ = bands.get_or_insert(everywhere.key(), everywhere)

  var pools = List<Pool>(), seen = Set<List<Size>>()
  tiers = find_tiers(problem.limits)
  for _, band in bands {
    spend(edit steps_left, problem.carriers.size)
    for tier in tiers {
      members = tier.limits.filter(i => problem.limits[i].paths.has_any(band))
      if members.size < 2 or not seen.add(members) { continue }
      var pool = Pool.new(tier.measure, problem.paths.size)
      for i in members { pool.add(problem.limits[i]) }
      pools.push(pool)
    }
  }

  pools
}

// Limits with one measure and no path in common, such as all the amplifiers, or all the power
// supplies that feed pairs of them.
type Tier { measure: Measure, limits: List<Size> = [], paths: BitSet = BitSet.new() }

fn Tier.has_place_for(self, limit: Limit) -> Bool {
  @measure == limit.measure and not @paths.has_any(limit.paths)
}

fn find_tiers(limits: [Limit]) -> List<Tier> {
  var tiers = List<Tier>()
  for index in indexes(limits.size).sorted_by(i => limits[i].paths.count()) {
    limit = limits[index]
    if limit.measure is :span { continue }
    at = tiers.find_where(tier => tier.has_place_for(limit)) else tiers.size
    if at == tiers.size { tiers.push(Tier { measure: limit.measure }) }
    tiers[at].limits.push(index)
    tiers[at].paths.add_all(limit.paths)
  }

  tiers
}

// Returns true if the pool lacks room for the carriers that have no way around it.
pub fn Pool.is_overfull(self, problem: Problem, choices: Choices, edit steps_left: u64) -> Bool
    fails OutOfSteps {
  spend(edit steps_left, problem.carriers.size)

  // A loose carrier is confined to the pool, but not yet to one of its members.
  var used = List.filled(@members.size, 0), loose = List<u32>(), reachable = BitSet.new()
  for i, carrier in problem.carriers {
    if not choices.is_confined(i, @paths) { continue }
    share = share_of(@measure, carrier)
    if @sole_member(choices, i) is some(member) {
      used[member] = add_share(used[member], share)
    } else {
      loose.push(share)
      reachable.add_all(choices.open[i].value)
    }
  }

  // The room in a member that no loose carrier can reach is wasted.
  var spare = List<Int>()
  for i, member in @members {
    if member.paths.has_any(reachable) { spare.push(member.budget - used[i]) }
  }

  // Shares that fit in some room still do if they and the room are rounded down to whole units.
  for unit in units_to_try(loose) {
    spend(edit steps_left, problem.carriers.size)
    if loose.sum(share => Int(share / unit)) > spare.sum(room => room / unit) { return true }
  }

  false
}

// Returns the member that a carrier is confined to, if there is one.
fn Pool.sole_member(self, choices: Choices, carrier: Int) -> Size? {
  member = try @member_on[try choices.open[carrier].first_from(0)]
  if choices.is_confined(carrier, @members[member].paths) { member } else { none }
}

// A unit of 1 compares totals, and a carrier's share counts the carriers that are at least as big.
// Each unit costs a pass, so only a few shares are tried, spread from the smallest up.
fn units_to_try(shares: [u32]) -> List<Positive> {
  var distinct = shares.filter_map(share => Positive.of(share))
  distinct.sort()
  distinct.dedup()

  var units: List<Positive> = [1]
  for i in 0..distinct.size by distinct.size / max_share_units + 1 {
    units.push_unique(distinct[i])
  }

  units
}

const max_share_units = 4
