// Adds up several limits of one kind, to see that carriers don't fit without trying every way to
// share them out. Nine carriers of 25 W don't fit eight amplifiers of 40 W, though each amplifier
// alone sees nothing wrong. Nor do nine branches at one frequency fit eight antennas.

part proofs/pools

import bitset { BitSet }
import ./choices { Choices }
import ./counting { overlap, overlap_below }
import ./cover { cheapest_cover }
import ./options { Options, route_has_the_fewest }
import ./problem { Problem, indexes }
import ./resources { Resource, busy_spots }
import ./rules
import ./sheet { Limit, Measure, Positive }
import ./steps { OutOfSteps, spend }

// Limits that have one resource, and the paths that are under them.
pub type Pool {
  resource: Resource,
  // Indexes into the problem's limits.
  members: List<Size>,
  paths: BitSet,
  // For each path, the position in `members` of the limit that it's under.
  member_on: Map<Size, Size>,
}
  claim every _, position in @member_on { position < @members.size }

pub spec fn Pool.is_of(self, limits: [Limit]) -> Bool {
  all_have(limits, @members, @resource)
    and every path: Int {
      if @paths.has(path) {
        any index in @members { limits[index].paths.has(path) }
      }
    }
    and every path, position in @member_on { limits[@members[position]].paths.has(path) }
}

spec fn all_have(limits: [Limit], chosen: [Size], resource: Resource) -> Bool {
  every index in chosen { index < limits.size and resource.is_in(limits[index]) }
}

spec fn all_measure(limits: [Limit], chosen: [Size], measure: Measure) -> Bool {
  measure is not :span
    and every index in chosen { index < limits.size and limits[index].measure == measure }
}

fn Pool.new(problem: Problem, resource: Resource, take members: List<Size>) -> Pool {
  proved require all_have(problem.limits, members, resource)
  claim result.is_of(problem.limits)

  var paths = BitSet.new(), member_on = Map<Size, Size>()
  for position, index in members {
    paths.add_all(problem.limits[index].paths)
    for path in problem.limits[index].paths.iter() { member_on[path] = position }
  }

  Pool { resource, members, paths, member_on }
}

// Returns the pools that are worth checking. Each band gets its own, since room in one band is no
// help to the carriers of another.
pub fn find_pools(problem: Problem, root: Choices, edit steps_left: u64) -> List<Pool>
    fails OutOfSteps {
  proved require root.options.size == problem.carriers.size
  proved require root.has_limits_below(problem.limits.size)
  claim if succeeds {
    every pool in result { pool.is_of(problem.limits) }
  }

  claim steps_left <= old steps_left and (succeeds or steps_left < problem.carriers.size)

  // Each carrier adds at most one band, and each limit at most one tier.
  spec most_steps = (root.options.size + 1 + problem.limits.size) * problem.carriers.size
  claim if succeeds { result.size <= (root.options.size + 1) * problem.limits.size }
  claim if succeeds {
    old steps_left - steps_left <= most_steps
  } else {
    old steps_left < most_steps
  }

  var bands = Map<List<u64>, BitSet>(), everywhere = BitSet.new(), taken = BitSet.new()
  for carrier, options in root.options {
    invariant bands.size <= carrier

    taken.add_all(options.taken)
    if options.wanted == 0 { continue }
    var band = copy options.free
    band.add_all(options.taken)
    _ = bands.get_or_insert(band.key(), band)
    everywhere.add_all(band)
  }

  _ = bands.get_or_insert(everywhere.key(), everywhere)

  var pools = List<Pool>(), seen = Set<List<Size>>()
  tiers = find_tiers(problem, edit steps_left)
  for done, band in bands.values() {
    invariant pools.size <= done * problem.limits.size
    invariant old steps_left - steps_left <= (problem.limits.size + done) * problem.carriers.size

    spend(edit steps_left, problem.carriers.size)
    for at, tier in tiers {
      invariant pools.size <= done * problem.limits.size + limits_in(tiers[..at])

      members = tier.limits.filter(i => problem.limits[i].paths.has_any(band))
      if members.size >= 2 and seen.add(members.sorted()) {
        for resource in resources_of(problem, root, tier.measure, members) {
          pools.push(Pool.new(problem, resource, members))
        }
      }

      // If a measure has several tiers, the limits that really bound a band may be spread over
      // them. Branches that are placed already use those up too.
      if not tier.is_second or tier.measure is :gap { continue }
      var used = copy band
      used.add_all(taken)
      cover = cheapest_cover(problem.limits, root.limits_on.value, tier.measure, used)
        .filter(i => problem.limits[i].paths.has_any(band))
      if cover.size >= 2 and seen.add(cover) {
        pools.push(Pool.new(problem, :budget(tier.measure), cover))
      }
    }
  }

  pools
}

// Each pool costs passes at every turn of a search, so only this many frequencies get one.
const max_spots = 8

// Returns what's worth adding up over some limits with one measure.
fn resources_of(
  problem: Problem,
  root: Choices,
  measure: Measure,
  members: [Size],
) -> List<Resource> {
  proved require root.options.size == problem.carriers.size
  proved require all_measure(problem.limits, members, measure) and members.size > 0
  claim result.size <= if measure is :gap { members.size } else { 1 }
  claim every resource in result { all_have(problem.limits, members, resource) }

  if measure is not :gap { return [:budget(measure)] }

  var paths = BitSet.new(), gap_khz = u32.max_value()
  for done, index in members {
    invariant every earlier in members[..done] { gap_khz <= problem.limits[earlier].budget }

    paths.add_all(problem.limits[index].paths)
    gap_khz = min(gap_khz, problem.limits[index].budget)
  }

  spots = busy_spots(problem.carriers, root, paths, gap_khz)
  spots.first_items(min(max_spots, members.size)).map(spot => Resource.frequency(spot))
}

// Limits with one measure and no path in common, such as all the amplifiers, or all the power
// supplies that feed pairs of them.
type Tier {
  measure: Measure,
  // Whether just one tier before it has its measure.
  is_second: Bool,
  limits: List<Size> = [],
  paths: BitSet = BitSet.new(),
}

spec fn limits_in(tiers: [Tier]) -> Int { tiers.sum(tier => tier.limits.size) }

fn Tier.has_place_for(self, limit: Limit) -> Bool {
  @measure == limit.measure and not @paths.has_any(limit.paths)
}

// Each limit is compared with each tier, so every tier beyond this many costs a pass. Otherwise a
// sheet with thousands of limits on one path would take seconds, however small the budget.
const free_tiers = 16

fn find_tiers(problem: Problem, edit steps_left: u64) -> List<Tier> fails OutOfSteps {
  claim if succeeds {
    every tier in result {
      all_measure(problem.limits, tier.limits, tier.measure) and tier.limits.size > 0
    }
  }

  spec most_steps = problem.limits.size * problem.carriers.size
  claim if succeeds { limits_in(result) <= problem.limits.size }
  claim if succeeds {
    old steps_left - steps_left <= most_steps
  } else {
    old steps_left < most_steps
  }

  limits = problem.limits
  var tiers = List<Tier>()
  for done, index in indexes(limits.size).sorted_by(i => limits[i].paths.count()) {
    invariant limits_in(tiers) <= done
      and old steps_left - steps_left <= done * problem.carriers.size

    limit = limits[index]
    if limit.measure is :span { continue }
    at = tiers.find_where(tier => tier.has_place_for(limit)) else tiers.size
    if at == tiers.size {
      if at >= free_tiers { spend(edit steps_left, problem.carriers.size) }
      is_second = tiers.count(tier => tier.measure == limit.measure) == 1
      tiers.push(Tier { measure: limit.measure, is_second })
    }

    tiers[at].limits.push(index)
    tiers[at].paths.add_all(limit.paths)
  }

  tiers
}

// Returns true if the pool lacks room for the carriers that have no way around it.
pub fn Pool.is_overfull(self, problem: Problem, choices: Choices, edit steps_left: u64) -> Bool
    fails OutOfSteps {
  proved require problem.is_small_enough()
  proved require @is_of(problem.limits) and choices.options.size == problem.carriers.size
  claim if succeeds and result {
    every routes: List<List<Size>> { not choices.holds(problem, routes) }
  }

  claim (Pool.take_census.calls.size + Census.lacks_room_in.calls.size) * problem.carriers.size
    == old steps_left - steps_left
  claim steps_left <= old steps_left and (succeeds or steps_left < problem.carriers.size)
  spec most_steps = 6 * problem.carriers.size
  claim if succeeds {
    old steps_left - steps_left <= most_steps
  } else {
    old steps_left < most_steps
  }

  spend(edit steps_left, problem.carriers.size)
  census = @take_census(problem, choices)

  for unit in units_to_try(census.loose) {
    spend(edit steps_left, problem.carriers.size)
    if census.lacks_room_in(unit) {
      prove every routes: List<List<Size>> { not choices.holds(problem, routes) } by {
        if choices.holds(problem, routes) {
          census_is_met(self, census, problem, choices, routes, unit)
        }
      }

      return true
    }
  }

  false
}

// What's left to share out in a pool. A branch is loose if it has no way around the pool, but isn't
// yet confined to one of its members.
type Census {
  // For each carrier.
  loose: List<Demand>,
  // The room that each member has for the loose branches.
  spare: List<u32>,
}

// Some branches that each take the same share.
type Demand { branches: u32, share: u32 }

// Shares that fit in some room still do if they and the room are rounded down to whole units.
// Nothing limits how many members a pool has, so the sums are wide.
fn Census.lacks_room_in(self, unit: Positive) -> Bool {
  claim result
    == (@loose.sum(demand => demand.branches * (demand.share / unit))
      > @spare.sum(room => room / unit))

  var wanted: i128 = 0, offered: i128 = 0
  for demand in @loose {
    if demand.branches > 0 {
      wanted += i128(u64(demand.branches) * u64(demand.share / unit))
    }
  }

  for room in @spare { offered += i128(room / unit) }
  wanted > offered
}

fn Pool.take_census(self, problem: Problem, choices: Choices) -> Census {
  proved require @is_of(problem.limits) and choices.options.size == problem.carriers.size
  claim result.is_of(self, problem, choices)

  var spare = @members.map(index => @resource.room_in(problem.limits[index]))
  var loose = List<Demand>(), reachable = BitSet.new()
  for i, carrier in problem.carriers {
    invariant loose.size == i and spare.size == @members.size
    invariant are_demands(loose, self, problem, choices)
    invariant every k, demand in loose {
      demand.branches == 0 or reachable.has_all(choices.options[k].free)
    }

    invariant every position, index in @members {
      spare[position] >= @room_left_in(problem.limits[index], choices, loose)
    }

    options = choices.options[i].value
    var demand = Demand { branches: 0, share: 0 }
    if @resource.share_for(carrier) is some(share) {
      demand = Demand { branches: @set_aside(problem.limits, options, share, edit spare), share }
    }

    if demand.branches > 0 { reachable.add_all(options.free) }
    prove every index in @members {
      @room_left_in(problem.limits[index], choices, loose + [demand])
        == @room_left_in(problem.limits[index], choices, loose)
          - demand.share * confined_to(problem.limits[index], options, demand.branches)
    } by {
      room_loses_one_term(self, problem.limits[index], choices, loose, demand)
    }

    loose.push(demand)
  }

  // The room in a member that no loose branch can reach is wasted.
  for position, index in @members {
    if not problem.limits[index].paths.has_any(reachable) { spare[position] = 0 }
  }

  Census { loose, spare }
}

// Takes a share out of a member's room for each of a carrier's branches that's confined to it.
// Returns how many of its other branches are loose.
fn Pool.set_aside(
  self,
  limits: [Limit],
  options: Options,
  share: u32,
  edit spare: List<u32>,
) -> u32 {
  proved require @is_of(limits) and spare.size == @members.size
  claim spare.size == @members.size and (result == 0 or result == options.fewest_more(@paths))
  claim every position, index in @members {
    spare[position] >= (old spare)[position] - share * confined_to(limits[index], options, result)
  }

  var from = 0
  while options.taken.first_from(from) is some(path) {
    decreases (1 << 57) - from
    invariant every position, index in @members {
      spare[position]
        >= (old spare)[position] - share * overlap_below(options.taken, limits[index].paths, from)
    }

    prove every index in @members {
      overlap_below(options.taken, limits[index].paths, path + 1)
        == overlap_below(options.taken, limits[index].paths, from)
          + Int(limits[index].paths.has(path))
    } by {
      counting.overlap_skips_gap(options.taken, limits[index].paths, from, path)
    }

    from = path + 1
    position = @member_on.get(path) else continue
    spare[position] = room_after(spare[position], Demand { branches: 1, share })
  }

  prove every index in @members {
    overlap_below(options.taken, limits[index].paths, from)
      == overlap(options.taken, limits[index].paths)
  } by {
    counting.overlap_skips_gap(options.taken, limits[index].paths, from, 1 << 57)
  }

  position = @sole_member(limits, options.free) else return options.fewest_more_on(@paths)
  spare[position] = room_after(spare[position], Demand { branches: options.wanted, share })
  0
}

// A member that's overfull by itself has no room, and is found when its own limit is enforced.
fn room_after(room: u32, demand: Demand) -> u32 {
  used = u64(demand.branches) * u64(demand.share)
  if used < room { room - u32(used) } else { 0 }
}

// Returns the position of the member that's on all of these paths, if there is one.
fn Pool.sole_member(self, limits: [Limit], paths: BitSet) -> Size? {
  proved require @is_of(limits)
  claim if result is some(position) {
    position < @members.size and limits[@members[position]].paths.has_all(paths)
  }

  position = try @member_on.get(try paths.first_from(0))
  if limits[@members[position]].paths.has_all(paths) { position } else { none }
}

// A unit of 1 compares totals, and a carrier's share counts the carriers that are at least as big.
// Each unit costs a pass, so only a few shares are tried, spread from the smallest up.
fn units_to_try(loose: [Demand]) -> List<Positive> {
  claim result.size <= 5

  var distinct =
    loose.filter_map(demand => if demand.branches > 0 { Positive.of(demand.share) } else { none })
  distinct.sort()
  distinct.dedup()

  var units: List<Positive> = [1]
  stride = distinct.size / max_share_units + 1
  for i in 0..distinct.size by stride {
    invariant (units.size - 1) * stride <= i and units.size <= 5

    units.push_unique(distinct[i])
  }

  units
}

const max_share_units = 4
