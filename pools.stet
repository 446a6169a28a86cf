// Adds up several limits of one kind, to see that carriers don't fit without trying every way to
// share them out. Nine carriers of 25 W don't fit eight amplifiers of 40 W, though each amplifier
// alone sees nothing wrong. Nor do nine branches at one frequency fit eight antennas. A search
// checks its pools at every turn, and pooling.stet chooses them.

part proofs/pools

import bitset { BitSet }
import ./choices { Choices }
import ./counting { overlap, overlap_below, past_any_member }
import ./options { Options, route_has_the_fewest }
import ./problem { Problem }
import ./resources { Resource }
import ./rules
import ./sheet { Limit, Positive }
import ./steps { OutOfSteps, spend }

// A pool is counted in a unit of 1, and in up to this many of its carriers' shares.
const max_share_units = 4
const max_units = 1 + max_share_units

// Checking a pool takes a pass for its census, and one for each unit.
pub const max_passes_per_pool = 1 + max_units

// Limits that have one resource, and the paths that are under them.
pub type Pool {
  resource: Resource,
  // Indexes into the problem's limits.
  members: List<Size>,
  paths: BitSet,
  // For each path, the position in `members` of the limit that it's under.
  member_on: Map<Size, Size>,
}
  claim every _, position in @member_on { position < @members.size }

pub spec fn Pool.is_of(self, limits: [Limit]) -> Bool {
  all_have(limits, @members, @resource)
    and every path: Int {
      if @paths.has(path) {
        any index in @members { limits[index].paths.has(path) }
      }
    }
    and every path, position in @member_on { limits[@members[position]].paths.has(path) }
}

pub spec fn all_have(limits: [Limit], chosen: [Size], resource: Resource) -> Bool {
  every index in chosen { index < limits.size and resource.is_in(limits[index]) }
}

pub fn Pool.new(problem: Problem, resource: Resource, take members: List<Size>) -> Pool {
  proved require all_have(problem.limits, members, resource)
  claim result.is_of(problem.limits)

  var paths = BitSet.new(), member_on = Map<Size, Size>()
  for position, index in members {
    paths.add_all(problem.limits[index].paths)
    for path in problem.limits[index].paths.iter() { member_on[path] = position }
  }

  Pool { resource, members, paths, member_on }
}

// Returns true if the pool lacks room for the carriers that have no way around it.
pub fn Pool.is_overfull(self, problem: Problem, choices: Choices, edit steps_left: u64) -> Bool
    fails OutOfSteps {
  proved require problem.is_small_enough()
  proved require @is_of(problem.limits) and choices.options.size == problem.carriers.size
  claim if succeeds and result {
    every routes: List<List<Size>> { not choices.holds(problem, routes) }
  }

  claim (Pool.take_census.calls.size + Census.lacks_room_in.calls.size) * problem.carriers.size
    == old steps_left - steps_left
  claim steps_left <= old steps_left and (succeeds or steps_left < problem.carriers.size)
  spec most_steps = max_passes_per_pool * problem.carriers.size
  claim if succeeds {
    old steps_left - steps_left <= most_steps
  } else {
    old steps_left < most_steps
  }

  spend(edit steps_left, problem.carriers.size)
  census = @take_census(problem, choices)

  for unit in units_to_try(census.loose) {
    spend(edit steps_left, problem.carriers.size)
    if census.lacks_room_in(unit) {
      prove every routes: List<List<Size>> { not choices.holds(problem, routes) } by {
        if choices.holds(problem, routes) {
          census_is_met(self, census, problem, choices, routes, unit)
        }
      }

      return true
    }
  }

  false
}

// What's left to share out in a pool. A branch is loose if it has no way around the pool, but isn't
// yet confined to one of its members.
type Census {
  // For each carrier.
  loose: List<Demand>,
  // The room that each member has for the loose branches.
  spare: List<u32>,
}

// Some branches that each take the same share.
type Demand { branches: u32, share: u32 }

// Shares that fit in some room still do if they and the room are rounded down to whole units.
// Nothing limits how many members a pool has, so the sums are wide.
fn Census.lacks_room_in(self, unit: Positive) -> Bool {
  claim result
    == (@loose.sum(demand => demand.branches * (demand.share / unit))
      > @spare.sum(room => room / unit))

  var wanted: i128 = 0, offered: i128 = 0
  for demand in @loose {
    if demand.branches > 0 {
      wanted += i128(u64(demand.branches) * u64(demand.share / unit))
    }
  }

  for room in @spare { offered += i128(room / unit) }
  wanted > offered
}

fn Pool.take_census(self, problem: Problem, choices: Choices) -> Census {
  proved require @is_of(problem.limits) and choices.options.size == problem.carriers.size
  claim result.is_of(self, problem, choices)

  var spare = @members.map(index => @resource.room_in(problem.limits[index]))
  var loose = List<Demand>(), reachable = BitSet.new()
  for i, carrier in problem.carriers {
    invariant loose.size == i and spare.size == @members.size
    invariant are_demands(loose, self, problem, choices)
    invariant every k, demand in loose {
      demand.branches == 0 or reachable.has_all(choices.options[k].free)
    }

    invariant every position, index in @members {
      spare[position] >= @room_left_in(problem.limits[index], choices, loose)
    }

    options = choices.options[i].value
    var demand = Demand { branches: 0, share: 0 }
    if @resource.share_for(carrier) is some(share) {
      demand = Demand { branches: @set_aside(problem.limits, options, share, edit spare), share }
    }

    if demand.branches > 0 { reachable.add_all(options.free) }
    prove every index in @members {
      @room_left_in(problem.limits[index], choices, loose + [demand])
        == @room_left_in(problem.limits[index], choices, loose)
          - demand.share * confined_to(problem.limits[index], options, demand.branches)
    } by {
      room_loses_one_term(self, problem.limits[index], choices, loose, demand)
    }

    loose.push(demand)
  }

  // The room in a member that no loose branch can reach is wasted.
  for position, index in @members {
    if not problem.limits[index].paths.has_any(reachable) { spare[position] = 0 }
  }

  Census { loose, spare }
}

// Takes a share out of a member's room for each of a carrier's branches that's confined to it.
// Returns how many of its other branches are loose.
fn Pool.set_aside(
  self,
  limits: [Limit],
  options: Options,
  share: u32,
  edit spare: List<u32>,
) -> u32 {
  proved require @is_of(limits) and spare.size == @members.size
  claim spare.size == @members.size and (result == 0 or result == options.fewest_more(@paths))
  claim every position, index in @members {
    spare[position] >= (old spare)[position] - share * confined_to(limits[index], options, result)
  }

  var from = 0
  while options.taken.first_from(from) is some(path) {
    decreases past_any_member - from
    invariant every position, index in @members {
      spare[position]
        >= (old spare)[position] - share * overlap_below(options.taken, limits[index].paths, from)
    }

    prove every index in @members {
      overlap_below(options.taken, limits[index].paths, path + 1)
        == overlap_below(options.taken, limits[index].paths, from)
          + Int(limits[index].paths.has(path))
    } by {
      counting.overlap_skips_gap(options.taken, limits[index].paths, from, path)
    }

    from = path + 1
    position = @member_on.get(path) else continue
    spare[position] = room_after(spare[position], Demand { branches: 1, share })
  }

  prove every index in @members {
    overlap_below(options.taken, limits[index].paths, from)
      == overlap(options.taken, limits[index].paths)
  } by {
    counting.overlap_skips_gap(options.taken, limits[index].paths, from, past_any_member)
  }

  position = @sole_member(limits, options.free) else return options.fewest_more_on(@paths)
  spare[position] = room_after(spare[position], Demand { branches: options.wanted, share })
  0
}

// A member that's overfull by itself has no room, and is found when its own limit is enforced.
fn room_after(room: u32, demand: Demand) -> u32 {
  used = u64(demand.branches) * u64(demand.share)
  if used < room { room - u32(used) } else { 0 }
}

// Returns the position of the member that's on all of these paths, if there is one.
fn Pool.sole_member(self, limits: [Limit], paths: BitSet) -> Size? {
  proved require @is_of(limits)
  claim if result is some(position) {
    position < @members.size and limits[@members[position]].paths.has_all(paths)
  }

  position = try @member_on.get(try paths.first_from(0))
  if limits[@members[position]].paths.has_all(paths) { position } else { none }
}

// A unit of 1 compares totals, and a carrier's share counts the carriers that are at least as big.
// Each unit costs a pass, so only a few shares are tried, spread from the smallest up.
fn units_to_try(loose: [Demand]) -> List<Positive> {
  claim result.size <= max_units

  var distinct =
    loose.filter_map(demand => if demand.branches > 0 { Positive.of(demand.share) } else { none })
  distinct.sort()
  distinct.dedup()

  var units: List<Positive> = [1]
  stride = distinct.size / max_share_units + 1
  for i in 0..distinct.size by stride {
    invariant (units.size - 1) * stride <= i and units.size <= max_units

    units.push_unique(distinct[i])
  }

  units
}
