// Looks for an assignment in which a radio's antennas form four equal groups, and all those in a
// group send the same carriers. That takes a search of just four antennas, where a search of them
// all can be lost among the ways to arrange alike ones. It's only a guess, so what it finds is
// checked, and finding nothing shows nothing.
//
// One budget pays for up to three stages. The plain search is lent a head start, and then the guess
// is lent its steps. If neither has an answer, the plain search starts again with all that's left.

import bitset { BitSet }
import ./excerpt { Excerpt }
import ./problem { Problem, branch_count, indexes, is_selection }
import ./progress { steps_for_search_with_groups }
import ./rules { Carrier }
import ./search { passes_made, search }
import ./sheet { Limit }
import ./steps { OutOfSteps, lend, spend }

// This finds a split into two groups as well, by halving each of them.
const group_count = 4

// Four antennas can be as hard as the whole radio if they have more carriers than this.
const max_grouped_carriers = 16

// The plain search goes first, so the requests that it finds easy pay nothing for the guess.
const head_start: u64 = 1_000_000
const steps_for_guess: u64 = 9_000_000

// Returns the indexes of each carrier's paths, or none if there's no assignment.
pub fn search_with_groups(problem: Problem, edit steps_left: u64) -> List<List<Size>>?
    fails OutOfSteps {
  proved require problem.is_small_enough() and problem.is_well_formed()
  claim if succeeds and result is some(routes) { problem.is_solved_by(routes) }
  claim if succeeds and result is none {
    every routes: List<List<Size>> { not problem.is_solved_by(routes) }
  }

  claim steps_left <= old steps_left
  claim passes_made() * problem.carriers.size <= old steps_left - steps_left
  claim if problem.carriers.is_empty() { passes_made() == 0 }
  claim if fails { steps_left < problem.carriers.size }
  claim if fails { old steps_left < steps_for_search_with_groups(problem) }
  claim old steps_left - steps_left <= steps_for_search_with_groups(problem)

  if group_size(problem) is some(size) {
    early = lend(head_start, edit steps_left, (edit steps) => search(problem, edit steps))
    if early is :found(routes) { return routes }
    if early is :nothing { return none }

    guess = lend(steps_for_guess, edit steps_left, (edit steps) => {
      place_in_groups(problem, size, edit steps)
    })

    if guess is :found(routes) { return routes }
  }

  search(problem, edit steps_left)
}

type GroupSize = u32 where it >= 2

// Returns the number of antennas in a group, if each carrier's branches would take whole groups.
fn group_size(problem: Problem) -> GroupSize? {
  antennas = problem.limits.count(limit => limit.measure is :gap)
  size = try GroupSize.of(antennas / group_count)
  is_even = antennas % group_count == 0
    and 1 <= problem.carriers.size <= max_grouped_carriers
    and problem.carriers.all(carrier => branch_count(carrier) % size == 0)
  if is_even { size } else { none }
}

// An antenna's paths, and the carriers that are pinned to any of them.
type Antenna { paths: BitSet, pinned: List<Size> }

// The carriers that a group sends, and how many more antennas it takes.
type Group { carriers: List<Size>, room: u32 }

fn place_in_groups(problem: Problem, size: GroupSize, edit steps_left: u64) -> List<List<Size>>?
    fails OutOfSteps {
  proved require 1 <= problem.carriers.size <= max_grouped_carriers and problem.is_well_formed()
  claim if succeeds and result is some(routes) { problem.is_solved_by(routes) }
  claim steps_left <= old steps_left
  claim passes_made() * problem.carriers.size <= old steps_left - steps_left

  spend(edit steps_left, problem.carriers.size)
  antennas = antennas_by_pins(problem)
  var groups = try find_groups(problem, antennas, size, edit steps_left)

  // Alike antennas needn't list their paths alike, so each is searched for itself.
  var routes = List.filled(problem.carriers.size, BitSet.new())
  for antenna in antennas {
    edit group = try groups.first_where(group => {
      group.room > 0 and antenna.pinned.all(i => group.carriers.has(i))
    })

    group.room -= 1
    if group.carriers.is_empty() { continue }
    carriers = group.carriers.map(i => Carrier { ..problem.carriers[i], branches: 1 })
    alone = try Excerpt.of(Problem { ..problem, carriers }, antenna.paths)
    found = try search_at_full_price(alone.problem(), problem.carriers.size, edit steps_left)
    for at, i in group.carriers { routes[i].add_all(alone.original_paths(found[at])) }
  }

  listed = routes.map(route => route.list())
  if problem.accepts(listed) { listed } else { none }
}

// Those with the most pinned carriers are first, and those with the same ones are together.
fn antennas_by_pins(problem: Problem) -> List<Antenna> {
  antennas = problem.limits.filter(limit => limit.measure is :gap).map(limit => Antenna {
    paths: limit.paths,
    pinned: indexes(problem.carriers.size)
      .filter(i => { problem.carriers[i].pins.any(pin => limit.paths.has(pin)) }),
  })

  antennas.sorted_by(antenna => (-antenna.pinned.size, antenna.pinned[..]))
}

// Shares the carriers out over a sample of the antennas, which has one to stand for each group.
fn find_groups(
  problem: Problem,
  antennas: [Antenna],
  size: GroupSize,
  edit steps_left: u64,
) -> List<Group>? fails OutOfSteps {
  proved require problem.carriers.size <= max_grouped_carriers
  claim if succeeds and result is some(groups) {
    every group in groups { is_selection(group.carriers, problem.carriers.size) }
  }

  claim steps_left <= old steps_left
  claim passes_made() * problem.carriers.size <= old steps_left - steps_left

  var sample = List<BitSet>(), paths = BitSet.new()
  for at in 0..antennas.size by Int(size) {
    sample.push(antennas[at].paths)
    paths.add_all(antennas[at].paths)
  }

  limits = problem.limits.map(limit => Limit { ..limit, budget: fair_share(limit, paths) })
  carriers =
    problem.carriers.map(carrier => Carrier { ..carrier, branches: branch_count(carrier) / size })
  excerpt = try Excerpt.of(Problem { paths: problem.paths, limits, carriers }, paths)
  routes = try search(excerpt.problem(), edit steps_left)
  taken = routes.map(route => excerpt.original_paths(route))
  sample.map(antenna => Group {
    carriers: indexes(carriers.size).filter(i => taken[i].has_any(antenna)),
    room: size,
  })
}

// Returns the part of a limit's budget that's due to some paths, if it's shared out evenly.
fn fair_share(limit: Limit, paths: BitSet) -> u32 {
  inside = limit.paths.count_shared(paths)
  all = limit.paths.count()
  if limit.measure is :span | :gap or inside >= all { return limit.budget }
  u32(i128(limit.budget) * i128(inside) / i128(all))
}

// Searches for fewer carriers than the request has. A search pays a step for each of its own
// carriers on every pass, but the budget is charged `pass_steps`, as for a pass over them all.
fn search_at_full_price(
  problem: Problem,
  pass_steps: Size,
  edit steps_left: u64,
) -> List<List<Size>>? fails OutOfSteps {
  proved require 1 <= problem.carriers.size <= pass_steps <= max_grouped_carriers
  proved require problem.is_well_formed()
  claim if succeeds and result is some(routes) { problem.is_solved_by(routes) }
  claim steps_left <= old steps_left
  claim passes_made() * pass_steps <= old steps_left - steps_left

  own_price = u64(problem.carriers.size)
  full_price = u64(pass_steps)
  passes = steps_left / full_price
  var own_steps = passes * own_price
  found = search(problem, edit own_steps) catch out_of_steps {
    steps_left -= passes * full_price  // It only gives up once it has made them all.
    fail out_of_steps
  }

  passes_used = (passes * own_price - own_steps) / own_price
  steps_left -= passes_used * full_price
  found
}
