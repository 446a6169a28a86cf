// Searches for an assignment, depth first. It keeps its own list of nodes, since a C caller's
// stack may be small.

part proofs/search

import bitset { BitSet }
import ./causes
import ./choices { Choices, nodes_share_the_ways, root_has_every_way }
import ./options { one_path_can_be_avoided, only_route }
import ./pooling { find_pools }
import ./pools { Pool, max_passes_per_pool }
import ./problem { Problem }
import ./progress { steps_per_visit, steps_for_plain_search }
import ./reach { is_stranded }
import ./steps { OutOfSteps, spend }
import ./strategy { Strategy }

// Choices that are yet to be searched, and the carrier whose choice led to them.
type Node { choices: Choices, carrier: Size? }

spec fn Node.is_of(self, problem: Problem) -> Bool {
  @choices.is_live_in(problem) and if @carrier is some(index) { index < problem.carriers.size }
}

// How many times a call has gone over the carriers to enforce a limit, check a pool or choose one.
pub spec fn passes_made() -> Int {
  Choices.enforce.calls.size
    + Pool.take_census.calls.size
    + pools.Census.lacks_room_in.calls.size
    + Strategy.next_move.calls.size
}

// Returns the indexes of each carrier's paths, or none if there's no assignment.
pub fn search(problem: Problem, edit steps_left: u64) -> List<List<Size>>? fails OutOfSteps {
  proved require problem.is_small_enough() and problem.is_well_formed()
  claim if succeeds and result is some(routes) { problem.is_solved_by(routes) }
  claim if succeeds and result is none {
    every routes: List<List<Size>> { not problem.is_solved_by(routes) }
  }

  claim steps_left <= old steps_left
  claim passes_made() * problem.carriers.size <= old steps_left - steps_left
  claim if problem.carriers.is_empty() { passes_made() == 0 }
  claim if fails { steps_left < problem.carriers.size }
  claim if fails { old steps_left < steps_for_plain_search(problem) }
  claim old steps_left - steps_left <= steps_for_plain_search(problem)

  if problem.carriers.is_empty() { return List<List<Size>>() }
  proof setting_up_costs_one_visit(problem)
  spend(edit steps_left, problem.carriers.size)
  proof stranded_carrier_has_no_assignment(problem)
  if problem.carriers.any(carrier => is_stranded(problem, carrier)) { return none }
  root = Choices.new(problem)
  proof root_offers_every_assignment(problem, root)

  // This only finds more than `is_stranded` does if two antennas share a path, which a sheet can't
  // say.
  if root.options.any(options => options.spare < 0) { return none }

  pools = find_pools(problem, root, edit steps_left)
  var strategy = Strategy.new(problem)
  var pending: List<Node> = [Node { choices: root, carrier: none }]
  spec var visits = 1
  proof search_starts_on_course(problem, root, strategy, pending)
  while pending.pop() is some(node) {
    decreases (steps_left, pending.size)
    invariant passes_made() * problem.carriers.size <= old steps_left - steps_left
    invariant every waiting in pending { waiting.is_of(problem) }
    invariant 0 <= old steps_left - steps_left <= cost_of(visits, problem)
    invariant is_on_course(problem, strategy, visits, ways_in(pending), pending.size)
    invariant strategy.dead_ends.size == problem.carriers.size
    invariant every routes: List<List<Size>> {
      if problem.is_solved_by(routes) {
        pending.count(waiting => waiting.choices.offers(routes)) > 0
      }
    }

    var choices = node.choices
    spec ways = choices.ways()
    spec other_ways = ways_in(pending)
    proof each_node_has_a_way(pending, problem)
    proof node_is_affordable(problem, strategy, visits, ways, other_ways, pending.size)
    if is_dead_end(problem, pools, edit choices, edit steps_left) {
      spec visits += ways
      should_restart = strategy.note_dead_end(node.carrier)
      if should_restart and not pending.is_empty() {
        pending = [Node { choices: root, carrier: none }]
      }

      continue
    }

    spend(edit steps_left, problem.carriers.size)
    move = strategy.next_move(problem, choices) else {
      routes = only_routes(choices)
      if problem.accepts(routes) { return routes }
      spec visits += ways
      continue
    }

    proof costs_add_up(visits, 1 + ways - choices.ways(), problem)
    spec visits += 1 + ways - choices.ways()

    // The carrier either takes the path or doesn't, and the former is tried first.
    elsewhere = split(problem, edit choices, move.carrier, move.path)
    pending.push(Node { choices: elsewhere, carrier: move.carrier })
    pending.push(Node { choices, carrier: move.carrier })
  }

  none
}

// Narrows the choices, and returns true if that or a pool shows that they have no assignment.
fn is_dead_end(problem: Problem, pools: [Pool], edit choices: Choices, edit steps_left: u64) -> Bool
    fails OutOfSteps {
  proved require problem.is_small_enough()
  proved require choices.is_live_in(problem) and problem.carriers.size > 0
  proved require every pool in pools { pool.is_of(problem.limits) }
  proved require pools.size <= (problem.carriers.size + 1) * problem.limits.size
  claim steps_left <= old steps_left and (succeeds or steps_left < problem.carriers.size)
  claim passes_made() * problem.carriers.size <= old steps_left - steps_left
  claim choices.is_live_in(problem)
  claim if succeeds {
    every routes: List<List<Size>> {
      if (old choices).holds(problem, routes) { not result and choices.offers(routes) }
    }
  }

  // It costs a visit, and one more for each way that it rules out. That leaves a pass for the
  // caller.
  spec ways = (old choices).ways()
  claim 1 <= choices.ways() <= ways
  claim if succeeds {
    old steps_left - steps_left + problem.carriers.size
      <= cost_of(1 + ways - choices.ways(), problem)
      <= cost_of(ways, problem)
  }

  claim if fails { old steps_left < cost_of(ways, problem) }

  proof visits_cover_their_passes(ways, ways, pools.size, problem)
  is_open = choices.narrow(problem, edit steps_left)
  proof visits_cover_their_passes(1 + ways - choices.ways(), ways, pools.size, problem)
  if not is_open { return true }

  spec before_pools = steps_left
  for done, pool in pools {
    invariant 0 <= before_pools - steps_left <= max_passes_per_pool * done * problem.carriers.size
    invariant passes_made() * problem.carriers.size <= old steps_left - steps_left

    if pool.is_overfull(problem, choices, edit steps_left) { return true }
  }

  false
}

// Gives a carrier one of its free paths, and returns the choices in which it doesn't take that.
fn split(problem: Problem, edit choices: Choices, carrier: Size, path: Size) -> Choices {
  proved require choices.is_live_in(problem) and carrier < problem.carriers.size
  proved require choices.options[carrier].free.has(path)
  claim choices.is_live_in(problem) and result.is_live_in(problem)
  claim choices.ways() + result.ways() == (old choices).ways()
  claim every routes: List<List<Size>> {
    if (old choices).offers(routes) { choices.offers(routes) or result.offers(routes) }
  }

  alone = BitSet.of([path])
  proof one_path_can_be_avoided(choices.options[carrier].value, alone, path)
  var elsewhere = copy choices
  elsewhere.restrict(problem.limits, carrier, choices.options[carrier].avoiding(alone))
  choices.restrict(problem.limits, carrier, choices.options[carrier].taking(path))
  proof nodes_share_the_ways(old choices, choices, elsewhere, carrier)
  elsewhere
}

// Returns the one way to place the carriers, once all their branches have paths.
fn only_routes(choices: Choices) -> List<List<Size>> {
  proved require every options in choices.options { options.wanted == 0 }
  claim every routes: List<List<Size>> {
    if choices.offers(routes) { routes == result }
  }

  listed = choices.options.map(options => options.taken.list())
  prove every routes: List<List<Size>> {
    every i, route in routes {
      if choices.offers(routes) { route == listed[i] }
    }
  } by {
    only_route(choices.options[i].value, route, listed[i])
  }

  listed
}
