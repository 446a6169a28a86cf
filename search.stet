// Searches for an assignment, depth first. It keeps its own list of branches, since a C caller's
// stack may be small.

import bitset { BitSet }
import ./choices { Choices }
import ./pools { Pool, find_pools }
import ./problem { Problem }
import ./steps { OutOfSteps, spend }

// Returns the index of each carrier's path, or none if there's no assignment.
pub fn search(problem: Problem, edit steps_left: u64) -> List<Size>? fails OutOfSteps {
  spend(edit steps_left, problem.carriers.size)
  root = Choices.new(problem)
  if root.open.any(paths => paths.is_empty()) { return none }

  pools = find_pools(problem, root, edit steps_left)
  var pending: List<Choices> = [root]
  while pending.pop() is some(branch) {
    var choices = branch
    if not choices.narrow(problem, edit steps_left) { continue }
    if has_overfull_pool(pools, problem, choices, edit steps_left) { continue }

    spend(edit steps_left, problem.carriers.size)
    carrier = next_carrier(problem, choices) else {
      routes = choices.open.map(paths => first_path(paths.value))
      if problem.accepts(routes) { return routes }
      continue
    }

    // The carrier either goes on its first open path or doesn't, and the former is tried first.
    path = BitSet.of([first_path(choices.open[carrier].value)])
    var elsewhere = copy choices
    elsewhere.close(problem.limits, carrier, path)
    choices.restrict(problem.limits, carrier, path)
    pending.push(elsewhere)
    pending.push(choices)
  }

  none
}

fn has_overfull_pool(
  pools: [Pool],
  problem: Problem,
  choices: Choices,
  edit steps_left: u64,
) -> Bool {
  for pool in pools {
    if pool.is_overfull(problem, choices, edit steps_left) { return true }
  }

  false
}

// Of the carriers that still have a choice, returns the one that looks hardest to place.
fn next_carrier(problem: Problem, choices: Choices) -> Size? {
  var best: ((Int, Int, Int), Size)? = none
  for i, carrier in problem.carriers {
    count = choices.open[i].count()
    if count < 2 { continue }
    rank = (count, -Int(carrier.power_mw), -Int(carrier.width_khz))
    if best is some((best_rank, _)) and best_rank <= rank { continue }
    best = (rank, i)
  }

  (try best).1
}

fn first_path(paths: BitSet) -> Size {
  paths.first_from(0) else panic("a carrier's last path is never closed")
}
