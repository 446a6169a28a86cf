// Why pinning carriers to their present paths leaves just the assignments in which they stay, and
// makes a search no longer.

part of staying

spec fn is_pinned_in_place(pinned: Carrier, carrier: Carrier, problem: Problem) -> Bool {
  stays = not rules.has_to_move(problem.paths, problem.limits, carrier)
  is_same_signal(pinned, carrier)
    and branches_of(pinned) == branches_of(carrier)
    and every path: Int {
      pinned.pins.has(path)
        == (carrier.pins.has(path) or (stays and carrier.present_paths.has(path)))
    }
}

spec fn are_pinned_in_place(pinned: [Carrier], problem: Problem) -> Bool {
  pinned.size == problem.carriers.size
    and every i, carrier in problem.carriers { is_pinned_in_place(pinned[i], carrier, problem) }
}

spec fn is_same_signal(a: Carrier, b: Carrier) -> Bool {
  a.center_khz == b.center_khz and a.width_khz == b.width_khz and a.power_mw == b.power_mw
}

proof fn limits_only_see_signals(
  limits: [Limit],
  a: [Carrier],
  b: [Carrier],
  routes: [List<Size>],
) {
  require a.size == b.size and every i, carrier in a { is_same_signal(carrier, b[i]) }
  claim every limit in limits {
    rules.keeps(limit, a, routes) == rules.keeps(limit, b, routes)
  }
}

proof fn pinning_keeps_just_the_stays(problem: Problem, in_place: Problem) {
  require identical(in_place.paths, problem.paths) and identical(in_place.limits, problem.limits)
  require are_pinned_in_place(in_place.carriers, problem)
  claim every routes: List<List<Size>> {
    in_place.is_solved_by(routes)
      == (problem.is_solved_by(routes)
        and spares_the_rest(problem.paths, problem.limits, problem.carriers, routes))
  } by {
    limits_only_see_signals(problem.limits, in_place.carriers, problem.carriers, routes)
  }
}

// A carrier that has to move is moved by every assignment.
pub proof fn carriers_that_stay_need_not_move(problem: Problem) {
  require problem.is_well_formed()
  claim every routes: List<List<Size>> {
    every i, carrier in problem.carriers {
      if problem.is_solved_by(routes) and rules.stays(carrier, routes[i]) {
        not rules.has_to_move(problem.paths, problem.limits, carrier)
      }
    }
  } by {
    if problem.is_solved_by(routes) and rules.stays(carrier, routes[i]) {
      carrier_that_stays_need_not_move(problem, routes, i)
    }
  }
}

proof fn carrier_that_stays_need_not_move(problem: Problem, routes: [List<Size>], i: Int) {
  require 0 <= i < problem.carriers.size and problem.is_solved_by(routes)

  spec carrier = problem.carriers[i]

  require makes_sense(problem.paths, carrier)
  require rules.stays(carrier, routes[i])

  claim not rules.has_to_move(problem.paths, problem.limits, carrier)

  pigeonhole(held_paths(carrier), path => path, routes[i].map(path => Int(path)))
}

proof fn pinning_needs_no_more_steps(problem: Problem, in_place: Problem) {
  require identical(in_place.paths, problem.paths) and identical(in_place.limits, problem.limits)
  require are_pinned_in_place(in_place.carriers, problem)
  require problem.is_well_formed() and in_place.is_well_formed()
  claim steps_for_search_with_groups(in_place) <= steps_for_search_with_groups(problem)

  prove every i, carrier in problem.carriers {
    progress.ways_for(problem.paths, in_place.carriers[i])
      <= progress.ways_for(problem.paths, carrier)
  } by {
    pinning_adds_no_ways(problem.paths, in_place.carriers[i], carrier)
  }

  progress.fewer_ways_need_no_more_steps(in_place, problem)
}

proof fn pinning_adds_no_ways(paths: [Path], pinned: Carrier, carrier: Carrier) {
  require is_same_signal(pinned, carrier) and branches_of(pinned) == branches_of(carrier)
  require every pin in carrier.pins { pinned.pins.has(pin) }
  require makes_sense(paths, pinned) and makes_sense(paths, carrier)
  claim progress.ways_for(paths, pinned) <= progress.ways_for(paths, carrier)

  pigeonhole(carrier.pins, pin => pin, pinned.pins)
  usable = range_list(0, paths.size).count(path => rules.is_in_range(paths, carrier, path))
  progress.fewer_branches_have_no_more_ways(
    branches_of(carrier) - pinned.pins.size,
    branches_of(carrier) - carrier.pins.size,
    usable - branches_of(carrier),
  )
}

pub proof fn present_paths_block_nothing(paths: [Path], limits: [Limit], carriers: [Carrier]) {
  claim every others: List<Carrier> {
    every routes: List<List<Size>> {
      if harms.ask_the_same(carriers, others)
          and rules.is_assignment(paths, limits, others, routes) {
        rules.is_assignment(paths, limits, carriers, routes)
      }
    }
  } by {
    if harms.ask_the_same(carriers, others) {
      limits_only_see_signals(limits, carriers, others, routes)
    }
  }
}
