// Why a pool that's overfull has no assignment.

part of pools

// Says that each demand has its carrier's share, and no more branches than it must add to the pool.
spec fn are_demands(loose: [Demand], pool: Pool, problem: Problem, choices: Choices) -> Bool {
  loose.size <= problem.carriers.size == choices.options.size and every i, demand in loose {
    demand.share == pool.resource.share(problem.carriers[i])
      and demand.branches <= choices.options[i].fewest_more(pool.paths)
  }
}

// How many of a carrier's branches may be set aside in a member, if this many others are loose.
spec fn confined_to(member: Limit, options: Options, loose: Int) -> Int {
  claim result >= 0

  overlap(options.taken, member.paths)
    + if loose == 0 and member.paths.has_all(options.free) { options.wanted } else { 0 }
}

spec fn Pool.room_left_in(self, member: Limit, choices: Choices, loose: [Demand]) -> Int {
  require loose.size <= choices.options.size

  @resource.room_in(member) - range_list(0, loose.size).sum(i => {
    loose[i].share * confined_to(member, choices.options[i].value, loose[i].branches)
  })
}

proof fn room_loses_one_term(
  pool: Pool,
  member: Limit,
  choices: Choices,
  loose: [Demand],
  next: Demand,
) {
  require loose.size < choices.options.size
  claim pool.room_left_in(member, choices, loose + [next])
    == pool.room_left_in(member, choices, loose)
      - next.share * confined_to(member, choices.options[loose.size].value, next.branches)

  longer = loose + [next]
  sum_same(
    range_list(0, loose.size),
    i => loose[i].share * confined_to(member, choices.options[i].value, loose[i].branches),
    i => longer[i].share * confined_to(member, choices.options[i].value, longer[i].branches),
  )
}

// Says that each member is given all the room that it has left, unless no loose branch can reach
// it.
spec fn Census.is_of(self, pool: Pool, problem: Problem, choices: Choices) -> Bool {
  require pool.is_of(problem.limits)

  @loose.size == problem.carriers.size
    and @spare.size == pool.members.size
    and are_demands(@loose, pool, problem, choices)
    and every position, index in pool.members {
      @spare[position] >= pool.room_left_in(problem.limits[index], choices, @loose)
        or is_out_of_reach(problem.limits[index], choices, @loose)
    }
}

spec fn is_out_of_reach(member: Limit, choices: Choices, loose: [Demand]) -> Bool {
  require loose.size <= choices.options.size

  every i, demand in loose {
    demand.branches == 0 or not member.paths.has_any(choices.options[i].free)
  }
}

// How many loose branches each carrier's route puts under a member.
spec fn loose_in(
  member: Limit,
  choices: Choices,
  loose: [Demand],
  routes: [List<Size>],
) -> List<Int> {
  require loose.size == choices.options.size == routes.size

  range_list(0, loose.size).map(i => {
    if loose[i].branches == 0 { 0 } else { choices.options[i].more_on(routes[i], member.paths) }
  })
}

spec fn units_in(counts: [Int], loose: [Demand], unit: Positive) -> Int {
  range_list(0, loose.size).sum(i => cell(counts, loose, i, unit))
}

spec fn cell(counts: [Int], loose: [Demand], i: Int, unit: Positive) -> Int {
  if 0 <= i < loose.size { count_at(counts, i) * (loose[i].share / unit) } else { 0 }
}

spec fn count_at(counts: [Int], i: Int) -> Int {
  if 0 <= i < counts.size { counts[i] } else { 0 }
}

proof fn census_is_met(
  pool: Pool,
  census: Census,
  problem: Problem,
  choices: Choices,
  routes: [List<Size>],
  unit: Positive,
) {
  require pool.is_of(problem.limits) and census.is_of(pool, problem, choices)
  require choices.holds(problem, routes)
  claim census.loose.sum(demand => demand.branches * (demand.share / unit))
    <= census.spare.sum(room => room / unit)

  members = pool.members.map(index => problem.limits[index])
  rows = members.map(member => loose_in(member, choices, census.loose, routes))
  prove every position, counts in rows {
    units_in(counts, census.loose, 1) <= census.spare[position]
  } by {
    member_has_room(pool, members[position], problem, choices, census.loose, routes)
  }

  prove every i, demand in census.loose {
    demand.branches <= rows.sum(counts => count_at(counts, i))
  } by {
    if demand.branches > 0 {
      members_take_every_branch(choices.options[i].value, routes[i], pool.paths, members)
    }
  }

  rounded_shares_fit(census, rows, unit)
}

proof fn member_has_room(
  pool: Pool,
  member: Limit,
  problem: Problem,
  choices: Choices,
  loose: [Demand],
  routes: [List<Size>],
) {
  require loose.size == problem.carriers.size == routes.size
  require are_demands(loose, pool, problem, choices) and choices.offers(routes)
  require pool.resource.is_in(member) and rules.keeps(member, problem.carriers, routes)
  claim units_in(loose_in(member, choices, loose, routes), loose, 1)
    <= if is_out_of_reach(member, choices, loose) {
      0
    } else {
      pool.room_left_in(member, choices, loose)
    }

  all = rules.counts_under(member, routes)
  added = loose_in(member, choices, loose, routes)
  if is_out_of_reach(member, choices, loose) {
    prove every count in added { count == 0 }
    return
  }

  resources.allowed_branches_have_room(pool.resource, member, problem.carriers, all)
  prove every i, demand in loose {
    confined_to(member, choices.options[i].value, demand.branches) + added[i] <= all[i]
  } by {
    route_has_the_fewest(choices.options[i].value, routes[i], member.paths)
  }

  prove every i, demand in loose {
    demand.share * confined_to(member, choices.options[i].value, demand.branches)
        + cell(added, loose, i, 1)
      <= all[i] * pool.resource.share(problem.carriers[i])
  }
}

proof fn members_take_every_branch(
  options: Options,
  route: [Size],
  paths: BitSet,
  members: [Limit],
) {
  require options.offers(route) and every path: Int {
    if paths.has(path) {
      any member in members { member.paths.has(path) }
    }
  }

  claim options.fewest_more(paths) <= members.sum(member => options.more_on(route, member.paths))

  route_has_the_fewest(options, route, paths)
  counting.limits_cover_paths(
    route,
    members,
    path => options.free.has(path) and paths.has(path),
    member => options.more_on(route, member.paths),
  )
}

// There's a row for each member, which says how many loose branches each carrier puts there.
proof fn rounded_shares_fit(census: Census, rows: [List<Int>], unit: Positive) {
  spec loose = census.loose

  require rows.size == census.spare.size and every counts in rows {
    counts.size == loose.size and every count in counts { count >= 0 }
  }

  require every position, counts in rows { units_in(counts, loose, 1) <= census.spare[position] }
  require every i, demand in loose { demand.branches <= rows.sum(counts => count_at(counts, i)) }

  claim loose.sum(demand => demand.branches * (demand.share / unit))
    <= census.spare.sum(room => room / unit)

  // Adding up member by member counts each loose branch at least once.
  carriers = range_list(0, loose.size)
  sum_by_rows_or_columns(
    rows,
    carriers,
    (counts, i) => cell(counts, loose, i, unit),
    counts => carriers.sum(i => cell(counts, loose, i, unit)),
    i => rows.sum(counts => cell(counts, loose, i, unit)),
  )
  prove every i, demand in loose {
    demand.branches * (demand.share / unit) <= rows.sum(counts => cell(counts, loose, i, unit))
  } by {
    sum_scaled(
      rows,
      demand.share / unit,
      counts => count_at(counts, i),
      counts => cell(counts, loose, i, unit),
    )
  }

  prove every position, counts in rows {
    carriers.sum(i => cell(counts, loose, i, unit)) <= census.spare[position] / unit
  } by {
    rounding_loses(counts, loose, unit)
  }

  prove loose.sum(demand => demand.branches * (demand.share / unit))
    <= carriers.sum(i => rows.sum(counts => cell(counts, loose, i, unit)))
}

proof fn rounding_loses(counts: [Int], loose: [Demand], unit: Positive) {
  require counts.size == loose.size and every count in counts { count >= 0 }
  claim unit * units_in(counts, loose, unit) <= units_in(counts, loose, 1)

  carriers = range_list(0, loose.size)
  sum_scaled(
    carriers,
    unit,
    i => cell(counts, loose, i, unit),
    i => unit * cell(counts, loose, i, unit),
  )
  prove every i in carriers {
    unit * cell(counts, loose, i, unit) <= cell(counts, loose, i, 1)
  }
}
