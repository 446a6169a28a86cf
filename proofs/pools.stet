// Why a pool that's overfull has no assignment.

part of pools

// Says that `routes` puts each loose carrier under some member, within the members' spare room.
spec fn Census.is_met_by(self, pool: Pool, limits: [Limit], routes: [Size]) -> Bool {
  @spare.size == pool.members.size
    and every i, share in @loose {
      share == 0 or any index in pool.members { is_under(limits[index], routes, i) }
    }
    and every position, index in pool.members {
      sum_under(limits[index], routes, @loose, 1) <= @spare[position]
    }
}

spec fn sum_under(limit: Limit, routes: [Size], shares: [u32], unit: Positive) -> Int {
  range_list(0, shares.size).sum(i => units_under(limit, routes, shares, i, unit))
}

spec fn units_under(
  limit: Limit,
  routes: [Size],
  shares: [u32],
  carrier: Int,
  unit: Positive,
) -> Int {
  if carrier < shares.size and is_under(limit, routes, carrier) {
    shares[carrier] / unit
  } else {
    0
  }
}

proof fn rounded_shares_fit(
  pool: Pool,
  census: Census,
  limits: [Limit],
  routes: [Size],
  unit: Positive,
) {
  require pool.is_of(limits) and census.is_met_by(pool, limits, routes)
  claim census.loose.sum(share => share / unit) <= census.spare.sum(room => room / unit)

  // Adding up member by member counts each loose carrier at least once.
  carriers = range_list(0, census.loose.size)
  members = pool.members.map(index => limits[index])
  sum_by_rows_or_columns(
    members,
    carriers,
    (member, i) => units_under(member, routes, census.loose, i, unit),
    member => sum_under(member, routes, census.loose, unit),
    i => members.sum(member => units_under(member, routes, census.loose, i, unit)),
  )
  prove every i, share in census.loose {
    share / unit <= members.sum(member => units_under(member, routes, census.loose, i, unit))
  }

  prove every position, member in members {
    sum_under(member, routes, census.loose, unit) <= census.spare[position] / unit
  } by {
    rounding_loses(member, routes, census.loose, unit)
  }

  prove census.loose.sum(share => share / unit)
    <= carriers.sum(i => members.sum(member => units_under(member, routes, census.loose, i, unit)))
}

proof fn rounding_loses(limit: Limit, routes: [Size], shares: [u32], unit: Positive) {
  claim unit * sum_under(limit, routes, shares, unit) <= sum_under(limit, routes, shares, 1)

  carriers = range_list(0, shares.size)
  sum_scaled(
    carriers,
    unit,
    i => units_under(limit, routes, shares, i, unit),
    i => unit * units_under(limit, routes, shares, i, unit),
  )
}

spec fn gains_one_term(
  limit: Limit,
  carriers: [Carrier],
  routes: [Size],
  before: [u32],
  after: [u32],
) -> Bool {
  last = before.size
  last < carriers.size
    and sum_under(limit, routes, after, 1)
      == sum_under(limit, routes, before, 1) + units_under(limit, routes, after, last, 1)
    and total_under(limit, carriers[..last + 1], routes)
      == total_under(limit, carriers[..last], routes)
        + if is_under(limit, routes, last) { taken_by(limit.measure, carriers[last]) } else { 0 }
}

proof fn sums_gain_one_term(
  limit: Limit,
  carriers: [Carrier],
  routes: [Size],
  before: [u32],
  after: [u32],
) {
  require before.is_prefix_of(after) and before.size + 1 == after.size <= carriers.size
  claim gains_one_term(limit, carriers, routes, before, after)
}
