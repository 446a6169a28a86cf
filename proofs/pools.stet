// Why a pool that's overfull has no assignment.

part of pools

// Says that `routes` puts each loose carrier under some member, within the members' spare room.
spec fn Census.is_met_by(self, pool: Pool, limits: [Limit], routes: [List<Size>]) -> Bool {
  @spare.size == pool.members.size
    and every i, share in @loose {
      share == 0
        or any index in pool.members { rules.counts_under(limits[index], routes).get(i) == 1 }
    }
    and every position, index in pool.members {
      sum_under(limits[index], routes, @loose) <= @spare[position]
    }
}

spec fn sum_under(limit: Limit, routes: [List<Size>], shares: [u32]) -> Int {
  counts = rules.counts_under(limit, routes)
  range_list(0, min(shares.size, counts.size)).sum(i => counts[i] * shares[i])
}
