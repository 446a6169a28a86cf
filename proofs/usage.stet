// How a limit's total follows its carriers' branches.

part of usage

proof fn one_more_adds_its_share(limit: Limit, carriers: [Carrier], counts: [Int], index: Int) {
  require 0 <= index < carriers.size == counts.size
  claim rules.total_of(limit.measure, carriers, plus_one(counts, index))
    == rules.total_of(limit.measure, carriers, counts)
      + rules.taken_by(limit.measure, carriers[index])

  more = plus_one(counts, index)
  sum_differs_at(
    range_list(0, carriers.size),
    index,
    i => counts[i] * rules.taken_by(limit.measure, carriers[i]),
    i => more[i] * rules.taken_by(limit.measure, carriers[i]),
  )
}

pub proof fn fewer_branches_are_allowed(
  limit: Limit,
  carriers: [Carrier],
  more: [Int],
  fewer: [Int],
) {
  require allows(limit, carriers, more) and fewer.size == more.size
  require every i, count in fewer { count <= more[i] }
  claim allows(limit, carriers, fewer)
}
