// Why the branches that a limit allows have room in each of its resources.

part of resources

pub spec fn Resource.used_by(self, carriers: [Carrier], counts: [Int]) -> Int {
  require counts.size >= carriers.size

  range_list(0, carriers.size).sum(i => counts[i] * @share(carriers[i]))
}

pub proof fn allowed_branches_have_room(
  resource: Resource,
  limit: Limit,
  carriers: [Carrier],
  counts: [Int],
) {
  require resource.is_in(limit) and allows(limit, carriers, counts)
  require every count in counts { count >= 0 }
  claim resource.used_by(carriers, counts) <= resource.room_in(limit)

  if resource is :frequency(_) {
    terms = range_list(0, carriers.size).map(i => counts[i] * resource.share(carriers[i]))
    at_most_one(terms)
  }
}

proof fn at_most_one(terms: [Int]) {
  require every term in terms { term <= 1 }
  require every i, term in terms {
    every j in 0..i { term <= 0 or terms[j] <= 0 }
  }

  claim terms.sum() <= 1

  last = terms.last() else return
  if last <= 0 { at_most_one(terms[..terms.size - 1]) }
}
