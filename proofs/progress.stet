// The arithmetic behind the limit on a search's steps.

part of progress

pub proof fn factor_comes_out(factors: [Int], at: Int) {
  require 0 <= at < factors.size
  claim product(factors) == factors[at] * product(factors.without(at))

  last = factors.size - 1
  if at < last { factor_comes_out(factors[..last], at) }
}

pub proof fn fewer_paths_have_fewer_ways(wanted: Int, fewer: Int, spare: Int) {
  require wanted > 0 and 0 <= fewer < spare
  decreases spare
  claim ways_to_choose(wanted, fewer) < ways_to_choose(wanted, spare)

  if fewer < spare - 1 { fewer_paths_have_fewer_ways(wanted, fewer, spare - 1) }
}

pub proof fn fewer_branches_have_no_more_ways(fewer: Int, wanted: Int, spare: Int) {
  require 0 <= fewer <= wanted
  decreases wanted
  claim ways_to_choose(fewer, spare) <= ways_to_choose(wanted, spare)

  if fewer < wanted { fewer_branches_have_no_more_ways(fewer, wanted - 1, spare) }
}

pub proof fn fewer_ways_need_no_more_steps(smaller: Problem, problem: Problem) {
  require smaller.carriers.size == problem.carriers.size
  require smaller.limits.size == problem.limits.size
  require every i, carrier in problem.carriers {
    ways_for(smaller.paths, smaller.carriers[i]) <= ways_for(problem.paths, carrier)
  }

  claim steps_for_plain_search(smaller) <= steps_for_plain_search(problem)

  product_grows(
    smaller.carriers.map(carrier => ways_for(smaller.paths, carrier)),
    problem.carriers.map(carrier => ways_for(problem.paths, carrier)),
  )
  restarts_grow(first_patience, ways_to_place(smaller), ways_to_place(problem))
  prove steps_per_visit(smaller) == steps_per_visit(problem) >= 0
}

proof fn product_grows(smaller: [Int], factors: [Int]) {
  require smaller.size == factors.size and every i, factor in factors { 0 <= smaller[i] <= factor }
  claim product(smaller) <= product(factors)

  last = factors.size - 1
  if last >= 0 { product_grows(smaller[..last], factors[..last]) }
}

proof fn restarts_grow(patience: Int, fewer: Int, ways: Int) {
  require patience >= 2 and fewer <= ways
  decreases max(ways + 1 - patience, 0)
  claim visits_after_restarts(patience, fewer) <= visits_after_restarts(patience, ways)

  if patience <= ways { restarts_grow(patience + patience / 2, fewer, ways) }
}
