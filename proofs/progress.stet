// The arithmetic behind the limit on a search's steps.

part of progress

pub proof fn factor_comes_out(factors: [Int], at: Int) {
  require 0 <= at < factors.size
  claim product(factors) == factors[at] * product(factors.without(at))

  last = factors.size - 1
  if at < last { factor_comes_out(factors[..last], at) }
}

pub proof fn fewer_paths_have_fewer_ways(wanted: Int, fewer: Int, spare: Int) {
  require wanted > 0 and 0 <= fewer < spare
  decreases spare
  claim ways_to_choose(wanted, fewer) < ways_to_choose(wanted, spare)

  if fewer < spare - 1 { fewer_paths_have_fewer_ways(wanted, fewer, spare - 1) }
}
