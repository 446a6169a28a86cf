// The arithmetic behind the limit on a search's steps.

part of progress

pub proof fn factor_comes_out(factors: [Int], at: Int) {
  require 0 <= at < factors.size
  claim product(factors) == factors[at] * product(factors.without(at))

  last = factors.size - 1
  if at < last { factor_comes_out(factors[..last], at) }
}
