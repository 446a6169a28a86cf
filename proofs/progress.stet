// The arithmetic behind the limit on a search's steps.

part of progress

pub proof fn factor_comes_out(factors: [Int], at: Int) {
  require 0 <= at < factors.size
  claim product(factors) == factors[at] * product(factors.without(at))

  last = factors.size - 1
  if at < last {
    factor_comes_out(factors[..last], at)
    prove factors.without(at)[..last - 1] == factors[..last].without(at)
    prove product(factors.without(at)) == product(factors[..last].without(at)) * factors[last]
  } else {
    prove factors.without(at) == factors[..last]
  }
}
