// Why enforcing a limit loses no assignment, and how closing paths changes the number of ways.

part of choices

proof fn removing_lowers_count(before: BitSet, after: BitSet, removed: Int, end: Int) {
  require every n: Int {
    if after.has(n) { before.has(n) }
  }

  require before.has(removed) and not after.has(removed)
  claim count_below(after, end) + Int(0 <= removed < end) <= count_below(before, end)
}

pub spec fn is_split(whole: BitSet, left: BitSet, right: BitSet) -> Bool {
  every n: Int { Int(whole.has(n)) == Int(left.has(n)) + Int(right.has(n)) }
}

proof fn counts_add_up(whole: BitSet, left: BitSet, right: BitSet, end: Int) {
  require is_split(whole, left, right)
  claim count_below(whole, end) == count_below(left, end) + count_below(right, end)
}

proof fn live_counts_are_positive(problem: Problem, choices: Choices) {
  require choices.is_live_in(problem)
  claim every count in choices.open_counts(problem) { count >= 1 }
}

proof fn live_choices_have_a_way(problem: Problem, choices: Choices) {
  about choices.ways(problem)

  require choices.is_live_in(problem)

  claim choices.ways(problem) >= 1

  live_counts_are_positive(problem, choices)
}

pub spec fn differ_only_at(a: Choices, b: Choices, carrier: Int) -> Bool {
  0 <= carrier < a.open.size == b.open.size
    and every i in 0..a.open.size { i == carrier or identical(a.open[i], b.open[i]) }
}

spec fn Choices.ways_for_others(self, problem: Problem, carrier: Int) -> Int {
  require 0 <= carrier < @open.size

  progress.product(@open_counts(problem).without(carrier))
}

proof fn ways_follow_one_count(problem: Problem, before: Choices, after: Choices, carrier: Int) {
  require differ_only_at(before, after, carrier)
  claim after.ways(problem)
    == count_below(after.open[carrier].value, problem.paths.size)
      * before.ways_for_others(problem, carrier)

  prove after.open_counts(problem).without(carrier) == before.open_counts(problem).without(carrier)

  progress.factor_comes_out(after.open_counts(problem), carrier)
}

proof fn closing_rules_out_ways(problem: Problem, before: Choices, after: Choices, carrier: Int) {
  require before.is_live_in(problem) and differ_only_at(before, after, carrier)
  require every path: Int {
    if after.open[carrier].has(path) { before.open[carrier].has(path) }
  }

  require any path: Int {
    before.open[carrier].has(path) and not after.open[carrier].has(path)
  }

  claim after.ways(problem) < before.ways(problem)

  had = before.open[carrier].value
  has = after.open[carrier].value
  prove every path: Int {
    if had.has(path) and not has.has(path) {
      count_below(has, problem.paths.size) < count_below(had, problem.paths.size)
    }
  } by {
    removing_lowers_count(had, has, path, problem.paths.size)
  }

  // Each number of ways is that count times the same positive factor.
  ways_follow_one_count(problem, before, before, carrier)
  ways_follow_one_count(problem, before, after, carrier)  // The other carriers haven't changed.
}

pub proof fn branches_share_the_ways(
  problem: Problem,
  whole: Choices,
  left: Choices,
  right: Choices,
  carrier: Int,
) {
  require differ_only_at(whole, left, carrier) and differ_only_at(whole, right, carrier)
  require is_split(whole.open[carrier].value, left.open[carrier].value, right.open[carrier].value)
  claim whole.ways(problem) == left.ways(problem) + right.ways(problem)

  counts_add_up(
    whole.open[carrier].value,
    left.open[carrier].value,
    right.open[carrier].value,
    problem.paths.size,
  )
  ways_follow_one_count(problem, whole, whole, carrier)
  ways_follow_one_count(problem, whole, left, carrier)   // Each branch has the same other factor,
  ways_follow_one_count(problem, whole, right, carrier)  // so the ways add up as the counts do.
}

pub proof fn root_has_every_way(problem: Problem, root: Choices) {
  require root.is_root_of(problem)
  claim root.ways(problem) == progress.ways_to_place(problem)

  prove every i, carrier in problem.carriers {
    count_below(root.open[i].value, problem.paths.size)
      == progress.usable_count(problem.paths, carrier)
  }
}
