// Why enforcing a limit loses no assignment, and how closing paths changes the number of ways.

part of choices

proof fn removing_lowers_count(before: BitSet, after: BitSet, removed: Int, end: Int) {
  require every n: Int {
    if after.has(n) { before.has(n) }
  }

  require before.has(removed) and not after.has(removed)
  claim count_below(after, end) + Int(0 <= removed < end) <= count_below(before, end)
}

proof fn live_choices_have_a_way(problem: Problem, choices: Choices) {
  about choices.ways(), choices.is_live_in(problem)

  require choices.is_live_in(problem)

  claim choices.ways() >= 1
}

pub spec fn differ_only_at(a: Choices, b: Choices, carrier: Int) -> Bool {
  0 <= carrier < a.options.size == b.options.size
    and every i in 0..a.options.size { i == carrier or identical(a.options[i], b.options[i]) }
}

spec fn Choices.ways_for_others(self, carrier: Int) -> Int {
  require 0 <= carrier < @options.size

  progress.product(@ways_for_each().without(carrier))
}

proof fn ways_follow_one_carrier(before: Choices, after: Choices, carrier: Int) {
  require differ_only_at(before, after, carrier)
  claim after.ways() == after.options[carrier].ways() * before.ways_for_others(carrier)

  prove after.ways_for_each().without(carrier) == before.ways_for_each().without(carrier)

  progress.factor_comes_out(after.ways_for_each(), carrier)
}

proof fn closing_rules_out_ways(before: Choices, after: Choices, carrier: Int) {
  require before.ways() >= 1 and differ_only_at(before, after, carrier)
  require after.options[carrier].ways() < before.options[carrier].ways()
  claim after.ways() < before.ways()

  // Each number of ways is that carrier's times the same positive factor.
  ways_follow_one_carrier(before, before, carrier)
  ways_follow_one_carrier(before, after, carrier)  // The other carriers haven't changed.
}

pub proof fn branches_share_the_ways(whole: Choices, left: Choices, right: Choices, carrier: Int) {
  require differ_only_at(whole, left, carrier) and differ_only_at(whole, right, carrier)
  require whole.options[carrier].ways()
    == left.options[carrier].ways() + right.options[carrier].ways()
  claim whole.ways() == left.ways() + right.ways()

  ways_follow_one_carrier(whole, whole, carrier)
  ways_follow_one_carrier(whole, left, carrier)   // Each branch has the same other factor,
  ways_follow_one_carrier(whole, right, carrier)  // so the ways add up as that carrier's do.
}

pub proof fn root_has_every_way(problem: Problem, root: Choices) {
  require root.is_root_of(problem)
  claim root.ways() == progress.ways_to_place(problem)
}
