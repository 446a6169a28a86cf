// Why the first choices have every assignment and enforcing a limit loses none, and how closing
// paths changes the number of ways.

part of choices

spec fn is_unpinned(paths: [Path], carrier: Carrier, path: Int) -> Bool {
  is_in_range(paths, carrier, path) and not carrier.pins.has(path)
}

// What a carrier's first options are made from.
spec data Start { paths: List<Path>, carrier: Carrier, pinned: BitSet, free: BitSet }

spec fn Start.wanted(self) -> Int { branches_of(@carrier) - @carrier.pins.size }

spec fn Start.is_right(self) -> Bool {
  @paths.size <= Size.max_items()
    and makes_sense(@paths, @carrier)
    and every n: Int { @pinned.has(n) == @carrier.pins.has(n) }
    and every n: Int {
      @free.has(n) == (@wanted() > 0 and is_unpinned(@paths, @carrier, n))
    }
}

proof fn free_paths_are_counted(start: Start) {
  spec paths = start.paths
  spec carrier = start.carrier

  require start.is_right()

  claim size_of(start.free)
    == count_up_to(paths.size, n => start.wanted() > 0 and is_unpinned(paths, carrier, n))
  claim if causes.first_bad_pin(paths, carrier) is none {
    progress.ways_to_choose(start.wanted(), size_of(start.free) - start.wanted())
      == progress.ways_for(paths, carrier)
  }

  counting.gap_adds_nothing(paths.size, past_any_member, n => start.free.has(n))
  counting.list_counts_as_set(carrier.pins, _ => true, n => carrier.pins.has(n), paths.size)
  if causes.first_bad_pin(paths, carrier) is none {
    counting.counts_add_up(
      paths.size,
      n => is_in_range(paths, carrier, n),
      n => carrier.pins.has(n),
      n => is_unpinned(paths, carrier, n),
    )
  }
}

proof fn route_completes_the_pins(start: Start, route: [Size]) {
  spec pins = start.carrier.pins

  require start.is_right() and is_route(start.paths, start.carrier, route)

  claim is_completion(route, start.pinned, start.free, start.wanted())

  counting.list_counts_as_set(pins, _ => true, n => pins.has(n), start.paths.size)
  counting.list_counts_as_set(route, n => pins.has(n), n => pins.has(n), start.paths.size)
  prove route.count(path => not pins.has(path)) == start.wanted()
}

proof fn fewest_follow_the_rule(start: Start, limit: Limit) {
  spec paths = start.paths
  spec carrier = start.carrier
  spec under = limit.paths

  require start.is_right() and causes.first_bad_pin(paths, carrier) is none

  claim overlap(start.pinned, under)
      + max(overlap(start.free, under) - (size_of(start.free) - start.wanted()), 0)
    == causes.fewest_under(limit, paths, carrier)

  pins = carrier.pins
  counting.list_counts_as_set(
    pins,
    n => under.has(n),
    n => start.pinned.has(n) and under.has(n),
    past_any_member,
  )
  counting.list_counts_as_set(
    pins,
    n => not under.has(n),
    n => pins.has(n) and not under.has(n),
    paths.size,
  )
  counting.gap_adds_nothing(
    paths.size,
    past_any_member,
    n => start.free.has(n) and not under.has(n),
  )
  prove size_of(start.free)
    == overlap(start.free, under) + how_many(n => start.free.has(n) and not under.has(n))
  counting.counts_add_up(
    paths.size,
    n => is_in_range(paths, carrier, n) and not under.has(n),
    n => pins.has(n) and not under.has(n),
    n => is_unpinned(paths, carrier, n) and not under.has(n),
  )
}

spec fn Choices.has_fewest(self, limit: Limit, counts: [Int]) -> Bool {
  counts.size == @options.size
    and every i, count in counts { count == @options[i].fewest(limit.paths) }
}

proof fn fewest_are_allowed(
  choices: Choices,
  limit: Limit,
  carriers: [Carrier],
  counts: [Int],
  routes: [List<Size>],
) {
  require choices.offers(routes) and rules.keeps(limit, carriers, routes)
  require choices.has_fewest(limit, counts)
  claim rules.allows(limit, carriers, counts)
  claim every i, count in counts { count <= rules.counts_under(limit, routes)[i] }

  prove every i, count in counts { count <= rules.counts_under(limit, routes)[i] } by {
    route_has_the_fewest(choices.options[i].value, routes[i], limit.paths)
  }

  fewer_branches_are_allowed(limit, carriers, rules.counts_under(limit, routes), counts)
}

proof fn full_limit_is_avoided(
  choices: Choices,
  limit: Limit,
  carriers: [Carrier],
  counts: [Int],
  routes: [List<Size>],
  carrier: Int,
) {
  require choices.offers(routes) and rules.keeps(limit, carriers, routes)
  require choices.has_fewest(limit, counts) and 0 <= carrier < counts.size == routes.size
  require choices.options[carrier].could_avoid(limit.paths)
  require not rules.allows(limit, carriers, plus_one(counts, carrier))
  claim choices.options[carrier].more_on(routes[carrier], limit.paths) == 0

  fewest_are_allowed(choices, limit, carriers, counts, routes)
  route_has_the_fewest(choices.options[carrier].value, routes[carrier], limit.paths)
  if choices.options[carrier].more_on(routes[carrier], limit.paths) > 0 {
    more = rules.counts_under(limit, routes)
    fewer_branches_are_allowed(limit, carriers, more, plus_one(counts, carrier))
  }
}

proof fn removing_lowers_count(before: BitSet, after: BitSet, removed: Int, end: Int) {
  require every n: Int {
    if after.has(n) { before.has(n) }
  }

  require before.has(removed) and not after.has(removed)
  claim count_below(after, end) + Int(0 <= removed < end) <= count_below(before, end)
}

proof fn live_choices_have_a_way(problem: Problem, choices: Choices) {
  about choices.ways(), choices.is_live_in(problem)

  require choices.is_live_in(problem)

  claim choices.ways() >= 1
}

pub spec fn differ_only_at(a: Choices, b: Choices, carrier: Int) -> Bool {
  0 <= carrier < a.options.size == b.options.size
    and every i in 0..a.options.size { i == carrier or identical(a.options[i], b.options[i]) }
}

spec fn Choices.ways_for_others(self, carrier: Int) -> Int {
  require 0 <= carrier < @options.size

  progress.product(@ways_for_each().without(carrier))
}

proof fn ways_follow_one_carrier(before: Choices, after: Choices, carrier: Int) {
  require differ_only_at(before, after, carrier)
  claim after.ways() == after.options[carrier].ways() * before.ways_for_others(carrier)

  prove after.ways_for_each().without(carrier) == before.ways_for_each().without(carrier)

  progress.factor_comes_out(after.ways_for_each(), carrier)
}

proof fn closing_rules_out_ways(before: Choices, after: Choices, carrier: Int) {
  require before.ways() >= 1 and differ_only_at(before, after, carrier)
  require after.options[carrier].ways() < before.options[carrier].ways()
  claim after.ways() < before.ways()

  // Each number of ways is that carrier's times the same positive factor.
  ways_follow_one_carrier(before, before, carrier)
  ways_follow_one_carrier(before, after, carrier)  // The other carriers haven't changed.
}

pub proof fn nodes_share_the_ways(whole: Choices, left: Choices, right: Choices, carrier: Int) {
  require differ_only_at(whole, left, carrier) and differ_only_at(whole, right, carrier)
  require whole.options[carrier].ways()
    == left.options[carrier].ways() + right.options[carrier].ways()
  claim whole.ways() == left.ways() + right.ways()

  ways_follow_one_carrier(whole, whole, carrier)
  ways_follow_one_carrier(whole, left, carrier)   // Each node has the same other factor,
  ways_follow_one_carrier(whole, right, carrier)  // so the ways add up as that carrier's do.
}

pub proof fn root_has_every_way(problem: Problem, root: Choices) {
  require root.is_root_of(problem)
  require every carrier in problem.carriers { causes.first_bad_pin(problem.paths, carrier) is none }
  claim root.ways() == progress.ways_to_place(problem)

  prove root.ways_for_each()
    == problem.carriers.map(carrier => progress.ways_for(problem.paths, carrier))
}
