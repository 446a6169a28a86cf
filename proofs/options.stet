// Why no route among a carrier's options has fewer branches on some paths than it's counted for.

part of options

proof fn overlap_is_part(set: BitSet, paths: BitSet) {
  claim 0 <= overlap(set, paths) <= size_of(set)
  claim (overlap(set, paths) == size_of(set)) == paths.has_all(set)
  claim (overlap(set, paths) > 0) == paths.has_any(set)

  prove size_of(set) == overlap(set, paths) + how_many(n => set.has(n) and not paths.has(n))
}

proof fn one_fewer(before: BitSet, after: BitSet, path: Size) {
  require before.has(path) and every n: Int { after.has(n) == (before.has(n) and n != path) }
  claim size_of(after) == size_of(before) - 1

  count_differs_at(range_list(0, past_any_member), path, n => before.has(n), n => after.has(n))
}

proof fn route_takes_all(route: [Size], free: BitSet) {
  require is_ascending(route) and route.count(path => free.has(path)) == size_of(free)
  claim every path: Int {
    if free.has(path) { includes(route, path) }
  }

  counting.list_counts_as_set(
    route,
    n => free.has(n),
    n => includes(route, n) and free.has(n),
    past_any_member,
  )
}

pub proof fn route_has_the_fewest(options: Options, route: [Size], paths: BitSet) {
  require options.offers(route)
  claim route.count(path => paths.has(path))
    == overlap(options.taken, paths) + options.more_on(route, paths)
  claim options.more_on(route, paths) >= options.fewest_more(paths)

  taken = options.taken
  free = options.free
  counting.list_counts_as_set(
    route,
    n => taken.has(n) and paths.has(n),
    n => taken.has(n) and paths.has(n),
    past_any_member,
  )
  counting.list_counts_as_set(
    route,
    n => free.has(n) and not paths.has(n),
    n => includes(route, n) and free.has(n) and not paths.has(n),
    past_any_member,
  )
  prove how_many(n => includes(route, n) and free.has(n) and not paths.has(n))
    <= size_of(free) - overlap(free, paths)
}

pub proof fn offered_route_has_paths(options: Options, route: [Size]) {
  require options.offers(route)
  claim options.spare >= 0

  route_has_the_fewest(options, route, options.taken)
}

pub proof fn wanted_path_is_free(options: Options) {
  require options.spare >= 0
  claim (options.wanted > 0) == any path: Int { options.free.has(path) }
}

pub proof fn one_path_can_be_avoided(options: Options, alone: BitSet, path: Size) {
  require options.spare >= 0 and options.free.has(path)
  require every n: Int { alone.has(n) == (n == path) }
  claim options.could_avoid(alone) and overlap(options.free, alone) == 1
  claim every route: List<Size> { includes(route, path) or options.more_on(route, alone) == 0 }

  overlap_is_part(options.free, alone)
  counting.overlap_skips_gap(options.free, alone, path + 1, past_any_member)
}

// Once every branch has a path, there's only one route.
pub proof fn only_route(options: Options, route: [Size], listed: [Size]) {
  require options.offers(route) and options.wanted == 0
  require is_ascending(listed) and every path: Size { listed.has(path) == options.taken.has(path) }
  claim route == listed

  same_paths_in_same_order(route, listed)
}

proof fn same_paths_in_same_order(a: [Size], b: [Size]) {
  require is_ascending(a) and is_ascending(b)
  require every path in a { b.has(path) }
  require every path in b { a.has(path) }
  claim a == b

  if a.last() is some(last) and b.last() is some(other) {
    same_paths_in_same_order(a[..a.size - 1], b[..b.size - 1])
  }
}
