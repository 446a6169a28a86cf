// How counting the items of a list relates to counting the members of a set.

part of counting

pub proof fn gap_adds_nothing(from: Int, to: Int, is_counted: fn(Int) -> Bool) {
  require 0 <= from <= to and every n in from..to { not is_counted(n) }
  decreases to
  claim count_up_to(to, is_counted) == count_up_to(from, is_counted)

  if from < to { gap_adds_nothing(from, to - 1, is_counted) }
}

pub proof fn overlap_skips_gap(a: BitSet, b: BitSet, from: Int, to: Int) {
  require 0 <= from <= to <= past_any_member and every n in from..to { not (a.has(n) and b.has(n)) }
  claim overlap_below(a, b, to) == overlap_below(a, b, from)
  claim overlap_below(a, b, to + 1) == overlap_below(a, b, from) + Int(a.has(to) and b.has(to))
}

pub proof fn counts_add_up(
  end: Int,
  whole: fn(Int) -> Bool,
  left: fn(Int) -> Bool,
  right: fn(Int) -> Bool,
) {
  require every n in 0..end { Int(whole(n)) == Int(left(n)) + Int(right(n)) }
  decreases max(end, 0)
  claim count_up_to(end, whole) == count_up_to(end, left) + count_up_to(end, right)

  if end > 0 { counts_add_up(end - 1, whole, left, right) }
}

// `is_member` accepts just the numbers in the list that `is_counted` accepts.
pub proof fn list_counts_as_set(
  numbers: [Int],
  is_counted: fn(Int) -> Bool,
  is_member: fn(Int) -> Bool,
  end: Int,
) {
  require numbers.all_distinct(n => n) and every n in numbers { 0 <= n < end }
  require every n in 0..end { is_member(n) == (numbers.has(n) and is_counted(n)) }
  claim numbers.count(is_counted) == count_up_to(end, is_member)

  each_item_counts_once(numbers, is_counted, end)
}

proof fn each_item_counts_once(numbers: [Int], is_counted: fn(Int) -> Bool, end: Int) {
  require numbers.all_distinct(n => n) and every n in numbers { 0 <= n < end }
  claim numbers.count(is_counted) == count_up_to(end, n => numbers.has(n) and is_counted(n))

  last = numbers.last() else return
  rest = numbers[..numbers.size - 1]
  each_item_counts_once(rest, is_counted, end)
  count_differs_at(
    range_list(0, end),
    last,
    n => numbers.has(n) and is_counted(n),
    n => rest.has(n) and is_counted(n),
  )
}

pub proof fn route_counts_as_set(route: [Size], used: BitSet, paths: BitSet) {
  require is_ascending(route) and every n: Int { used.has(n) == includes(route, n) }
  claim route.count(path => paths.has(path)) == overlap(used, paths)

  list_counts_as_set(route, n => paths.has(n), n => used.has(n) and paths.has(n), past_any_member)
}

// Adding up limit by limit counts each path at least once, if it's under any of them.
pub proof fn limits_cover_paths(
  route: [Size],
  limits: [Limit],
  is_covered: fn(Int) -> Bool,
  count_for: fn(Limit) -> Int,
) {
  require every path in route {
    if is_covered(path) {
      any limit in limits { limit.paths.has(path) }
    }
  }

  require every limit in limits {
    count_for(limit) >= route.count(path => is_covered(path) and limit.paths.has(path))
  }

  claim route.count(path => is_covered(path)) <= limits.sum(count_for)

  sum_by_rows_or_columns(
    route,
    limits,
    (path, limit) => Int(is_covered(path) and limit.paths.has(path)),
    path => limits.sum(limit => Int(is_covered(path) and limit.paths.has(path))),
    limit => route.count(path => is_covered(path) and limit.paths.has(path)),
  )
  prove route.count(path => is_covered(path))
    <= route.sum(path => limits.sum(limit => Int(is_covered(path) and limit.paths.has(path))))
}
