// Why sorting an antenna's carriers lists none of them twice.

part of spacing

proof fn sorting_repeats_nothing(before: [Size], after: [Size]) {
  require is_ascending(before) and is_permutation(before, after)
  claim after.all_distinct(index => index)
}
