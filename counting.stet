// Counts the members of sets of paths. A BitSet's own counts are faster, but proofs don't know
// them.

part proofs/counting

import bitset { BitSet }
import ./rules { includes, is_ascending }
import ./sheet { Limit }

// A set or a route only has sizes, which are all below this, so counting up to it counts them all.
pub const past_any_member = 1 << 57

// How many numbers pass a test, of all those that a set or a route could have.
pub spec fn how_many(is_counted: fn(Int) -> Bool) -> Int {
  count_up_to(past_any_member, is_counted)
}

pub spec fn count_up_to(end: Int, is_counted: fn(Int) -> Bool) -> Int {
  range_list(0, end).count(is_counted)
}

pub spec fn size_of(set: BitSet) -> Int { how_many(n => set.has(n)) }
pub spec fn overlap(a: BitSet, b: BitSet) -> Int { how_many(n => a.has(n) and b.has(n)) }

pub spec fn overlap_below(a: BitSet, b: BitSet, end: Int) -> Int {
  count_up_to(end, n => a.has(n) and b.has(n))
}

// The sets skip over each other's gaps, so this is quick if either is small.
pub fn count_shared(a: BitSet, b: BitSet) -> Size {
  claim result == overlap(a, b)

  var count = 0, from = 0
  while a.first_from(from) is some(member) {
    decreases past_any_member - from
    invariant 0 <= count <= from <= (1 << 56) + 1
    invariant count == overlap_below(a, b, from)

    if b.has(member) {
      proof overlap_skips_gap(a, b, from, member)
      count += 1
      from = member + 1
    } else {
      next = b.first_from(member) else break
      from = next
    }
  }

  proof overlap_skips_gap(a, b, from, past_any_member)
  Size(count)
}
