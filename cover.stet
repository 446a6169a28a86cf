// Finds the limits that say how much some paths can have in all, when several are on each path. Any
// limits give a true total, so a poor choice can only make a search slower.

import bitset { BitSet }
import ./problem { indexes }
import ./sheet { Limit, Measure }

// Limits that are on every path so far, and the paths still to come that they're also on. The
// total only serves to rank covers, so it's a float, which can't overflow.
type Cover { limits: BitSet = BitSet.new(), ahead: BitSet = BitSet.new(), total: F64 = 0.0 }

// Only limits that overlap in a long chain or a large grid leave more than this many to compare.
const max_covers = 64

// Returns the limits with this measure that have the least budget in all, and are on each of these
// paths that has any.
pub fn cheapest_cover(
  limits: [Limit],
  limits_on: Map<Size, List<Size>>,
  measure: Measure,
  take paths: BitSet,
) -> List<Size> {
  proved require every _, listed in limits_on {
    every index in listed { index < limits.size }
  }

  claim every index in result { index < limits.size and limits[index].measure == measure }

  var covers: List<Cover> = [Cover {}]
  for _ in 0..paths.count() {
    path = next_path(covers, paths) else break
    paths.remove(path)
    on_path = (limits_on.get(path) else continue).filter(i => limits[i].measure == measure)
    if on_path.is_empty() { continue }

    var extended = List<Cover>()
    for cover in take covers {
      if cover.ahead.has(path) {
        keep_if_cheap(edit extended, cover, paths)
      } else {
        for i in on_path {
          keep_if_cheap(edit extended, cover.plus(limits[i], i), paths)
        }
      }
    }

    covers = extended
  }

  // Nothing is ahead any more, so just one is left.
  indexes(limits.size).filter(i => {
    limits[i].measure == measure and covers.any(cover => cover.limits.has(i))
  })
}

// Finishes the nearest limit first, such as an antenna's amplifier, so that few covers differ
// ahead.
fn next_path(covers: [Cover], paths: BitSet) -> Size? {
  nearest = try covers.min_by(cover => (cover.ahead.is_empty(), cover.ahead.count()))
  nearest.ahead.first_from(0) else paths.first_from(0)
}

fn Cover.plus(self, limit: Limit, index: Size) -> Cover {
  var wider = Cover { ..self, total: @total + F64(limit.budget) }
  wider.limits.add(index)
  wider.ahead.add_all(limit.paths)
  wider
}

// Covers that are alike ahead need the same further limits, so only the cheapest of them is kept.
fn keep_if_cheap(edit covers: List<Cover>, take cover: Cover, to_come: BitSet) {
  cover.ahead.retain_all(to_come)
  if edit covers.first_where(rival => rival.ahead.key() == cover.ahead.key()) is some(rival) {
    if cover.total < rival.total { rival = cover }
    return
  }

  covers.push(cover)
  if covers.size > max_covers and covers.find_max_by(kept => kept.total) is some(dearest) {
    _ = covers.swap_remove(dearest)
  }
}
