// Checks the gaps between the carriers on one antenna. Only neighbors are compared, since a pass
// that compared every pair would do far more work than it pays for.

import ./load { Count, extent_of }
import ./rules { Carrier, are_apart, is_ascending }

// Says that these are the indexes of the carriers that are counted, once each and by frequency.
pub spec fn is_lineup_of(lineup: [Size], carriers: [Carrier], counts: [Int]) -> Bool {
  counts.size == carriers.size
    and every index in lineup { index < carriers.size and counts[index] > 0 }
    and every i, count in counts { count <= 0 or lineup.has(i) }
    and lineup.all_distinct(index => index)
    and is_in_order(lineup, carriers)
}

pub spec fn is_in_order(lineup: [Size], carriers: [Carrier]) -> Bool {
  every index in lineup { index < carriers.size } and every at, index in lineup {
    every earlier in 0..at {
      carriers[lineup[earlier]].center_khz <= carriers[index].center_khz
    }
  }
}

pub spec fn is_spaced(lineup: [Size], carriers: [Carrier], gap_khz: Int) -> Bool {
  require every index in lineup { index < carriers.size }

  every at, index in lineup {
    every earlier in 0..at {
      are_apart(carriers[lineup[earlier]], carriers[index], gap_khz)
    }
  }
}

pub fn line_up(carriers: [Carrier], counts: [Count]) -> List<Size> {
  proved require counts.size == carriers.size
  claim is_lineup_of(result, carriers, counts)

  var lineup = List<Size>()
  for i, count in counts {
    invariant is_ascending(lineup) and every index in lineup { index < i and counts[index] > 0 }
    invariant every done in 0..i { counts[done] <= 0 or lineup.has(done) }

    if count > 0 { lineup.push(i) }
  }

  lineup.sort_by_int(i => carriers[i].center_khz)
  lineup
}

pub fn has_close_pair(lineup: [Size], carriers: [Carrier], gap_khz: u32) -> Bool {
  proved require is_in_order(lineup, carriers)
  claim result != is_spaced(lineup, carriers, gap_khz)

  for at in 1..lineup.size {
    // A carrier that's apart from the one below it is further still from all the others below.
    invariant is_spaced(lineup[..min(at, lineup.size)], carriers, gap_khz)

    if is_too_close(carriers[lineup[at - 1]], carriers[lineup[at]], gap_khz) { return true }
  }

  false
}

// The carriers of the lineup have to be apart from each other.
pub fn is_too_close_to_any(
  lineup: [Size],
  carriers: [Carrier],
  other: Carrier,
  gap_khz: u32,
) -> Bool {
  proved require every index in lineup { index < carriers.size }
  claim if result {
    any index in lineup { not are_apart(carriers[index], other, gap_khz) }
  }

  above = lineup.partition_point(i => carriers[i].center_khz < other.center_khz)
  (above > 0 and is_too_close(carriers[lineup[above - 1]], other, gap_khz))
    or (above < lineup.size and is_too_close(carriers[lineup[above]], other, gap_khz))
}

fn is_too_close(a: Carrier, b: Carrier, gap_khz: u32) -> Bool {
  claim result != are_apart(a, b, gap_khz)

  first = extent_of(a)
  second = extent_of(b)
  max(second.low - first.high, first.low - second.high) < 2 * Int(gap_khz)
}
