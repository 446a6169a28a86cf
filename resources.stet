// What the members of a pool each have some of, and how much of it a branch takes.

part proofs/resources

import bitset { BitSet }
import ./choices { Choices }
import ./load { HalfKhz, extent_of, share_of }
import ./rules { Carrier, allows, taken_by, twice_bottom, twice_top }
import ./sheet { Limit, Measure }

pub type Resource =
  // The budget of an amplifier or a pool of slots.
  | budget(Measure)
  // One frequency on an antenna. Any two carriers that hold it are too close, so there's room for
  // just one branch.
  | frequency(Spot)

// A carrier holds the frequencies from its lower edge until this gap above its upper edge.
pub data Spot { at: HalfKhz, gap_khz: u32 }

pub spec fn Resource.is_in(self, limit: Limit) -> Bool {
  match self {
    :budget(measure) => limit.measure == measure and measure is not :span | :gap
    :frequency(spot) => limit.measure is :gap and spot.gap_khz <= limit.budget
  }
}

pub spec fn Resource.share(self, carrier: Carrier) -> Int {
  claim result >= 0

  match self {
    :budget(measure) => taken_by(measure, carrier)
    :frequency(spot) =>
      Int(twice_bottom(carrier) <= spot.at < twice_top(carrier) + 2 * spot.gap_khz)
  }
}

pub fn Resource.room_in(self, limit: Limit) -> u32 {
  if self is :frequency(_) { 1 } else { limit.budget }
}

// Returns none if the carrier has nothing to do with this resource.
pub fn Resource.share_for(self, carrier: Carrier) -> u32? {
  claim (result else 0) == @share(carrier)

  match self {
    :budget(measure) => share_of(measure, carrier)
    :frequency(spot) => {
      (from, until) = held_by(carrier, spot.gap_khz)
      if from <= spot.at < until { 1 } else { none }
    }
  }
}

fn held_by(carrier: Carrier, gap_khz: u32) -> (HalfKhz, Int) {
  extent = extent_of(carrier)
  (extent.low, extent.high + 2 * Int(gap_khz))
}

// Returns the frequencies at which the number of branches on these paths peaks, busiest first.
pub fn busy_spots(carriers: [Carrier], root: Choices, paths: BitSet, gap_khz: u32) -> List<Spot> {
  proved require root.options.size == carriers.size
  claim every spot in result { spot.gap_khz == gap_khz }

  // The counts only serve to rank the peaks, so they're floats, which can't overflow.
  var changes = List<(Int, F64)>()
  for i, carrier in carriers {
    branches = F64(root.options[i].fewest_on(paths))
    (from, until) = held_by(carrier, gap_khz)
    if branches > 0.0 { changes.append([(from, branches), (until, -branches)]) }
  }

  var peaks = List<(F64, Spot)>(), level = 0.0, last_rise: HalfKhz? = none
  for (frequency, change) in changes.sorted_by(pair => pair) {
    if change < 0.0 and level > 1.0 and last_rise is some(at) {
      peaks.push((level, Spot { at, gap_khz }))
    }

    last_rise = if change > 0.0 { HalfKhz.of(frequency) } else { none }
    level += change
  }

  peaks.sorted_by(peak => -peak.0).map(peak => peak.1)
}
