// Works out how much of a limit some carriers take.

import ./rules { Carrier, taken_by, total_of, twice_bottom, twice_top }
import ./sheet { Measure }

// The shares of any more carriers might not add up in 128 bits.
pub const max_carriers = (1 << 31) - 1

// An odd width puts a carrier's edges between two whole kilohertz, so edges are counted in halves.
pub type HalfKhz = Int where -(1 << 32) < it < 3 << 32

pub data Extent { low: HalfKhz, high: HalfKhz }

pub fn extent_of(carrier: Carrier) -> Extent {
  claim result.low == twice_bottom(carrier) and result.high == twice_top(carrier)

  center = 2 * Int(carrier.center_khz)
  Extent { low: center - carrier.width_khz, high: center + carrier.width_khz }
}

// Returns how much a branch takes of a budget that's added up, which a span or a gap isn't.
pub fn share_of(measure: Measure, carrier: Carrier) -> u32 {
  claim result == taken_by(measure, carrier)

  match measure {
    :power => carrier.power_mw
    :span | :gap => 0
    :slots => 1
    :sized_slots(slot_khz) => carrier.width_khz.ceil_div(slot_khz)
  }
}

// How many branches a carrier has on a limit's paths.
pub type Count = Int where it >= 0

// No carrier adds more than this to a total.
const most_per_carrier: i128 = 1 << 95

// The sum of some carriers' shares, and their outermost edges if there are any carriers.
pub data Load { total: i128 = 0, extent: Extent? = none }

// Returns the load of the carriers, with each taken as many times as `counts` says.
pub fn load_of(measure: Measure, carriers: [Carrier], counts: [Count]) -> Load {
  proved require counts.size == carriers.size <= max_carriers
  claim is_load_of(result, measure, carriers, counts)
  claim result.can_grow()

  var load = Load {}
  for i, carrier in carriers {
    invariant is_load_of(load, measure, carriers[..i], counts)
    invariant 0 <= load.total <= i * most_per_carrier

    if counts[i] > 0 { load = load.plus(measure, carrier, counts[i]) }
  }

  load
}

pub spec fn is_load_of(load: Load, measure: Measure, carriers: [Carrier], counts: [Int]) -> Bool {
  counts.size >= carriers.size
    and load.total == total_of(measure, carriers, counts)
    and match load.extent {
      none => every i in 0..carriers.size { counts[i] <= 0 }
      some(extent) => {
        every i, carrier in carriers {
          if counts[i] > 0 {
            extent.low <= twice_bottom(carrier) and twice_top(carrier) <= extent.high
          }
        }
          and any i, carrier in carriers { counts[i] > 0 and twice_bottom(carrier) == extent.low }
          and any i, carrier in carriers { counts[i] > 0 and twice_top(carrier) == extent.high }
      }
    }
}

pub spec fn Load.can_grow(self) -> Bool { 0 <= @total <= max_carriers * most_per_carrier }

pub fn Load.plus(self, measure: Measure, carrier: Carrier, count: Count) -> Load {
  proved require @can_grow()

  added = extent_of(carrier)
  before = @extent else added
  Load {
    total: @total + i128(count) * i128(share_of(measure, carrier)),
    extent: Extent { low: min(before.low, added.low), high: max(before.high, added.high) },
  }
}

// Returns the least budget that would be enough for this load.
pub fn Load.needed(self, measure: Measure) -> i128 {
  if measure is not :span { return @total }
  extent = @extent else return 0
  i128((extent.high - extent.low).ceil_div(2))
}
