// Works out how much of a limit some carriers take.

import ./rules { Carrier, taken_by, twice_bottom, twice_top }
import ./sheet { Measure }

// The shares of any more carriers might not add up in 64 bits.
pub const max_carriers = (1 << 31) - 1

// An odd width puts a carrier's edges between two whole kilohertz, so edges are counted in halves.
pub type HalfKhz = Int where -(1 << 32) < it < 3 << 32

pub data Extent { low: HalfKhz, high: HalfKhz }

pub fn extent_of(carrier: Carrier) -> Extent {
  claim result.low == twice_bottom(carrier) and result.high == twice_top(carrier)

  center = 2 * Int(carrier.center_khz)
  Extent { low: center - carrier.width_khz, high: center + carrier.width_khz }
}

// Returns how much a carrier takes of a budget that's added up, which a span isn't.
pub fn share_of(measure: Measure, carrier: Carrier) -> u32 {
  claim result == taken_by(measure, carrier)

  match measure {
    :power => carrier.power_mw
    :span => 0
    :slots => 1
    :sized_slots(slot_khz) => carrier.width_khz.ceil_div(slot_khz)
  }
}

// The sum of some carriers' shares, and their outermost edges if there are any carriers.
pub data Load { total: Int = 0, extent: Extent? = none }

// Returns the load of the carriers whose indexes `is_counted` accepts.
pub fn load_of(measure: Measure, carriers: [Carrier], is_counted: pure fn(Int) -> Bool) -> Load {
  proved require carriers.size <= max_carriers
  claim is_load_of(result, measure, carriers, is_counted)
  claim result.total <= carriers.size * u32.max_value()

  var load = Load {}
  for i, carrier in carriers {
    invariant is_load_of(load, measure, carriers[..i], is_counted)
    invariant load.total <= i * u32.max_value()

    if is_counted(i) { load = load.plus(measure, carrier) }
  }

  load
}

pub spec fn is_load_of(
  load: Load,
  measure: Measure,
  carriers: [Carrier],
  is_counted: fn(Int) -> Bool,
) -> Bool {
  indexes = range_list(0, carriers.size)
  load.total == indexes.sum(i => if is_counted(i) { taken_by(measure, carriers[i]) } else { 0 })
    and match load.extent {
      none => every i in 0..carriers.size { not is_counted(i) }
      some(extent) => {
        every i, carrier in carriers {
          if is_counted(i) {
            extent.low <= twice_bottom(carrier) and twice_top(carrier) <= extent.high
          }
        }
          and any i, carrier in carriers { is_counted(i) and twice_bottom(carrier) == extent.low }
          and any i, carrier in carriers { is_counted(i) and twice_top(carrier) == extent.high }
      }
    }
}

pub fn Load.plus(self, measure: Measure, carrier: Carrier) -> Load {
  proved require @total <= max_carriers * u32.max_value()

  added = extent_of(carrier)
  before = @extent else added
  Load {
    total: @total + share_of(measure, carrier),
    extent: Extent { low: min(before.low, added.low), high: max(before.high, added.high) },
  }
}

// Returns the least budget that would be enough for this load.
pub fn Load.needed(self, measure: Measure) -> Int {
  if measure is not :span { return @total }
  extent = @extent else return 0
  (extent.high - extent.low).ceil_div(2)
}
