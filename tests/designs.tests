// Radios that are made of many alike antennas, in several designs.

import random
import ./model { Budget, Radio }

pub const low = (1805000, 1880000)
pub const mid = (2110000, 2170000)
pub const high = (2620000, 2690000)

pub fn amplifier(power_mw: Int, take paths: List<Int>) -> Budget {
  Budget { kind: :amplifier, amount: power_mw, paths }
}

// The paths and amplifiers of one antenna.
pub type Design = array | twin | two_alike_amplifiers | two_paths_to_a_band

pub fn Design.antenna(self) -> Radio {
  match self {
    :array => Radio { ranges: [low, mid, high], budgets: [amplifier(80000, [0, 1, 2])] }
    :twin => Radio {
      ranges: [low, mid, low],
      budgets: [amplifier(40000, [0, 1]), amplifier(40000, [2]), amplifier(30000, [1])],
    }
    :two_alike_amplifiers => Radio {
      ranges: [low, mid, low, mid],
      budgets: [amplifier(40000, [0, 1]), amplifier(40000, [2, 3])],
    }
    :two_paths_to_a_band => Radio {
      ranges: [low, mid, low, mid],
      budgets: [amplifier(80000, [0, 1, 2, 3])],
    }
  }
}

// Antenna n has its paths after those of antenna n - 1.
pub fn radio_of(antenna: Radio, count: Int, gap_khz: Int = 0) -> Radio {
  var radio = Radio { ranges: [], budgets: [] }
  all = Budget {
    kind: :antenna,
    amount: gap_khz,
    paths: List.filled_by(antenna.ranges.size, i => i),
  }

  for _ in 0..count {
    for budget in antenna.budgets + [all] {
      radio.budgets.push(Budget { ..budget, paths: budget.paths.map(i => radio.ranges.size + i) })
    }

    radio.ranges.extend(antenna.ranges)
  }

  radio
}

// Returns the same radio, with its lines in another order.
pub fn shuffled(edit rng: random.Rng, radio: Radio) -> Radio {
  var places = List.filled_by(radio.ranges.size, i => i), mixed = copy radio
  rng.shuffle(edit places)
  for path, range in radio.ranges { mixed.ranges[places[path]] = range }
  for edit budget in mixed.budgets { budget.paths = budget.paths.map(path => places[path]) }
  rng.shuffle(edit mixed.budgets)
  mixed
}

// Returns the Array radio's sheet. Antenna n has paths 3n to 3n + 2, one for each band. Limit 2n is
// its amplifier, and it's 2n + 1.
pub fn array_sheet(count: Int, gap_khz: Int = 0) -> Text {
  radio_of(Design.array.antenna(), count, gap_khz).sheet_text()
}
