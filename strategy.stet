// Decides what a search tries next. That changes how soon it gets an answer, and which assignment
// it finds, but never whether there is one.

import ./choices { Choices }
import ./rules { Carrier }

// A search restarts after this many dead ends, and then waits half as long again each time.
const first_restart = 30

pub type Strategy {
  // How many dead ends each carrier's choice has led straight to. These only serve as weights, so
  // they're floats, which can't overflow.
  pub readonly dead_ends: List<F64>,
  pub readonly patience: Int = first_restart,
  pub readonly since_restart: Int = 0,
}
  claim 0 <= @since_restart < @patience and @patience >= first_restart

pub fn Strategy.new(carrier_count: Size) -> Strategy {
  Strategy { dead_ends: List.filled(carrier_count, 0.0) }
}

// Returns true if the search should start again, so that the carriers that have turned out to be
// hard are placed first. Otherwise it would fail on them under every arrangement of the easy ones.
pub fn Strategy.note_dead_end(edit self, carrier: Size?) -> Bool {
  proved require if carrier is some(index) { index < @dead_ends.size }
  claim @dead_ends.size == old @dead_ends.size
  claim if result {
    old @since_restart + 1 == old @patience
      and @since_restart == 0
      and @patience == min(old @patience + old @patience / 2, Int.max_value())
  } else {
    @since_restart == old @since_restart + 1 and @patience == old @patience
  }

  if carrier is some(index) { @dead_ends[index] += 1.0 }
  @since_restart += 1
  if @since_restart < @patience { return false }

  // Any patience gives a right answer, so it can stop growing at the largest Int.
  @patience = @patience.saturating_add(@patience / 2)
  @since_restart = 0
  true
}

// Of the carriers that still have a choice, returns the one that looks hardest to place.
pub fn Strategy.next_carrier(self, carriers: [Carrier], choices: Choices) -> Size? {
  proved require choices.options.size == carriers.size == @dead_ends.size
  claim if result is some(index) { index < carriers.size and choices.options[index].wanted > 0 }
  claim if result is none {
    every options in choices.options { options.wanted == 0 }
  }

  var best: (Ease, Size)? = none
  for i, carrier in carriers {
    options = choices.options[i].value
    if options.wanted == 0 { continue }
    paths_per_dead_end = (F64(options.spare) + 1.0) / (@dead_ends[i] + 1.0)
    ease = (paths_per_dead_end, -Int(carrier.power_mw), -Int(carrier.width_khz))
    if best is some((least, _)) and least <= ease { continue }
    best = (ease, i)
  }

  (try best).1
}

type Ease = (F64, Int, Int)
