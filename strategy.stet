// Decides what a search tries next. That changes how soon it gets an answer, and which assignment
// it finds, but never whether there is one.

import bitset { BitSet }
import ./choices { Choices }
import ./options { Options, wanted_path_is_free }
import ./problem { Problem }
import ./sheet { Limit }

// A search restarts after this many dead ends, and then waits half as long again each time.
const first_restart = 30

pub type Strategy {
  // How many dead ends each carrier's choice has led straight to. These only serve as weights, so
  // they're floats, which can't overflow.
  pub readonly dead_ends: List<F64>,
  pub readonly patience: Int = first_restart,
  pub readonly since_restart: Int = 0,
  has_antennas: Bool,
  // Every other attempt finishes with one antenna before it starts on the next. That finds a mix of
  // carriers that fills each one, where placing a whole carrier at a time can miss it.
  goes_by_antenna: Bool = false,
}
  claim 0 <= @since_restart < @patience and @patience >= first_restart

pub fn Strategy.new(problem: Problem) -> Strategy {
  Strategy {
    dead_ends: List.filled(problem.carriers.size, 0.0),
    has_antennas: problem.limits.any(limit => limit.measure is :gap),
  }
}

// Returns true if the search should start again, so that the carriers that have turned out to be
// hard are placed first. Otherwise it would fail on them under every arrangement of the easy ones.
pub fn Strategy.note_dead_end(edit self, carrier: Size?) -> Bool {
  proved require if carrier is some(index) { index < @dead_ends.size }
  claim @dead_ends.size == old @dead_ends.size
  claim if result {
    old @since_restart + 1 == old @patience
      and @since_restart == 0
      and @patience == min(old @patience + old @patience / 2, Int.max_value())
  } else {
    @since_restart == old @since_restart + 1 and @patience == old @patience
  }

  if carrier is some(index) { @dead_ends[index] += 1.0 }
  @since_restart += 1
  if @since_restart < @patience { return false }

  // Any patience gives a right answer, so it can stop growing at the largest Int.
  @patience = @patience.saturating_add(@patience / 2)
  @since_restart = 0
  @goes_by_antenna = @has_antennas and not @goes_by_antenna
  true
}

// A carrier, and one of its free paths.
pub data Move { carrier: Size, path: Size }

// Of the carriers that still have a choice, picks the one that looks hardest to place.
pub fn Strategy.next_move(self, problem: Problem, choices: Choices) -> Move? {
  proved require choices.options.size == problem.carriers.size == @dead_ends.size
  proved require every options in choices.options { options.spare >= 0 }
  claim if result is some(move) {
    move.carrier < choices.options.size and choices.options[move.carrier].free.has(move.path)
  }

  claim if result is none {
    every options in choices.options { options.wanted == 0 }
  }

  antenna = if @goes_by_antenna { first_open_antenna(problem.limits, choices) } else { none }
  var best: (Ease, Size)? = none
  for i, carrier in problem.carriers {
    invariant match best {
      some((_, index)) => index < i and can_move(choices.options[index].value, antenna)
      none => every done in 0..i { not can_move(choices.options[done].value, antenna) }
    }

    options = choices.options[i].value
    proof wanted_path_is_free(options)
    if options.wanted == 0 { continue }
    if antenna is some(limit) and not limit.paths.has_any(options.free) { continue }
    paths_per_dead_end = (F64(options.spare) + 1.0) / (@dead_ends[i] + 1.0)
    ease = (paths_per_dead_end, -Int(carrier.power_mw), -Int(carrier.width_khz))
    if best is some((least, _)) and least <= ease { continue }
    best = (ease, i)
  }

  carrier = (try best).1
  var paths = copy choices.options[carrier].free
  if antenna is some(limit) { paths.retain_all(limit.paths) }
  Move { carrier, path: paths.first_from(0) else never }
}

type Ease = (F64, Int, Int)

spec fn can_move(options: Options, antenna: Limit?) -> Bool {
  match antenna {
    some(limit) => limit.paths.has_any(options.free)
    none => options.wanted > 0
  }
}

// Returns the first antenna that some carrier may still take or leave.
fn first_open_antenna(limits: [Limit], choices: Choices) -> read Limit? {
  claim if result is some(limit) {
    any options in choices.options { limit.paths.has_any(options.free) }
  }

  var free = BitSet.new()
  for options in choices.options {
    invariant every path: Int {
      if free.has(path) {
        any other in choices.options { other.free.has(path) }
      }
    }

    free.add_all(options.free)
  }

  limits.first_where(limit => limit.measure is :gap and limit.paths.has_any(free))
}
