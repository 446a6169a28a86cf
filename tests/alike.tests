// What README.md promises for 16 or 32 alike antennas, tried on several designs of antenna, and
// with the sheet's lines in any order.

import random
import ./model { Budget, Radio }
import /carrierfit { Verdict, fit }
import /compile { compile }
import /rules { Carrier }

const low = (1805000, 1880000)
const mid = (2110000, 2170000)
const high = (2620000, 2690000)
const centers: List<u32> = [1815000, 1835000, 1855000, 2120000, 2140000, 2160000, 2630000, 2650000]

fn amplifier(power_mw: Int, take paths: List<Int>) -> Budget {
  Budget { kind: :amplifier, amount: power_mw, paths }
}

// The paths and amplifiers of one antenna.
type Design = array | twin | two_alike_amplifiers | two_paths_to_a_band

fn Design.antenna(self) -> Radio {
  match self {
    :array => Radio { ranges: [low, mid, high], budgets: [amplifier(80000, [0, 1, 2])] }
    :twin => Radio {
      ranges: [low, mid, low],
      budgets: [amplifier(40000, [0, 1]), amplifier(40000, [2]), amplifier(30000, [1])],
    }
    :two_alike_amplifiers => Radio {
      ranges: [low, mid, low, mid],
      budgets: [amplifier(40000, [0, 1]), amplifier(40000, [2, 3])],
    }
    :two_paths_to_a_band => Radio {
      ranges: [low, mid, low, mid],
      budgets: [amplifier(80000, [0, 1, 2, 3])],
    }
  }
}

// Antenna n has its paths after those of antenna n - 1.
fn radio_of(antenna: Radio, count: Int) -> Radio {
  var radio = Radio { ranges: [], budgets: [] }
  all = Budget { kind: :antenna, amount: 0, paths: List.filled_by(antenna.ranges.size, i => i) }
  for _ in 0..count {
    for budget in antenna.budgets + [all] {
      radio.budgets.push(Budget { ..budget, paths: budget.paths.map(i => radio.ranges.size + i) })
    }

    radio.ranges.extend(antenna.ranges)
  }

  radio
}

fn shuffled(edit rng: random.Rng, radio: Radio) -> Radio {
  var places = List.filled_by(radio.ranges.size, i => i), mixed = copy radio
  rng.shuffle(edit places)
  for path, range in radio.ranges { mixed.ranges[places[path]] = range }
  for edit budget in mixed.budgets { budget.paths = budget.paths.map(path => places[path]) }
  rng.shuffle(edit mixed.budgets)
  mixed
}

fn verdict(radio: Radio, carriers: [Carrier], max_steps: u64 = 10_000_000) -> Verdict {
  fit(compile(radio.sheet_text()), carriers, max_steps).verdict
}

// Returns carriers that one antenna can send, each pinned to its path. None could have more power,
// which comes in steps of this size.
fn fill(edit rng: random.Rng, antenna: Radio, frequencies: [u32], step_mw: Int) -> List<Carrier> {
  var carriers =
    frequencies.map(center_khz => Carrier { center_khz, width_khz: 20000, power_mw: 0 })
  for edit carrier in carriers { carrier.pins = rng.sample(antenna.paths_for(carrier), 1) }

  for is_last_round in [false, true] {
    for i in 0..carriers.size {
      rooms = antenna.budgets
        .filter(budget => budget.paths.has(carriers[i].pins[0]))
        .map(budget => {
          users = carriers.filter(carrier => budget.paths.has(carrier.pins[0]))
          budget.amount - users.sum(carrier => Int(carrier.power_mw))
        })

      room = rooms.min() else panic("every path has an amplifier")
      carriers[i].power_mw += u32(
        if is_last_round { room } else { step_mw * rng.between(0, room / 2 / step_mw) }
      )
    }
  }

  carriers
}

// Returns what each group of antennas sends, pinned to that group's paths.
fn groups_of(edit rng: random.Rng, antenna: Radio, count: Int, groups: Int) -> List<List<Carrier>> {
  usable = centers.filter(center_khz => {
    not antenna.paths_for(Carrier { center_khz, width_khz: 20000, power_mw: 0 }).is_empty()
  })

  size = count / groups
  step_mw = rng.choice([1, 1000, 1000, 5000]) else never
  var frequencies = rng.sample(usable, rng.between(3, 4)), sent = List<List<Carrier>>()
  for group in 0..groups {
    if rng.chance(0.2) { frequencies = rng.sample(usable, rng.between(1, 4)) }
    sent.push(fill(edit rng, antenna, frequencies, step_mw).map(carrier => Carrier {
      ..carrier,
      branches: u32(size),
      pins: List.filled_by(size, n => (n * groups + group) * antenna.ranges.size + carrier.pins[0]),
    }))
  }

  sent
}

test "two or four equal groups of antennas can each send any carriers that their amplifiers allow" {
  antenna = each(Design.all).antenna()
  count = each(16, 32)
  seed = each(0..16)
  var rng = random.new(count + seed), radio = radio_of(antenna, count)
  if seed % 2 == 1 { radio = shuffled(edit rng, radio) }

  var carriers = groups_of(edit rng, antenna, count, if seed == 0 { 2 } else { 4 })
    .flat_map(group => group.map(carrier => Carrier { ..carrier, pins: [] }))
  rng.shuffle(edit carriers)
  expect verdict(radio, carriers) is :assigned(_)
}

test "the groups are still found if the carriers at one frequency are on air" {
  antenna = each(Design.all).antenna()
  var rng = random.new(each(0..6)), carriers = List<Carrier>()
  for group in groups_of(edit rng, antenna, 32, 4) {
    for at, carrier in group {
      carriers.push(Carrier {
        ..carrier,
        pins: [],
        present_paths: if at == 0 { carrier.pins } else { [] },
      })
    }
  }

  rng.shuffle(edit carriers)
  :assigned(routes) = verdict(radio_of(antenna, 32), carriers) else panic("assigned")
  for i, carrier in carriers { expect model.stays(carrier, routes[i]) }
}

test "the groups are still found if limits are shared by pairs of antennas, or by all of them" {
  var radio = radio_of(Design.array.antenna(), 32)
  sharers = each(2, 32)
  (kind, share) = each((model.Kind.amplifier, 80000), (model.Kind.slots, 3))
  for first in 0..32 by sharers {
    paths = List.filled_by(3 * sharers, i => 3 * first + i)
    radio.budgets.push(Budget { kind, amount: share * sharers, paths })
  }

  var carriers = List<Carrier>()
  for band, powers in [[15, 25, 10, 25], [35, 40, 65, 25], [30, 15, 5, 30]] {
    for watts in powers {
      power_mw = u32(1000 * watts)
      carriers.push(Carrier {
        center_khz: centers[3 * band],
        width_khz: 20000,
        power_mw,
        branches: 8,
      })
    }
  }

  seed = each(0..3)
  var rng = random.new(seed)
  if seed > 0 { radio = shuffled(edit rng, radio) }
  expect verdict(radio, carriers) is :assigned(_)
}

test "the groups are still found if every path has a twin, and the powers are nearly equal" {
  powers: List<(u32, List<u32>)> = [
    (1815000, [18426, 19931, 21851, 22106]),
    (1835000, [19401, 19931, 20280, 22164]),
    (1855000, [16838, 17377, 19939, 21732]),
    (2160000, [18337, 19935, 20146, 20768]),
  ]

  var carriers = powers.flat_map(((center_khz, row)) => {
    row.map(power_mw => Carrier { center_khz, width_khz: 20000, power_mw, branches: 8 })
  })

  var rng = random.new(each(0..2))
  rng.shuffle(edit carriers)
  expect verdict(radio_of(Design.two_paths_to_a_band.antenna(), 32), carriers) is :assigned(_)
}

test "a cap on paths that a request can't use doesn't hide that it wants too much power" {
  radio = radio_of(Design.twin.antenna(), 32)
  first = Carrier { center_khz: 1815000, width_khz: 20000, power_mw: 40000, branches: 32 }
  second = Carrier { ..first, center_khz: 1835000 }
  third = Carrier { ..first, center_khz: 1855000, power_mw: 20000 }
  expect verdict(radio, [first, Carrier { ..second, power_mw: 20000 }, third]) is :assigned(_)
  expect verdict(radio, [first, second, Carrier { ..third, branches: 16 }]) is :refused(_)
}

// Each path has an amplifier, which it may share, and there are caps on any paths at all.
fn random_antenna(edit rng: random.Rng) -> Radio {
  ranges = [low, low, mid, mid, high][..rng.between(3, 5)]
  paths = List.filled_by(ranges.size, i => i)
  var budgets = paths.group_by(_ => rng.below(3)).values().map(fed => amplifier(40000, fed))
  for _ in 0..rng.between(1, 4) {
    budgets.push(amplifier(rng.between(10000, 60000), rng.sample(paths, rng.between(1, 3))))
  }

  Radio { ranges, budgets }
}

// Returns the least total of any of an antenna's limits that are on all of these paths between
// them.
fn capacity(antenna: Radio, paths: [Int]) -> Int {
  var sets: List<List<Budget>> = [[]]
  for budget in antenna.budgets { sets.append(sets.map(set => set + [budget])) }
  covers = sets.filter(set => paths.all(path => set.any(budget => budget.paths.has(path))))
  covers.map(set => set.sum(budget => budget.amount)).min() else panic("every path has a limit")
}

test "a request for more power or slots than there are is refused, however the limits overlap" {
  count = each(16, 32)
  is_slots = each(false, true)
  var rng = random.new(count + each(0..30))
  var antenna = random_antenna(edit rng)
  if is_slots {
    for edit budget in antenna.budgets {
      budget = Budget { ..budget, kind: :sized_slots(100), amount: budget.amount / 1000 }
    }
  }

  var carriers = rng.sample(centers, rng.between(3, 8))
    .map(center_khz => Carrier { center_khz, width_khz: 20000, power_mw: 0 })
    .filter(carrier => not antenna.paths_for(carrier).is_empty())
  for edit carrier in carriers { carrier.branches = u32(rng.between(count / 2, count)) }
  offered = count * capacity(antenna, carriers.flat_map(carrier => antenna.paths_for(carrier)))
  share = u32(offered / carriers.sum(model.branches) + 1)
  for edit carrier in carriers {
    if is_slots { carrier.width_khz = 100 * share } else { carrier.power_mw = share }
  }

  // Any further steps would all go on cutting the conflict down.
  radio = shuffled(edit rng, radio_of(antenna, count))
  expect verdict(radio, carriers, 20_000) is :refused(_)
}
