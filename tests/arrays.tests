// What README.md promises for radios of 16 or 32 alike antennas, and other requests to them.

import random
import ./designs { Design, amplifier, array_sheet, high, low, mid, radio_of, shuffled }
import ./helpers { verdict }
import ./model { Budget, Radio }
import /rules { Carrier }

const promised_steps: u64 = 10_000_000

const centers: List<u32> = [1815000, 1835000, 1855000, 2120000, 2140000, 2160000, 2630000, 2650000]

fn copies(count: Size, center_khz: u32, power_mw: u32, branches: Int) -> List<Carrier> {
  List.filled(count, Carrier { center_khz, width_khz: 20000, power_mw, branches: u32(branches) })
}

// Returns the power that each antenna of the Array radio sends, if the carriers are assigned.
fn powers(antennas: Size, carriers: [Carrier]) -> List<Int>? {
  :assigned(routes) = verdict(array_sheet(antennas), carriers, promised_steps) else return none
  var totals = List.filled(antennas, 0)
  for i, route in routes {
    for path in route { totals[path / 3] += carriers[i].power_mw }
  }

  totals
}

// One power at each frequency is assigned, and too many branches at one are refused.

test "three bands are each sent from every antenna" {
  count = each(16, 32)
  carriers = copies(1, 1815000, 30000, count)
    + copies(1, 2140000, 30000, count)
    + copies(1, 2650000, 20000, count)
  expect powers(count, carriers) == List.filled(count, 80000)
}

test "carriers at one frequency can take every antenna, and no more" {
  count = each(16, 32)
  expect powers(count, copies(count / 4, 1815000, 5000, 4)) == List.filled(count, 5000)

  too_many = copies(count / 4 + 1, 1815000, 5000, 4)
  :refused([reason]) = verdict(array_sheet(count), too_many, promised_steps) else {
    panic("refused for one reason")
  }

  expect reason.cause == :conflict and reason.carriers.size == count / 4 + 1
  expect reason.limits == List.filled_by(count, n => Size(2 * n + 1))
}

test "carriers that are only too close because of the gap are counted together" {
  carriers = copies(4, 1815000, 5000, 4) + copies(5, 1835199, 5000, 4)
  expect verdict(array_sheet(32, 199), carriers, promised_steps) is :assigned(_)
  expect verdict(array_sheet(32, 200), carriers, promised_steps) is :refused(_)
}

test "every amplifier can be filled exactly, in any order, but not a milliwatt further" {
  count = each(16, 32)
  var carriers = copies(count / 4, 1815000, 40000, 4)
    + copies(count / 8, 1835000, 20000, 8)
    + copies(count / 16, 2140000, 20000, 16)
  var rng = random.new(count)
  for _ in 0..10 {
    expect powers(count, carriers) == List.filled(count, 80000)
    rng.shuffle(edit carriers)
  }

  carriers[0].power_mw += 1
  expect verdict(array_sheet(count), carriers, promised_steps) is :refused(_)
}

test "amplifiers are filled exactly by carriers whose branches don't line up" {
  carriers = copies(1, 1835000, 20000, 16)
    + copies(1, 1835000, 20000, 8)
    + copies(1, 1855000, 20000, 24)
    + copies(1, 2120000, 20000, 24)
    + copies(1, 2120000, 20000, 4)
    + copies(1, 2160000, 20000, 8)
    + copies(1, 2630000, 20000, 20)
    + copies(1, 2670000, 20000, 24)
  var rng = random.new(each(0..8)), shuffled = copy carriers
  rng.shuffle(edit shuffled)
  expect powers(32, shuffled) == List.filled(32, 80000)
}

// Returns carriers at a few frequencies, which each take every antenna, and 80000 mW in all.
fn layers(edit rng: random.Rng, antennas: Int) -> List<Carrier> {
  var frequencies: List<u32> = [1815000, 1835000, 1855000, 2120000, 2140000, 2630000, 2650000]
  rng.shuffle(edit frequencies)

  var carriers = List<Carrier>(), power_left = 80000
  for at, center in frequencies[..4] {
    power = if at == 3 { power_left } else { 5000 * rng.between(0, power_left / 5000) }
    power_left -= power
    var antennas_left = antennas
    while antennas_left > 0 {
      branches = min(rng.between(1, 16), antennas_left)
      carriers.append(copies(1, center, u32(power), branches))
      antennas_left -= branches
    }
  }

  rng.shuffle(edit carriers)
  carriers
}

test "any frequencies that each take every antenna can fill the amplifiers, and take no more" {
  count = each(16, 32)
  var rng = random.new(each(0..10))
  var carriers = layers(edit rng, count)
  expect powers(count, carriers) == List.filled(count, 80000)

  carriers.append(copies(1, carriers[0].center_khz + 19999, 0, 1))
  expect verdict(array_sheet(count), carriers, promised_steps) is :refused(_)
}

// Equal groups are assigned.

// Returns twelve carriers that fill the Array radio exactly, as four groups of eight antennas.
fn unequal_groups() -> List<Carrier> {
  [15000, 25000, 10000, 25000].flat_map(power => copies(1, 1835000, u32(power), 8))
    + [35000, 40000, 65000, 25000].flat_map(power => copies(1, 2120000, u32(power), 8))
    + [30000, 15000, 5000, 30000].flat_map(power => copies(1, 2650000, u32(power), 8))
}

test "carriers of unequal power fill four groups of antennas exactly, in any order" {
  var carriers = unequal_groups()
  seed = each(0..4)
  var rng = random.new(seed)
  if seed > 0 { rng.shuffle(edit carriers) }
  expect powers(32, carriers) == List.filled(32, 80000)
}

// Returns carriers that one antenna can send, each pinned to its path. None could have more power,
// which comes in steps of this size.
fn fill(edit rng: random.Rng, antenna: Radio, frequencies: [u32], step_mw: Int) -> List<Carrier> {
  var carriers =
    frequencies.map(center_khz => Carrier { center_khz, width_khz: 20000, power_mw: 0 })
  for edit carrier in carriers { carrier.pins = rng.sample(antenna.paths_for(carrier), 1) }

  for is_last_round in [false, true] {
    for i in 0..carriers.size {
      rooms = antenna.budgets
        .filter(budget => budget.paths.has(carriers[i].pins[0]))
        .map(budget => {
          users = carriers.filter(carrier => budget.paths.has(carrier.pins[0]))
          budget.amount - users.sum(carrier => Int(carrier.power_mw))
        })

      room = rooms.min() else panic("every path has an amplifier")
      carriers[i].power_mw += u32(
        if is_last_round { room } else { step_mw * rng.between(0, room / 2 / step_mw) }
      )
    }
  }

  carriers
}

// Returns what each group of antennas sends, pinned to that group's paths.
fn groups_of(edit rng: random.Rng, antenna: Radio, count: Int, groups: Int) -> List<List<Carrier>> {
  usable = centers.filter(center_khz => {
    not antenna.paths_for(Carrier { center_khz, width_khz: 20000, power_mw: 0 }).is_empty()
  })

  size = count / groups
  step_mw = rng.choice([1, 1000, 1000, 5000]) else never
  var frequencies = rng.sample(usable, rng.between(3, 4)), sent = List<List<Carrier>>()
  for group in 0..groups {
    if rng.chance(0.2) { frequencies = rng.sample(usable, rng.between(1, 4)) }
    sent.push(fill(edit rng, antenna, frequencies, step_mw).map(carrier => Carrier {
      ..carrier,
      branches: u32(size),
      pins: List.filled_by(size, n => (n * groups + group) * antenna.ranges.size + carrier.pins[0]),
    }))
  }

  sent
}

test "two or four equal groups of antennas can each send any carriers that their amplifiers allow" {
  antenna = each(Design.all).antenna()
  count = each(16, 32)
  seed = each(0..16)
  var rng = random.new(count + seed), radio = radio_of(antenna, count)
  if seed % 2 == 1 { radio = shuffled(edit rng, radio) }

  var carriers = groups_of(edit rng, antenna, count, if seed == 0 { 2 } else { 4 })
    .flat_map(group => group.map(carrier => Carrier { ..carrier, pins: [] }))
  rng.shuffle(edit carriers)
  expect verdict(radio.sheet_text(), carriers, promised_steps) is :assigned(_)
}

test "the groups are still found if the carriers at one frequency are on air" {
  antenna = each(Design.all).antenna()
  var rng = random.new(each(0..6)), carriers = List<Carrier>()
  for group in groups_of(edit rng, antenna, 32, 4) {
    for at, carrier in group {
      carriers.push(Carrier {
        ..carrier,
        pins: [],
        present_paths: if at == 0 { carrier.pins } else { [] },
      })
    }
  }

  rng.shuffle(edit carriers)
  sheet = radio_of(antenna, 32).sheet_text()
  :assigned(routes) = verdict(sheet, carriers, promised_steps) else panic("assigned")
  for i, carrier in carriers { expect model.stays(carrier, routes[i]) }
}

test "the groups are still found if limits are shared by pairs of antennas, or by all of them" {
  var radio = radio_of(Design.array.antenna(), 32)
  sharers = each(2, 32)
  (kind, share) = each((model.Kind.amplifier, 80000), (model.Kind.slots, 3))
  for first in 0..32 by sharers {
    paths = List.filled_by(3 * sharers, i => 3 * first + i)
    radio.budgets.push(Budget { kind, amount: share * sharers, paths })
  }

  seed = each(0..3)
  var rng = random.new(seed)
  if seed > 0 { radio = shuffled(edit rng, radio) }
  expect verdict(radio.sheet_text(), unequal_groups(), promised_steps) is :assigned(_)
}

test "the groups are still found if every path has a twin, and the powers are nearly equal" {
  powers: List<(u32, List<u32>)> = [
    (1815000, [18426, 19931, 21851, 22106]),
    (1835000, [19401, 19931, 20280, 22164]),
    (1855000, [16838, 17377, 19939, 21732]),
    (2160000, [18337, 19935, 20146, 20768]),
  ]

  var carriers = powers.flat_map(((center_khz, row)) => {
    row.map(power_mw => Carrier { center_khz, width_khz: 20000, power_mw, branches: 8 })
  })

  var rng = random.new(each(0..2))
  rng.shuffle(edit carriers)
  sheet = radio_of(Design.two_paths_to_a_band.antenna(), 32).sheet_text()
  expect verdict(sheet, carriers, promised_steps) is :assigned(_)
}

// More power than there is gets a refusal.

test "a cap on paths that a request can't use doesn't hide that it wants too much power" {
  radio = radio_of(Design.twin.antenna(), 32)
  first = Carrier { center_khz: 1815000, width_khz: 20000, power_mw: 40000, branches: 32 }
  second = Carrier { ..first, center_khz: 1835000 }
  third = Carrier { ..first, center_khz: 1855000, power_mw: 20000 }
  fitting = [first, Carrier { ..second, power_mw: 20000 }, third]
  too_strong = [first, second, Carrier { ..third, branches: 16 }]
  expect verdict(radio.sheet_text(), fitting, promised_steps) is :assigned(_)
  expect verdict(radio.sheet_text(), too_strong, promised_steps) is :refused(_)
}

// Each path has an amplifier, which it may share, and there are caps on any paths at all.
fn random_antenna(edit rng: random.Rng) -> Radio {
  ranges = [low, low, mid, mid, high][..rng.between(3, 5)]
  paths = List.filled_by(ranges.size, i => i)
  var budgets = paths.group_by(_ => rng.below(3)).values().map(fed => amplifier(40000, fed))
  for _ in 0..rng.between(1, 4) {
    budgets.push(amplifier(rng.between(10000, 60000), rng.sample(paths, rng.between(1, 3))))
  }

  Radio { ranges, budgets }
}

// Returns the least total of any of an antenna's limits that are on all of these paths between
// them.
fn capacity(antenna: Radio, paths: [Int]) -> Int {
  var sets: List<List<Budget>> = [[]]
  for budget in antenna.budgets { sets.append(sets.map(set => set + [budget])) }
  covers = sets.filter(set => paths.all(path => set.any(budget => budget.paths.has(path))))
  covers.map(set => set.sum(budget => budget.amount)).min() else panic("every path has a limit")
}

test "a request for more power or slots than there are is refused, however the limits overlap" {
  count = each(16, 32)
  is_slots = each(false, true)
  var rng = random.new(count + each(0..30))
  var antenna = random_antenna(edit rng)
  if is_slots {
    for edit budget in antenna.budgets {
      budget = Budget { ..budget, kind: :sized_slots(100), amount: budget.amount / 1000 }
    }
  }

  var carriers = rng.sample(centers, rng.between(3, 8))
    .map(center_khz => Carrier { center_khz, width_khz: 20000, power_mw: 0 })
    .filter(carrier => not antenna.paths_for(carrier).is_empty())
  for edit carrier in carriers { carrier.branches = u32(rng.between(count / 2, count)) }
  offered = count * capacity(antenna, carriers.flat_map(carrier => antenna.paths_for(carrier)))
  share = u32(offered / carriers.sum(model.branches) + 1)
  for edit carrier in carriers {
    if is_slots { carrier.width_khz = 100 * share } else { carrier.power_mw = share }
  }

  // Any further steps would all go on cutting the conflict down.
  radio = shuffled(edit rng, radio_of(antenna, count))
  expect verdict(radio.sheet_text(), carriers, 20_000) is :refused(_)
}

// The carriers of a working radio stay where they are.

test "new carriers fill a working radio exactly, and move none that's on air" {
  var carriers = copies(4, 1835000, 20000, 8) + copies(2, 2140000, 20000, 16)
  for k in 0..8 {
    present_paths = [k, k + 8, k + 16, k + 24].map(antenna => 3 * antenna)
    carriers.push(Carrier { ..copies(1, 1815000, 40000, 4)[0], present_paths })
  }

  :assigned(routes) = verdict(array_sheet(32), carriers, promised_steps) else panic("assigned")
  expect routes[6..] == carriers[6..].map(carrier => carrier.present_paths.map(path => Size(path)))
  expect powers(32, carriers) == List.filled(32, 80000)
}

test "retuning one carrier of a full radio moves no other" {
  count = each(16, 32)
  var rng = random.new(each(0..5))
  var carriers = layers(edit rng, count)
  :assigned(before) = verdict(array_sheet(count), carriers, promised_steps) else panic("assigned")

  var order = List.filled_by(count, n => n)
  rng.shuffle(edit order)
  for i, route in before {
    carriers[i].present_paths = route.map(path => 3 * order[path / 3] + path % 3).sorted()
  }

  // These frequencies are free, and in another band.
  retuned = rng.below(carriers.size)
  carriers[retuned].center_khz = if carriers[retuned].center_khz < 2620000 {
    2670000
  } else {
    2160000
  }

  :assigned(routes) = verdict(array_sheet(count), carriers, promised_steps) else panic("assigned")
  for i, carrier in carriers {
    expect (routes[i].map(path => Int(path)) == carrier.present_paths) == (i != retuned)
  }
}

test "a full radio keeps its carriers, unless they clash or there's one too many" {
  count = each(16, 32)
  var rng = random.new(each(0..5))
  fresh = layers(edit rng, count)
  :assigned(fresh_routes) =
    verdict(array_sheet(count), fresh, promised_steps) else panic("assigned")

  // The antennas are alike, so any order of them is an assignment. Some branches are new.
  var order = List.filled_by(count, n => n), carriers = copy fresh
  rng.shuffle(edit order)
  for i, route in fresh_routes {
    for path in route {
      if rng.chance(0.7) {
        carriers[i].present_paths.push(3 * order[path / 3] + path % 3)
      }
    }
  }

  :assigned(routes) = verdict(array_sheet(count), carriers, promised_steps) else panic("assigned")
  for i, carrier in carriers {
    expect carrier.present_paths.all(path => routes[i].has(Size(path)))
  }

  extra = copies(1, fresh[0].center_khz + 19999, 0, 1)
  expect verdict(array_sheet(count), carriers + extra, promised_steps)
    == verdict(array_sheet(count), fresh + extra, promised_steps)

  // Carriers at one frequency can't share the first antenna.
  for i, route in fresh_routes { carriers[i].present_paths = [route[0] % 3] }
  expect verdict(array_sheet(count), carriers, promised_steps) == :assigned(fresh_routes)
}

// Other refusals can take more steps, or name more than they have to.

test "a conflict that blames antennas which play no part says that it may" {
  carriers =
    copies(1, 2630000, 60000, 8) + copies(1, 2670000, 30000, 16) + copies(1, 1835000, 60000, 16)
  :refused([reason]) = verdict(array_sheet(32), carriers, each(10_000, 10_000_000)) else {
    panic("refused for one reason")
  }

  expect if reason.cause is :broad_conflict {
    reason.message.ends_with(") (some of these may play no part, as the steps ran short)")
  } else {
    reason.cause is :conflict and reason.limits == List.filled_by(32, n => Size(2 * n))
  }
}

test "three carriers that no amplifier can take together need over a million steps to refuse" {
  others = copies(1, 2630000, 25000, 12) + copies(1, 1815000, 50000, 12)
  too_strong = copies(1, 1835000, 10000, 12) + others
  fitting = copies(1, 1835000, 5000, 12) + others
  expect verdict(array_sheet(16), too_strong, 1_000_000) is :undecided
  expect verdict(array_sheet(16), too_strong, promised_steps) is :refused(_)
  expect verdict(array_sheet(16), fitting, promised_steps) is :assigned(_)
}
