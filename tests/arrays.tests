// Radios with 16 or 32 antennas, whose carriers have several branches. Each of these requests has
// to get its verdict.

import random
import /carrierfit { Verdict, fit }
import /compile { compile }
import /rules { Carrier }

const bands: List<Text> = ["1805000 to 1880000", "2110000 to 2170000", "2620000 to 2690000"]

// Antenna n has paths 3n to 3n + 2, one for each band. Limit 2n is its amplifier, and it's 2n + 1.
fn verdict(
  antennas: Int,
  carriers: [Carrier],
  gap_khz: Int = 0,
  max_steps: u64 = 10_000_000,
) -> Verdict {
  var text = "product Array\n"
  for n in 0..antennas {
    for band, range in bands { text.add("path P{n}-{band} {range} kHz\n") }
    text.add("amplifier PA{n} 80000 mW on P{n}-0 P{n}-1 P{n}-2\n")
    text.add("antenna A{n} {gap_khz} kHz on P{n}-0 P{n}-1 P{n}-2\n")
  }

  fit(compile(text), carriers, max_steps).verdict
}

fn copies(count: Size, center_khz: u32, power_mw: u32, branches: Int) -> List<Carrier> {
  List.filled(count, Carrier { center_khz, width_khz: 20000, power_mw, branches: u32(branches) })
}

// Returns the power that each antenna sends, if the carriers are assigned.
fn powers(antennas: Size, carriers: [Carrier]) -> List<Int>? {
  :assigned(routes) = verdict(antennas, carriers) else return none
  var totals = List.filled(antennas, 0)
  for i, route in routes {
    for path in route { totals[path / 3] += carriers[i].power_mw }
  }

  totals
}

test "three bands are each sent from every antenna" {
  count = each(16, 32)
  carriers = copies(1, 1815000, 30000, count)
    + copies(1, 2140000, 30000, count)
    + copies(1, 2650000, 20000, count)
  expect powers(count, carriers) == List.filled(count, 80000)
}

test "carriers at one frequency can take every antenna, and no more" {
  count = each(16, 32)
  expect powers(count, copies(count / 4, 1815000, 5000, 4)) == List.filled(count, 5000)

  :refused([reason]) = verdict(count, copies(count / 4 + 1, 1815000, 5000, 4)) else {
    panic("refused for one reason")
  }

  expect reason.cause == :conflict and reason.carriers.size == count / 4 + 1
  expect reason.limits == List.filled_by(count, n => Size(2 * n + 1))
}

test "a conflict that blames antennas which play no part says that it may" {
  carriers =
    copies(1, 2630000, 60000, 8) + copies(1, 2670000, 30000, 16) + copies(1, 1835000, 60000, 16)
  :refused([reason]) = verdict(32, carriers, max_steps: each(10_000, 10_000_000)) else {
    panic("refused for one reason")
  }

  expect if reason.cause is :broad_conflict {
    reason.message.ends_with(") (some of these may play no part, as the steps ran short)")
  } else {
    reason.cause is :conflict and reason.limits == List.filled_by(32, n => Size(2 * n))
  }
}

test "three carriers that no amplifier can take together need over a million steps to refuse" {
  others = copies(1, 2630000, 25000, 12) + copies(1, 1815000, 50000, 12)
  expect verdict(16, copies(1, 1835000, 10000, 12) + others, max_steps: 1_000_000) is :undecided
  expect verdict(16, copies(1, 1835000, 10000, 12) + others) is :refused(_)
  expect verdict(16, copies(1, 1835000, 5000, 12) + others) is :assigned(_)
}

test "carriers that are only too close because of the gap are counted together" {
  carriers = copies(4, 1815000, 5000, 4) + copies(5, 1835199, 5000, 4)
  expect verdict(32, carriers, 199) is :assigned(_)
  expect verdict(32, carriers, 200) is :refused(_)
}

test "every amplifier can be filled exactly, in any order, but not a milliwatt further" {
  count = each(16, 32)
  var carriers = copies(count / 4, 1815000, 40000, 4)
    + copies(count / 8, 1835000, 20000, 8)
    + copies(count / 16, 2140000, 20000, 16)
  var rng = random.new(count)
  for _ in 0..10 {
    expect powers(count, carriers) == List.filled(count, 80000)
    rng.shuffle(edit carriers)
  }

  carriers[0].power_mw += 1
  expect verdict(count, carriers) is :refused(_)
}

test "amplifiers are filled exactly by carriers whose branches don't line up" {
  carriers = copies(1, 1835000, 20000, 16)
    + copies(1, 1835000, 20000, 8)
    + copies(1, 1855000, 20000, 24)
    + copies(1, 2120000, 20000, 24)
    + copies(1, 2120000, 20000, 4)
    + copies(1, 2160000, 20000, 8)
    + copies(1, 2630000, 20000, 20)
    + copies(1, 2670000, 20000, 24)
  var rng = random.new(each(0..8)), shuffled = copy carriers
  rng.shuffle(edit shuffled)
  expect powers(32, shuffled) == List.filled(32, 80000)
}

// Returns carriers at a few frequencies, which each take every antenna, and 80000 mW in all.
fn layers(edit rng: random.Rng, antennas: Int) -> List<Carrier> {
  var centers: List<u32> = [1815000, 1835000, 1855000, 2120000, 2140000, 2630000, 2650000]
  rng.shuffle(edit centers)

  var carriers = List<Carrier>(), power_left = 80000
  for at, center in centers[..4] {
    power = if at == 3 { power_left } else { 5000 * rng.between(0, power_left / 5000) }
    power_left -= power
    var antennas_left = antennas
    while antennas_left > 0 {
      branches = min(rng.between(1, 16), antennas_left)
      carriers.append(copies(1, center, u32(power), branches))
      antennas_left -= branches
    }
  }

  rng.shuffle(edit carriers)
  carriers
}

test "any frequencies that each take every antenna can fill the amplifiers, and take no more" {
  count = each(16, 32)
  var rng = random.new(each(0..10))
  var carriers = layers(edit rng, count)
  expect powers(count, carriers) == List.filled(count, 80000)

  carriers.append(copies(1, carriers[0].center_khz + 19999, 0, 1))
  expect verdict(count, carriers) is :refused(_)
}

test "carriers of unequal power fill four groups of antennas exactly, in any order" {
  var carriers = [15000, 25000, 10000, 25000].flat_map(power => copies(1, 1835000, u32(power), 8))
    + [35000, 40000, 65000, 25000].flat_map(power => copies(1, 2120000, u32(power), 8))
    + [30000, 15000, 5000, 30000].flat_map(power => copies(1, 2650000, u32(power), 8))
  seed = each(0..4)
  var rng = random.new(seed)
  if seed > 0 { rng.shuffle(edit carriers) }
  expect powers(32, carriers) == List.filled(32, 80000)
}

test "new carriers fill a working radio exactly, and move none that's on air" {
  var carriers = copies(4, 1835000, 20000, 8) + copies(2, 2140000, 20000, 16)
  for k in 0..8 {
    present_paths = [k, k + 8, k + 16, k + 24].map(antenna => 3 * antenna)
    carriers.push(Carrier { ..copies(1, 1815000, 40000, 4)[0], present_paths })
  }

  :assigned(routes) = verdict(32, carriers) else panic("assigned")
  expect routes[6..] == carriers[6..].map(carrier => carrier.present_paths.map(path => Size(path)))
  expect powers(32, carriers) == List.filled(32, 80000)
}

test "retuning one carrier of a full radio moves no other" {
  count = each(16, 32)
  var rng = random.new(each(0..5))
  var carriers = layers(edit rng, count)
  :assigned(before) = verdict(count, carriers) else panic("assigned")

  var order = List.filled_by(count, n => n)
  rng.shuffle(edit order)
  for i, route in before {
    carriers[i].present_paths = route.map(path => 3 * order[path / 3] + path % 3).sorted()
  }

  // These frequencies are free, and in another band.
  retuned = rng.below(carriers.size)
  carriers[retuned].center_khz = if carriers[retuned].center_khz < 2620000 {
    2670000
  } else {
    2160000
  }

  :assigned(routes) = verdict(count, carriers) else panic("assigned")
  for i, carrier in carriers {
    expect (routes[i].map(path => Int(path)) == carrier.present_paths) == (i != retuned)
  }
}

test "a full radio keeps its carriers, unless they clash or there's one too many" {
  count = each(16, 32)
  var rng = random.new(each(0..5))
  fresh = layers(edit rng, count)
  :assigned(fresh_routes) = verdict(count, fresh) else panic("assigned")

  // The antennas are alike, so any order of them is an assignment. Some branches are new.
  var order = List.filled_by(count, n => n), carriers = copy fresh
  rng.shuffle(edit order)
  for i, route in fresh_routes {
    for path in route {
      if rng.chance(0.7) {
        carriers[i].present_paths.push(3 * order[path / 3] + path % 3)
      }
    }
  }

  :assigned(routes) = verdict(count, carriers) else panic("assigned")
  for i, carrier in carriers {
    expect carrier.present_paths.all(path => routes[i].has(Size(path)))
  }

  extra = copies(1, fresh[0].center_khz + 19999, 0, 1)
  expect verdict(count, carriers + extra) == verdict(count, fresh + extra)

  // Carriers at one frequency can't share the first antenna.
  for i, route in fresh_routes { carriers[i].present_paths = [route[0] % 3] }
  expect verdict(count, carriers) == :assigned(fresh_routes)
}
