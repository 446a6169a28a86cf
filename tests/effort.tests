// Requests that a plain search couldn't decide, as it would try millions of ways to arrange alike
// paths or carriers.

import ./helpers { repeated, spread, verdict }

// Each request has to get its verdict within this, or within less if its test says so.
const budget: u64 = 1_000_000

const product = "product P\n"

// Returns a sheet of paths that each have an amplifier of their own.
fn amplified_paths(count: Int) -> Text {
  product + repeated(count, "path P* 100 to 200 kHz\namplifier PA* 400 mW on P*")
}

test "more power than all the amplifiers have is refused" {
  expect verdict(amplified_paths(16), spread(32, 130) + spread(32, 70), budget) is :assigned(_)
  expect verdict(amplified_paths(16), spread(32, 130) + spread(32, 71), budget) is :refused(_)
}

test "more big carriers than the amplifiers can each hold are refused, whatever small ones there are" {
  expect verdict(amplified_paths(16), spread(32, 150) + spread(3, 10), budget) is :assigned(_)
  expect verdict(amplified_paths(16), spread(33, 150) + spread(3, 10), budget) is :refused(_)
}

test "room in one band doesn't hide a shortage in another" {
  sheet = amplified_paths(16) + repeated(16, "path Q* 300 to 400 kHz\namplifier PB* 400 mW on Q*")
  expect verdict(sheet, spread(17, 250) + spread(2, 250, 310), budget) is :refused(_)
}

test "supplies that feed pairs of amplifiers are added up too" {
  sheet = amplified_paths(16) + repeated(16, """
    path Q* 100 to 200 kHz
    amplifier PB* 400 mW on Q*
    amplifier supply* 500 mW on P* Q*
    """)
  expect verdict(sheet, spread(32, 250), budget) is :assigned(_)
  expect verdict(sheet, spread(32, 251), budget) is :refused(_)
}

test "slots are added up as power is" {
  sheet = product + repeated(16, "path P* 100 to 200 kHz\nslots DSP* 5 of 1 kHz on P*")
  expect verdict(sheet, spread(32, 1), budget) is :assigned(_)
  expect verdict(sheet, spread(33, 1), budget) is :refused(_)
}

test "a conflict in one band isn't found again for every arrangement of another" {
  // The easy carriers have fewer paths and more power, so they're placed first.
  easy_band = repeated(2, "path P* 100 to 200 kHz")
  hard_band = repeated(3, "path Q* 300 to 400 kHz\nspan S* 2 kHz on Q*")
  :refused([reason]) = verdict(
    product + easy_band + hard_band,
    spread(40, 9) + spread(4, 1, 310),
    budget,
  ) else {
    panic("refused for one reason")
  }

  expect reason.cause == :conflict and reason.carriers == [40, 41, 42, 43]
}

test "a search that restarts still ends with a refusal" {
  sheet = product + repeated(6, "path P* 100 to 200 kHz\nspan S* 2 kHz on P*")
  expect verdict(sheet, spread(7, 1), budget) is :refused(_)
}

test "amplifiers are still added up on paths that have dozens of other limits" {
  sheet = amplified_paths(16) + repeated(40, "slots S* 999 of 1* kHz on P0")
  expect verdict(sheet, spread(33, 150), budget) is :refused(_)
}

test "a conflict on a radio of 256 antennas is still cut down" {
  :refused([reason]) = verdict(amplified_paths(256), spread(1, 1) + spread(1, 401), budget) else {
    panic("refused for one reason")
  }

  expect reason.cause == :conflict and reason.carriers == [1] and reason.limits.size == 256
}

test "a small budget leaves another band's limits out of a conflict" {
  other_band = repeated(each(16, 1000), "path Q* 300 to 400 kHz\namplifier PB* 400 mW on Q*")
  :refused([reason]) = verdict(amplified_paths(2) + other_band, spread(1, 401), 5000) else {
    panic("refused for one reason")
  }

  expect reason.cause == :conflict and reason.limits == [0, 1]
}

// The limit that's proved is far looser than these two.
test "a request that needs no second thoughts takes a few passes for each carrier" {
  count = each(4, 16, 64)
  carriers = spread(count, each(1, 400))
  expect verdict(amplified_paths(count), carriers, u64(8 * count * count)) is :assigned(_)
}

test "a request with one way to place it takes a pass for each limit, and a few more" {
  count = each(1, 16, 64)
  var carriers = spread(count, 400)
  for i in 0..count { carriers[i].pins = [i] }
  expect verdict(amplified_paths(count), carriers, u64((count + 3) * count)) is :assigned(_)
  expect verdict(amplified_paths(count), carriers, u64((count + 3) * count - 1)) is :undecided
}
