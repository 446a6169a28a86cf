import ./compile { compile }

// Returns whether some carriers may all go on path A, which is under the given limit.
fn fit_on_a(limit: Str, carriers: [Carrier]) -> Bool {
  sheet = compile("product P\npath A 100 to 200 kHz\npath B 100 to 200 kHz\n{limit}")
  Problem { paths: sheet.paths, limits: sheet.limits, carriers }.accepts(
    carriers.map(_ => List.filled(1, Size(0)))
  )
}

fn carrier(center_khz: u32, width_khz: u32, power_mw: u32 = 1) -> Carrier {
  Carrier { center_khz, width_khz, power_mw }
}

test "a carrier's edges may touch the ends of the range, but not pass them" {
  expect fit_on_a("", [carrier(105, 10), carrier(195, 10), carrier(150, 100)])
  expect not fit_on_a("", [each(carrier(104, 10), carrier(196, 10), carrier(0, 4294967295))])
}

test "half a kilohertz outside the range is outside it" {
  expect not fit_on_a("", [carrier(each(105, 195), 11)])
}

test "a pinned carrier is only accepted on its own path" {
  expect fit_on_a("", [Carrier { ..carrier(150, 10), pins: [0] }])
  expect not fit_on_a("", [Carrier { ..carrier(150, 10), pins: [1] }])
}

test "an amplifier can be filled to the last milliwatt" {
  carriers = [carrier(110, 10, 25), carrier(120, 10, 15)]
  expect fit_on_a("amplifier PA 40 mW on A", carriers)
  expect not fit_on_a("amplifier PA 39 mW on A", carriers)
  expect fit_on_a("amplifier PA 0 mW on B", carriers)
}

test "powers that add up to more than 32 bits don't wrap" {
  carriers = [carrier(110, 10, 4294967295), carrier(120, 10, 1)]
  expect not fit_on_a("amplifier PA 4294967295 mW on A", carriers)
}

test "a span runs from the lowest edge to the highest, in exact halves" {
  expect fit_on_a("span S 30 kHz on A", [carrier(130, 10), carrier(110, 10)])
  expect not fit_on_a("span S 30 kHz on A", [carrier(130, 11), carrier(110, 10)])
  expect fit_on_a("span S 5 kHz on A", [carrier(130, 5)])
  expect not fit_on_a("span S 4 kHz on A", [carrier(130, 5)])
}

test "a carrier takes one slot, or as many sized slots as cover it" {
  carriers = [carrier(120, 20), carrier(150, 21)]
  expect fit_on_a("slots S 2 on A", carriers) and not fit_on_a("slots S 1 on A", carriers)
  expect fit_on_a("slots S 3 of 20 kHz on A", carriers)
  expect not fit_on_a("slots S 2 of 20 kHz on A", carriers)
}

test "carriers on an antenna may touch, but never overlap" {
  expect fit_on_a("antenna X 0 kHz on A", [carrier(130, 10), carrier(110, 10), carrier(120, 10)])
  close = each(carrier(120, 11), carrier(110, 2), carrier(130, 10), carrier(150, 100))
  expect not fit_on_a("antenna X 0 kHz on A", [carrier(130, 10), carrier(110, 10), close])
  expect fit_on_a("antenna X 0 kHz on B", [carrier(130, 10), carrier(110, 10), close])
}

test "half a kilohertz short of an antenna's gap is too close" {
  expect fit_on_a("antenna X 10 kHz on A", [carrier(130, 10), carrier(110, 10)])
  expect not fit_on_a("antenna X 10 kHz on A", [carrier(130, 11), carrier(110, 10)])
  expect fit_on_a("antenna X 4294967295 kHz on A", [carrier(130, 10)])
}

test "every carrier needs a path that exists" {
  sheet = compile("product P\npath A 100 to 200 kHz")
  problem = Problem { paths: sheet.paths, limits: sheet.limits, carriers: [carrier(150, 10)] }
  expect not problem.accepts([]) and not problem.accepts([[1]]) and not problem.accepts([[0], [0]])
}

test "a carrier needs all its branches, on paths and antennas of their own" {
  sheet = compile("""
    product P
    path A 100 to 200 kHz
    path B 100 to 200 kHz
    path C 100 to 200 kHz
    path D 100 to 200 kHz
    antenna X 0 kHz on B C
    """)
  carriers = [Carrier { ..carrier(150, 10), branches: 2 }]
  problem = Problem { paths: sheet.paths, limits: sheet.limits, carriers }
  expect problem.accepts([[0, 2]])
  expect not problem.accepts([each([0], [0, 0], [2, 0], [1, 2], [0, 1, 3])])
}
