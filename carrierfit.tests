const plenty: u64 = 1_000_000

fn two_amplifiers() -> Sheet {
  compile.compile("""
    product Two amplifiers
    path A 100 to 200 kHz
    path B 150 to 300 kHz
    amplifier PA 40 mW on A
    amplifier PB 40 mW on B
    """)
}

fn carrier(power_mw: u32, center_khz: u32 = 175, take pins: List<Int> = []) -> Carrier {
  Carrier { center_khz, width_khz: 10, power_mw, pins }
}

test "each carrier goes on a path that covers it" {
  answer = fit(two_amplifiers(), [carrier(1, 250), carrier(1, 120)], plenty)
  expect answer.verdict == :assigned([[1], [0]])
}

test "the search backs out of a first choice that leads nowhere" {
  carriers = [18, 16, 12, 12, 12, 10].map(power => carrier(u32(power)))
  expect fit(two_amplifiers(), carriers, plenty).verdict
    == :assigned([[0], [1], [0], [1], [1], [0]])
}

test "a pinned carrier stays, even when moving it would make room" {
  sheet = two_amplifiers()
  expect fit(sheet, [carrier(30, pins: [1]), carrier(30)], plenty).verdict == :assigned([[1], [0]])
  expect fit(sheet, [carrier(30), carrier(30, 120)], plenty).verdict == :assigned([[1], [0]])
  expect fit(sheet, [carrier(30, pins: [0]), carrier(30, 120)], plenty).verdict is :refused(_)
}

test "an empty request fits, with no steps" {
  expect fit(two_amplifiers(), [], 0) == Answer { verdict: :assigned([]), steps_used: 0 }
}

test "any budget short of what the search needs leaves it undecided" {
  carriers = [18, 16, 12, 12, 12, 10].map(power => carrier(u32(power)))
  full = fit(two_amplifiers(), carriers, u64.max_value())
  expect fit(two_amplifiers(), carriers, full.steps_used) == full
  for budget in 0..full.steps_used {
    answer = fit(two_amplifiers(), carriers, budget)
    expect answer.verdict == :undecided and answer.steps_used <= budget
  }
}

test "a malformed carrier is an error, and not a refusal" {
  sheet = two_amplifiers()
  expect fit(sheet, [carrier(1), carrier(1, pins: [each(-1, 2)])], plenty) fails :unknown_pin(1)
  expect fit(sheet, [carrier(1, pins: [0, 1])], plenty) fails :more_pins_than_branches(0)
  expect fit(sheet, [Carrier { ..carrier(1), width_khz: 0 }], plenty) fails :zero_width(0)
}

test "an error names the first malformed carrier, and its width before its pin" {
  sheet = two_amplifiers()
  budget = each(0, plenty)
  lost = carrier(1, pins: [2])
  both = Carrier { ..lost, width_khz: 0 }
  expect fit(sheet, [carrier(99), carrier(1), lost, both], budget) fails :unknown_pin(2)
  expect fit(sheet, [carrier(1, 900), both, lost], budget) fails :zero_width(1)
}

test "a carrier's mistakes are judged in order" {
  sheet = two_amplifiers()
  var wrong = Carrier { ..carrier(1, pins: [1, 1, 2]), width_khz: 0, branches: 0 }
  wrong.present_paths = [0, 0, 0, each(-1, 2)]
  expect fit(sheet, [wrong], 0) fails :zero_width(0)
  wrong.width_khz = 1
  expect fit(sheet, [wrong], 0) fails :unknown_pin(0)
  wrong.pins = [1, 0, 1]
  expect fit(sheet, [wrong], 0) fails :zero_branches(0)
  wrong.branches = 2
  expect fit(sheet, [wrong], 0) fails :more_pins_than_branches(0)
  wrong.branches = 3
  expect fit(sheet, [wrong], 0) fails :repeated_pin(0)
  wrong.pins = [1]
  expect fit(sheet, [wrong], 0) fails :unknown_present_path(0)
  wrong.present_paths = [0, 1, 0, 0]
  expect fit(sheet, [wrong], 0) fails :more_present_paths_than_branches(0)
  wrong.present_paths = [0, 1, 0]
  expect fit(sheet, [wrong], 0) fails :repeated_present_path(0)
}

test "a bad present path is named before a later carrier's mistakes" {
  carriers = [carrier(1), Carrier { ..carrier(1), present_paths: [2] }, carrier(1, pins: [2])]
  expect fit(two_amplifiers(), carriers, plenty) fails :unknown_present_path(1)
}

test "a carrier's paths are listed in the sheet's order, whatever the order of its pins" {
  both = Carrier { ..carrier(40), branches: 2, pins: each([], [1], [1, 0]) }
  expect fit(two_amplifiers(), [both], plenty).verdict == :assigned([[0, 1]])
  expect fit(two_amplifiers(), [both, carrier(1)], plenty).verdict is :refused(_)
}

fn on_air(power_mw: u32, take present_paths: List<Int>) -> Carrier {
  Carrier { ..carrier(power_mw), present_paths }
}

test "a carrier stays on its present path, and is only moved to make room" {
  sheet = two_amplifiers()
  path = Size(each(0, 1))
  expect fit(sheet, [on_air(10, [path]), carrier(35)], plenty).verdict
    == :assigned([[path], [1 - path]])
  expect fit(sheet, [on_air(10, [path]), carrier(35, 120)], plenty).verdict == :assigned([[1], [0]])
}

test "a pin outranks a present path, and a path that's both takes one branch" {
  sheet = two_amplifiers()
  expect fit(sheet, [Carrier { ..on_air(1, [0]), pins: [1] }], plenty).verdict == :assigned([[1]])
  expect fit(sheet, [Carrier { ..on_air(1, [0]), pins: [0] }, on_air(1, [1])], plenty).verdict
    == :assigned([[0], [1]])
}

test "running out of steps never moves a carrier that could stay" {
  var carriers = [18, 16, 12, 12, 12, 10].map(power => carrier(u32(power)))
  carriers[5].present_paths = [1]
  full = fit(two_amplifiers(), carriers, plenty)
  expect full.verdict is :assigned(routes) and routes[5] == [1]
  for budget in 0..full.steps_used {
    expect fit(two_amplifiers(), carriers, budget).verdict == :undecided
  }
}
