// Requests that grow with `size`, for test/work.sh. Each returns the steps that it used.

import ./helpers { repeated, spread }
import /carrierfit { fit }
import /compile { compile }
import /rules { Carrier }

// The sheet has paths A and B, then `start`, and then `lines` repeated `count` times.
fn steps_used(
  lines: Str,
  count: Size,
  carriers: [Carrier],
  max_steps: Int,
  start: Str = "",
) -> u64 {
  text =
    "product P\npath A 0 to 99999 kHz\npath B 0 to 99999 kHz\n{start}\n" + repeated(count, lines)
  fit(compile(text), carriers, u64(max_steps)).steps_used
}

const amplifiers = "amplifier A* 10 mW on A\namplifier B* 10 mW on B"

// The sheet grows, and the budget doesn't.
pub fn many_limits(size: Size) -> u64 { steps_used(amplifiers, size, spread(3, 6), 30) }

pub fn many_paths(size: Size) -> u64 {
  steps_used("path P* 0 to 999 kHz\namplifier PA* 10 mW on P*", size / 5, spread(3, 6), 30_000)
}

pub fn many_caps(size: Size) -> u64 {
  lines = "path P* 0 to 999 kHz\npath Q* 0 to 999 kHz\namplifier PA* 10 mW on P* Q*\n"
    + "amplifier cap* 8 mW on P*"
  steps_used(lines, size / 10, spread(3, 6), 30)
}

// The request grows, and the budget pays for the same number of passes over it.
pub fn many_carriers(size: Size) -> u64 { steps_used(amplifiers, 1, spread(size, 0), 100 * size) }

pub fn many_reasons(size: Size) -> u64 {
  steps_used(amplifiers + " A", 4, spread(size, 6) + spread(size, 6, 100_000), 2 * size)
}

pub fn large_conflict(size: Size) -> u64 { steps_used(amplifiers, 1, spread(size, 6), 100 * size) }

// Only the budget grows, and the request is too hard for it.
pub fn long_search(size: Size) -> u64 {
  lines = "path P* 100000 to 200000 kHz\nspan S* 2 kHz on P*"
  steps_used(lines, 16, spread(17, 1, 150_000), 100 * size)
}

// One carrier is too strong for each amplifier in turn, and the budget just pays for seeing that.
pub fn many_closings(size: Size) -> u64 {
  lines = "path P* 100000 to 200000 kHz\namplifier PA* 10 mW on P*"
  steps_used(lines, size / 5, spread(1, 11, 150_000), size / 5 + 2)
}

// The carriers all fit on either of two antennas, and half of them are pinned there.
pub fn crowded_antennas(size: Size) -> u64 {
  carriers = List.filled_by(size, i => Carrier {
    center_khz: u32(100 + i * 7 % size * 2),
    width_khz: 2,
    power_mw: 1,
    pins: if i % 2 == 0 { [0] } else { [] },
  })

  steps_used("antenna X 0 kHz on A\nantenna Y 0 kHz on B", 1, carriers, 100 * size)
}

const antenna = "path P* 100000 to 200000 kHz\nantenna X* 0 kHz on P*"

// One carrier is pinned to every antenna.
pub fn many_pins(size: Size) -> u64 {
  var carriers = spread(1, 1, 150_000)
  carriers[0].branches = u32(size / 5)
  carriers[0].pins = List.filled_by(size / 5, i => i + 2)
  steps_used(antenna, size / 5, carriers, size)
}

// One carrier is on air on every antenna.
pub fn many_present_paths(size: Size) -> u64 {
  var carriers = spread(1, 1, 150_000)
  carriers[0].branches = u32(size / 5)
  carriers[0].present_paths = List.filled_by(size / 5, i => i + 2)
  steps_used(antenna, size / 5, carriers, size)
}

// Every carrier is on air on one path, which can't hold them all.
pub fn many_moves(size: Size) -> u64 {
  carriers = spread(size, 1).map(carrier => Carrier { ..carrier, present_paths: [0] })
  steps_used("amplifier PA 10 mW on A", 1, carriers, 100 * size)
}

pub fn too_many_branches(size: Size) -> u64 {
  var carriers = spread(1, 1, 150_000)
  carriers[0].branches = u32(size * size)
  steps_used(antenna, size / 5, carriers, 1)
}

// A sheet can gain paths that the carriers can use or that they can't, with each kind of limit.
const growths: List<Text> = [
  "path P* 0 to 999 kHz",
  "path P* 0 to 999 kHz\namplifier L* 10 mW on P*",
  "path P* 0 to 999 kHz\nspan L* 1 kHz on P*",
  "path P* 0 to 999 kHz\nslots L* 0 on P*",
  "path P* 100000 to 200000 kHz",
  "path P* 100000 to 200000 kHz\namplifier L* 10 mW on P*",
  "path P* 100000 to 200000 kHz\nspan L* 1 kHz on P*",
  "path P* 100000 to 200000 kHz\nslots L* 1 on P*",
  "path P* 0 to 999 kHz\nantenna L* 0 kHz on P*",
  antenna,
]

// The sheet and the budget grow together, so a step that gets slower with the sheet shows.
pub fn any_growth(growth: Size, carrier_count: Size, power_mw: u32, size: Size) -> u64 {
  steps_used(growths[growth], size / 5, spread(carrier_count, power_mw), 10 * size, amplifiers)
}
