// The messages that go with a refusal's reasons.

import ./load { HalfKhz, extent_of }
import ./problem { Problem, branch_count, is_selection }
import ./reach { Reach }
import ./sheet { Limit, Measure }

pub fn out_of_range(problem: Problem, index: Size) -> Text {
  proved require index < problem.carriers.size

  "{needs(problem, index)}, which no path covers"
}

pub fn outside_pin(problem: Problem, index: Size, pin: Size) -> Text {
  proved require index < problem.carriers.size and pin < problem.paths.size

  path = problem.paths[pin]
  "{needs(problem, index)}, but is pinned to path {path.name}, "
    + "which covers {path.low_khz} to {path.high_khz} kHz"
}

fn needs(problem: Problem, index: Size) -> Text {
  proved require index < problem.carriers.size

  extent = extent_of(problem.carriers[index])
  "carrier {index + 1} needs {khz(extent.low)} to {khz(extent.high)} kHz"
}

pub fn too_few_antennas(problem: Problem, index: Size, reach: Reach) -> Text {
  proved require index < problem.carriers.size and is_selection(reach.antennas, problem.limits.size)

  var counted = reach.antennas.map(antenna => title(problem.limits[antenna]))
  if reach.bare_paths > 0 { counted.push("each path that has no antenna") }
  "carrier {index + 1} has too few antennas: it needs {branch_count(problem.carriers[index])} "
    + "and has {reach.size()}, counting {series(counted, "and")}"
}

pub fn over_limit(problem: Problem, carriers: [Size], limit: Limit, needed: i128) -> Text {
  proved require is_selection(carriers, problem.carriers.size) and problem.is_well_formed()

  "{title(limit)} allows {amount(limit.measure, limit.budget)}, but would need "
    + "{amount(limit.measure, needed)} for {carrier_list(problem, carriers)}"
}

pub fn conflict(problem: Problem, carriers: [Size], limits: [Size]) -> Text {
  proved require is_selection(carriers, problem.carriers.size) and problem.is_well_formed()
  proved require is_selection(limits, problem.limits.size)

  broken = limits.map(index => {
    limit = problem.limits[index]
    "{title(limit)} ({amount(limit.measure, limit.budget)})"
  })

  "every way to place {carrier_list(problem, carriers)} breaks {series(broken, "or")}"
}

pub fn with_warning(message: Str) -> Text {
  "{message} (some of these may play no part, as the steps ran short)"
}

// Pins are mentioned because lifting one may be all that's needed.
fn carrier_list(problem: Problem, carriers: [Size]) -> Text {
  proved require is_selection(carriers, problem.carriers.size) and problem.is_well_formed()

  labels = carriers.map(index => {
    pins = problem.carriers[index].pins.map(pin => problem.paths[pin].name)
    if pins.is_empty() { "{index + 1}" } else { "{index + 1} (pinned to {pins.join(" ")})" }
  })

  "{if labels.size == 1 { "carrier" } else { "carriers" }} {series(labels, "and")}"
}

fn series(items: [Text], conjunction: Str) -> Text {
  if items.size < 2 { return items.join("") }
  "{items[..items.size - 1].join(", ")} {conjunction} {items[items.size - 1]}"
}

fn title(limit: Limit) -> Text {
  match limit.measure {
    :power => "amplifier {limit.name}"
    :span => "span {limit.name}"
    :slots | :sized_slots(_) => "slot pool {limit.name}"
    :gap => "antenna {limit.name}"
  }
}

fn amount(measure: Measure, number: i128) -> Text {
  match measure {
    :power => "{number} mW"
    :span => "{number} kHz"
    :gap => "{number} kHz gap"
    :slots | :sized_slots(_) => if number == 1 { "1 slot" } else { "{number} slots" }
  }
}

fn khz(edge: HalfKhz) -> Text {
  sign = if edge < 0 { "-" } else { "" }
  "{sign}{edge.abs() / 2}{if edge % 2 == 0 { "" } else { ".5" }}"
}
