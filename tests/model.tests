// A slow, plain model of a radio, which tries every assignment. It's written from the spec and
// README.md, and calls nothing in the library.

import random
import /rules { Carrier }

pub type Kind = amplifier | span | slots | sized_slots(Int) | antenna
pub data Budget { kind: Kind, amount: Int, paths: List<Int> }
pub data Radio { ranges: List<(Int, Int)>, budgets: List<Budget> }

pub fn Radio.sheet_text(self) -> Text {
  var text = "product Model\n"
  for i, (low, high) in @ranges { text.add("path P{i} {low} to {high} kHz\n") }
  for i, budget in @budgets {
    statement = match budget.kind {
      :amplifier => "amplifier L{i} {budget.amount} mW"
      :span => "span L{i} {budget.amount} kHz"
      :slots => "slots L{i} {budget.amount}"
      :sized_slots(width) => "slots L{i} {budget.amount} of {width} kHz"
      :antenna => "antenna L{i} {budget.amount} kHz"
    }

    text.add("{statement} on {budget.paths.map(path => "P{path}").join(" ")}\n")
  }

  text
}

// Floats hold these halves exactly.
pub fn bottom(carrier: Carrier) -> F64 { F64(carrier.center_khz) - F64(carrier.width_khz) / 2.0 }
pub fn top(carrier: Carrier) -> F64 { F64(carrier.center_khz) + F64(carrier.width_khz) / 2.0 }

pub fn use_of(kind: Kind, carriers: [Carrier]) -> F64 {
  match kind {
    :amplifier => F64(carriers.sum(carrier => Int(carrier.power_mw)))
    :span => (carriers.map(top).max() else 0.0) - (carriers.map(bottom).min() else 0.0)
    :slots => F64(carriers.size)
    :sized_slots(width) => {
      var slots = 0.0
      for carrier in carriers { slots += (F64(carrier.width_khz) / F64(width)).ceil() }
      slots
    }
    :antenna => panic("an antenna has no budget")
  }
}

fn Budget.allows(self, carriers: [Carrier]) -> Bool {
  if @kind is not :antenna { return use_of(@kind, carriers) <= F64(@amount) }
  for i, a in carriers {
    for b in carriers[..i] {
      if top(a) + F64(@amount) > bottom(b) and top(b) + F64(@amount) > bottom(a) { return false }
    }
  }

  true
}

pub fn branches(carrier: Carrier) -> Int { carrier.branches else 1 }

// Returns the paths whose ranges hold a carrier.
pub fn Radio.paths_for(self, carrier: Carrier) -> List<Int> {
  List.filled_by(@ranges.size, path => path).filter(path => @carries(path, carrier))
}

pub fn Radio.carries(self, path: Int, carrier: Carrier) -> Bool {
  (low, high) = @ranges[path]
  F64(low) <= bottom(carrier) and top(carrier) <= F64(high)
}

// Returns every route that a carrier could take if the radio had no limits.
pub fn Radio.routes_for(self, carrier: Carrier) -> List<List<Size>> {
  var subsets: List<List<Size>> = [[]]
  for path in @paths_for(carrier) { subsets.append(subsets.map(subset => subset + [Size(path)])) }
  subsets.filter(route => {
    route.size == branches(carrier) and carrier.pins.all(pin => route.has(Size(pin)))
  })
}

pub fn Radio.allows(self, carriers: [Carrier], routes: [List<Size>]) -> Bool {
  if routes.size != carriers.size { return false }
  for i, carrier in carriers {
    if not @routes_for(carrier).has(routes[i]) { return false }
  }

  @keeps_budgets(carriers, routes)
}

// Each branch counts as a carrier, so two on one antenna overlap.
fn Radio.keeps_budgets(self, carriers: [Carrier], routes: [List<Size>]) -> Bool {
  for budget in @budgets {
    var users = List<Carrier>()
    for i, carrier in carriers {
      for path in routes[i] {
        if budget.paths.has(path) { users.push(carrier) }
      }
    }

    if not budget.allows(users) { return false }
  }

  true
}

pub fn Radio.can_transmit(self, carriers: [Carrier]) -> Bool {
  @has_assignment_among(carriers, carriers.map(carrier => @routes_for(carrier)))
}

pub fn stays(carrier: Carrier, route: [Size]) -> Bool {
  carrier.present_paths.all(path => route.has(Size(path)))
}

pub fn Radio.has_to_move(self, carrier: Carrier) -> Bool {
  held = Set.of(carrier.present_paths + carrier.pins).keys()
  held.any(path => not @carries(path, carrier))
    or @budgets.any(
      budget => budget.kind is :antenna and held.count(path => budget.paths.has(path)) > 1
    )
    or held.size > branches(carrier)
}

// Returns true if the carriers fit with none moved but those that have to move.
pub fn Radio.can_leave_in_place(self, carriers: [Carrier]) -> Bool {
  choices = carriers.map(carrier => {
    @routes_for(carrier).filter(route => @has_to_move(carrier) or stays(carrier, route))
  })

  @has_assignment_among(carriers, choices)
}

fn Radio.has_assignment_among(self, carriers: [Carrier], choices: [List<List<Size>>]) -> Bool {
  var ways = 1
  for routes in choices { ways *= routes.size }

  for number in 0..ways {
    var rest = number, routes = List<List<Size>>()
    for choice in choices {
      routes.push(choice[rest % choice.size])
      rest /= choice.size
    }

    if @keeps_budgets(carriers, routes) { return true }
  }

  false
}

// The numbers are small, so that ties and exact fits are common.
pub fn random_radio(edit rng: random.Rng, has_antennas: Bool) -> Radio {
  var radio = Radio { ranges: [], budgets: [] }
  path_count = rng.between(2, 4)
  for _ in 0..path_count {
    radio.ranges.push(if rng.chance(0.7) { (0, 30) } else { (rng.below(9), 22 + rng.below(9)) })
  }

  // Each round gives a kind of limit to most of the paths, alone or with others.
  for _ in 0..rng.between(1, 3) {
    kind = rng.choice<Kind>([
      :amplifier,
      :amplifier,
      :span,
      :slots,
      :sized_slots(2),
      :sized_slots(3),
    ]) else never
    for path in 0..path_count {
      if rng.chance(0.1) { continue }
      var paths: List<Int> = [path]
      while rng.chance(0.2) { paths.push_unique(rng.below(path_count)) }
      amount = match kind {
        :amplifier => rng.between(4, 12)
        :span => rng.between(4, 16)
        :slots => rng.between(0, 3)
        :sized_slots(_) => rng.between(2, 6)
        :antenna => never
      }

      radio.budgets.push(Budget { kind, amount, paths })
    }
  }

  if has_antennas { radio.add_antennas(edit rng) }
  radio
}

// Most paths get an antenna, which some of them share.
fn Radio.add_antennas(edit self, edit rng: random.Rng) {
  var antennas = List<Budget>()
  for path in 0..@ranges.size {
    if rng.chance(0.15) { continue }
    if antennas.is_empty() or rng.chance(0.7) {
      antennas.push(Budget { kind: :antenna, amount: rng.below(3), paths: [] })
    }

    antennas[rng.below(antennas.size)].paths.push(path)
  }

  for antenna in antennas {
    if not antenna.paths.is_empty() { @budgets.insert(rng.between(0, @budgets.size), antenna) }
  }
}

pub fn random_request(edit rng: random.Rng, radio: Radio, has_branches: Bool) -> List<Carrier> {
  var carriers = List<Carrier>()
  for _ in 0..rng.between(1, if has_branches { 4 } else { 6 }) {
    if rng.chance(0.3) and rng.choice(carriers) is some(twin) {
      carriers.push(twin)
      continue
    }

    carriers.push(Carrier {
      center_khz: u32(rng.between(2, 28)),
      width_khz: u32(rng.between(1, 5)),
      power_mw: u32(rng.between(0, 7)),
      pins: if rng.chance(0.15) { [rng.below(radio.ranges.size)] } else { [] },
    })

    if has_branches {
      add_branches(edit rng, radio, edit carriers[carriers.size - 1])
    }
  }

  carriers
}

fn add_branches(edit rng: random.Rng, radio: Radio, edit carrier: Carrier) {
  count = rng.choice([1, 1, 1, 2, 2, 2, 2, 3]) else never
  carrier.branches = u32(count)
  carrier.power_mw /= u32(count)
  while carrier.pins.size < count and rng.chance(0.1) {
    carrier.pins.push_unique(rng.below(radio.ranges.size))
  }
}

// Says that some of the carriers are on air, on any paths at all.
pub fn put_on_air(edit rng: random.Rng, radio: Radio, request: [Carrier]) -> List<Carrier> {
  var carriers = copy request
  for edit carrier in carriers {
    while carrier.present_paths.size < branches(carrier) and rng.chance(0.6) {
      carrier.present_paths.push_unique(rng.below(radio.ranges.size))
    }
  }

  carriers
}
