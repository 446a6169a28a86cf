// What an assignment must never do to a radio. It's said without rules.stet, in case that's wrong,
// so its terms take nothing from there but the Carrier type.

part proofs/harms

import ./rules { Carrier }
import ./sheet { Limit, Path }

// The carrier has all its branches, one to a path. It isn't moved off a pin, and doesn't reach
// outside a path.
pub spec fn is_placed_safely(carrier: Carrier, paths: [Path], route: [Size]) -> Bool {
  route.size == (carrier.branches else 1)
    and every at in 1..route.size { route[at - 1] < route[at] }
    and every pin in carrier.pins { route.count(path => path == pin) == 1 }
    and every path in route { is_inside(carrier, paths, path) }
}

pub spec fn is_inside(carrier: Carrier, paths: [Path], path: Int) -> Bool {
  0 <= path < paths.size
    and carrier.center_khz - (carrier.width_khz + 1) / 2 >= paths[path].low_khz
    and carrier.center_khz + (carrier.width_khz + 1) / 2 <= paths[path].high_khz
}

// Some carrier is left with no branch on a path that it's on today.
pub spec fn drops_calls(carriers: [Carrier], routes: [List<Size>]) -> Bool {
  any i, carrier in carriers {
    i < routes.size and any present in carrier.present_paths {
      every path in routes[i] { path != present }
    }
  }
}

// Each carrier keeps a branch on every path that it's on today, unless it's now outside one.
pub spec fn drops_only_retuned(carriers: [Carrier], paths: [Path], routes: [List<Size>]) -> Bool {
  routes.size == carriers.size and every i, carrier in carriers {
    any present in carrier.present_paths { not is_inside(carrier, paths, present) }
      or every present in carrier.present_paths {
        any path in routes[i] { path == present }
      }
  }
}

// Two requests ask for the same carriers, and only differ in where they say those are today.
pub spec fn ask_the_same(a: [Carrier], b: [Carrier]) -> Bool {
  a.size == b.size and every i, carrier in a {
    identical(b[i], Carrier { ..carrier, present_paths: b[i].present_paths })
  }
}

pub spec fn overdrives_amplifier(limit: Limit, carriers: [Carrier], routes: [List<Size>]) -> Bool {
  require routes.size == carriers.size

  limit.measure is :power and add_up(limit, routes, i => carriers[i].power_mw) > limit.budget
}

// The two carriers may be the same one.
pub spec fn overstretches_span(limit: Limit, carriers: [Carrier], routes: [List<Size>]) -> Bool {
  require routes.size == carriers.size

  limit.measure is :span and any i, a in carriers {
    any j, b in carriers {
      is_on(limit, routes[i])
        and is_on(limit, routes[j])
        and a.center_khz - b.center_khz + (a.width_khz + b.width_khz + 1) / 2 > limit.budget
    }
  }
}

// Two branches of one carrier are on the same antenna.
pub spec fn shares_antenna(limit: Limit, routes: [List<Size>]) -> Bool {
  limit.measure is :gap and any route in routes {
    any at, path in route {
      limit.paths.has(path) and any earlier in 0..at { limit.paths.has(route[earlier]) }
    }
  }
}

// Two carriers' centers are nearer than half of each one's width and the gap.
pub spec fn crowds_antenna(limit: Limit, carriers: [Carrier], routes: [List<Size>]) -> Bool {
  require routes.size == carriers.size

  limit.measure is :gap and any i, a in carriers {
    any j, b in carriers {
      i != j
        and is_on(limit, routes[i])
        and is_on(limit, routes[j])
        and 0 <= a.center_khz - b.center_khz < (a.width_khz + b.width_khz + 1) / 2 + limit.budget
    }
  }
}

pub spec fn runs_out_of_slots(limit: Limit, carriers: [Carrier], routes: [List<Size>]) -> Bool {
  require routes.size == carriers.size

  match limit.measure {
    :slots => add_up(limit, routes, _ => 1) > limit.budget
    :sized_slots(slot_khz) => {
      add_up(limit, routes, i => slots_to_cover(carriers[i].width_khz, slot_khz)) > limit.budget
    }
    :power | :span | :gap => false
  }
}

// A carrier fills some slots, and needs one more for anything that's left over.
pub spec fn slots_to_cover(width_khz: Int, slot_khz: Int) -> Int {
  require slot_khz > 0

  width_khz / slot_khz + Int(width_khz % slot_khz > 0)
}

pub spec fn is_on(limit: Limit, route: [Size]) -> Bool {
  any path in route { limit.paths.has(path) }
}

// Adds a carrier's amount once for each of its paths that's under the limit.
pub spec fn add_up(limit: Limit, routes: [List<Size>], amount_of: fn(Int) -> Int) -> Int {
  range_list(0, routes.size).sum(i => {
    routes[i].sum(path => if limit.paths.has(path) { amount_of(i) } else { 0 })
  })
}
