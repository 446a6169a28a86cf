// What an assignment must never do to a radio. It's said without rules.stet, in case that's wrong,
// so its terms take nothing from there but the Carrier type.

part proofs/harms

import ./rules { Carrier }
import ./sheet { Limit, Path }

// The carrier isn't moved off its pin, and doesn't reach outside its path.
pub spec fn is_placed_safely(carrier: Carrier, paths: [Path], route: Size) -> Bool {
  route < paths.size
    and (carrier.pin is none or carrier.pin == route)
    and carrier.center_khz - (carrier.width_khz + 1) / 2 >= paths[route].low_khz
    and carrier.center_khz + (carrier.width_khz + 1) / 2 <= paths[route].high_khz
}

pub spec fn overdrives_amplifier(limit: Limit, carriers: [Carrier], routes: [Size]) -> Bool {
  require routes.size == carriers.size

  limit.measure is :power and users(limit, routes).sum(i => carriers[i].power_mw) > limit.budget
}

// The two carriers may be the same one.
pub spec fn overstretches_span(limit: Limit, carriers: [Carrier], routes: [Size]) -> Bool {
  require routes.size == carriers.size

  limit.measure is :span and any i, a in carriers {
    any j, b in carriers {
      limit.paths.has(routes[i])
        and limit.paths.has(routes[j])
        and a.center_khz - b.center_khz + (a.width_khz + b.width_khz + 1) / 2 > limit.budget
    }
  }
}

// Two carriers' centers are nearer than half of each one's width and the gap.
pub spec fn crowds_antenna(limit: Limit, carriers: [Carrier], routes: [Size]) -> Bool {
  require routes.size == carriers.size

  limit.measure is :gap and any i, a in carriers {
    any j, b in carriers {
      i != j
        and limit.paths.has(routes[i])
        and limit.paths.has(routes[j])
        and 0 <= a.center_khz - b.center_khz < (a.width_khz + b.width_khz + 1) / 2 + limit.budget
    }
  }
}

pub spec fn runs_out_of_slots(limit: Limit, carriers: [Carrier], routes: [Size]) -> Bool {
  require routes.size == carriers.size

  match limit.measure {
    :slots => users(limit, routes).size > limit.budget
    :sized_slots(slot_khz) => {
      users(limit, routes).sum(i => slots_to_cover(carriers[i].width_khz, slot_khz)) > limit.budget
    }
    :power | :span | :gap => false
  }
}

// A carrier fills some slots, and needs one more for anything that's left over.
pub spec fn slots_to_cover(width_khz: Int, slot_khz: Int) -> Int {
  require slot_khz > 0

  width_khz / slot_khz + Int(width_khz % slot_khz > 0)
}

// The indexes of the carriers that are on a limit's paths.
pub spec fn users(limit: Limit, routes: [Size]) -> List<Int> {
  range_list(0, routes.size).filter(i => limit.paths.has(routes[i]))
}
