// Tells whether some carriers keep a limit of any kind, and whether there's room for one more.

part proofs/usage

import ./load { Count, Load, is_load_of, load_of, max_carriers }
import ./rules { Carrier, allows }
import ./sheet { Limit }
import ./spacing { has_close_pair, is_lineup_of, is_too_close_to_any, line_up }

// What's on a limit's paths. An antenna has the indexes of its carriers, in order of frequency.
pub type Usage = load(Load) | lineup(List<Size>)

pub spec fn Usage.is_of(self, limit: Limit, carriers: [Carrier], counts: [Int]) -> Bool {
  match self {
    :load(load) => {
      limit.measure is not :gap
        and is_load_of(load, limit.measure, carriers, counts)
        and load.can_grow()
    }
    :lineup(lineup) => limit.measure is :gap and is_lineup_of(lineup, carriers, counts)
  }
}

pub spec fn plus_one(counts: [Int], index: Int) -> List<Int> {
  require 0 <= index < counts.size

  counts.with_item_at(index, counts[index] + 1)
}

// Returns none if the limit is broken by this many of each carrier's branches.
pub fn usage_of(limit: Limit, carriers: [Carrier], counts: [Count]) -> Usage? {
  proved require counts.size == carriers.size <= max_carriers
  claim (result is not none) == allows(limit, carriers, counts)
  claim if result is some(usage) { usage.is_of(limit, carriers, counts) }

  if limit.measure is :gap {
    if counts.any(count => count > 1) { return none }
    lineup = line_up(carriers, counts)
    if has_close_pair(lineup, carriers, limit.budget) { none } else { :lineup(lineup) }
  } else {
    load = load_of(limit.measure, carriers, counts)
    if load.needed(limit.measure) > limit.budget { none } else { :load(load) }
  }
}

// Returns false if one more branch of this carrier would break the limit.
pub fn Usage.has_room_for(
  self,
  limit: Limit,
  carriers: [Carrier],
  _counts: [Count],
  index: Size,
) -> Bool {
  proved require index < carriers.size == _counts.size and @is_of(limit, carriers, _counts)
  claim result or not allows(limit, carriers, plus_one(_counts, index))

  proof one_more_adds_its_share(limit, carriers, _counts, index)
  match self {
    :load(load) =>
      load.plus(limit.measure, carriers[index], 1).needed(limit.measure) <= limit.budget
    :lineup(lineup) => not is_too_close_to_any(lineup, carriers, carriers[index], limit.budget)
  }
}
