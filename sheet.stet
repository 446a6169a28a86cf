// A radio product's compiled capability sheet: its signal paths, and the limits that they share.

import bitset { BitSet }

pub type Positive = u32 where it > 0

// A signal path, which can transmit from `low_khz` to `high_khz`, including both.
pub data Path { name: Text, low_khz: u32, high_khz: u32 }

// What a limit counts.
pub type Measure =
  // The carriers' total power, in milliwatts.
  | power
  // The distance from the lowest edge of any carrier to the highest, in kilohertz.
  | span
  // Processing slots, of which each branch takes one.
  | slots
  // Processing slots that each handle this many kilohertz, so a wider carrier takes several.
  | sized_slots(Positive)
  // The distance between any two carriers on an antenna, edge to edge, in kilohertz.
  | gap

// A budget that's shared by all the carriers on some paths. An antenna's is its gap, which is the
// least that's allowed, where any other is the most.
pub data Limit { name: Text, measure: Measure, budget: u32, paths: BitSet }

// A compiled sheet. Nothing changes it, so several threads may use it at once.
pub type Sheet {
  pub readonly product: Text,
  pub readonly paths: List<Path>,
  pub readonly limits: List<Limit>,
}

pub fn Sheet.new(take product: Text, take paths: List<Path>, take limits: List<Limit>) -> Sheet {
  Sheet { product, paths, limits }
}

export fn Sheet.product_name(self) -> Str { @product }

// Borrows the paths, in the sheet's order. Pins and assignments are indexes into this list.
export fn Sheet.path_list(self) -> [Path] { @paths }

// Returns the index of the path with this name.
export fn Sheet.find_path(self, name: [u8]) -> Size? {
  // A caller pins a carrier by this index, so a wrong one would move it.
  claim match result {
    some(index) => index < @paths.size and @paths[index].name.bytes == name
    none => every path in @paths { path.name.bytes != name }
  }

  @paths.find_where(path => path.name.bytes == name)
}

// Returns a limit's name. Limits are numbered from 0, in the sheet's order.
export fn Sheet.limit_name(self, limit: Int) -> Str? { (try @limits.get(limit)).name }
