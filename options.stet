// Where one carrier's branches may still go. They're alike, so it only matters which paths they
// take, and not which branch takes which.

part proofs/options

import bitset { BitSet }
import ./counting { count_shared, how_many, overlap, past_any_member, size_of }
import ./load { Count }
import ./progress { ways_to_choose }
import ./rules { includes, is_ascending }

pub type Options {
  // The paths that have a branch.
  pub readonly taken: BitSet,
  // The paths that the other branches may choose from.
  pub readonly free: BitSet,
  // How many of the free paths have to be taken, and how many will be left over. If there are too
  // few of them, `spare` is negative.
  pub readonly wanted: u32,
  pub readonly spare: Int,
}
  claim @wanted + @spare == size_of(@free) and (@wanted == 0) == (@spare == 0)
  claim every path: Int { not (@taken.has(path) and @free.has(path)) }

pub spec fn Options.offers(self, route: [Size]) -> Bool {
  opaque
  is_completion(route, @taken, @free, @wanted)
}

// Says that a route has all the taken paths, `wanted` of the free ones and no others.
pub spec fn is_completion(route: [Size], taken: BitSet, free: BitSet, wanted: Int) -> Bool {
  is_ascending(route)
    and every path: Int {
      if taken.has(path) { includes(route, path) }
    }
    and every path in route { taken.has(path) or free.has(path) }
    and route.count(path => free.has(path)) == wanted
}

// How many of a route's paths are among these, apart from those that are already taken.
pub spec fn Options.more_on(self, route: [Size], paths: BitSet) -> Int {
  route.count(path => @free.has(path) and paths.has(path))
}

pub spec fn Options.fewest(self, paths: BitSet) -> Int {
  overlap(@taken, paths) + @fewest_more(paths)
}

pub spec fn Options.fewest_more(self, paths: BitSet) -> Int {
  max(overlap(@free, paths) - @spare, 0)
}

pub spec fn Options.ways(self) -> Int { ways_to_choose(@wanted, @spare) }

// Takes the free paths at once if all of them are wanted, and drops them if none is.
pub fn Options.new(take taken: BitSet, take free: BitSet, wanted: u32, spare: Int) -> Options {
  proved require wanted + spare == size_of(free)
  proved require every path: Int { not (taken.has(path) and free.has(path)) }

  claim result.ways() == ways_to_choose(wanted, spare) and (result.spare >= 0) == (spare >= 0)
  claim every route: List<Size> {
    if is_completion(route, old taken, old free, wanted) { result.offers(route) }
  }

  claim every paths: BitSet {
    result.fewest(paths) == overlap(old taken, paths) + max(overlap(old free, paths) - spare, 0)
  }

  if wanted > 0 and spare != 0 { return Options { taken, free, wanted, spare } }
  if wanted > 0 {
    prove every route: List<Size> {
      if is_completion(route, taken, free, wanted) {
        every path: Int {
          if free.has(path) { includes(route, path) }
        }
      }
    } by {
      route_takes_all(route, free)
    }

    taken.add_all(free)
  }

  Options { taken, free: BitSet.new(), wanted: 0, spare: 0 }
}

// Returns the fewest branches that can end up on these paths.
pub inline fn Options.fewest_on(self, paths: BitSet) -> Count {
  claim result == @fewest(paths)

  // Most carriers have nothing on most limits, which is quicker to see than to count.
  placed = if paths.has_any(@taken) { count_shared(@taken, paths) } else { 0 }
  placed + @fewest_more_on(paths)
}

// The same, for just the branches that have no path yet.
pub fn Options.fewest_more_on(self, paths: BitSet) -> u32 {
  claim result == @fewest_more(paths)

  if @wanted == 0 or paths.has_all(@free) { return @wanted }
  if @wanted == 1 { return 0 }
  u32(max(count_shared(@free, paths) - @spare, 0))
}

pub spec fn Options.could_avoid(self, paths: BitSet) -> Bool {
  @wanted > 0 and 1 <= overlap(@free, paths) <= @spare
}

// Returns true if another branch could go on these paths, but needn't.
pub inline fn Options.can_avoid(self, paths: BitSet) -> Bool {
  claim if result { @could_avoid(paths) }

  @wanted > 0 and paths.has_any(@free) and @fewest_more_on(paths) == 0
}

// Returns the options in which no more branches go on these paths.
pub fn Options.avoiding(self, paths: BitSet) -> Options {
  proved require @could_avoid(paths)
  claim result.spare >= 0
  claim result.ways() == ways_to_choose(@wanted, @spare - overlap(@free, paths))
  claim every route: List<Size> {
    if @offers(route) and @more_on(route, paths) == 0 { result.offers(route) }
  }

  var free = copy @free
  free.remove_all(paths)
  Options.new(@taken, free, @wanted, @spare - count_shared(@free, paths))
}

// Returns the options in which a branch goes on this path.
pub fn Options.taking(self, path: Size) -> Options {
  proved require @free.has(path) and @spare >= 0
  claim result.spare >= 0 and result.ways() == ways_to_choose(@wanted - 1, @spare)
  claim every route: List<Size> {
    if @offers(route) and includes(route, path) { result.offers(route) }
  }

  var taken = copy @taken, free = copy @free
  taken.add(path)
  free.remove(path)
  prove size_of(free) == size_of(@free) - 1 by { one_fewer(@free, free, path) }
  prove every route: List<Size> {
    if @offers(route) and includes(route, path) { is_completion(route, taken, free, @wanted - 1) }
  }

  Options.new(taken, free, @wanted - 1, @spare)
}
