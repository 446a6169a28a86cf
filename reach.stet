// Finds the carriers that couldn't be placed even if they were alone, and no budget applied.

part proofs/reach

import bitset { BitSet }
import ./causes
import ./counting { count_shared, past_any_member }
import ./problem { Problem, branch_count, covers, indexes }
import ./rules { Carrier, is_in_range, is_route }
import ./sheet { Path }

// Where a carrier's branches could go: the antennas that have a path whose range holds it, and the
// number of such paths that have no antenna.
pub data Reach { antennas: List<Size>, bare_paths: Size }

pub fn Reach.size(self) -> Int { @antennas.size + @bare_paths }

pub fn reach_of(problem: Problem, carrier: Carrier) -> Reach {
  claim result.antennas == causes.antennas_for(problem, carrier)
  claim result.bare_paths == causes.bare_paths_for(problem, carrier)

  var usable = paths_that_cover(problem.paths, carrier)
  antennas = indexes(problem.limits.size).filter(i => {
    problem.limits[i].measure is :gap and problem.limits[i].paths.has_any(usable)
  })

  for done, index in antennas {
    invariant every path: Int {
      usable.has(path)
        == (is_in_range(problem.paths, carrier, path)
          and every earlier in antennas[..done] { not problem.limits[earlier].paths.has(path) })
    }

    usable.remove_all(problem.limits[index].paths)
  }

  prove every i, limit in problem.limits {
    if causes.serves(limit, problem.paths, carrier) { antennas.has(i) }
  }

  prove every path: Int {
    usable.has(path)
      == (is_in_range(problem.paths, carrier, path)
        and not causes.has_antenna(problem.limits, path))
  }

  proof counting.overlap_skips_gap(usable, usable, problem.paths.size, past_any_member)
  Reach { antennas, bare_paths: count_shared(usable, usable) }
}

fn paths_that_cover(paths: [Path], carrier: Carrier) -> BitSet {
  claim every path: Int { result.has(path) == is_in_range(paths, carrier, path) }

  var usable = BitSet.new()
  for index, path in paths {
    if covers(path, carrier) { usable.add(index) }
  }

  usable
}

// Returns the first of a carrier's pins whose range doesn't hold it.
pub fn first_bad_pin(paths: [Path], carrier: Carrier) -> Size? {
  proved require every pin in carrier.pins { 0 <= pin < paths.size }
  claim result == causes.first_bad_pin(paths, carrier)

  Size(try carrier.pins.first_where(pin => not covers(paths[pin], carrier)))
}

// Returns true if the carrier has a pin that can't hold it, no path that can, or too few antennas.
pub fn is_stranded(problem: Problem, carrier: Carrier) -> Bool {
  proved require every pin in carrier.pins { 0 <= pin < problem.paths.size }
  claim result == causes.is_stranded(problem, carrier)

  if first_bad_pin(problem.paths, carrier) is not none { return true }

  // Any path is enough for one branch, and that's much quicker to see.
  proof any_path_gives_an_antenna(problem, carrier)
  if branch_count(carrier) == 1 { return not problem.paths.any(path => covers(path, carrier)) }
  reach_of(problem, carrier).size() < branch_count(carrier)
}
