// Decides whether a radio can transmit a set of carriers. C programs call the exports of this
// module and of those that it imports.

// A panic would end the caller's process.
must not panic

import bitset { BitSet }
import ./compile
import ./harms
import ./load { max_carriers }
import ./problem { Problem, branch_count, makes_sense }
import ./progress { steps_for_request }
import ./reasons { Reason, explain, is_full_list }
import ./rules { Carrier, branches_of, is_assignment, is_impossible, moves_none, spares_the_rest }
import ./search { passes_made }
import ./sheet { Path, Sheet }
import ./staying { search_staying_first }

pub type Verdict =
  // The steps ran out first, so the carriers may or may not fit.
  | undecided
  // For each carrier in the request's order, the indexes of its paths in the sheet's order.
  | assigned(List<List<Size>>)
  // No assignment exists, for one or more reasons.
  | refused(List<Reason>)

pub data Answer { verdict: Verdict, steps_used: u64 }

// A request that makes no sense. Each case holds the index of the carrier.
pub type RequestError =
  | zero_width(Size)
  | unknown_pin(Size)
  // The request has 2^31 carriers or more, and this is the first that's over that limit.
  | too_many(Size)
  | zero_branches(Size)
  | more_pins_than_branches(Size)
  | repeated_pin(Size)
  | unknown_present_path(Size)
  | more_present_paths_than_branches(Size)
  | repeated_present_path(Size)

// Assigns each carrier's branches to paths, or says why that can't be done. It only moves carriers
// off their present paths if they have to move, or if the rest can't all stay. A step is one look
// at one carrier. Free the answer with carrierfit_drop_Answer.
export fn fit(sheet: Sheet, carriers: [Carrier], max_steps: u64) -> Answer fails RequestError {
  // The claims are in NOTES.md's order: assignments, moves, refusals, steps and errors.
  spec whole = Problem { paths: sheet.paths, limits: sheet.limits, carriers }

  // Assignments: each keeps every rule.
  claim if succeeds and result.verdict is :assigned(routes) {
    is_assignment(sheet.paths, sheet.limits, carriers, routes)
  }

  // It does no harm to a carrier, even if rules.stet is wrong.
  claim if succeeds and result.verdict is :assigned(routes) {
    routes.size == carriers.size
      and every i, carrier in carriers { harms.is_placed_safely(carrier, sheet.paths, routes[i]) }
  }

  // Nor does it harm the radio.
  claim if succeeds and result.verdict is :assigned(routes) {
    every limit in sheet.limits {
      not harms.overdrives_amplifier(limit, carriers, routes)
        and not harms.overstretches_span(limit, carriers, routes)
        and not harms.shares_antenna(limit, routes)
        and not harms.crowds_antenna(limit, carriers, routes)
        and not harms.runs_out_of_slots(limit, carriers, routes)
    }
  }

  // Moves: if any assignment leaves every carrier where it is, this one does.
  claim if succeeds and result.verdict is :assigned(routes) {
    every others: List<List<Size>> {
      if whole.is_solved_by(others) and moves_none(carriers, others) {
        moves_none(carriers, routes)
      }
    }
  }

  // As a harm, calls are never dropped needlessly.
  claim if succeeds
      and result.verdict is :assigned(routes)
      and harms.drops_calls(carriers, routes) {
    every others: List<List<Size>> {
      if whole.is_solved_by(others) { harms.drops_calls(carriers, others) }
    }
  }

  // If any assignment moves just the carriers that have to move, this one does.
  claim if succeeds and result.verdict is :assigned(routes) {
    every others: List<List<Size>> {
      if whole.is_solved_by(others)
          and spares_the_rest(sheet.paths, sheet.limits, carriers, others) {
        spares_the_rest(sheet.paths, sheet.limits, carriers, routes)
      }
    }
  }

  // As a harm, retuning some carriers costs no other its calls, if there's a way to avoid that.
  claim if succeeds and result.verdict is :assigned(routes) {
    every others: List<List<Size>> {
      if whole.is_solved_by(others) and harms.drops_only_retuned(carriers, sheet.paths, others) {
        harms.drops_only_retuned(carriers, sheet.paths, routes)
      }
    }
  }

  // Refusals: each is true, and so is each of its reasons.
  claim if succeeds and result.verdict is :refused(reasons) {
    is_impossible(sheet.paths, sheet.limits, carriers)
      and not reasons.is_empty()
      and every reason in reasons { whole.is_blocked(reason.carriers, reason.limits) }
  }

  // Saying where carriers are never gets them refused.
  claim if succeeds and result.verdict is :refused(_) {
    every others: List<Carrier> {
      if harms.ask_the_same(carriers, others) { is_impossible(sheet.paths, sheet.limits, others) }
    }
  }

  // A refusal leaves no reason out, and each has the right cause and numbers.
  claim if succeeds and result.verdict is :refused(reasons) {
    is_full_list(reasons, whole) and every reason in reasons { reason.has_true_cause(whole) }
  }

  // A reason that may name more than it has to says so.
  claim if succeeds and result.verdict is :refused(reasons) {
    every reason in reasons { reason.is_candid() }
  }

  // It only settles for a broad conflict after using half of its budget, to within a pass.
  claim if succeeds and result.verdict is :refused(reasons) {
    if reasons[0].cause is :broad_conflict { result.steps_used + carriers.size >= max_steps / 2 }
  }

  // Steps: it keeps to its budget, and only gives up when that won't pay for another pass.
  claim terminates
  claim if succeeds { result.steps_used <= max_steps }
  claim if succeeds and result.verdict is :undecided {
    result.steps_used + carriers.size > max_steps
  }

  // It can't just burn its budget, since enough steps always give a verdict.
  claim if succeeds and result.verdict is :undecided { max_steps < steps_for_request(whole) }

  // Every pass that a search makes is paid for. Those that cut a conflict down have fewer carriers.
  claim if succeeds {
    passes_made() * (if result.verdict is :refused(_) { 1 } else { carriers.size })
      <= result.steps_used
  }

  // Errors: a request fails exactly when it's too large or malformed, and nothing panics.
  claim never panics
  claim if carriers.size >= 1 << 31 {
    fails :too_many(i) and i == (1 << 31) - 1
  } else {
    not fails :too_many(_)
      and fails == carriers.any(carrier => is_malformed(carrier, sheet.paths.size))
  }

  // An error names the first malformed carrier, and the first mistake that it has.
  spec first_malformed = carriers.find_where(carrier => is_malformed(carrier, sheet.paths.size))
  claim if carriers.size < 1 << 31 and fails error {
    first_malformed is some(i) and error_in(carriers[i], i, sheet.paths.size) == error
  }

  check_request(sheet.paths, carriers)

  proof staying.present_paths_block_nothing(sheet.paths, sheet.limits, carriers)
  proof staying.carriers_that_stay_need_not_move(whole)
  var steps_left = max_steps
  verdict = decide(Problem { paths: sheet.paths, limits: sheet.limits, carriers }, edit steps_left)
  Answer { verdict, steps_used: max_steps - steps_left }
}

fn decide(problem: Problem, edit steps_left: u64) -> Verdict {
  proved require problem.is_small_enough() and problem.is_well_formed()

  found = search_staying_first(problem, edit steps_left) catch _ { return :undecided }
  if found is some(routes) {
    :assigned(routes)
  } else {
    :refused(explain(problem, edit steps_left))
  }
}

// Fails with the first mistake in a request, if it has any.
fn check_request(paths: [Path], carriers: [Carrier]) fails RequestError {
  claim if succeeds {
    carriers.size <= max_carriers and every carrier in carriers { makes_sense(paths, carrier) }
  }

  if carriers.size > max_carriers { fail :too_many(max_carriers) }
  for i, carrier in carriers {
    if carrier.width_khz == 0 { fail :zero_width(i) }
    if carrier.pins.any(pin => not 0 <= pin < paths.size) { fail :unknown_pin(i) }
    if branch_count(carrier) == 0 { fail :zero_branches(i) }
    if carrier.pins.size > branch_count(carrier) { fail :more_pins_than_branches(i) }
    if has_repeat(carrier.pins) { fail :repeated_pin(i) }

    present = carrier.present_paths
    if present.any(path => not 0 <= path < paths.size) { fail :unknown_present_path(i) }
    if present.size > branch_count(carrier) { fail :more_present_paths_than_branches(i) }
    if has_repeat(present) { fail :repeated_present_path(i) }
  }
}

fn has_repeat(paths: [Int]) -> Bool {
  proved require every path in paths { Size.of(path) is not none }
  claim result != paths.all_distinct(path => path)

  var seen = BitSet.new()
  for path in paths {
    if not seen.add(Size(path)) { return true }
  }

  false
}

// These two say what `check_request` does a second time, for claims alone.
spec fn is_malformed(carrier: Carrier, path_count: Int) -> Bool {
  error_in(carrier, 0, path_count) is not none
}

spec fn error_in(carrier: Carrier, index: Size, path_count: Int) -> RequestError? {
  if carrier.width_khz == 0 { return :zero_width(index) }
  if any pin in carrier.pins { not 0 <= pin < path_count } { return :unknown_pin(index) }
  if branches_of(carrier) == 0 { return :zero_branches(index) }
  if carrier.pins.size > branches_of(carrier) { return :more_pins_than_branches(index) }
  if not carrier.pins.all_distinct(pin => pin) { return :repeated_pin(index) }

  present = carrier.present_paths
  if any path in present { not 0 <= path < path_count } { return :unknown_present_path(index) }
  if present.size > branches_of(carrier) { return :more_present_paths_than_branches(index) }
  if present.all_distinct(path => path) { none } else { :repeated_present_path(index) }
}
