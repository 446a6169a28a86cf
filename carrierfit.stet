// Decides whether a radio can transmit a set of carriers. C programs call the exports of this
// module and of those that it imports.

// A panic would end the caller's process.
must not panic

import ./compile
import ./harms
import ./load { max_carriers }
import ./problem { Problem }
import ./progress { steps_to_decide }
import ./reasons { Reason, explain, is_full_list }
import ./rules { Carrier, is_assignment, is_impossible }
import ./search { passes_made, search }
import ./sheet { Sheet }

pub type Verdict =
  // The steps ran out first, so the carriers may or may not fit.
  | undecided
  // For each carrier in the request's order, the indexes of its paths in the sheet's order.
  | assigned(List<List<Size>>)
  // No assignment exists, for one or more reasons.
  | refused(List<Reason>)

pub data Answer { verdict: Verdict, steps_used: u64 }

// A request that makes no sense. Each case holds the index of the carrier.
pub type RequestError =
  | zero_width(Size)
  | unknown_pin(Size)
  // The request has 2^31 carriers or more, and this is the first that's over that limit.
  | too_many(Size)
  | more_pins_than_branches(Size)

// Assigns each carrier to a path, or says why that can't be done. A step is one look at one
// carrier. Free the answer with carrierfit_drop_Answer.
export fn fit(sheet: Sheet, carriers: [Carrier], max_steps: u64) -> Answer fails RequestError {
  spec whole = Problem { paths: sheet.paths, limits: sheet.limits, carriers }

  claim never panics
  claim if carriers.size >= 1 << 31 {
    fails :too_many(i) and i == (1 << 31) - 1
  } else {
    not fails :too_many(_)
      and fails == carriers.any(carrier => is_malformed(carrier, sheet.paths.size))
  }

  // An error names the first malformed carrier, and a mistake that it has. Its width comes first.
  spec first_malformed = carriers.find_where(carrier => is_malformed(carrier, sheet.paths.size))
  claim if fails :zero_width(i) { first_malformed == i and carriers[i].width_khz == 0 }
  claim if fails :unknown_pin(i) { first_malformed == i and carriers[i].width_khz > 0 }
  claim if fails :more_pins_than_branches(i) { first_malformed == i and carriers[i].pins.size > 1 }

  // Each verdict is true, and so is each reason.
  claim if succeeds and result.verdict is :assigned(routes) {
    is_assignment(sheet.paths, sheet.limits, carriers, routes)
  }

  claim if succeeds and result.verdict is :refused(reasons) {
    is_impossible(sheet.paths, sheet.limits, carriers)
      and not reasons.is_empty()
      and every reason in reasons { whole.is_blocked(reason.carriers, reason.limits) }
  }

  // A refusal leaves no reason out, and each has the right cause and numbers.
  claim if succeeds and result.verdict is :refused(reasons) {
    is_full_list(reasons, whole) and every reason in reasons { reason.has_true_cause(whole) }
  }

  // It keeps to its budget, and only gives up when that won't pay for another pass.
  claim terminates
  claim if succeeds { result.steps_used <= max_steps }
  claim if succeeds and result.verdict is :undecided {
    result.steps_used + carriers.size > max_steps
  }

  // It can't just burn its budget, since enough steps always give a verdict.
  claim if succeeds and result.verdict is :undecided { max_steps < steps_to_decide(whole) }

  // Every pass that a search makes is paid for. Those that cut a conflict down have fewer carriers.
  claim if succeeds {
    passes_made() * (if result.verdict is :refused(_) { 1 } else { carriers.size })
      <= result.steps_used
  }

  // It only settles for a broad conflict after using half of its budget, to within a pass.
  claim if succeeds and result.verdict is :refused(reasons) {
    if reasons[0].cause is :broad_conflict { result.steps_used + carriers.size >= max_steps / 2 }
  }

  // An assignment does no harm, even if rules.stet is wrong.
  claim if succeeds and result.verdict is :assigned(routes) {
    routes.size == carriers.size
      and every i, carrier in carriers { harms.is_placed_safely(carrier, sheet.paths, routes[i]) }
  }

  claim if succeeds and result.verdict is :assigned(routes) {
    every limit in sheet.limits {
      not harms.overdrives_amplifier(limit, carriers, routes)
        and not harms.overstretches_span(limit, carriers, routes)
        and not harms.crowds_antenna(limit, carriers, routes)
        and not harms.runs_out_of_slots(limit, carriers, routes)
    }
  }

  if carriers.size > max_carriers { fail :too_many(max_carriers) }
  for i, carrier in carriers {
    if carrier.width_khz == 0 { fail :zero_width(i) }
    if carrier.pins.any(pin => not 0 <= pin < sheet.paths.size) { fail :unknown_pin(i) }
    if carrier.pins.size > 1 { fail :more_pins_than_branches(i) }
  }

  var steps_left = max_steps
  verdict = decide(Problem { paths: sheet.paths, limits: sheet.limits, carriers }, edit steps_left)
  Answer { verdict, steps_used: max_steps - steps_left }
}

spec fn is_malformed(carrier: Carrier, path_count: Int) -> Bool {
  carrier.width_khz == 0
    or carrier.pins.size > 1
    or any pin in carrier.pins { not 0 <= pin < path_count }
}

fn decide(problem: Problem, edit steps_left: u64) -> Verdict {
  proved require problem.is_small_enough() and problem.is_well_formed()

  found = search(problem, edit steps_left) catch _ { return :undecided }
  if found is some(routes) {
    :assigned(routes)
  } else {
    :refused(explain(problem, edit steps_left))
  }
}
