// Decides whether a radio can transmit a set of carriers. C programs call the exports of this
// module and of those that it imports.

import ./compile
import ./problem { Problem }
import ./reasons { Reason, explain }
import ./rules { Carrier }
import ./search { search }
import ./sheet { Sheet }

pub type Verdict =
  // The steps ran out first, so the carriers may or may not fit.
  | undecided
  // The index of each carrier's path, in the request's order.
  | assigned(List<Size>)
  // No assignment exists, for one or more reasons.
  | refused(List<Reason>)

pub data Answer { verdict: Verdict, steps_used: u64 }

// A request that makes no sense. Each case holds the index of the carrier.
pub type RequestError = zero_width(Size) | unknown_pin(Size)

// Assigns each carrier to a path, or says why that can't be done. A step is one look at one
// carrier.
export fn fit(sheet: Sheet, carriers: [Carrier], max_steps: u64) -> Answer fails RequestError {
  for i, carrier in carriers {
    if carrier.width_khz == 0 { fail :zero_width(i) }
    if carrier.pin is some(pin) and not 0 <= pin < sheet.paths.size { fail :unknown_pin(i) }
  }

  var steps_left = max_steps
  verdict = decide(Problem { paths: sheet.paths, limits: sheet.limits, carriers }, edit steps_left)
  Answer { verdict, steps_used: max_steps - steps_left }
}

fn decide(problem: Problem, edit steps_left: u64) -> Verdict {
  found = search(problem, edit steps_left) catch _ { return :undecided }
  if found is some(routes) {
    :assigned(routes)
  } else {
    :refused(explain(problem, edit steps_left))
  }
}
