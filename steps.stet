// A search's budget. A step is one look at one carrier, so the count follows the work that's done
// and is the same on every machine.

// A search fails with this, so that it can't be mistaken for having found nothing.
pub data OutOfSteps {}

// Pays for a pass over the carriers, before it's made.
pub fn spend(edit steps_left: u64, carrier_count: Size) fails OutOfSteps {
  if steps_left < u64(carrier_count) { fail OutOfSteps {} }
  steps_left -= u64(carrier_count)
}

// How a search ended that was lent some of the steps.
pub type Outcome = found(List<List<Size>>) | nothing | cut_short

// Lets a search use no more than `most` of the steps, and takes back those that it leaves.
pub fn lend(
  most: u64,
  edit steps_left: u64,
  search: fn(edit u64) -> List<List<Size>>? fails OutOfSteps,
) -> Outcome {
  reserve = steps_left.saturating_sub(most)
  var allowance = steps_left - reserve
  outcome: Outcome = (if search(edit allowance) is some(routes) {
    :found(routes)
  } else {
    :nothing
  }) catch _ {
    :cut_short
  }

  steps_left = reserve + allowance
  outcome
}
