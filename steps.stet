// A search's budget. A step is one look at one carrier, so the count follows the work that's done
// and is the same on every machine.

// A search fails with this, so that it can't be mistaken for having found nothing.
pub data OutOfSteps {}

// Pays for a pass over the carriers, before it's made.
pub fn spend(edit steps_left: u64, carrier_count: Size) fails OutOfSteps {
  if steps_left < u64(carrier_count) { fail OutOfSteps {} }
  steps_left -= u64(carrier_count)
}
