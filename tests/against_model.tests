import random
import ./model
import /carrierfit { fit }
import /compile { compile }

test "a request is assigned exactly when the model can transmit it" {
  var rng = random.new(each(0..10)), assigned = 0, refused = 0
  for _ in 0..200 {
    radio = model.random_radio(edit rng)
    carriers = model.random_request(edit rng, radio)
    match fit(compile(radio.sheet_text()), carriers, 1_000_000).verdict {
      :assigned(routes) => {
        expect radio.allows(carriers, routes)
        assigned += 1
      }
      :refused => {
        expect not radio.can_transmit(carriers)
        refused += 1
      }
      :undecided => expect false
    }
  }

  expect assigned >= 40 and refused >= 40
}

test "a small budget never gives a wrong verdict, or is overspent" (seed: u32, budget: u8) {
  var rng = random.new(seed)
  radio = model.random_radio(edit rng)
  carriers = model.random_request(edit rng, radio)
  answer = fit(compile(radio.sheet_text()), carriers, budget)
  expect answer.steps_used <= budget
  match answer.verdict {
    :assigned(routes) => expect radio.allows(carriers, routes)
    :refused => expect not radio.can_transmit(carriers)
    :undecided => expect answer.steps_used + u64(carriers.size) > budget
  }
}
