import random
import ./model
import /carrierfit { fit }
import /compile { compile }
import /reasons { Reason }
import /rules { Carrier }

// Returns true if the model can transmit just these carriers, under just these limits.
fn part_fits(radio: model.Radio, request: [Carrier], carriers: [Size], limits: [Size]) -> Bool {
  smaller = model.Radio { ..radio, budgets: limits.map(i => radio.budgets[i]) }
  smaller.can_transmit(carriers.map(i => request[i]))
}

fn check_refusal(radio: model.Radio, request: [Carrier], reasons: [Reason]) {
  expect not radio.can_transmit(request) and not reasons.is_empty()
  for reason in reasons {
    expect reason.carriers.is_sorted() and Set.of(reason.carriers).size == reason.carriers.size
    expect not part_fits(radio, request, reason.carriers, reason.limits)
    if reason.cause is :conflict {
      for carrier in reason.carriers {
        expect part_fits(radio, request, reason.carriers.filter(i => i != carrier), reason.limits)
      }

      for limit in reason.limits {
        expect part_fits(radio, request, reason.carriers, reason.limits.filter(i => i != limit))
      }
    }

    if reason.cause is :over_limit(excess) {
      budget = radio.budgets[reason.limits[0]]
      needed = model.use_of(budget.kind, reason.carriers.map(i => request[i]))
      expect F64(excess.needed) == needed.ceil() and excess.budget == budget.amount
    }
  }
}

test "a request is assigned exactly when the model can transmit it" {
  var rng = random.new(each(0..10)), assigned = 0, refused = 0, conflicts = 0
  for _ in 0..200 {
    radio = model.random_radio(edit rng)
    carriers = model.random_request(edit rng, radio)
    match fit(compile(radio.sheet_text()), carriers, 1_000_000).verdict {
      :assigned(routes) => {
        expect radio.allows(carriers, routes)
        assigned += 1
      }
      :refused(reasons) => {
        check_refusal(radio, carriers, reasons)
        expect reasons[0].cause != :broad_conflict
        refused += 1
        conflicts += Int(reasons[0].cause == :conflict)
      }
      :undecided => expect false
    }
  }

  expect assigned >= 40 and refused >= 40 and conflicts >= 10
}

test "a small budget never gives a wrong verdict, or is overspent" (seed: u32, budget: u8) {
  var rng = random.new(seed)
  radio = model.random_radio(edit rng)
  carriers = model.random_request(edit rng, radio)
  answer = fit(compile(radio.sheet_text()), carriers, budget)
  expect answer.steps_used <= budget
  match answer.verdict {
    :assigned(routes) => expect radio.allows(carriers, routes)
    :refused(reasons) => check_refusal(radio, carriers, reasons)
    :undecided => expect answer.steps_used + u64(carriers.size) > budget
  }
}

test "the largest and smallest numbers get the model's verdict" {
  most = 4294967295
  radio = model.Radio {
    ranges: [(0, most), (1, most)],
    budgets: [0, 1].map(path => {
      model.Budget { kind: :amplifier, amount: most, paths: [path] }
    })
      + [
        model.Budget {
          kind: each(model.Kind.span, :sized_slots(1), :sized_slots(most)),
          amount: most,
          paths: [0, 1],
        },
      ],
  }

  carrier = Carrier {
    center_khz: each(0, 2147483647, 2147483648, 4294967295),
    width_khz: each(1, 4294967294, 4294967295),
    power_mw: each(0, 2147483648, 4294967295),
  }

  carriers = List.filled(each(1..=3), carrier)
  match fit(compile(radio.sheet_text()), carriers, u64.max_value()).verdict {
    :assigned(routes) => expect radio.allows(carriers, routes)
    :refused(reasons) => check_refusal(radio, carriers, reasons)
    :undecided => expect false
  }
}
