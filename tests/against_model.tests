import random
import ./model
import /carrierfit { fit }
import /compile { compile }
import /reasons { Cause, Excess, Reason, Shortage }
import /rules { Carrier }

// Returns true if the model can transmit just these carriers, under just these limits.
fn part_fits(radio: model.Radio, request: [Carrier], carriers: [Size], limits: [Size]) -> Bool {
  smaller = model.Radio { ..radio, budgets: limits.map(i => radio.budgets[i]) }
  smaller.can_transmit(carriers.map(i => request[i]))
}

// Returns the cause and limits of a carrier's own reason, if it has one.
fn own_reason(radio: model.Radio, carrier: Carrier) -> (Cause, List<Size>)? {
  for pin in carrier.pins {
    if not radio.carries(pin, carrier) { return (:outside_pinned_path(Size(pin)), []) }
  }

  paths = radio.paths_for(carrier)
  if paths.is_empty() { return (:out_of_range, []) }

  owners: List<Size> = paths.filter_map(path => {
    radio.budgets.find_where(budget => budget.kind is :antenna and budget.paths.has(path))
  })

  antennas = Set.of(owners).keys().sorted()
  available = antennas.size + paths.size - owners.size
  if available >= model.branches(carrier) { return none }
  (:too_few_antennas(Shortage { needed: u32(model.branches(carrier)), available }), antennas)
}

// Returns a copy of the carrier for each branch that all of its routes put under a budget.
fn bound_branches(radio: model.Radio, budget: model.Budget, carrier: Carrier) -> List<Carrier> {
  counts = radio.routes_for(carrier).map(route => route.count(path => budget.paths.has(path)))
  List.filled(counts.min() else panic("the carrier has a route"), carrier)
}

// Returns the cause, carriers and limits of each reason that needs no search, in README.md's order.
fn plain_reasons(radio: model.Radio, request: [Carrier]) -> List<(Cause, List<Size>, List<Size>)> {
  var reasons = List<(Cause, List<Size>, List<Size>)>(), others = List<Size>()
  for i, carrier in request {
    match own_reason(radio, carrier) {
      some((cause, limits)) => reasons.push((cause, [i], limits))
      none => others.push(i)
    }
  }

  for limit, budget in radio.budgets {
    if budget.kind is :antenna { continue }
    bound = others.filter(i => not bound_branches(radio, budget, request[i]).is_empty())
    branches = bound.flat_map(i => bound_branches(radio, budget, request[i]))
    needed = model.use_of(budget.kind, branches).ceil().to_int() else never
    if needed > budget.amount {
      excess = Excess { needed: i128(needed), budget: u32(budget.amount) }
      reasons.push((:over_limit(excess), bound, [limit]))
    }
  }

  reasons
}

fn check_refusal(radio: model.Radio, request: [Carrier], reasons: [Reason]) {
  expect not radio.can_transmit(request) and not reasons.is_empty()

  plain = plain_reasons(radio, request)
  if plain.is_empty() {
    expect reasons.size == 1 and reasons[0].cause is :conflict | :broad_conflict
  } else {
    expect reasons.map(reason => (reason.cause, reason.carriers, reason.limits)) == plain
  }

  for reason in reasons {
    expect reason.carriers.is_sorted() and Set.of(reason.carriers).size == reason.carriers.size
    expect not part_fits(radio, request, reason.carriers, reason.limits)
    expect reason.message.ends_with(" (some of these may play no part, as the steps ran short)")
      == (reason.cause is :broad_conflict)
    if reason.cause is :conflict {
      for carrier in reason.carriers {
        expect part_fits(radio, request, reason.carriers.filter(i => i != carrier), reason.limits)
      }

      for limit in reason.limits {
        expect part_fits(radio, request, reason.carriers, reason.limits.filter(i => i != limit))
      }
    }

    if reason.cause is :over_limit(excess) {
      budget = radio.budgets[reason.limits[0]]
      branches = reason.carriers.flat_map(i => bound_branches(radio, budget, request[i]))
      needed = model.use_of(budget.kind, branches)
      expect F64(excess.needed) == needed.ceil() and excess.budget == budget.amount
    }
  }
}

test "a request is assigned exactly when the model can transmit it" {
  has_antennas = each(false, true)
  has_branches = each(false, true)
  var rng = random.new(each(0..10)), assigned = 0, refused = 0, conflicts = 0
  for _ in 0..200 {
    radio = model.random_radio(edit rng, has_antennas)
    carriers = model.random_request(edit rng, radio, has_branches)
    match fit(compile(radio.sheet_text()), carriers, 1_000_000).verdict {
      :assigned(routes) => {
        expect radio.allows(carriers, routes)
        assigned += 1
      }
      :refused(reasons) => {
        check_refusal(radio, carriers, reasons)
        expect reasons[0].cause != :broad_conflict
        refused += 1
        conflicts += Int(reasons[0].cause == :conflict)
      }
      :undecided => expect false
    }
  }

  expect assigned >= 40 and refused >= 40 and conflicts >= 10
}

test "a request that's far too large gets every plain reason, in order" {
  has_antennas = each(false, true)
  has_branches = each(false, true)
  var rng = random.new(each(0..3)), mixed = 0
  for _ in 0..100 {
    radio = model.random_radio(edit rng, has_antennas)
    var carriers = List<Carrier>()
    for _ in 0..20 {
      carriers.append(model.random_request(edit rng, radio, has_branches))
    }

    carriers[rng.below(carriers.size)].center_khz = 30

    :refused(reasons) = fit(compile(radio.sheet_text()), carriers, 1000).verdict else {
      panic("a carrier is out of range")
    }

    expect reasons.map(reason => (reason.cause, reason.carriers, reason.limits))
      == plain_reasons(radio, carriers)
    overloads = reasons.count(reason => reason.cause is :over_limit(_))
    mixed += Int(overloads >= 2 and reasons.any(reason => reason.cause is :outside_pinned_path(_)))
  }

  expect mixed >= 20
}

// Returns the names and numbers that a reason's message should give, in order.
fn facts_of(radio: model.Radio, request: [Carrier], reason: Reason) -> List<Text> {
  var carriers = List<Text>(), limits = List<Text>()
  for i in reason.carriers {
    carriers.push("{i + 1}")
    for pin in request[i].pins { carriers.push("P{pin}") }
  }

  for i in reason.limits { limits.append(["L{i}", "{radio.budgets[i].amount}"]) }

  match reason.cause {
    :conflict | :broad_conflict => carriers + limits
    :over_limit(excess) => limits + ["{excess.needed}"] + carriers
    :too_few_antennas(shortage) => {
      numbers: List<Text> = [carriers[0], "{shortage.needed}", "{shortage.available}"]
      numbers + reason.limits.map(i => "L{i}")
    }
    :out_of_range | :outside_pinned_path(_) => {
      carrier = request[reason.carriers[0]]
      needs: List<Text> = [carriers[0], "{model.bottom(carrier)}", "{model.top(carrier)}"]
      :outside_pinned_path(pin) = reason.cause else return needs
      (low, high) = radio.ranges[pin]
      needs + ["P{pin}", "{low}", "{high}"]
    }
  }
}

test "a message gives its reason's own carriers, pins, limits and numbers" {
  has_antennas = each(false, true)
  has_branches = each(false, true)
  var rng = random.new(each(0..3)), checked = 0
  for _ in 0..200 {
    radio = model.random_radio(edit rng, has_antennas)
    carriers = model.random_request(edit rng, radio, has_branches)
      + model.random_request(edit rng, radio, has_branches)
    :refused(reasons) = fit(compile(radio.sheet_text()), carriers, 2000).verdict else continue
    for reason in reasons {
      words = reason.message.words().map(word => word.trim_chars(ascii_set("(),")))
      facts = words.filter(word => word.bytes.any(byte => byte.is_digit()))
      expect facts.join(" ") == facts_of(radio, carriers, reason).join(" ")
      checked += 1
    }
  }

  expect checked >= 100
}

// Spreads a radio's paths and limits out to every 43rd place, so that a set of them takes several
// 64-bit words. No carrier can use the paths in between, and the limits there allow nothing.
const stride = 43

fn spread_out(radio: model.Radio) -> model.Radio {
  var wide = model.Radio { ranges: [], budgets: [] }
  for range in radio.ranges {
    wide.ranges.push(range)
    wide.ranges.grow_by(stride - 1, (1000, 2000))
  }

  for budget in radio.budgets {
    wide.budgets.push(model.Budget { ..budget, paths: budget.paths.map(path => path * stride) })
    kind = if budget.kind is :antenna { model.Kind.slots } else { budget.kind }
    for unused in 1..stride {
      wide.budgets.push(model.Budget { kind, amount: 0, paths: [unused] })
    }
  }

  wide
}

test "a radio's verdict is the same among a hundred paths and limits that play no part" {
  has_antennas = each(false, true)
  has_branches = each(false, true)
  var rng = random.new(each(0..4)), assigned = 0, conflicts = 0
  for _ in 0..40 {
    radio = model.random_radio(edit rng, has_antennas)
    carriers = model.random_request(edit rng, radio, has_branches)
    moved =
      carriers.map(carrier => Carrier { ..carrier, pins: carrier.pins.map(pin => pin * stride) })
    match fit(compile(spread_out(radio).sheet_text()), moved, 100_000_000).verdict {
      :assigned(routes) => {
        expect routes.all(route => route.all(path => path % stride == 0))
        expect radio.allows(carriers, routes.map(route => route.map(path => Size(path / stride))))
        assigned += 1
      }
      :refused(reasons) => {
        expect reasons.all(reason => reason.limits.all(limit => limit % stride == 0))
        check_refusal(radio, carriers, reasons.map(reason => {
          var near = Reason { ..reason, limits: reason.limits.map(limit => Size(limit / stride)) }
          if reason.cause is :outside_pinned_path(pin) {
            expect pin % stride == 0
            near.cause = :outside_pinned_path(Size(pin / stride))
          }

          near
        }))

        conflicts += Int(reasons[0].cause == :conflict)
      }
      :undecided => expect false
    }
  }

  expect assigned >= 5 and conflicts >= 1
}

test "a larger budget is left unspent, and never changes a verdict" {
  has_antennas = each(false, true)
  has_branches = each(false, true)
  var rng = random.new(each(0..5)), total_steps: u64 = 0
  for _ in 0..200 {
    radio = model.random_radio(edit rng, has_antennas)
    carriers = model.random_request(edit rng, radio, has_branches)
    sheet = compile(radio.sheet_text())
    answer = fit(sheet, carriers, 20_000)
    expect answer.verdict != :undecided and fit(sheet, carriers, u64.max_value()) == answer
    total_steps += answer.steps_used

    // With no steps to spare, a conflict may be cut down less.
    tight = fit(sheet, carriers, answer.steps_used)
    expect if answer.verdict is :refused(_) {
      tight.verdict is :refused(_)
    } else {
      tight == answer
    }
  }

  expect total_steps < if has_antennas or has_branches { 100_000 } else { 50_000 }
}

// Returns true if every carrier stays that doesn't have to move.
fn the_rest_stay(radio: model.Radio, carriers: [Carrier], routes: [List<Size>]) -> Bool {
  for i, carrier in carriers {
    if not radio.has_to_move(carrier) and not model.stays(carrier, routes[i]) { return false }
  }

  true
}

test "carriers stay if the model can leave them, and otherwise their present paths change nothing" {
  has_antennas = each(false, true)
  has_branches = each(false, true)
  var rng = random.new(each(0..3)), rescued = 0, spared = 0, moved = 0, refused = 0
  for _ in 0..1000 {
    radio = model.random_radio(edit rng, has_antennas)
    fresh = model.random_request(edit rng, radio, has_branches)
    carriers = model.put_on_air(edit rng, radio, fresh)
    sheet = compile(radio.sheet_text())
    verdict = fit(sheet, carriers, 1_000_000).verdict
    fresh_verdict = fit(sheet, fresh, 1_000_000).verdict
    if radio.can_leave_in_place(carriers) {
      expect verdict is :assigned(routes)
        and radio.allows(carriers, routes)
        and the_rest_stay(radio, carriers, routes)
      if fresh_verdict is :assigned(others) and not the_rest_stay(radio, carriers, others) {
        if carriers.any(carrier => radio.has_to_move(carrier)) { spared += 1 } else { rescued += 1 }
      }
    } else {
      expect verdict == fresh_verdict and verdict != :undecided
      if verdict is :assigned(_) { moved += 1 } else { refused += 1 }
    }
  }

  expect rescued >= 20 and spared >= 3 and moved >= 20 and refused >= 80
}

test "a small budget is never overspent, and gives no wrong verdict or needless move" (
  seed: u32,
  budget: u8,
) {
  has_antennas = each(false, true)
  has_branches = each(false, true)
  is_on_air = each(false, true)
  var rng = random.new(seed)
  radio = model.random_radio(edit rng, has_antennas)
  fresh = model.random_request(edit rng, radio, has_branches)
  carriers = if is_on_air { model.put_on_air(edit rng, radio, fresh) } else { fresh }
  answer = fit(compile(radio.sheet_text()), carriers, budget)
  expect answer.steps_used <= budget
  match answer.verdict {
    :assigned(routes) => {
      expect radio.allows(carriers, routes)
      expect the_rest_stay(radio, carriers, routes) == radio.can_leave_in_place(carriers)
    }
    :refused(reasons) => check_refusal(radio, fresh, reasons)
    :undecided => expect answer.steps_used + u64(carriers.size) > budget
  }
}

test "the largest and smallest numbers get the model's verdict" {
  most = 4294967295
  radio = model.Radio {
    ranges: [(0, most), (1, most)],
    budgets: [0, 1].map(path => {
      model.Budget { kind: :amplifier, amount: most, paths: [path] }
    })
      + [
        model.Budget {
          kind: each(model.Kind.span, :antenna, :sized_slots(1), :sized_slots(most)),
          amount: most,
          paths: [0, 1],
        },
      ],
  }

  carrier = Carrier {
    center_khz: each(0, 2147483647, 2147483648, 4294967295),
    width_khz: each(1, 4294967294, 4294967295),
    power_mw: each(0, 2147483648, 4294967295),
    branches: each(1, 2, 4294967295),
  }

  carriers = List.filled(each(1..=3), carrier)
  match fit(compile(radio.sheet_text()), carriers, u64.max_value()).verdict {
    :assigned(routes) => expect radio.allows(carriers, routes)
    :refused(reasons) => check_refusal(radio, carriers, reasons)
    :undecided => expect false
  }
}
