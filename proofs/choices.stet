// Why enforcing a limit loses no assignment.

part of choices

// Says that the load of the confined carriers is no more than what `routes` puts on a limit, and
// leaves room there for any one of the others.
spec fn is_part_of_total(
  load: Load,
  choices: Choices,
  limit: Limit,
  carriers: [Carrier],
  routes: [Size],
) -> Bool {
  load.total <= total_under(limit, carriers, routes) and every other, carrier in carriers {
    if is_under(limit, routes, other) and not choices.confines(other, limit.paths) {
      load.total + taken_by(limit.measure, carrier) <= total_under(limit, carriers, routes)
    }
  }
}

proof fn confined_load_is_part_of_total(
  load: Load,
  choices: Choices,
  limit: Limit,
  carriers: [Carrier],
  routes: [Size],
) {
  require is_load_of(load, limit.measure, carriers, i => choices.confines(i, limit.paths))
  require choices.offers(routes)
  claim is_part_of_total(load, choices, limit, carriers, routes)
}
