// Why the carriers that overload a limit have no assignment.

part of reasons

proof fn overload_is_impossible(paths: [sheet.Path], limit: Limit, carriers: [Carrier]) {
  require every carrier in carriers { causes.is_bound_to(paths, carrier, limit) }
  require not causes.is_enough(limit.budget, limit.measure, carriers)
  claim is_impossible(paths, [limit], carriers)
}
