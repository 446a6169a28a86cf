// Why the carriers that overload a limit have no assignment.

part of reasons

proof fn overload_is_impossible(paths: [sheet.Path], limit: Limit, carriers: [Carrier]) {
  require every carrier in carriers { causes.fewest_under(limit, paths, carrier) > 0 }
  require not causes.is_enough(limit.budget, limit, paths, carriers)
  claim is_impossible(paths, [limit], carriers)
}
