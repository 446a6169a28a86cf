// How a draft stands for the statements that it has read.

part of compile

spec fn Draft.holds(self, contents: Contents) -> Bool {
  opaque
  contents.describes(@paths, @limits)
    and match @product {
      none => contents.products.is_empty()
      some(name) => contents.products == [name.bytes]
    }
    and every i, path in @paths { @path_indexes.get(path.name) == i }
    and every name, i in @path_indexes { i < @paths.size and @paths[i].name == name }
    and every limit in @limits { @limit_names.has(limit.name) }
    and every name in @limit_names {
      any limit in @limits { limit.name == name }
    }
    and @knows_its_antennas()
}

spec fn Draft.knows_its_antennas(self) -> Bool {
  every path: Int {
    @paths_with_antenna.has(path)
      == any limit in @limits { limit.measure is :gap and limit.paths.has(path) }
  }
}
