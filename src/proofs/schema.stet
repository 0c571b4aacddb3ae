// The lemmas behind the claims of schema.

part of schema

// A search that only steps from a type to one that it holds never leaves a closed set.
proof fn search_stays_inside(
  names: Set<Text>,
  declarations: [Declaration],
  roots: [Text],
  found: [Text],
  count: Int,
) {
  require is_closed(names, declarations, roots), 0 <= count <= found.size
  require every at, name in found {
    roots.has(name) or any earlier in 0..at { declares_holding(declarations, found[earlier], name) }
  }

  claim every at in 0..count { names.has(found[at]) }
  decreases count

  if count > 0 {
    search_stays_inside(names, declarations, roots, found, count - 1)
  }
}
