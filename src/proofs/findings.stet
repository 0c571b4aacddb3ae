// The lemmas behind the claims of findings.

part of findings

// A set with these records, and the direct holders of all that it has, has their holders at any
// depth.
proof fn closed_set_has_holders(
  schema: Schema,
  reached: Set<RecordId>,
  records: [RecordId],
  outer: RecordId,
) {
  require every record in records { reached.has(record) }
  require every inner in reached {
    every holder: RecordId {
      if holds(schema, holder, Int(inner)) { reached.has(holder) }
    }
  }

  claim if any inner in records { schema.contains(outer, inner) } { reached.has(outer) }
  decreases Int(outer)

  prove every held: RecordId {
    if held < outer and any inner in records { schema.contains(held, inner) } { reached.has(held) }
  } by {
    closed_set_has_holders(schema, reached, records, held)
  }
}

// A search that only steps from a record to a direct holder finds nothing else.
proof fn search_finds_holders(schema: Schema, found: [RecordId], records: [RecordId], count: Int) {
  require 0 <= count <= found.size
  require every record in records { Int(record) < schema.records.size }
  require every at, node in found {
    records.has(node) or any earlier in 0..at { holds(schema, node, Int(found[earlier])) }
  }

  claim every at in 0..count {
    any inner in records { schema.contains(found[at], inner) }
  }

  decreases count

  if count > 0 { search_finds_holders(schema, found, records, count - 1) }
}
