// The lemmas behind the claims of alignment.

part of alignment

// A set with this record, and the inner records of all that it has, has those that declare its
// givers.
proof fn closed_set_has_givers(
  all: [Givers?],
  comparison: Comparison,
  reached: Set<RecordId>,
  id: RecordId,
  origin: Origin,
) {
  require are_all_givers(all, comparison)
  require every record in reached {
    all.get(Int(record)) is some(some(givers))
      and every inner in givers.inner { reached.has(inner) }
  }

  claim if reached.has(id) and is_giver(comparison, origin, id) { reached.has(origin.record) }
  decreases Int(id)

  prove every inner: RecordId {
    if inner < id and reached.has(inner) and is_giver(comparison, origin, inner) {
      reached.has(origin.record)
    }
  } by {
    closed_set_has_givers(all, comparison, reached, inner, origin)
  }
}

// A search that only steps to inner records finds none with a giver that its starts don't have.
proof fn search_finds_givers(
  all: [Givers?],
  comparison: Comparison,
  found: [RecordId],
  records: [RecordId],
  count: Int,
) {
  require are_all_givers(all, comparison), 0 <= count <= found.size
  require every record in records { is_known(all, record) }
  require every at, node in found {
    records.has(node) or any earlier in 0..at {
      if all.get(Int(found[earlier])) is some(some(givers)) { givers.inner.has(node) }
    }
  }

  claim every at in 0..count { is_known(all, found[at]) }
  claim every at in 0..count {
    every origin: Origin {
      if is_giver(comparison, origin, found[at]) {
        any record in records { is_giver(comparison, origin, record) }
      }
    }
  }

  decreases count

  if count > 0 {
    search_finds_givers(all, comparison, found, records, count - 1)
  }
}

// Each giver of an alignment that differs is inside that record, and really differs itself.
pub proof fn givers_really_differ(comparison: Comparison, origin: Origin, id: RecordId) {
  require differs(comparison, id, none), is_giver(comparison, origin, id)
  claim is_suspect(comparison, origin, id)
  decreases Int(id)

  if origin.record == id {
    own_giver_really_differs(comparison, origin)
  } else {
    prove every at, field in comparison.schema.records[id].fields {
      if comes_through(comparison, origin, id, at) { is_suspect(comparison, origin, id) }
    } by {
      if field.element is :record(held) {
        prove differs(comparison, id, at)
        prove differs(comparison, held, none)
        givers_really_differ(comparison, origin, held)
      }
    }
  }
}

proof fn own_giver_really_differs(comparison: Comparison, origin: Origin) {
  require differs(comparison, origin.record, none), is_own_giver(comparison, origin)
  claim is_suspect(comparison, origin, origin.record)
}
