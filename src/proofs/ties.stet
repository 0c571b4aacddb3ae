// The lemmas behind the claims of ties.

part of ties

// A set with this record, and the steps of all that it has, has the record's sources.
proof fn closed_set_has_sources(
  routes: [Set<RecordId>],
  comparison: Comparison,
  reached: Set<RecordId>,
  id: RecordId,
  source: RecordId,
) {
  require routes.size == comparison.schema.records.size, are_routes(routes, comparison)
  require every record in reached {
    if routes.get(Int(record)) is some(steps) {
      every step in steps { reached.has(step) }
    }
  }

  claim if reached.has(id) and is_source(comparison, source, id) {
    reached.has(source) and routes.get(Int(source)) is some(steps) and steps.has(source)
  }

  decreases Int(id)

  prove every step: RecordId {
    if step < id and reached.has(step) and is_source(comparison, source, step) {
      reached.has(source) and routes.get(Int(source)) is some(steps) and steps.has(source)
    }
  } by {
    closed_set_has_sources(routes, comparison, reached, step, source)
  }
}

// A search that only takes steps finds no record with a source that its starts don't have.
proof fn search_finds_sources(
  routes: [Set<RecordId>],
  comparison: Comparison,
  found: [RecordId],
  records: [RecordId],
  count: Int,
) {
  require are_routes(routes, comparison), 0 <= count <= found.size
  require every record in records { Int(record) < routes.size }
  require every at, node in found {
    records.has(node) or any earlier in 0..at {
      if routes.get(Int(found[earlier])) is some(steps) { steps.has(node) }
    }
  }

  claim every at in 0..count { Int(found[at]) < routes.size }
  claim every at in 0..count {
    every source: RecordId {
      if is_source(comparison, source, found[at]) {
        any record in records { is_source(comparison, source, record) }
      }
    }
  }

  decreases count

  if count > 0 {
    search_finds_sources(routes, comparison, found, records, count - 1)
  }
}

proof fn sources_come_through_fields(comparison: Comparison, id: RecordId, source: RecordId) {
  require Int(id) < comparison.schema.records.size

  spec count = comparison.schema.records[id].fields.size
  claim is_source(comparison, source, id)
    == ((source == id and gives_align(comparison, Origin { record: id, field: none }))
      or any at in 0..count { comes_through(comparison, id, at, source) })

  prove every at, field in comparison.schema.records[id].fields {
    if comes_through(comparison, id, at, source) and field.element is not :record(_) {
      gives_align(comparison, Origin { record: id, field: at })
    }
  }
}

// Whatever ties for an alignment that differs is inside that record, and really differs itself.
pub proof fn ties_really_differ(comparison: Comparison, origin: Origin, id: RecordId) {
  require trace.is_realigned_in(comparison, id, id)
  require is_source(comparison, origin.record, id), gives_align(comparison, origin)
  claim is_suspect(comparison, origin, id)
  decreases Int(id)

  if origin.record == id {
    giver_really_differs(comparison, origin)
  } else {
    prove every at, field in comparison.schema.records[id].fields {
      if has_stricter_align(comparison, id, at)
          and field.element is :record(held)
          and held < id
          and is_source(comparison, origin.record, held) {
        is_suspect(comparison, origin, id)
      }
    } by {
      if field.element is :record(held) {
        prove comparison.a.records[Int(id)].members[at].align
          != comparison.b.records[Int(id)].members[at].align
        prove trace.is_realigned_in(comparison, held, held)
        ties_really_differ(comparison, origin, held)
      }
    }
  }
}

proof fn giver_really_differs(comparison: Comparison, origin: Origin) {
  require trace.is_realigned_in(comparison, origin.record, origin.record),
    gives_align(comparison, origin)
  claim is_suspect(comparison, origin, origin.record)
}
