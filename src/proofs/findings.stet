// The lemmas behind the claims of findings.

part of findings

// A set with these records, and the direct holders of all that it has, has their holders at any
// depth.
proof fn closed_set_has_holders(
  schema: Schema,
  reached: Set<RecordId>,
  records: [RecordId],
  outer: RecordId,
) {
  require every record in records { reached.has(record) }
  require every inner in reached {
    every holder: RecordId {
      if holds(schema, holder, Int(inner)) { reached.has(holder) }
    }
  }

  claim if any inner in records { schema.contains(outer, inner) } { reached.has(outer) }
  decreases Int(outer)

  prove every held: RecordId {
    if held < outer and any inner in records { schema.contains(held, inner) } { reached.has(held) }
  } by {
    closed_set_has_holders(schema, reached, records, held)
  }
}

// A search that only steps from a record to a direct holder finds nothing else.
proof fn search_finds_holders(schema: Schema, found: [RecordId], records: [RecordId], count: Int) {
  require 0 <= count <= found.size
  require every record in records { Int(record) < schema.records.size }
  require every at, node in found {
    records.has(node) or any earlier in 0..at { holds(schema, node, Int(found[earlier])) }
  }

  claim every at in 0..count {
    any inner in records { schema.contains(found[at], inner) }
  }

  decreases count

  if count > 0 { search_finds_holders(schema, found, records, count - 1) }
}

// Each Harm has a declaration and a site, so neither list of a record's is missing any.
proof fn gathered_is_the_blame(
  comparison: Comparison,
  cascades: [Traced],
  harms: [Harm],
  by_record: [Gathered],
  id: RecordId,
) {
  require Int(id) < by_record.size, are_gathered(by_record, harms)
  require every origin: Origin {
    every site: RecordId {
      blame.is_listed(harms, origin, site) == blame.harms(comparison, cascades, origin, site)
    }
  }

  spec gathered = by_record[Int(id)]
  claim every field: Size? {
    gathered.fields.has(field) == is_at_fault(comparison, cascades, Origin { record: id, field })
  }

  claim every site: RecordId {
    gathered.sites.has(site) == is_harmed_by(comparison, cascades, id, site)
  }

  claim gathered.sites.is_empty() != is_faulty(comparison, cascades, id)

  prove every harm in harms {
    every field in harm.fields {
      is_at_fault(comparison, cascades, Origin { record: harm.record, field })
    }
  } by {
    prove blame.is_listed(harms, Origin { record: harm.record, field }, harm.sites[0])
  }

  prove every harm in harms {
    every site in harm.sites { is_harmed_by(comparison, cascades, harm.record, site) }
  } by {
    origin = Origin { record: harm.record, field: harm.fields[0] }
    prove blame.is_listed(harms, origin, site)
  }
}

proof fn no_fault_means_no_change(
  comparison: Comparison,
  cascades: [Traced],
  faulty: [FaultyType],
) {
  require comparison.schema.records.size <= 1 << 32  // Each record has a RecordId.
  require trace.is_traced(cascades, comparison), are_reported_once(faulty, comparison, cascades)
  claim faulty.is_empty()
    == (keeps_its_layouts(comparison) and every record in comparison.schema.records {
      every field in record.fields { blame.keeps_its_values(comparison, field) }
    })

  no_cascade_means_no_shift(comparison, cascades)
  if faulty.first() is some(first) {
    prove is_faulty(comparison, cascades, first.record)
  } else {
    if cascades.first() is some(traced) {
      prove blame.harms(comparison, cascades, traced.origins[0], traced.record)
      prove is_harmed_by(comparison, cascades, traced.origins[0].record, traced.record)
    }

    prove every id, record in comparison.schema.records {
      every at, field in record.fields { blame.keeps_its_values(comparison, field) }
    } by {
      origin = Origin { record: RecordId(id), field: at }
      prove not is_harmed_by(comparison, cascades, origin.record, origin.record)
    }
  }
}

proof fn no_cascade_means_no_shift(comparison: Comparison, cascades: [Traced]) {
  require trace.is_traced(cascades, comparison)
  claim cascades.is_empty() == keeps_its_layouts(comparison)

  prove every id in 0..comparison.schema.records.size {
    (a, b) = (comparison.a.records[id].layout, comparison.b.records[id].layout)
    trace.cascades_of(cascades, id).is_empty() == (a.size == b.size and a.fields == b.fields)
  } by {
    cascade.none_means_same(
      trace.cascades_of(cascades, id),
      comparison.a.records[id],
      comparison.b.records[id],
    )
  }
}

// Where a bit-field keeps the bit that's worth 2^`power`: 8 times its byte, plus its place in that
// byte from the lowest. A big-endian platform starts from the highest bit of the value and the
// byte.
spec fn stored_at(order: ByteOrder, span: Span, power: Int) -> Int {
  if order is :little { return span.offset + power }
  position = span.offset + span.size - 1 - power
  8 * (position / 8) + 7 - position % 8
}

// If the check passes, both platforms read each bit of a bit-field from the same place.
pub proof fn bit_fields_keep_their_bits(comparison: Comparison, id: Size, at: Size) {
  require reads_the_same(comparison)
  require id < comparison.schema.records.size, at < comparison.schema.records[id].fields.size
  require comparison.schema.records[id].fields[at].written.width is not none

  spec on_a = comparison.a.records[id].layout.fields[at]
  spec on_b = comparison.b.records[id].layout.fields[at]
  claim on_a.size == on_b.size and every power in 0..on_a.size {
    stored_at(comparison.a.platform.byte_order, on_a, power)
      == stored_at(comparison.b.platform.byte_order, on_b, power)
  }
}
