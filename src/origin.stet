// The declarations that a difference can be traced to.

import ./measure { Comparison }
import ./schema { RecordId, Schema }

// A field that holds a scalar or a pointer. If `field` is none, it's the record itself, whose
// alignment a platform's `record_align` has raised.
pub data Origin { record: RecordId, field: Size? }

// The origin is a declaration in this record, at any depth, and the two platforms supply different
// rules for it, which an alignment that it states doesn't make up for. If it's a whole record, that
// record's own alignment differs too.
pub spec fn is_suspect(comparison: Comparison, origin: Origin, id: RecordId) -> Bool {
  (a, b) = (comparison.a.platform, comparison.b.platform)
  record = comparison.schema.records.get(Int(origin.record)) else return false
  comparison.schema.contains(id, origin.record) and match origin.field {
    some(at) => record.fields.get(at) is some(field)
      and measure.supplied(a, field.element) is some(on_a)
      and measure.supplied(b, field.element) is some(on_b)
      and (on_a.footprint.size != on_b.footprint.size
        or measure.align_of(field, on_a.footprint.align)
          != measure.align_of(field, on_b.footprint.align)
        or (field.written.width is not none and a.bit_fields != b.bit_fields))
    none => a.record_align != b.record_align
      and comparison.a.records.get(Int(origin.record)) is some(on_a)
      and comparison.b.records.get(Int(origin.record)) is some(on_b)
      and on_a.layout.align != on_b.layout.align
  }
}

pub spec fn held_at(schema: Schema, id: RecordId, at: Size) -> RecordId? {
  field = try (try schema.records.get(Int(id))).fields.get(at)
  if field.element is :record(inner) { inner } else { none }
}

// The origin is this field, or a declaration inside the record that it holds.
pub spec fn is_in_field(schema: Schema, origin: Origin, id: RecordId, at: Size) -> Bool {
  inner = held_at(schema, id, at) else return origin.record == id and origin.field == at
  schema.contains(inner, origin.record)
}
