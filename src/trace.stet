// Follows each cascade down through nested records to the declarations that caused it.

import ./cascade { Cascade, Trigger }
import ./measure { Comparison }
import ./schema { RecordId }

// A field that holds a scalar or a pointer. If `field` is none, it's the record itself, whose
// alignment a platform's `record_align` has raised.
pub data Origin { record: RecordId, field: Size? }

// A cascade in `record`. Its first origin started it, and the others add to it.
pub data Traced { record: RecordId, cascade: Cascade, origins: List<Origin> }

// Records are traced from the inside out, and each leaves behind why its own size and alignment
// differ, if they do, for the records that hold it.
type Tracer {
  size_origins: Map<RecordId, Origin> = Map(),
  align_origins: Map<RecordId, Origin> = Map(),
}

// A field that holds a record differs for the reason that the record does.
fn field_origin(
  comparison: Comparison,
  record: RecordId,
  at: Size,
  inner_origins: Map<RecordId, Origin>,
) -> Origin {
  :record(inner) = comparison.schema.records[record].fields[at].element
    else return Origin { record, field: at }
  inner_origins.get(inner) else panic("a record is traced before those that hold it")
}

// Whatever sets the stricter of the two alignments must be looser on the other platform.
fn Tracer.align_origin(self, comparison: Comparison, record: RecordId) -> Origin? {
  a = comparison.a.of(record)
  b = comparison.b.of(record)
  if a.layout.align == b.layout.align { return none }

  stricter = if a.layout.align > b.layout.align { a } else { b }
  match stricter.members.find_where(member => member.align == stricter.layout.align) {
    some(at) => field_origin(comparison, record, at, @align_origins)
    none => Origin { record, field: none }
  }
}

fn Tracer.origin_of(self, comparison: Comparison, record: RecordId, trigger: Trigger) -> Origin {
  match trigger {
    :field_size(at) => field_origin(comparison, record, at, @size_origins)
    :field_align(at) => field_origin(comparison, record, at, @align_origins)
    :own_align => @align_origins.get(record) else panic("a trigger is a real difference")
  }
}

fn cascades_in(comparison: Comparison, id: RecordId) -> List<Cascade> {
  shape = comparison.schema.records[id].shape
  proof cascade.placed_is_packed(shape, comparison.a.of(id), comparison.a.platform.record_align)
  proof cascade.placed_is_packed(shape, comparison.b.of(id), comparison.b.platform.record_align)
  cascade.find(shape, comparison.a.of(id), comparison.b.of(id))
}

// Returns every cascade, in the order of the schema's records.
pub fn trace(comparison: Comparison) -> List<Traced> {
  var tracer = Tracer {}, traced = List<Traced>()
  for id: RecordId, _ in comparison.schema.records {
    if tracer.align_origin(comparison, id) is some(origin) { tracer.align_origins[id] = origin }

    for found in cascades_in(comparison, id) {
      causes = found.triggers.map(trigger => tracer.origin_of(comparison, id, trigger))
      if found.resizes_record { tracer.size_origins[id] = causes[0] }
      traced.push(Traced { record: id, cascade: found, origins: Set.of(causes).keys() })
    }
  }

  traced
}
