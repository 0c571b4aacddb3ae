// Follows each cascade down through nested records to the declarations that caused it.

import ./alignment { Alignments }
import ./cascade { Cascade, Trigger }
import ./measure { Comparison }
import ./origin { Origin, held_at, is_in_field, is_suspect }
import ./schema { RecordId, Schema }

// A cascade in `record`. Its first origin started it, and the others add to it. `harmful_aligns`
// has the records whose stricter alignment does either: this one, or those that its fields hold.
pub data Traced {
  record: RecordId,
  cascade: Cascade,
  origins: List<Origin>,
  harmful_aligns: List<RecordId>,
}

// Records are traced from the inside out, and each leaves behind why its own size differs, if it
// does, for the records that hold it.
type Tracer { size_origins: Map<RecordId, Origin> = Map() }

// A field that holds a record differs in size for the reason that the record does.
fn Tracer.size_origin(self, schema: Schema, record: RecordId, at: Size) -> Origin {
  :record(inner) = schema.records[record].fields[at].element
    else return Origin { record, field: at }
  @size_origins.get(inner) else panic("a record is traced before those that hold it")
}

fn Tracer.origin_of(self, alignments: Alignments, record: RecordId, trigger: Trigger) -> Origin {
  spec comparison = alignments.comparison
  proved require Int(record) < comparison.schema.records.size
  proved require are_suspects(@size_origins, comparison)
  proved require cascade.is_real(trigger, comparison.a.of(record), comparison.b.of(record))
  claim is_suspect(comparison, result, record)
  claim @is_origin_of(result, trigger, record, comparison.schema)

  match trigger {
    :field_size(at) => @size_origin(alignments.comparison.schema, record, at)
    :placing(at) => Origin { record, field: at }
    :field_align(at) => alignments.origin(record, at)
    :own_align => alignments.origin(record, none)
  }
}

// Whether a trigger that didn't start its cascade adds to it.
fn is_harmful(alignments: Alignments, record: RecordId, trigger: Trigger) -> Bool {
  spec comparison = alignments.comparison
  proved require Int(record) < comparison.schema.records.size
  proved require cascade.is_real(trigger, comparison.a.of(record), comparison.b.of(record))

  match trigger {
    :field_size(_) | :placing(_) => true
    :field_align(at) => alignments.moves_alone(record, at)
    :own_align => alignments.moves_alone(record, none)
  }
}

// The record whose alignment a trigger is, if it's a record's.
fn aligned_record(comparison: Comparison, record: RecordId, trigger: Trigger) -> RecordId? {
  proved require Int(record) < comparison.schema.records.size
  proved require cascade.is_real(trigger, comparison.a.of(record), comparison.b.of(record))
  claim if result is some(inner) { is_aligned_apart_in(comparison, inner, record) }
  claim if trigger is :own_align { result == record }
  claim if trigger is :field_align(at) { result == held_at(comparison.schema, record, at) }

  match trigger {
    :own_align => record
    :field_align(at) if comparison.schema.records[record].fields[at].element is :record(inner) =>
      inner
    else => none
  }
}

fn cascades_in(comparison: Comparison, id: RecordId) -> List<Cascade> {
  proved require Int(id) < comparison.schema.records.size
  claim cascade.are_explained(result, comparison.a.of(id), comparison.b.of(id))
  claim cascade.are_complete(result, comparison.a.of(id), comparison.b.of(id))
  claim every found in result { cascade.starts_at_its_cause(found) }

  shape = comparison.schema.records[id].shape
  record_aligns = (comparison.a.platform.record_align, comparison.b.platform.record_align)

  // `find` relies on how both layouts were placed.
  proof cascade.placed_is_padded_as_needed(shape, comparison.a.of(id), record_aligns.0)
  proof cascade.placed_is_padded_as_needed(shape, comparison.b.of(id), record_aligns.1)
  cascade.find(shape, comparison.a.of(id), comparison.b.of(id), record_aligns)
}

// Follows each of a cascade's triggers to its origin.
fn Tracer.follow(self, alignments: Alignments, id: RecordId, take found: Cascade) -> Traced {
  spec comparison = alignments.comparison
  proved require Int(id) < comparison.schema.records.size, are_suspects(@size_origins, comparison)
  proved require cascade.starts_at_its_cause(found)
  proved require cascade.names_the_nearest(found, comparison.a.of(id), comparison.b.of(id))
  proved require every trigger in found.triggers {
    cascade.is_real(trigger, comparison.a.of(id), comparison.b.of(id))
  }

  claim result.record == id and result.cascade == old found and is_blamed_fairly(result, comparison)
  claim starts_in_its_trigger(result, comparison.schema)
  claim if resized_inner(result, comparison.schema) is some(inner) {
    @size_origins.get(inner) == result.origins[0]
  }

  spec starter = found.triggers[0]
  var origins = List<Origin>(), harmful_aligns = List<RecordId>()
  for at, trigger in found.triggers {
    invariant every inner in harmful_aligns { is_aligned_apart_in(comparison, inner, id) }
    invariant origins.is_empty() == (at == 0)
    invariant if at > 0 {
      @is_origin_of(origins[0], starter, id, comparison.schema)
        and if aligned_record(comparison, id, starter) is some(inner) { harmful_aligns.has(inner) }
    }

    // Nothing is carried into a cascade's start, so what starts it does that by itself.
    if at > 0 and not is_harmful(alignments, id, trigger) { continue }
    origins.push(@origin_of(alignments, id, trigger))
    if aligned_record(alignments.comparison, id, trigger) is some(inner) {
      harmful_aligns.push(inner)
    }
  }

  distinct = Set.of(origins).keys()
  prove distinct.size > 0 and distinct[0] == origins[0]
  Traced { record: id, cascade: found, origins: distinct, harmful_aligns }
}

fn Tracer.add(
  edit self,
  edit all: List<Traced>,
  alignments: Alignments,
  id: RecordId,
  found: Cascade,
) {
  spec comparison = alignments.comparison
  proved require Int(id) < comparison.schema.records.size, @is_sound(all, comparison)
  proved require cascade.starts_at_its_cause(found)
  proved require cascade.names_the_nearest(found, comparison.a.of(id), comparison.b.of(id))
  proved require every trigger in found.triggers {
    cascade.is_real(trigger, comparison.a.of(id), comparison.b.of(id))
  }

  claim @is_sound(all, comparison)
  claim every other: Int {
    cascades_of(all, other)
      == cascades_of(old all, other) + if other == Int(id) { [found] } else { [] }
  }

  traced = @follow(alignments, id, found)
  if found.resizes_record { @size_origins[id] = traced.origins[0] }
  all.push(traced)
}

// Returns every cascade, in the order of the schema's records.
pub fn trace(alignments: Alignments) -> List<Traced> {
  claim is_traced(result, alignments.comparison)
  claim every traced in result {
    names_its_starter(traced, result, alignments.comparison.schema)
  }

  comparison = alignments.comparison
  var tracer = Tracer {}, all = List<Traced>()
  for id: RecordId, _ in comparison.schema.records {
    // The records before this one are fully traced, and the others haven't been begun.
    invariant tracer.is_sound(all, comparison)
    invariant every other in 0..Int(id) {
      cascade.are_complete(
        cascades_of(all, other),
        comparison.a.records[other],
        comparison.b.records[other],
      )
    }

    invariant every other in Int(id)..comparison.schema.records.size {
      cascades_of(all, other).is_empty()
    }

    spec earlier = all
    cascades = cascades_in(comparison, id)
    for at, found in cascades {
      invariant every other: Int {
        cascades_of(all, other)
          == if other == Int(id) { cascades[..at] } else { cascades_of(earlier, other) }
      }

      tracer.add(edit all, alignments, id, found)
    }
  }

  all
}

// It's in the trigger's field. For the size of a record that's held, it's what resizes that record.
spec fn Tracer.is_origin_of(
  self,
  origin: Origin,
  trigger: Trigger,
  id: RecordId,
  schema: Schema,
) -> Bool {
  (if trigger is :field_size(at) | :field_align(at) | :placing(at) {
    is_in_field(schema, origin, id, at)
  })
    and if trigger is :field_size(at) and held_at(schema, id, at) is some(held) {
      @size_origins.get(held) == origin
    }
}

spec fn starts_resizing(all: [Traced], origin: Origin, id: RecordId) -> Bool {
  any traced in all {
    traced.record == id and traced.cascade.resizes_record and traced.origins.first() == origin
  }
}

// The first origin is in the field that started the cascade. If a record's alignment started it,
// that record is among the harmful alignments.
spec fn starts_in_its_trigger(traced: Traced, schema: Schema) -> Bool {
  starter = traced.origins.first() else return false
  match traced.cascade.triggers.first() {
    some(:field_size(at) | :placing(at)) => is_in_field(schema, starter, traced.record, at)
    some(:field_align(at)) => is_in_field(schema, starter, traced.record, at)
      and if held_at(schema, traced.record, at) is some(inner) { traced.harmful_aligns.has(inner) }
    some(:own_align) => traced.harmful_aligns.has(traced.record)
    none => false
  }
}

// The nested record whose size started the cascade, if one did.
spec fn resized_inner(traced: Traced, schema: Schema) -> RecordId? {
  some(:field_size(at)) = traced.cascade.triggers.first() else return none
  held_at(schema, traced.record, at)
}

// If a nested record's size started it, its first origin also started resizing that record.
spec fn names_its_starter(traced: Traced, all: [Traced], schema: Schema) -> Bool {
  starts_in_its_trigger(traced, schema)
    and if resized_inner(traced, schema) is some(inner) {
      starts_resizing(all, traced.origins[0], inner)
    }
}

pub spec fn is_blamed_fairly(traced: Traced, comparison: Comparison) -> Bool {
  cascade.starts_at_its_cause(traced.cascade)
    and comparison.a.records.get(Int(traced.record)) is some(on_a)
    and comparison.b.records.get(Int(traced.record)) is some(on_b)
    and cascade.names_the_nearest(traced.cascade, on_a, on_b)
    and traced.origins.size > 0
    and (every origin in traced.origins { is_suspect(comparison, origin, traced.record) })
    and every inner in traced.harmful_aligns {
      is_aligned_apart_in(comparison, inner, traced.record)
    }
}

// It's this record or one inside it, and the platforms align it differently.
pub spec fn is_aligned_apart_in(comparison: Comparison, inner: RecordId, id: RecordId) -> Bool {
  comparison.schema.contains(id, inner) and alignment.differs(comparison, inner, none)
}

pub spec fn cascades_of(all: [Traced], id: Int) -> [Cascade] {
  all.filter(traced => Int(traced.record) == id).map(traced => traced.cascade)
}

// The cascades have every difference in every record's layout, and each is blamed fairly.
pub spec fn is_traced(all: [Traced], comparison: Comparison) -> Bool {
  (every traced in all { is_blamed_fairly(traced, comparison) })
    and every id in 0..comparison.schema.records.size {
      cascade.are_complete(cascades_of(all, id), comparison.a.records[id], comparison.b.records[id])
    }
}

spec fn are_suspects(origins: Map<RecordId, Origin>, comparison: Comparison) -> Bool {
  every id, origin in origins { is_suspect(comparison, origin, id) }
}

// All that has been traced so far is right.
spec fn Tracer.is_sound(self, all: [Traced], comparison: Comparison) -> Bool {
  are_suspects(@size_origins, comparison)
    and (every id, origin in @size_origins { starts_resizing(all, origin, id) })
    and every traced in all {
      is_blamed_fairly(traced, comparison) and names_its_starter(traced, all, comparison.schema)
    }
}
