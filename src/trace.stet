// Follows each cascade down through nested records to the declarations that caused it.

import ./boundary
import ./cascade { Cascade, Trigger }
import ./layout { Align, Shape }
import ./measure { Comparison, Placed }
import ./origin { Origin, held_at, is_in_field, is_suspect }
import ./schema { RecordId, Schema }

// A cascade in `record`. Its first origin started it, and the others add to it. `realigned` has the
// records whose stricter alignment does either: this one, or those that its fields hold.
pub data Traced {
  record: RecordId,
  cascade: Cascade,
  origins: List<Origin>,
  realigned: List<RecordId>,
}

// Records are traced from the inside out, and each leaves behind why its own size and alignment
// differ, if they do, for the records that hold it.
type Tracer {
  size_origins: Map<RecordId, Origin> = Map(),
  align_origins: Map<RecordId, Origin> = Map(),
  fallback_aligns: Map<RecordId, Align> = Map(),
}

// A field that holds a record differs for the reason that the record does.
fn field_origin(
  comparison: Comparison,
  record: RecordId,
  at: Size,
  inner_origins: Map<RecordId, Origin>,
) -> Origin {
  proved require Int(record) < comparison.schema.records.size,
    are_suspects(inner_origins, comparison)
  proved require comparison.a.of(record).members.get(at) != comparison.b.of(record).members.get(at)
  claim is_suspect(comparison, result, record)
    and is_in_field(comparison.schema, result, record, at)
  claim if held_at(comparison.schema, record, at) is some(held) {
    inner_origins.get(held) == result
  }

  :record(inner) = comparison.schema.records[record].fields[at].element
    else return Origin { record, field: at }
  inner_origins.get(inner) else panic("a record is traced before those that hold it")
}

// Whatever sets the stricter of the two alignments must be looser on the other platform.
fn Tracer.align_origin(self, comparison: Comparison, record: RecordId) -> Origin? {
  proved require Int(record) < comparison.schema.records.size,
    are_suspects(@align_origins, comparison)
  claim if result is some(origin) { is_suspect(comparison, origin, record) }
  claim (result is none)
    == (comparison.a.of(record).layout.align == comparison.b.of(record).layout.align)

  a = comparison.a.of(record)
  b = comparison.b.of(record)
  if a.layout.align == b.layout.align { return none }

  stricter = if a.layout.align > b.layout.align { a } else { b }
  match stricter.members.find_where(member => member.align == stricter.layout.align) {
    some(at) => field_origin(comparison, record, at, @align_origins)
    none => Origin { record, field: none }
  }
}

// The alignment that a field would have on the stricter platform, if the declaration that it's
// traced to were aligned as on the looser one.
fn Tracer.field_fallback(self, comparison: Comparison, record: RecordId, at: Size) -> Align {
  field = comparison.schema.records[record].fields[at]
  if field.element is :record(inner) {
    held = @fallback_aligns.get(inner) else panic("a record is traced before those that hold it")
    return max(held, field.stated_align else 1)
  }

  min(comparison.a.of(record).members[at].align, comparison.b.of(record).members[at].align)
}

// The same for a record, whose other declarations may keep it just as strictly aligned.
fn Tracer.record_fallback(self, comparison: Comparison, record: RecordId, origin: Origin) -> Align {
  proved require Int(record) < comparison.schema.records.size,
    are_suspects(@align_origins, comparison)
  proved require comparison.a.of(record).layout.align != comparison.b.of(record).layout.align

  (a, b) = (comparison.a, comparison.b)
  is_a_stricter = a.of(record).layout.align > b.of(record).layout.align
  stricter = if is_a_stricter { a } else { b }
  looser = if is_a_stricter { b } else { a }

  var fallback = if origin == Origin { record, field: none } {
    looser.platform.record_align
  } else {
    stricter.platform.record_align
  }

  for at, member in stricter.of(record).members {
    is_from_origin = member.align == stricter.of(record).layout.align
      and field_origin(comparison, record, at, @align_origins) == origin
    kept = if is_from_origin { @field_fallback(comparison, record, at) } else { member.align }
    fallback = max(fallback, kept)
  }

  fallback
}

// Whether the one declaration behind an alignment would move a field, or the record's end if `at`
// is none, were it alone aligned as on the other platform. On the looser platform it would bring
// the stricter alignment, and on the stricter one it would leave `fallback`.
fn is_moved_by_one(shape: Shape, a: Placed, b: Placed, at: Size?, fallback: Align) -> Bool {
  (on_a, on_b) = match at {
    some(field) => (boundary.before_field(shape, a, field), boundary.before_field(shape, b, field))
    none => (boundary.after_fields(a), boundary.after_fields(b))
  }

  (looser, stricter) = if on_a.next.align < on_b.next.align { (on_a, on_b) } else { (on_b, on_a) }
  looser.moves_under(stricter.next.align) or stricter.moves_under(fallback)
}

// An alignment is traced to one declaration. That's harmless if the others in its record would
// bring the same padding, and it would bring none by itself.
fn Tracer.is_harmful(self, comparison: Comparison, record: RecordId, trigger: Trigger) -> Bool {
  shape = comparison.schema.records[record].shape
  (a, b) = (comparison.a.of(record), comparison.b.of(record))
  match trigger {
    :field_size(_) | :placing(_) => true
    :field_align(at) => {
      is_moved_by_one(shape, a, b, at, @field_fallback(comparison, record, at))
    }
    :own_align => {
      fallback = @fallback_aligns.get(record) else panic("a trigger is a real difference")
      is_moved_by_one(shape, a, b, none, fallback)
    }
  }
}

fn Tracer.origin_of(self, comparison: Comparison, record: RecordId, trigger: Trigger) -> Origin {
  proved require Int(record) < comparison.schema.records.size
  proved require are_suspects(@size_origins, comparison), are_suspects(@align_origins, comparison)
  proved require cascade.is_real(trigger, comparison.a.of(record), comparison.b.of(record))
  claim is_suspect(comparison, result, record)
  claim if trigger is :field_size(at) | :field_align(at) | :placing(at) {
    is_in_field(comparison.schema, result, record, at)
  }

  claim if trigger is :field_size(at) and held_at(comparison.schema, record, at) is some(held) {
    @size_origins.get(held) == result
  }

  match trigger {
    :field_size(at) => field_origin(comparison, record, at, @size_origins)
    :field_align(at) => field_origin(comparison, record, at, @align_origins)
    :placing(at) => Origin { record, field: at }
    :own_align => @align_origins.get(record) else panic("a trigger is a real difference")
  }
}

// The record whose alignment a trigger is, if it's a record's.
fn realigned_by(comparison: Comparison, record: RecordId, trigger: Trigger) -> RecordId? {
  proved require Int(record) < comparison.schema.records.size
  proved require cascade.is_real(trigger, comparison.a.of(record), comparison.b.of(record))
  claim if result is some(inner) { is_realigned_in(comparison, inner, record) }
  claim if trigger is :own_align { result == record }
  claim if trigger is :field_align(at) { result == held_at(comparison.schema, record, at) }

  match trigger {
    :own_align => record
    :field_align(at) if comparison.schema.records[record].fields[at].element is :record(inner) =>
      inner
    else => none
  }
}

fn cascades_in(comparison: Comparison, id: RecordId) -> List<Cascade> {
  proved require Int(id) < comparison.schema.records.size
  claim cascade.are_explained(result, comparison.a.of(id), comparison.b.of(id))
  claim cascade.are_complete(result, comparison.a.of(id), comparison.b.of(id))
  claim every found in result { cascade.starts_at_its_cause(found) }

  shape = comparison.schema.records[id].shape
  record_aligns = (comparison.a.platform.record_align, comparison.b.platform.record_align)

  // `find` relies on how both layouts were placed.
  proof cascade.placed_is_padded_as_needed(shape, comparison.a.of(id), record_aligns.0)
  proof cascade.placed_is_padded_as_needed(shape, comparison.b.of(id), record_aligns.1)
  cascade.find(shape, comparison.a.of(id), comparison.b.of(id), record_aligns)
}

fn Tracer.add(
  edit self,
  edit all: List<Traced>,
  comparison: Comparison,
  id: RecordId,
  found: Cascade,
) {
  proved require Int(id) < comparison.schema.records.size, @is_sound(all, comparison)
  proved require cascade.starts_at_its_cause(found)
  proved require cascade.names_the_nearest(found, comparison.a.of(id), comparison.b.of(id))
  proved require every trigger in found.triggers {
    cascade.is_real(trigger, comparison.a.of(id), comparison.b.of(id))
  }

  claim @is_sound(all, comparison)
  claim every other: Int {
    cascades_of(all, other)
      == cascades_of(old all, other) + if other == Int(id) { [found] } else { [] }
  }

  spec starter = found.triggers[0]
  var causes = List<Origin>(), realigned = List<RecordId>()
  for at, trigger in found.triggers {
    invariant every cause in causes { is_suspect(comparison, cause, id) }
    invariant every inner in realigned { is_realigned_in(comparison, inner, id) }
    invariant causes.is_empty() == (at == 0)
    invariant if at > 0 {
      causes[0] == @origin_of(comparison, id, starter)
        and if realigned_by(comparison, id, starter) is some(inner) { realigned.has(inner) }
    }

    // Nothing is carried into a cascade's start, so what starts it does that by itself.
    if at > 0 and not @is_harmful(comparison, id, trigger) { continue }
    causes.push(@origin_of(comparison, id, trigger))
    if realigned_by(comparison, id, trigger) is some(inner) { realigned.push(inner) }
  }

  if found.resizes_record { @size_origins[id] = causes[0] }
  all.push(Traced { record: id, cascade: found, origins: Set.of(causes).keys(), realigned })
}

// Returns every cascade, in the order of the schema's records.
pub fn trace(comparison: Comparison) -> List<Traced> {
  claim is_traced(result, comparison)
  claim every traced in result { names_its_starter(traced, result, comparison.schema) }

  var tracer = Tracer {}, all = List<Traced>()
  for id: RecordId, _ in comparison.schema.records {
    invariant tracer.is_sound(all, comparison)
    invariant every other in 0..Int(id) {
      cascade.are_complete(
        cascades_of(all, other),
        comparison.a.records[other],
        comparison.b.records[other],
      )
    }

    invariant every other in Int(id)..comparison.schema.records.size {
      cascades_of(all, other).is_empty()
    }

    if tracer.align_origin(comparison, id) is some(origin) {
      tracer.fallback_aligns[id] = tracer.record_fallback(comparison, id, origin)
      tracer.align_origins[id] = origin
    }

    spec earlier = all
    cascades = cascades_in(comparison, id)
    for at, found in cascades {
      invariant tracer.is_sound(all, comparison)
      invariant every other: Int {
        cascades_of(all, other)
          == if other == Int(id) { cascades[..at] } else { cascades_of(earlier, other) }
      }

      tracer.add(edit all, comparison, id, found)
    }
  }

  all
}

spec fn starts_resizing(all: [Traced], origin: Origin, id: RecordId) -> Bool {
  any traced in all {
    traced.record == id and traced.cascade.resizes_record and traced.origins.first() == origin
  }
}

// The first origin is in the field that started the cascade. If that's a record whose size started
// it, it's the declaration that started resizing that record. If a record's alignment started it,
// that record is among the realigned.
spec fn names_its_starter(traced: Traced, all: [Traced], schema: Schema) -> Bool {
  starter = traced.origins.first() else return false
  match traced.cascade.triggers.first() {
    some(:field_size(at)) => is_in_field(schema, starter, traced.record, at)
      and if held_at(schema, traced.record, at) is some(inner) {
        starts_resizing(all, starter, inner)
      }
    some(:field_align(at)) => is_in_field(schema, starter, traced.record, at)
      and if held_at(schema, traced.record, at) is some(inner) { traced.realigned.has(inner) }
    some(:placing(at)) => is_in_field(schema, starter, traced.record, at)
    some(:own_align) => traced.realigned.has(traced.record)
    none => false
  }
}

pub spec fn is_blamed_fairly(traced: Traced, comparison: Comparison) -> Bool {
  cascade.starts_at_its_cause(traced.cascade)
    and comparison.a.records.get(Int(traced.record)) is some(on_a)
    and comparison.b.records.get(Int(traced.record)) is some(on_b)
    and cascade.names_the_nearest(traced.cascade, on_a, on_b)
    and traced.origins.size > 0
    and (every origin in traced.origins { is_suspect(comparison, origin, traced.record) })
    and every inner in traced.realigned { is_realigned_in(comparison, inner, traced.record) }
}

// It's this record or one inside it, and the platforms align it differently.
pub spec fn is_realigned_in(comparison: Comparison, inner: RecordId, id: RecordId) -> Bool {
  comparison.schema.contains(id, inner)
    and comparison.a.records.get(Int(inner)) is some(on_a)
    and comparison.b.records.get(Int(inner)) is some(on_b)
    and on_a.layout.align != on_b.layout.align
}

pub spec fn cascades_of(all: [Traced], id: Int) -> [Cascade] {
  all.filter(traced => Int(traced.record) == id).map(traced => traced.cascade)
}

// The cascades have every difference in every record's layout, and each is blamed fairly.
pub spec fn is_traced(all: [Traced], comparison: Comparison) -> Bool {
  (every traced in all { is_blamed_fairly(traced, comparison) })
    and every id in 0..comparison.schema.records.size {
      cascade.are_complete(cascades_of(all, id), comparison.a.records[id], comparison.b.records[id])
    }
}

spec fn are_suspects(origins: Map<RecordId, Origin>, comparison: Comparison) -> Bool {
  every id, origin in origins { is_suspect(comparison, origin, id) }
}

// All that has been traced so far is right.
spec fn Tracer.is_sound(self, all: [Traced], comparison: Comparison) -> Bool {
  are_suspects(@size_origins, comparison)
    and are_suspects(@align_origins, comparison)
    and (every id, origin in @size_origins { starts_resizing(all, origin, id) })
    and every traced in all {
      is_blamed_fairly(traced, comparison) and names_its_starter(traced, all, comparison.schema)
    }
}
