// Decides what's wrong with the saved data, and whether the check passes.

import graph
import ./measure { Comparison }
import ./platform { Scalar }
import ./schema { RecordId, Schema }
import ./trace { Origin, Traced }

// A record with declarations of its own that need attention. One that only holds such a record
// isn't faulty, and is among those that it `affects`.
pub data FaultyType {
  record: RecordId,
  fields: List<Size>,
  has_raised_align: Bool,  // A platform's `record_align` starts a cascade here.
  affects: List<RecordId>,
}

// A record's own fields whose bytes the two platforms keep in opposite orders.
pub data Swapped { record: RecordId, fields: List<Size> }

// Byte order is one cause however many fields it reverses, so it doesn't make each type faulty.
pub data Findings {
  faulty: List<FaultyType>,
  cascades: List<Traced>,
  swapped: List<Swapped>,
  swap_affects: List<RecordId>,  // The swapped records, and all that hold them.
}

pub fn Findings.passes(self) -> Bool { @faulty.is_empty() and @swapped.is_empty() }

pub fn is_pointer(a: Scalar, b: Scalar) -> Bool {
  a.meaning.kind is :pointer or b.meaning.kind is :pointer
}

// Whether a value is misread wherever it lies. A different alignment isn't enough, since it does
// harm only where it starts a cascade.
fn is_misread(a: Scalar, b: Scalar) -> Bool {
  a.footprint.size != b.footprint.size or a.meaning != b.meaning or is_pointer(a, b)
}

// Raw bytes have no order, and swapping a pointer wouldn't mend it.
fn has_byte_order(scalar: Scalar) -> Bool {
  scalar.footprint.size > 1 and scalar.meaning.kind is :signed | :unsigned | :float
}

fn swapped_fields(comparison: Comparison) -> List<Swapped> {
  var swapped = List<Swapped>()
  if comparison.a.platform.byte_order == comparison.b.platform.byte_order { return swapped }

  for id: RecordId, record in comparison.schema.records {
    var fields = List<Size>()
    for at, field in record.fields {
      (a, b) = comparison.scalars(field) else continue
      if has_byte_order(a) or has_byte_order(b) { fields.push(at) }
    }

    if not fields.is_empty() { swapped.push(Swapped { record: id, fields }) }
  }

  swapped
}

// For each record, those that hold it directly.
type Holders { of: SideTable<RecordId, Set<RecordId>> }

fn Holders.new(schema: Schema) -> Holders {
  var of = SideTable<RecordId, Set<RecordId>>.filled(schema.records, Set())
  for id: RecordId, record in schema.records {
    for field in record.fields {
      if field.element is :record(inner) { of[inner].add(id) }
    }
  }

  Holders { of }
}

// Returns these records and all that hold them at any depth, from the inside out.
fn Holders.spread(self, records: [RecordId]) -> List<RecordId> {
  graph.reachable(records, record => @of[record].keys()).keys().sorted()
}

fn faulty_types(comparison: Comparison, cascades: [Traced], holders: Holders) -> List<FaultyType> {
  // For each declaration at fault, the records in which its harm first shows.
  var harmed = Map<Origin, List<RecordId>>()
  for traced in cascades {
    for origin in traced.origins { harmed.get_or_insert(origin, []).push(traced.record) }
  }

  var faulty = List<FaultyType>()
  for id: RecordId, record in comparison.schema.records {
    var fields = List<Size>(), sites = List<RecordId>()
    if harmed.get(Origin { record: id, field: none }) is some(records) { sites.extend(records) }
    has_raised_align = not sites.is_empty()

    for at, field in record.fields {
      (a, b) = comparison.scalars(field) else continue
      origin = Origin { record: id, field: at }
      if is_misread(a, b) { harmed.get_or_insert(origin, []).push(id) }
      if harmed.get(origin) is some(records) {
        fields.push(at)
        sites.extend(records)
      }
    }

    if sites.is_empty() { continue }
    affects = holders.spread(sites).filter(other => other != id)
    faulty.push(FaultyType { record: id, fields, has_raised_align, affects })
  }

  faulty
}

pub fn examine(comparison: Comparison) -> Findings {
  holders = Holders.new(comparison.schema)
  cascades = trace.trace(comparison)
  swapped = swapped_fields(comparison)
  Findings {
    faulty: faulty_types(comparison, cascades, holders),
    cascades,
    swapped,
    swap_affects: holders.spread(swapped.map(each => each.record)),
  }
}
