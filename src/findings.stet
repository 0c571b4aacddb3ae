// Decides what's wrong with the saved data, and whether the check passes.

part proofs/findings

import graph
import ./cascade
import ./layout { Span }
import ./measure { Comparison, Measured }
import ./platform { ByteOrder, Scalar }
import ./schema { Field, RecordId, Schema }
import ./ties
import ./trace { Origin, Traced }

// A record with declarations of its own that need attention. One that only holds such a record
// isn't faulty, and is among those that it `affects`.
pub data FaultyType {
  record: RecordId,
  fields: List<Size>,
  // The alignment that a platform's `record_align` gives it starts a cascade, adds to one or ties
  // for one. That cascade may be in this record, or in one that holds it.
  has_raised_align: Bool,
  affects: List<RecordId>,
}

// A record's own fields whose bytes or bits the two platforms keep in opposite orders.
pub data Swapped { record: RecordId, fields: List<Size> }

// Byte order is one cause however many fields it reverses, so it doesn't make each type faulty.
pub data Findings {
  faulty: List<FaultyType>,
  cascades: List<Traced>,
  swapped: List<Swapped>,
  swap_affects: List<RecordId>,  // The swapped records, and all that hold them.
}

pub fn Findings.passes(self) -> Bool { @faulty.is_empty() and @swapped.is_empty() }

pub fn is_pointer(a: Scalar, b: Scalar) -> Bool {
  a.meaning.kind is :pointer or b.meaning.kind is :pointer
}

// Whether a value is misread wherever it lies. A different alignment isn't enough, since it does
// harm only where it starts a cascade. The same goes for the size of a bit-field's type.
fn is_misread(field: Field, a: Scalar, b: Scalar) -> Bool {
  is_resized = field.written.width is none and a.footprint.size != b.footprint.size
  is_resized or a.meaning != b.meaning or is_pointer(a, b)
}

// Raw bytes have no order, and swapping a pointer wouldn't mend it.
fn has_byte_order(scalar: Scalar) -> Bool {
  scalar.footprint.size > 1 and scalar.meaning.kind is :signed | :unsigned | :float
}

fn is_one_whole_byte(span: Span) -> Bool { span.size == 8 and span.offset % 8 == 0 }

// Whether opposite byte orders would reverse a field. They fill a byte with bit-fields from
// opposite ends, so even a narrow one is misread.
fn is_reversible(comparison: Comparison, id: RecordId, at: Size) -> Bool {
  claim result != is_orderless(comparison, Int(id), at)

  field = comparison.schema.records[id].fields[at]
  if field.written.width is not none {
    return not is_one_whole_byte(comparison.a.of(id).layout.fields[at])
      or not is_one_whole_byte(comparison.b.of(id).layout.fields[at])
  }

  (a, b) = comparison.scalars(field) else return false
  has_byte_order(a) or has_byte_order(b)
}

fn swapped_fields(comparison: Comparison) -> List<Swapped> {
  claim every each in result { Int(each.record) < comparison.schema.records.size }
  claim result.is_empty() == keeps_its_byte_order(comparison)

  var swapped = List<Swapped>()
  if comparison.a.platform.byte_order == comparison.b.platform.byte_order { return swapped }

  for id: RecordId, record in comparison.schema.records {
    var fields = List<Size>()
    for at in 0..record.fields.size {
      invariant fields.is_empty() == every done in 0..at { is_orderless(comparison, Int(id), done) }

      if is_reversible(comparison, id, at) { fields.push(at) }
    }

    if not fields.is_empty() { swapped.push(Swapped { record: id, fields }) }
  }

  swapped
}

// For each record, those that hold it directly.
type Holders { schema: ProofOnly<Schema>, of: SideTable<RecordId, Set<RecordId>> }
  claim @of.items.size == @schema.records.size
  claim every inner, outers in @of.items {
    every outer: RecordId { outers.has(outer) == holds(@schema, outer, inner) }
  }

fn Holders.new(comparison: Comparison) -> Holders {
  claim identical(result.schema, comparison.schema)
  claim comparison.schema.records.size <= 1 << 32  // It has given each record a RecordId.

  var of = SideTable<RecordId, Set<RecordId>>.filled(comparison.schema.records, Set())
  for id: RecordId, record in comparison.schema.records {
    for at, field in record.fields {
      invariant every inner, outers in of.items {
        every outer: RecordId {
          outers.has(outer)
            == if Int(outer) == Int(id) {
              is_among(record.fields[..at], inner)
            } else {
              Int(outer) < Int(id) and holds(comparison.schema, outer, inner)
            }
        }
      }

      if field.element is :record(inner) { of[inner].add(id) }
    }
  }

  Holders { schema: proof_only(comparison.schema), of }
}

// Returns these records and all that hold them at any depth, from the inside out.
fn Holders.spread(self, records: [RecordId]) -> List<RecordId> {
  proved require every record in records { Int(record) < @schema.records.size }
  claim every outer: RecordId {
    result.has(outer) == any inner in records { @schema.contains(outer, inner) }
  }

  claim result.is_sorted() and result.all_distinct(id => id)

  reached = graph.reachable(records, record => @of[record].keys())
  prove every outer: RecordId {
    if any inner in records { @schema.contains(outer, inner) } { reached.has(outer) }
  } by {
    closed_set_has_holders(@schema, reached, records, outer)
  }

  proof search_finds_holders(@schema, reached.keys(), records, reached.size)
  reached.keys().sorted()
}

// For each declaration that's blamed for a cascade, the records that those cascades are in.
type Blame { cascades: ProofOnly<List<Traced>>, sites: Map<Origin, List<RecordId>> }
  claim every origin: Origin {
    every site: RecordId {
      is_noted(@sites, origin, site) == is_blamed(@cascades, origin, site)
    }
  }

fn Blame.new(cascades: [Traced]) -> Blame {
  claim result.cascades == cascades

  var sites = Map<Origin, List<RecordId>>()
  for at, traced in cascades {
    for done, blamed in traced.origins {
      invariant every origin: Origin {
        every site: RecordId {
          is_noted(sites, origin, site)
            == (is_blamed(cascades[..at], origin, site)
              or (site == traced.record and traced.origins[..done].has(origin)))
        }
      }

      sites.get_or_insert(blamed, []).push(traced.record)
    }
  }

  Blame { cascades: proof_only(cascades), sites }
}

// Returns the records in which a declaration's harm first shows, apart from those where it only
// ties.
fn harm_sites(comparison: Comparison, blame: Blame, origin: Origin) -> List<RecordId> {
  claim every site: RecordId {
    result.has(site) == harms_directly(comparison, blame.cascades, origin, site)
  }

  claim result.is_empty()
    != any site: RecordId { harms_directly(comparison, blame.cascades, origin, site) }

  var sites: List<RecordId> = blame.sites.get(origin) else []
  if origin.field is some(at) {
    field = comparison.schema.records[origin.record].fields[at]
    if comparison.scalars(field) is some((a, b)) and is_misread(field, a, b) {
      sites.push(origin.record)
    }
  }

  prove if sites.size > 0 { harms_directly(comparison, blame.cascades, origin, sites[0]) }
  sites
}

// `tied` has the records with a cascade that's due to an alignment that this one's declarations
// give.
fn faulty_type(
  comparison: Comparison,
  blame: Blame,
  holders: Holders,
  id: RecordId,
  tied: [RecordId],
) -> FaultyType? {
  proved require identical(holders.schema, comparison.schema)
  proved require every traced in blame.cascades { trace.is_blamed_fairly(traced, comparison) }
  proved require every site: RecordId {
    tied.has(site) == ties.is_source_at(comparison, blame.cascades, id, site)
  }

  claim (result is not none) == is_faulty(comparison, blame.cascades, id)
  claim if result is some(faulty) {
    faulty.record == id and is_described(faulty, comparison, blame.cascades)
  }

  spec cascades = blame.cascades
  prove if tied.size > 0 { ties.is_source_at(comparison, cascades, id, tied[0]) }
  var fields = List<Size>()
  whole = Origin { record: id, field: none }
  var sites = harm_sites(comparison, blame, whole)
  has_raised_align =
    not sites.is_empty() or (not tied.is_empty() and ties.is_giver(comparison, whole))
  prove has_raised_align == is_at_fault(comparison, cascades, Origin { record: id, field: none })
  for at in 0..comparison.schema.records[id].fields.size {
    invariant every field: Size {
      fields.has(field)
        == (field < at and is_at_fault(comparison, cascades, Origin { record: id, field }))
    }

    invariant fields.all_distinct(field => field)
    invariant every site: RecordId {
      sites.has(site) == any field: Size? {
        (field is none or (field is some(n) and n < at))
          and harms_directly(comparison, cascades, Origin { record: id, field }, site)
      }
    }

    origin = Origin { record: id, field: at }
    harmed = harm_sites(comparison, blame, origin)
    if not harmed.is_empty() or (not tied.is_empty() and ties.is_giver(comparison, origin)) {
      fields.push(at)
    }

    sites.extend(harmed)
  }

  sites.extend(tied)
  prove every site: RecordId {
    sites.has(site) == is_harmed_by(comparison, cascades, id, site)
  }

  if sites.is_empty() { return none }
  affects = holders.spread(sites).filter(other => other != id)
  FaultyType { record: id, fields, has_raised_align, affects }
}

fn faulty_types(comparison: Comparison, cascades: [Traced], holders: Holders) -> List<FaultyType> {
  proved require identical(holders.schema, comparison.schema)
  proved require every traced in cascades { trace.is_blamed_fairly(traced, comparison) }
  claim are_reported_once(result, comparison, cascades)

  blame = Blame.new(cascades)
  tied_sites = ties.sites_by_source(comparison, cascades)
  var faulty = List<FaultyType>()
  for id: RecordId, _ in comparison.schema.records {
    invariant every each in faulty { is_described(each, comparison, cascades) }
    invariant every other: RecordId {
      faulty.count(each => each.record == other)
        == if Int(other) < Int(id) and is_faulty(comparison, cascades, other) { 1 } else { 0 }
    }

    tied = tied_sites.get(id) else []
    if faulty_type(comparison, blame, holders, id, tied) is some(found) { faulty.push(found) }
  }

  faulty
}

pub fn examine(comparison: Comparison) -> Findings {
  claim result.passes() == reads_the_same(comparison)
  claim trace.is_traced(result.cascades, comparison)
  claim are_reported_once(result.faulty, comparison, result.cascades)

  holders = Holders.new(comparison)
  cascades = trace.trace(comparison)
  swapped = swapped_fields(comparison)
  faulty = faulty_types(comparison, cascades, holders)
  proof no_fault_means_no_change(comparison, cascades, faulty)
  Findings {
    faulty,
    cascades,
    swapped,
    swap_affects: holders.spread(swapped.map(each => each.record)),
  }
}

// Nothing that reaches saved data differs in size, position or meaning, or is a pointer.
pub spec fn reads_the_same(comparison: Comparison) -> Bool {
  keeps_its_layouts(comparison)
    and keeps_its_byte_order(comparison)
    and every record in comparison.schema.records {
      every field in record.fields { keeps_its_values(comparison, field) }
    }
}

spec fn keeps_its_layouts(comparison: Comparison) -> Bool {
  every id in 0..comparison.schema.records.size {
    (a, b) = (comparison.a.records[id].layout, comparison.b.records[id].layout)
    a.size == b.size and a.fields == b.fields
  }
}

// The platforms have the same byte order, or it makes no difference to any field.
spec fn keeps_its_byte_order(comparison: Comparison) -> Bool {
  comparison.a.platform.byte_order == comparison.b.platform.byte_order
    or every id in 0..comparison.schema.records.size { are_orderless(comparison, id) }
}

spec fn are_orderless(comparison: Comparison, id: Int) -> Bool {
  record = comparison.schema.records.get(id) else return true
  every at in 0..record.fields.size { is_orderless(comparison, id, at) }
}

spec fn is_orderless(comparison: Comparison, id: Int, at: Int) -> Bool {
  field = comparison.schema.records.get(id)?.fields.get(at) else return true
  is_orderless_on(comparison.a, field, id, at) and is_orderless_on(comparison.b, field, id, at)
}

// The field holds no number of several bytes, and if it's a bit-field, it's exactly one whole byte.
spec fn is_orderless_on(measured: Measured, field: Field, id: Int, at: Int) -> Bool {
  if field.written.width is not none {
    return measured.records.get(id)?.layout.fields.get(at) is some(span)
      and span.offset % 8 == 0
      and span.size == 8
  }

  scalar = measure.supplied(measured.platform, field.element) else return true
  scalar.footprint.size == 1 or scalar.meaning.kind is :bytes | :pointer
}

spec fn is_among(fields: [Field], inner: Int) -> Bool {
  any field in fields { field.element is :record(held) and Int(held) == inner }
}

spec fn holds(schema: Schema, outer: RecordId, inner: Int) -> Bool {
  inner < Int(outer)
    and schema.records.get(Int(outer)) is some(record)
    and is_among(record.fields, inner)
}

// The field holds scalars whose size and meaning are the same on both platforms, and aren't
// addresses, or else it holds records. A bit-field's size is its width, whatever its type's is.
spec fn keeps_its_values(comparison: Comparison, field: Field) -> Bool {
  if field.element is :record(_) { return true }
  field.element is not :pointer
    and measure.supplied(comparison.a.platform, field.element) is some(a)
    and measure.supplied(comparison.b.platform, field.element) is some(b)
    and (field.written.width is not none or a.footprint.size == b.footprint.size)
    and a.meaning == b.meaning
    and a.meaning.kind is not :pointer
}

spec fn is_blamed(cascades: [Traced], origin: Origin, site: RecordId) -> Bool {
  any traced in cascades { traced.record == site and traced.origins.has(origin) }
}

spec fn is_noted(sites: Map<Origin, List<RecordId>>, origin: Origin, site: RecordId) -> Bool {
  sites.get(origin) is some(records) and records.has(site)
}

// The declaration is blamed for a cascade in `site`, or it's a field of `site` that's misread.
spec fn harms_directly(
  comparison: Comparison,
  cascades: [Traced],
  origin: Origin,
  site: RecordId,
) -> Bool {
  is_blamed(cascades, origin, site)
    or (site == origin.record
      and comparison.schema.records.get(Int(site)) is some(record)
      and origin.field is some(at)
      and record.fields.get(at) is some(field)
      and not keeps_its_values(comparison, field))
}

// It does so directly, or gives an alignment that starts or adds to a cascade in `site`.
spec fn harms(comparison: Comparison, cascades: [Traced], origin: Origin, site: RecordId) -> Bool {
  harms_directly(comparison, cascades, origin, site)
    or (ties.gives_align(comparison, origin)
      and ties.is_source_at(comparison, cascades, origin.record, site))
}

spec fn is_at_fault(comparison: Comparison, cascades: [Traced], origin: Origin) -> Bool {
  any site: RecordId { harms(comparison, cascades, origin, site) }
}

spec fn is_harmed_by(
  comparison: Comparison,
  cascades: [Traced],
  id: RecordId,
  site: RecordId,
) -> Bool {
  any field: Size? {
    harms(comparison, cascades, Origin { record: id, field }, site)
  }
}

spec fn is_faulty(comparison: Comparison, cascades: [Traced], id: RecordId) -> Bool {
  any site: RecordId { is_harmed_by(comparison, cascades, id, site) }
}

// It lists just the declarations at fault, and just the other records that they harm or that hold
// one of those, each once.
spec fn is_described(faulty: FaultyType, comparison: Comparison, cascades: [Traced]) -> Bool {
  (record, fields, affects) = (faulty.record, faulty.fields, faulty.affects)
  faulty.has_raised_align == is_at_fault(comparison, cascades, Origin { record, field: none })
    and (every field: Size {
      fields.has(field) == is_at_fault(comparison, cascades, Origin { record, field })
    })
    and fields.all_distinct(at => at)
    and (every other: RecordId {
      affects.has(other)
        == (other != record and any site: RecordId {
          is_harmed_by(comparison, cascades, record, site)
            and comparison.schema.contains(other, site)
        })
    })
    and affects.all_distinct(id => id)
}

spec fn are_reported_once(
  faulty: [FaultyType],
  comparison: Comparison,
  cascades: [Traced],
) -> Bool {
  (every each in faulty { is_described(each, comparison, cascades) }) and every id: RecordId {
    faulty.count(each => each.record == id)
      == if is_faulty(comparison, cascades, id) { 1 } else { 0 }
  }
}
