// Gathers what's wrong with the saved data, type by type, and decides whether the check passes.

part proofs/findings

import graph
import ./alignment { Alignments }
import ./blame { Harm }
import ./cascade
import ./layout { Span }
import ./measure { Comparison, Measured }
import ./origin { Origin }
import ./platform { ByteOrder, Scalar }
import ./schema { Field, RecordId, Schema }
import ./trace { Traced }

// A record with declarations of its own that need attention. One that only holds such a record
// isn't faulty, and is among those that it `affects`.
pub data FaultyType {
  record: RecordId,
  fields: List<Size>,
  // The alignment that a platform's `record_align` gives it starts a cascade, adds to one or ties
  // for one. That cascade may be in this record, or in one that holds it.
  has_raised_align: Bool,
  affects: List<RecordId>,
}

// A record's own fields whose bytes or bits the two platforms keep in opposite orders.
pub data Swapped { record: RecordId, fields: List<Size> }

// Byte order is one cause however many fields it reverses, so it doesn't make each type faulty.
pub data Findings {
  faulty: List<FaultyType>,
  cascades: List<Traced>,
  swapped: List<Swapped>,
  swap_affects: List<RecordId>,  // The swapped records, and all that hold them.
}

pub fn Findings.passes(self) -> Bool { @faulty.is_empty() and @swapped.is_empty() }

// Raw bytes have no order, and swapping a pointer wouldn't mend it.
fn has_byte_order(scalar: Scalar) -> Bool {
  scalar.footprint.size > 1 and scalar.meaning.kind is :signed | :unsigned | :float
}

fn is_one_whole_byte(span: Span) -> Bool { span.size == 8 and span.offset % 8 == 0 }

// Whether opposite byte orders would reverse a field. They fill a byte with bit-fields from
// opposite ends, so even a narrow one is misread.
fn is_reversible(comparison: Comparison, id: RecordId, at: Size) -> Bool {
  claim result != is_orderless(comparison, Int(id), at)

  field = comparison.schema.records[id].fields[at]
  if field.written.width is not none {
    return not is_one_whole_byte(comparison.a.of(id).layout.fields[at])
      or not is_one_whole_byte(comparison.b.of(id).layout.fields[at])
  }

  (a, b) = comparison.scalars(field) else return false
  has_byte_order(a) or has_byte_order(b)
}

fn swapped_fields(comparison: Comparison) -> List<Swapped> {
  claim every each in result { Int(each.record) < comparison.schema.records.size }
  claim result.is_empty() == keeps_its_byte_order(comparison)

  var swapped = List<Swapped>()
  if comparison.a.platform.byte_order == comparison.b.platform.byte_order { return swapped }

  for id: RecordId, record in comparison.schema.records {
    var fields = List<Size>()
    for at in 0..record.fields.size {
      invariant fields.is_empty() == every done in 0..at { is_orderless(comparison, Int(id), done) }

      if is_reversible(comparison, id, at) { fields.push(at) }
    }

    if not fields.is_empty() { swapped.push(Swapped { record: id, fields }) }
  }

  swapped
}

// For each record, those that hold it directly.
type Holders { schema: ProofOnly<Schema>, of: SideTable<RecordId, Set<RecordId>> }
  claim @of.items.size == @schema.records.size
  claim every inner, outers in @of.items {
    every outer: RecordId { outers.has(outer) == holds(@schema, outer, inner) }
  }

fn Holders.new(comparison: Comparison) -> Holders {
  claim identical(result.schema, comparison.schema)
  claim comparison.schema.records.size <= 1 << 32  // It has given each record a RecordId.

  var of = SideTable<RecordId, Set<RecordId>>.filled(comparison.schema.records, Set())
  for id: RecordId, record in comparison.schema.records {
    for at, field in record.fields {
      invariant every inner, outers in of.items {
        every outer: RecordId {
          outers.has(outer)
            == if Int(outer) == Int(id) {
              is_among(record.fields[..at], inner)
            } else {
              Int(outer) < Int(id) and holds(comparison.schema, outer, inner)
            }
        }
      }

      if field.element is :record(inner) { of[inner].add(id) }
    }
  }

  Holders { schema: proof_only(comparison.schema), of }
}

// Returns these records and all that hold them at any depth, from the inside out.
fn Holders.spread(self, records: [RecordId]) -> List<RecordId> {
  proved require every record in records { Int(record) < @schema.records.size }
  claim every outer: RecordId {
    result.has(outer) == any inner in records { @schema.contains(outer, inner) }
  }

  claim result.is_sorted() and result.all_distinct(id => id)

  reached = graph.reachable(records, record => @of[record].keys())
  prove every outer: RecordId {
    if any inner in records { @schema.contains(outer, inner) } { reached.has(outer) }
  } by {
    closed_set_has_holders(@schema, reached, records, outer)
  }

  proof search_finds_holders(@schema, reached.keys(), records, reached.size)
  reached.keys().sorted()
}

// All the declarations of one record that are at fault, and all the sites of their harm.
data Gathered { fields: List<Size?> = [], sites: List<RecordId> = [] }

fn gather(schema: Schema, harms: [Harm]) -> SideTable<RecordId, Gathered> {
  claim result.items.size == schema.records.size and are_gathered(result.items, harms)

  var by_record = SideTable<RecordId, Gathered>.filled(schema.records, Gathered {})
  for harm in harms {
    by_record[harm.record].fields.extend(harm.fields)
    by_record[harm.record].sites.extend(harm.sites)
  }

  by_record
}

fn faulty_type(id: RecordId, gathered: Gathered, holders: Holders) -> FaultyType {
  proved require every site in gathered.sites { Int(site) < holders.schema.records.size }
  claim result.record == id and result.has_raised_align == gathered.fields.has(none)
  claim every field: Size { result.fields.has(field) == gathered.fields.has(field) }
  claim every other: RecordId {
    result.affects.has(other)
      == (other != id and any site in gathered.sites { holders.schema.contains(other, site) })
  }

  claim result.fields.all_distinct(at => at) and result.affects.all_distinct(other => other)

  FaultyType {
    record: id,
    fields: Set.of(gathered.fields).filter_map(field => field).sorted(),
    has_raised_align: gathered.fields.has(none),
    affects: holders.spread(gathered.sites).filter(other => other != id),
  }
}

fn faulty_types(alignments: Alignments, cascades: [Traced], holders: Holders) -> List<FaultyType> {
  spec comparison = alignments.comparison
  proved require identical(holders.schema, comparison.schema)
  proved require every traced in cascades { trace.is_blamed_fairly(traced, comparison) }
  claim are_reported_once(result, comparison, cascades)

  harms = blame.find(alignments, cascades)
  by_record = gather(alignments.comparison.schema, harms)
  var faulty = List<FaultyType>()
  for id: RecordId, _ in alignments.comparison.schema.records {
    invariant every each in faulty { is_described(each, comparison, cascades) }
    invariant every other: RecordId {
      faulty.count(each => each.record == other)
        == if Int(other) < Int(id) and is_faulty(comparison, cascades, other) { 1 } else { 0 }
    }

    proof gathered_is_the_blame(comparison, cascades, harms, by_record.items, id)
    if not by_record[id].sites.is_empty() { faulty.push(faulty_type(id, by_record[id], holders)) }
  }

  faulty
}

pub fn examine(comparison: Comparison) -> Findings {
  claim result.passes() == reads_the_same(comparison)
  claim trace.is_traced(result.cascades, comparison)
  claim are_reported_once(result.faulty, comparison, result.cascades)

  holders = Holders.new(comparison)
  alignments = Alignments.new(comparison)
  cascades = trace.trace(alignments)
  swapped = swapped_fields(comparison)
  faulty = faulty_types(alignments, cascades, holders)
  proof no_fault_means_no_change(comparison, cascades, faulty)
  Findings {
    faulty,
    cascades,
    swapped,
    swap_affects: holders.spread(swapped.map(each => each.record)),
  }
}

// Nothing that reaches saved data differs in size, position or meaning, or is a pointer.
pub spec fn reads_the_same(comparison: Comparison) -> Bool {
  keeps_its_layouts(comparison)
    and keeps_its_byte_order(comparison)
    and every record in comparison.schema.records {
      every field in record.fields { blame.keeps_its_values(comparison, field) }
    }
}

spec fn keeps_its_layouts(comparison: Comparison) -> Bool {
  every id in 0..comparison.schema.records.size {
    (a, b) = (comparison.a.records[id].layout, comparison.b.records[id].layout)
    a.size == b.size and a.fields == b.fields
  }
}

// The platforms have the same byte order, or it makes no difference to any field.
spec fn keeps_its_byte_order(comparison: Comparison) -> Bool {
  comparison.a.platform.byte_order == comparison.b.platform.byte_order
    or every id in 0..comparison.schema.records.size { are_orderless(comparison, id) }
}

spec fn are_orderless(comparison: Comparison, id: Int) -> Bool {
  record = comparison.schema.records.get(id) else return true
  every at in 0..record.fields.size { is_orderless(comparison, id, at) }
}

spec fn is_orderless(comparison: Comparison, id: Int, at: Int) -> Bool {
  field = comparison.schema.records.get(id)?.fields.get(at) else return true
  is_orderless_on(comparison.a, field, id, at) and is_orderless_on(comparison.b, field, id, at)
}

// The field holds no number of several bytes, and if it's a bit-field, it's exactly one whole byte.
spec fn is_orderless_on(measured: Measured, field: Field, id: Int, at: Int) -> Bool {
  if field.written.width is not none {
    return measured.records.get(id)?.layout.fields.get(at) is some(span)
      and span.offset % 8 == 0
      and span.size == 8
  }

  scalar = measure.supplied(measured.platform, field.element) else return true
  scalar.footprint.size == 1 or scalar.meaning.kind is :bytes | :pointer
}

spec fn is_among(fields: [Field], inner: Int) -> Bool {
  any field in fields { field.element is :record(held) and Int(held) == inner }
}

spec fn holds(schema: Schema, outer: RecordId, inner: Int) -> Bool {
  inner < Int(outer)
    and schema.records.get(Int(outer)) is some(record)
    and is_among(record.fields, inner)
}

spec fn are_gathered(by_record: [Gathered], harms: [Harm]) -> Bool {
  (every harm in harms { Int(harm.record) < by_record.size }) and every id: RecordId {
    if by_record.get(Int(id)) is some(gathered) {
      (every field: Size? {
        gathered.fields.has(field)
          == any harm in harms { harm.record == id and harm.fields.has(field) }
      })
        and every site: RecordId {
          gathered.sites.has(site)
            == any harm in harms { harm.record == id and harm.sites.has(site) }
        }
    }
  }
}

spec fn is_at_fault(comparison: Comparison, cascades: [Traced], origin: Origin) -> Bool {
  any site: RecordId { blame.harms(comparison, cascades, origin, site) }
}

spec fn is_harmed_by(
  comparison: Comparison,
  cascades: [Traced],
  id: RecordId,
  site: RecordId,
) -> Bool {
  any field: Size? {
    blame.harms(comparison, cascades, Origin { record: id, field }, site)
  }
}

spec fn is_faulty(comparison: Comparison, cascades: [Traced], id: RecordId) -> Bool {
  any site: RecordId { is_harmed_by(comparison, cascades, id, site) }
}

// It lists just the declarations at fault, and just the other records that they harm or that hold
// one of those, each once.
spec fn is_described(faulty: FaultyType, comparison: Comparison, cascades: [Traced]) -> Bool {
  (record, fields, affects) = (faulty.record, faulty.fields, faulty.affects)
  faulty.has_raised_align == is_at_fault(comparison, cascades, Origin { record, field: none })
    and (every field: Size {
      fields.has(field) == is_at_fault(comparison, cascades, Origin { record, field })
    })
    and fields.all_distinct(at => at)
    and (every other: RecordId {
      affects.has(other)
        == (other != record and any site: RecordId {
          is_harmed_by(comparison, cascades, record, site)
            and comparison.schema.contains(other, site)
        })
    })
    and affects.all_distinct(id => id)
}

spec fn are_reported_once(
  faulty: [FaultyType],
  comparison: Comparison,
  cascades: [Traced],
) -> Bool {
  (every each in faulty { is_described(each, comparison, cascades) }) and every id: RecordId {
    faulty.count(each => each.record == id)
      == if is_faulty(comparison, cascades, id) { 1 } else { 0 }
  }
}
