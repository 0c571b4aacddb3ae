// Works out what's behind an alignment that differs between the platforms. A record's givers are
// the declarations, at any depth, that give it the stricter of its two alignments. If there are
// several, they tie. Where that alignment does harm, the cascade names only the first giver, but
// all of them are at fault.

part proofs/alignment

import graph
import ./boundary
import ./layout { Align }
import ./measure { Comparison }
import ./origin { Origin, is_in_field, is_suspect }
import ./schema { RecordId }

// The first giver of a record's or a field's alignment. `align_without` is what that alignment
// would be on the stricter platform, if this one declaration were aligned as on the looser.
data FirstGiver { origin: Origin, align_without: Align }

data Givers {
  first: FirstGiver,
  // Those that the record declares itself. As in an Origin, none stands for its `record_align`.
  own: List<Size?>,
  // The records inside it whose givers are the rest.
  inner: Set<RecordId>,
}

// The givers of each record that the platforms align differently.
pub type Alignments {
  pub readonly comparison: read Comparison,
  givers: SideTable<RecordId, Givers?>,
}
  claim are_all_givers(@givers.items, @comparison)

pub fn Alignments.new(comparison: Comparison) -> Alignments {
  claim identical(result.comparison, comparison)

  var alignments = Alignments {
    comparison,
    givers: SideTable.filled(comparison.schema.records, none),
  }

  for id: RecordId, _ in comparison.schema.records {
    if comparison.a.of(id).layout.align != comparison.b.of(id).layout.align {
      alignments.givers[id] = alignments.find_givers(id)
    }
  }

  alignments
}

// The declaration that a cascade names for a field's alignment, or the record's if `at` is none.
pub fn Alignments.origin(self, id: RecordId, at: Size?) -> Origin {
  proved require differs(@comparison, id, at)
  claim is_suspect(@comparison, result, id)
  claim if at is some(field) { is_in_field(@comparison.schema, result, id, field) }

  @first_giver(id, at).origin
}

// Whether that declaration would move the field, or the record's end, if it alone were aligned as
// on the other platform. On the looser platform it would bring the stricter alignment, and on the
// stricter one it would leave `align_without`.
pub fn Alignments.moves_alone(self, id: RecordId, at: Size?) -> Bool {
  proved require differs(@comparison, id, at)

  shape = @comparison.schema.records[id].shape
  (a, b) = (@comparison.a.of(id), @comparison.b.of(id))
  (on_a, on_b) = match at {
    some(field) => (boundary.before_field(shape, a, field), boundary.before_field(shape, b, field))
    none => (boundary.after_fields(a), boundary.after_fields(b))
  }

  (looser, stricter) = if on_a.next.align < on_b.next.align { (on_a, on_b) } else { (on_b, on_a) }
  looser.moves_under(stricter.next.align)
    or stricter.moves_under(@first_giver(id, at).align_without)
}

// Returns the records that declare the givers of any of these.
pub fn Alignments.declarers(self, records: [RecordId]) -> List<RecordId> {
  require every record in records {
    Int(record) < @givers.items.size and @givers[record] is not none
  }

  claim every origin: Origin {
    (result.has(origin.record) and is_own_giver(@comparison, origin))
      == any record in records { is_giver(@comparison, origin, record) }
  }

  reached = graph.reachable(records, record => @of(record).inner.keys())
  proof search_finds_givers(@givers.items, @comparison, reached.keys(), records, reached.size)
  prove every origin: Origin {
    every record in records {
      if is_giver(@comparison, origin, record) { reached.has(origin.record) }
    }
  } by {
    closed_set_has_givers(@givers.items, @comparison, reached, record, origin)
  }

  prove every origin: Origin {
    if reached.has(origin.record) and is_own_giver(@comparison, origin) {
      @givers.items.get(Int(origin.record)) is some(some(givers)) and givers.own.has(origin.field)
    }
  }

  reached.keys().filter(record => not @of(record).own.is_empty())
}

// The givers that a record declares itself.
pub fn Alignments.own_givers(self, id: RecordId) -> List<Size?> {
  claim every field: Size? {
    result.has(field) == is_own_giver(@comparison, Origin { record: id, field })
  }

  @of(id).own
}

fn Alignments.of(self, id: RecordId) -> read Givers {
  @givers[id] else panic("a record whose alignments differ has its givers before its holders do")
}

fn Alignments.first_giver(self, id: RecordId, at: Size?) -> FirstGiver {
  proved require differs(@comparison, id, at)
  claim is_suspect(@comparison, result.origin, id)
  claim if at is some(field) { is_in_field(@comparison.schema, result.origin, id, field) }

  position = at else return @of(id).first
  field = @comparison.schema.records[id].fields[position]
  if field.element is :record(held) {
    first = @of(held).first
    return FirstGiver {
      ..first,
      align_without: max(first.align_without, field.stated_align else 1),
    }
  }

  (a, b) = (@comparison.a.of(id).members[position], @comparison.b.of(id).members[position])
  FirstGiver { origin: Origin { record: id, field: at }, align_without: min(a.align, b.align) }
}

fn Alignments.find_givers(self, id: RecordId) -> Givers {
  proved require differs(@comparison, id, none)
  claim are_givers(result, id, @comparison)
    and every inner in result.inner { is_known(@givers.items, inner) }

  var own = List<Size?>(), inner = Set<RecordId>(), first: Origin? = none
  for at, field in @comparison.schema.records[id].fields {
    invariant if first is some(origin) { is_suspect(@comparison, origin, id) }
    invariant (first is none)
      == every done in 0..at { not has_stricter_align(@comparison, id, done) }
    invariant every each: Size? {
      own.has(each)
        == (each is some(done)
          and done < at
          and is_own_giver(@comparison, Origin { record: id, field: each }))
    }

    invariant every held in inner { held < id and is_known(@givers.items, held) }
    invariant every origin: Origin {
      (any held in inner { is_giver(@comparison, origin, held) })
        == any done in 0..at { comes_through(@comparison, origin, id, done) }
    }

    if not sets_align(@comparison, id, at) { continue }
    if first is none { first = @first_giver(id, at).origin }
    if field.element is :record(held) { inner.add(@skip_chain(held)) } else { own.push(at) }
  }

  // Only `record_align` is left to give an alignment that no field has.
  if first is none { own.push(none) }
  origin = first else Origin { record: id, field: none }
  Givers { first: FirstGiver { origin, align_without: @align_without(id, origin) }, own, inner }
}

// Whether the field has the stricter of its record's two alignments.
fn sets_align(comparison: Comparison, id: RecordId, at: Size) -> Bool {
  claim result == has_stricter_align(comparison, id, at)

  (a, b) = (comparison.a.of(id), comparison.b.of(id))
  max(a.members[at].align, b.members[at].align) == max(a.layout.align, b.layout.align)
}

// Passes over a record that only hands on one other's givers, or each search would walk a deep
// chain of those again.
fn Alignments.skip_chain(self, id: RecordId) -> RecordId {
  claim result <= id and is_known(@givers.items, result)
  claim every origin: Origin {
    is_giver(@comparison, origin, result) == is_giver(@comparison, origin, id)
  }

  givers = @of(id)
  if givers.own.is_empty() and givers.inner.size == 1 { givers.inner.keys()[0] } else { id }
}

// The record's alignment on the stricter platform, if its first giver were aligned as on the
// looser. Other declarations may keep it just as strict, and several fields may hold that one
// giver.
fn Alignments.align_without(self, id: RecordId, first: Origin) -> Align {
  proved require differs(@comparison, id, none)

  (a, b) = (@comparison.a, @comparison.b)
  is_a_stricter = a.of(id).layout.align > b.of(id).layout.align
  stricter = if is_a_stricter { a } else { b }
  looser = if is_a_stricter { b } else { a }

  is_record_align = first == Origin { record: id, field: none }
  var align = if is_record_align {
    looser.platform.record_align
  } else {
    stricter.platform.record_align
  }

  for at, member in stricter.of(id).members {
    is_from_first = sets_align(@comparison, id, at) and @first_giver(id, at).origin == first
    kept = if is_from_first { @first_giver(id, at).align_without } else { member.align }
    align = max(align, kept)
  }

  align
}

// The platforms align this field differently, or the record if `at` is none.
pub spec fn differs(comparison: Comparison, id: RecordId, at: Size?) -> Bool {
  a = comparison.a.records.get(Int(id)) else return false
  b = comparison.b.records.get(Int(id)) else return false
  field = at else return a.layout.align != b.layout.align
  a.members.get(field) is some(on_a)
    and b.members.get(field) is some(on_b)
    and on_a.align != on_b.align
}

// The record has this field, which on one platform is as strictly aligned as the record is on both.
spec fn has_stricter_align(comparison: Comparison, id: RecordId, at: Int) -> Bool {
  comparison.a.records.get(Int(id)) is some(a)
    and comparison.b.records.get(Int(id)) is some(b)
    and a.members.get(at) is some(on_a)
    and b.members.get(at) is some(on_b)
    and ((on_a.align >= a.layout.align and on_a.align >= b.layout.align)
      or (on_b.align >= a.layout.align and on_b.align >= b.layout.align))
}

// It's a scalar, a pointer or a bit-field with its own record's stricter alignment, or else the
// `record_align` of a record in which no field has that alignment.
pub spec fn is_own_giver(comparison: Comparison, origin: Origin) -> Bool {
  record = comparison.schema.records.get(Int(origin.record)) else return false
  match origin.field {
    some(at) => record.fields.get(at) is some(field)
      and field.element is not :record(_)
      and has_stricter_align(comparison, origin.record, at)
    none => every at in 0..record.fields.size {
      not has_stricter_align(comparison, origin.record, at)
    }
  }
}

// The declaration gives this record its stricter alignment, at any depth.
pub spec fn is_giver(comparison: Comparison, origin: Origin, id: RecordId) -> Bool {
  claim if result { origin.record <= id and is_own_giver(comparison, origin) }
  decreases Int(id)

  record = comparison.schema.records.get(Int(id)) else return false
  (origin.record == id and is_own_giver(comparison, origin)) or any at, field in record.fields {
    has_stricter_align(comparison, id, at)
      and field.element is :record(held)
      and held < id
      and is_giver(comparison, origin, held)
  }
}

// The field has its record's stricter alignment, and holds a record that gets it from this giver.
spec fn comes_through(comparison: Comparison, origin: Origin, id: RecordId, at: Int) -> Bool {
  field = comparison.schema.records.get(Int(id))?.fields.get(at) else return false
  has_stricter_align(comparison, id, at)
    and field.element is :record(held)
    and held < id
    and is_giver(comparison, origin, held)
}

// The first really differs, and `own` and `inner` lead to all the record's givers and to no others.
spec fn are_givers(givers: Givers, id: RecordId, comparison: Comparison) -> Bool {
  is_suspect(comparison, givers.first.origin, id)
    and (every field: Size? {
      givers.own.has(field) == is_own_giver(comparison, Origin { record: id, field })
    })
    and (every inner in givers.inner { inner < id })
    and every origin: Origin {
      is_giver(comparison, origin, id)
        == ((origin.record == id and is_own_giver(comparison, origin))
          or any inner in givers.inner { is_giver(comparison, origin, inner) })
    }
}

spec fn is_known(all: [Givers?], id: RecordId) -> Bool { all.get(Int(id)) is some(some(_)) }

spec fn are_all_givers(all: [Givers?], comparison: Comparison) -> Bool {
  every id: RecordId {
    if all.get(Int(id)) is some(some(givers)) {
      are_givers(givers, id, comparison) and every inner in givers.inner { is_known(all, inner) }
    }
  }
}
