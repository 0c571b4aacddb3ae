// Compares one record's two layouts, and groups their differences into cascades. A cascade runs
// from where the layouts part until padding brings them together again.

part proofs/cascade

import ./boundary { rounded_up }
import ./layout { Align, Shape }
import ./measure { Placed }
import ./placing { BitFields }

// Something that differs between the platforms, and so starts a cascade or adds to it. `placing`
// is a bit-field's rule, or its type's size or alignment.
pub type Trigger = field_size(Size) | field_align(Size) | placing(Size) | own_align

pub data Cascade {
  triggers: List<Trigger> = [],  // The first one started it.
  fields: List<Size> = [],       // Those whose offset or size differs.
  resizes_record: Bool = false,
}

// `record_aligns` has each platform's `record_align`.
pub fn find(shape: Shape, a: Placed, b: Placed, record_aligns: (Align, Align)) -> List<Cascade> {
  require a.members.size == b.members.size
  proved require is_padded_as_needed(shape, a), is_padded_as_needed(shape, b)
  proved require every at, member in a.members {
    member.bit_field?.width == b.members[at].bit_field?.width
  }

  claim are_explained(result, a, b)
  claim are_complete(result, a, b)
  claim every cascade in result { starts_at_its_cause(cascade) }

  bit_fields = BitFields.new(a, b, record_aligns)
  var cascades = List<Cascade>()
  for at in 0..a.members.size {
    invariant are_explained(cascades, a, b)
    invariant every cascade in cascades {
      starts_at_its_cause(cascade) and not cascade.resizes_record
    }

    invariant every field: Size {
      listings(cascades, field) == if field < at and differs(a, b, field) { 1 } else { 0 }
    }

    invariant if at > 0 and differs(a, b, at - 1) {
      cascades.last() is some(latest) and latest.fields.last() == at - 1
    }

    if a.layout.fields[at] == b.layout.fields[at] { continue }

    // Unless placing starts it, a shift is carried from the field before, in the latest cascade.
    shift = boundary.actual_shift(shape, a, b, at)
    starter = bit_fields.starter(at, shift)
    if starter is not none or not shift.is_carried { cascades.push(started_by(starter)) }

    edit cascade = cascades[cascades.size - 1]
    if bit_fields.has(at) {
      if bit_fields.adder(at) is some(adder) { cascade.triggers.push(:placing(adder)) }
    } else {
      if shift.is_realigned { cascade.triggers.push(:field_align(at)) }
      if a.members[at].size != b.members[at].size { cascade.triggers.push(:field_size(at)) }
    }

    cascade.fields.push(at)
  }

  add_record_end(edit cascades, a, b, bit_fields)
  cascades
}

// A new cascade. If no bit-field's placing starts it, the caller adds what does.
fn started_by(bit_field: Size?) -> Cascade {
  at = bit_field else return Cascade {}
  Cascade { triggers: [:placing(at)] }
}

// Adds a difference in the record's own size to the cascade that causes it.
fn add_record_end(edit cascades: List<Cascade>, a: Placed, b: Placed, bit_fields: BitFields) {
  proved require ends_at_its_alignment(a), ends_at_its_alignment(b)
  proved require identical(bit_fields.a, a), identical(bit_fields.b, b)
  proved require every cascade in cascades {
    starts_at_its_cause(cascade) and not cascade.resizes_record
  }

  claim if are_explained(old cascades, a, b) { are_explained(cascades, a, b) }
  claim every cascade in cascades { starts_at_its_cause(cascade) }
  claim every at: Size { listings(cascades, at) == listings(old cascades, at) }
  claim cascades.count(cascade => cascade.resizes_record)
    == if a.layout.size != b.layout.size { 1 } else { 0 }

  (end_a, end_b) = (boundary.after_fields(a), boundary.after_fields(b))
  shift = boundary.shift_at(end_a, end_b)
  if not shift.is_shifted() { return }

  longer = if end_a.earlier.free_byte > end_b.earlier.free_byte { a } else { b }
  carrier = if shift.is_carried { with_furthest_field(cascades, longer) } else { none }
  if carrier is none { cascades.push(started_by(bit_fields.resizer(shift))) }

  edit cascade = cascades[carrier else (cascades.size - 1)]
  if shift.is_realigned { cascade.triggers.push(:own_align) }
  cascade.resizes_record = true
}

// Finds the cascade that has the first of the fields that end last.
fn with_furthest_field(cascades: [Cascade], placed: Placed) -> Size? {
  furthest =
    placed.layout.fields.find_min_by(span => -span.end()) else panic("a record has a field")
  cascades.find_where(cascade => cascade.fields.has(furthest))
}

// The record is padded to the next multiple of its alignment, and no further.
spec fn ends_at_its_alignment(placed: Placed) -> Bool {
  placed.layout.size == rounded_up(layout.furthest(placed.layout.free_bytes), placed.layout.align)
}

spec fn free_before_field(shape: Shape, placed: Placed, at: Int) -> Int {
  if shape is :record { layout.free_before(placed.layout.free_bytes, at) } else { 0 }
}

// Each ordinary field lies at the first multiple of its alignment that's free.
pub spec fn is_padded_as_needed(shape: Shape, placed: Placed) -> Bool {
  (fields, free_bytes) = (placed.layout.fields, placed.layout.free_bytes)
  fields.size == placed.members.size
    and free_bytes.size == placed.members.size
    and ends_at_its_alignment(placed)
    and every at, member in placed.members {
      free = free_before_field(shape, placed, at)
      if member.bit_field is some(bits) {
        fields[at].size == bits.width
      } else {
        fields[at].size == 8 * member.size
          and fields[at].offset == 8 * rounded_up(free, member.align)
      }
    }
}

pub spec fn is_real(trigger: Trigger, a: Placed, b: Placed) -> Bool {
  count = min(a.members.size, b.members.size)
  match trigger {
    :field_size(at) => at < count and a.members[at].size != b.members[at].size
    :field_align(at) => at < count and a.members[at].align != b.members[at].align
    :placing(at) => placing.differs(a, b, at)
    :own_align => a.layout.align != b.layout.align
  }
}

// Something started each cascade, and all that's blamed for it really differs.
pub spec fn are_explained(cascades: [Cascade], a: Placed, b: Placed) -> Bool {
  every cascade in cascades {
    cascade.triggers.size > 0
      and names_the_nearest(cascade, a, b)
      and every trigger in cascade.triggers { is_real(trigger, a, b) }
  }
}

// If a bit-field's placing started it, that's the nearest whose placing differs, at or before the
// first thing that moves.
pub spec fn names_the_nearest(cascade: Cascade, a: Placed, b: Placed) -> Bool {
  some(:placing(at)) = cascade.triggers.first() else return true
  end = if cascade.fields.first() is some(first) { first + 1 } else { a.members.size }
  placing.is_nearest(at, a, b, end)
}

// Its fields follow one another, and what started it is a difference in the first of them, or the
// placing of a bit-field that's no later. One that has no fields only pads the record's end.
pub spec fn starts_at_its_cause(cascade: Cascade) -> Bool {
  first = cascade.triggers.first() else return false
  start =
    cascade.fields.first() else return cascade.resizes_record and first is :placing(_) | :own_align
  (every i, field in cascade.fields { field == start + i }) and match first {
    :field_size(at) | :field_align(at) => at == start
    :placing(at) => at <= start
    :own_align => false
  }
}

// Whether the record has this field, and its offset or size differs.
pub spec fn differs(a: Placed, b: Placed, at: Int) -> Bool {
  a.layout.fields.get(at) != b.layout.fields.get(at)
}

// Each field that differs is in one cascade, and no other field is in any. The same goes for the
// record's own size.
pub spec fn are_complete(cascades: [Cascade], a: Placed, b: Placed) -> Bool {
  cascades.count(cascade => cascade.resizes_record)
      == (if a.layout.size != b.layout.size { 1 } else { 0 })
    and every at: Size {
      listings(cascades, at) == if differs(a, b, at) { 1 } else { 0 }
    }
}

spec fn listings(cascades: [Cascade], at: Size) -> Int {
  cascades.count(cascade => cascade.fields.has(at))
}
