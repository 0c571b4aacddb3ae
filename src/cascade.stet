// Compares one record's two layouts, and groups their differences into cascades. A cascade runs
// from where the layouts part until padding brings them together again.

part proofs/cascade

import ./layout { Align, BitCount, ByteCount, Frontier, Member, Shape }
import ./measure { Placed }
import ./boundary {
  Boundary, Shift, actual_shift, after_fields, before_field, marker, member_or_end, next_offset,
  rounded_up, shift_at,
}

// Something that differs between the platforms, and so starts a cascade or adds to it. `placing`
// is a bit-field's rule, or its type's size or alignment.
pub type Trigger = field_size(Size) | field_align(Size) | placing(Size) | own_align

pub data Cascade {
  triggers: List<Trigger> = [],  // The first one started it.
  fields: List<Size> = [],       // Those whose offset or size differs.
  resizes_record: Bool = false,
}

// The record is padded to the next multiple of its alignment, and no further.
spec fn ends_at_its_alignment(placed: Placed) -> Bool {
  placed.layout.size == rounded_up(layout.furthest(placed.layout.free_bytes), placed.layout.align)
}

spec fn free_before_field(shape: Shape, placed: Placed, at: Int) -> Int {
  if shape is :record { layout.free_before(placed.layout.free_bytes, at) } else { 0 }
}

// Each ordinary field lies at the first multiple of its alignment that's free.
pub spec fn is_padded_as_needed(shape: Shape, placed: Placed) -> Bool {
  (fields, free_bytes) = (placed.layout.fields, placed.layout.free_bytes)
  fields.size == placed.members.size
    and free_bytes.size == placed.members.size
    and ends_at_its_alignment(placed)
    and every at, member in placed.members {
      free = free_before_field(shape, placed, at)
      if member.bit_field is some(bits) {
        fields[at].size == bits.width
      } else {
        fields[at].size == 8 * member.size
          and fields[at].offset == 8 * rounded_up(free, member.align)
      }
    }
}

// Returns the first of the fields that end last.
fn furthest_field(placed: Placed) -> Size {
  placed.layout.fields.find_min_by(span => -span.end()) else panic("a record has a field")
}

fn is_bit_field(placed: Placed, at: Size) -> Bool { placed.members.get(at)?.bit_field is not none }

// Whether this is a bit-field whose rule, type size or alignment differs.
fn is_placed_differently(a: Placed, b: Placed, at: Size) -> Bool {
  is_bit_field(a, at) and a.members[at] != b.members[at]
}

fn blame_placing(nearest: Size?) -> Trigger {
  :placing(nearest else panic("bit-fields that are placed alike move nothing"))
}

// Whether the placing of bit-fields starts a cascade at this field. It does if it moves a
// bit-field that no cascade is carried to, or a field that follows one that's in no cascade.
fn is_started_by_placing(a: Placed, b: Placed, at: Size, shift: Shift) -> Bool {
  is_continued = shift.is_carried and at > 0 and a.layout.fields[at - 1] != b.layout.fields[at - 1]
  not is_continued
    and if is_bit_field(a, at) {
      a.layout.fields[at] != b.layout.fields[at]
    } else {
      shift.is_carried
    }
}

// Whether the record would keep its offsets and its size, if its fields from `first` on were placed
// wholly as in `other`.
fn is_kept_under(placed: Placed, other: Placed, first: Size) -> Bool {
  var frontier = before_field(:record, placed, first).earlier, align = placed.min_align
  for member in placed.members[..first] { align = max(align, member.align) }
  for at in first..placed.members.size {
    member = other.members[at]
    if next_offset(frontier, member) != placed.layout.fields[at].offset { return false }
    frontier = frontier.after(member)
    align = max(align, member.align)
  }

  next_offset(frontier, marker(align)) == layout.bits_in(placed.layout.size)
}

// If the record ends with a group of bit-fields that either platform could place as the other does,
// and nothing would change, returns the group's first.
fn harmless_last_group(a: Placed, b: Placed) -> Size? {
  var first = a.members.size
  while first > 0 and is_bit_field(a, first - 1) { first -= 1 }
  if first == a.members.size { return none }
  if is_kept_under(a, b, first) and is_kept_under(b, a, first) { first } else { none }
}

// Begins the group of bit-fields that starts at `first` at one byte on both platforms. If that
// would move one of them or what follows them, returns the nearest to it that's placed differently.
fn try_group(a: Placed, b: Placed, first: Size, start: ByteCount) -> Size? {
  claim if result is some(at) { differs_in_placing(a, b, at) }

  var on_a = Frontier.at_byte(start), on_b = Frontier.at_byte(start)
  var nearest: Size? = none
  for at in first..=a.members.size {
    // What the group does from here on belongs to the next cascade.
    if is_started_by_placing(a, b, at, actual_shift(:record, a, b, at)) { return none }

    if is_placed_differently(a, b, at) { nearest = at }
    (next_a, next_b) = (member_or_end(a, at), member_or_end(b, at))
    shift =
      shift_at(Boundary { earlier: on_a, next: next_a }, Boundary { earlier: on_b, next: next_b })
    if not is_bit_field(a, at) {
      return if shift.is_carried { nearest } else { none }
    }

    if shift.is_shifted() { return nearest }
    on_a = on_a.after(next_a)
    on_b = on_b.after(next_b)
  }

  none
}

// If a cascade is carried to a group of bit-fields that starts here, returns the one that adds to
// it.
fn added_by_group(a: Placed, b: Placed, first: Size) -> Size? {
  claim if result is some(at) { differs_in_placing(a, b, at) }

  if first == 0 or is_bit_field(a, first - 1) { return none }
  starts = [a.layout.free_bytes[first - 1], b.layout.free_bytes[first - 1]]
  starts.filter_map(start => try_group(a, b, first, start)).min()
}

// It's a bit-field, and its rule, or its type's size or alignment, differs.
spec fn differs_in_placing(a: Placed, b: Placed, at: Int) -> Bool {
  a.members.get(at) is some(on_a)
    and b.members.get(at) is some(on_b)
    and on_a.bit_field is not none
    and on_a != on_b
}

pub spec fn is_real(trigger: Trigger, a: Placed, b: Placed) -> Bool {
  count = min(a.members.size, b.members.size)
  match trigger {
    :field_size(at) => at < count and a.members[at].size != b.members[at].size
    :field_align(at) => at < count and a.members[at].align != b.members[at].align
    :placing(at) => differs_in_placing(a, b, at)
    :own_align => a.layout.align != b.layout.align
  }
}

// Something started each cascade, and all that's blamed for it really differs.
pub spec fn are_explained(cascades: [Cascade], a: Placed, b: Placed) -> Bool {
  every cascade in cascades {
    cascade.triggers.size > 0
      and names_the_nearest(cascade, a, b)
      and every trigger in cascade.triggers { is_real(trigger, a, b) }
  }
}

// If it's a field, it's the last before `end` whose placing differs.
spec fn is_nearest(nearest: Size?, a: Placed, b: Placed, end: Int) -> Bool {
  at = nearest else return true
  at < end
    and differs_in_placing(a, b, at)
    and every later in at + 1..end { not differs_in_placing(a, b, later) }
}

// If a bit-field's placing started it, that's the nearest whose placing differs, at or before the
// first thing that moves.
pub spec fn names_the_nearest(cascade: Cascade, a: Placed, b: Placed) -> Bool {
  some(:placing(at)) = cascade.triggers.first() else return true
  is_nearest(
    at,
    a,
    b,
    if cascade.fields.first() is some(first) { first + 1 } else { a.members.size },
  )
}

// Its fields follow one another, and what started it is a difference in the first of them, or the
// placing of a bit-field that's no later. One that has no fields only pads the record's end.
pub spec fn starts_at_its_cause(cascade: Cascade) -> Bool {
  first = cascade.triggers.first() else return false
  start =
    cascade.fields.first() else return cascade.resizes_record and first is :placing(_) | :own_align
  (every i, field in cascade.fields { field == start + i }) and match first {
    :field_size(at) | :field_align(at) => at == start
    :placing(at) => at <= start
    :own_align => false
  }
}

// Whether the record has this field, and its offset or size differs.
pub spec fn differs(a: Placed, b: Placed, at: Int) -> Bool {
  a.layout.fields.get(at) != b.layout.fields.get(at)
}

// Each field that differs is in one cascade, and no other field is in any. The same goes for the
// record's own size.
pub spec fn are_complete(cascades: [Cascade], a: Placed, b: Placed) -> Bool {
  cascades.count(cascade => cascade.resizes_record)
      == (if a.layout.size != b.layout.size { 1 } else { 0 })
    and every at: Size {
      listings(cascades, at) == if differs(a, b, at) { 1 } else { 0 }
    }
}

spec fn listings(cascades: [Cascade], at: Size) -> Int {
  cascades.count(cascade => cascade.fields.has(at))
}

// Adds a difference in the record's own size to the cascade that causes it. `nearest` is the last
// bit-field that's placed differently. If its group is harmless, the record's alignment is the
// cause.
fn add_record_end(edit cascades: List<Cascade>, a: Placed, b: Placed, nearest: Size?) {
  proved require ends_at_its_alignment(a), ends_at_its_alignment(b)
  proved require is_nearest(nearest, a, b, a.members.size)
  proved require every cascade in cascades {
    starts_at_its_cause(cascade) and not cascade.resizes_record
  }

  claim if are_explained(old cascades, a, b) { are_explained(cascades, a, b) }
  claim every cascade in cascades { starts_at_its_cause(cascade) }
  claim every at: Size { listings(cascades, at) == listings(old cascades, at) }
  claim cascades.count(cascade => cascade.resizes_record)
    == if a.layout.size != b.layout.size { 1 } else { 0 }

  shift = shift_at(after_fields(a), after_fields(b))
  if not shift.is_shifted() { return }

  var position = cascades.size
  if shift.is_carried {
    is_a_longer = after_fields(a).earlier.free_byte > after_fields(b).earlier.free_byte
    furthest = furthest_field(if is_a_longer { a } else { b })
    match cascades.find_where(cascade => cascade.fields.has(furthest)) {
      some(found) => position = found
      none if shift.is_realigned and harmless_last_group(a, b) is not none =>
        cascades.push(Cascade {})
      none => cascades.push(Cascade { triggers: [blame_placing(nearest)] })
    }
  } else {
    cascades.push(Cascade {})
  }

  if shift.is_realigned { cascades[position].triggers.push(:own_align) }
  cascades[position].resizes_record = true
}

pub fn find(shape: Shape, a: Placed, b: Placed) -> List<Cascade> {
  require a.members.size == b.members.size
  proved require is_padded_as_needed(shape, a), is_padded_as_needed(shape, b)
  proved require every at, member in a.members {
    member.bit_field?.width == b.members[at].bit_field?.width
  }

  claim are_explained(result, a, b)
  claim are_complete(result, a, b)
  claim every cascade in result { starts_at_its_cause(cascade) }

  harmless = harmless_last_group(a, b)
  var cascades = List<Cascade>()
  var nearest: Size? = none  // The latest bit-field that's placed differently.
  for at in 0..a.members.size {
    invariant is_nearest(nearest, a, b, at) and are_explained(cascades, a, b)
    invariant every cascade in cascades {
      starts_at_its_cause(cascade) and not cascade.resizes_record
    }

    invariant every field: Size {
      listings(cascades, field) == if field < at and differs(a, b, field) { 1 } else { 0 }
    }

    invariant if at > 0 and differs(a, b, at - 1) {
      cascades.last() is some(latest) and latest.fields.last() == at - 1
    }

    if is_placed_differently(a, b, at) { nearest = at }
    if a.layout.fields[at] == b.layout.fields[at] { continue }

    // Unless placing starts it, a shift is carried from the field before, in the latest cascade.
    shift = actual_shift(shape, a, b, at)
    if is_started_by_placing(a, b, at, shift) {
      cascades.push(Cascade { triggers: [blame_placing(nearest)] })
    } else if not shift.is_carried {
      cascades.push(Cascade {})
    }

    edit cascade = cascades[cascades.size - 1]
    if is_bit_field(a, at) {
      if harmless != at and added_by_group(a, b, at) is some(adder) {
        cascade.triggers.push(:placing(adder))
      }
    } else {
      if shift.is_realigned { cascade.triggers.push(:field_align(at)) }
      if a.members[at].size != b.members[at].size { cascade.triggers.push(:field_size(at)) }
    }

    cascade.fields.push(at)
  }

  add_record_end(edit cascades, a, b, nearest)
  cascades
}
