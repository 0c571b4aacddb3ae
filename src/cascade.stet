// Compares one record's two layouts, and groups their differences into cascades. A cascade runs
// from where the layouts part until padding brings them together again.

part proofs/cascade

import ./layout { Align, ByteCount, Frontier, Member, Shape }
import ./measure { Placed }

// Something that differs between the platforms, and so starts a cascade or adds to it.
pub type Trigger = field_size(Size) | field_align(Size) | own_align

pub data Cascade {
  triggers: List<Trigger> = [],  // The first one started it.
  fields: List<Size> = [],       // Those whose offset or size differs.
  resizes_record: Bool = false,
}

// Where the earlier fields end on one platform, and the alignment of what comes next.
data Boundary { end: ByteCount, align: Align }

// Why what comes next has different offsets. Neither is true if it doesn't.
data Shift { is_carried: Bool = false, is_realigned: Bool = false }

spec fn rounded_up(end: Int, align: Align) -> Int { (end + align - 1) / align * align }

// An end may be rounded by the other platform's alignment, so the result needn't fit in an Int.
fn next_offset(end: ByteCount, align: Align) -> i128 {
  claim result == rounded_up(end, align)

  Frontier.at_byte(end).offset_for(Member { size: 0, align }) / 8
}

// Blames the earlier fields only if they would move the next one under a single alignment, and the
// alignment only if it would move the next one from a single end.
fn shift_at(a: Boundary, b: Boundary) -> Shift {
  // Every shift has a reason, and each reason that's given is a real difference.
  claim result.is_shifted() == (rounded_up(a.end, a.align) != rounded_up(b.end, b.align))
  claim if result.is_carried { a.end != b.end }
  claim if result.is_realigned { a.align != b.align }

  on_a = next_offset(a.end, a.align)
  on_b = next_offset(b.end, b.align)
  if on_a == on_b { return Shift {} }

  with_align_of_a = next_offset(b.end, a.align)
  with_align_of_b = next_offset(a.end, b.align)
  Shift {
    is_carried: on_a != with_align_of_a or on_b != with_align_of_b,
    is_realigned: on_a != with_align_of_b or on_b != with_align_of_a,
  }
}

fn Shift.is_shifted(self) -> Bool { @is_carried or @is_realigned }

// The record is padded to the next multiple of its alignment, and no further.
spec fn ends_at_its_alignment(placed: Placed) -> Bool {
  placed.layout.size == rounded_up(layout.furthest(placed.layout.free_bytes), placed.layout.align)
}

// Each field lies at the first multiple of its alignment that's free.
pub spec fn is_packed(shape: Shape, placed: Placed) -> Bool {
  fields = placed.layout.fields
  fields.size == placed.members.size
    and ends_at_its_alignment(placed)
    and every at, member in placed.members {
      fields[at].size == 8 * member.size
        and fields[at].offset
          == 8 * rounded_up(
            if shape is :record { layout.free_before(placed.layout.free_bytes, at) } else { 0 },
            member.align,
          )
    }
}

fn before_field(shape: Shape, placed: Placed, at: Size) -> Boundary {
  end = if shape is :record and at > 0 { Int(placed.layout.fields[at - 1].end() / 8) } else { 0 }
  Boundary { end, align: placed.members[at].align }
}

// Returns the first of the fields that end last.
fn furthest_field(placed: Placed) -> Size {
  placed.layout.fields.find_min_by(span => -span.end()) else panic("a record has a field")
}

fn after_fields(placed: Placed) -> Boundary {
  claim result.end == layout.furthest(placed.layout.free_bytes)
    and result.align == placed.layout.align

  end = Int(placed.layout.fields[furthest_field(placed)].end() / 8)
  Boundary { end, align: placed.layout.align }
}

// Whether the one declaration behind an alignment would move a field, or the record's end if `at`
// is none, were it alone aligned as on the other platform. On the looser platform it would bring
// the stricter alignment, and on the stricter one it would leave `fallback`.
pub fn is_moved_by_one(shape: Shape, a: Placed, b: Placed, at: Size?, fallback: Align) -> Bool {
  (on_a, on_b) = match at {
    some(field) => (before_field(shape, a, field), before_field(shape, b, field))
    none => (after_fields(a), after_fields(b))
  }

  (looser, stricter) = if on_a.align < on_b.align { (on_a, on_b) } else { (on_b, on_a) }
  looser.moves_under(stricter.align) or stricter.moves_under(fallback)
}

fn Boundary.moves_under(self, other: Align) -> Bool {
  next_offset(@end, other) != next_offset(@end, @align)
}

pub spec fn is_real(trigger: Trigger, a: Placed, b: Placed) -> Bool {
  count = min(a.members.size, b.members.size)
  match trigger {
    :field_size(at) => at < count and a.members[at].size != b.members[at].size
    :field_align(at) => at < count and a.members[at].align != b.members[at].align
    :own_align => a.layout.align != b.layout.align
  }
}

// Something started each cascade, and all that's blamed for it really differs.
pub spec fn are_explained(cascades: [Cascade], a: Placed, b: Placed) -> Bool {
  every cascade in cascades {
    cascade.triggers.size > 0 and every trigger in cascade.triggers { is_real(trigger, a, b) }
  }
}

// Its fields follow one another, and what started it is a difference in the first of them. One that
// has no fields only pads the record's end.
pub spec fn starts_at_its_cause(cascade: Cascade) -> Bool {
  first = cascade.triggers.first() else return false
  match first {
    :field_size(at) | :field_align(at) => cascade.fields.size > 0
      and every i, field in cascade.fields { field == at + i }
    :own_align => cascade.fields.is_empty() and cascade.resizes_record
  }
}

// Whether the record has this field, and its offset or size differs.
pub spec fn differs(a: Placed, b: Placed, at: Int) -> Bool {
  a.layout.fields.get(at) != b.layout.fields.get(at)
}

// Each field that differs is in one cascade, and no other field is in any. The same goes for the
// record's own size.
pub spec fn are_complete(cascades: [Cascade], a: Placed, b: Placed) -> Bool {
  cascades.count(cascade => cascade.resizes_record)
      == (if a.layout.size != b.layout.size { 1 } else { 0 })
    and every at: Size {
      listings(cascades, at) == if differs(a, b, at) { 1 } else { 0 }
    }
}

spec fn listings(cascades: [Cascade], at: Size) -> Int {
  cascades.count(cascade => cascade.fields.has(at))
}

// Adds a difference in the record's own size to the cascade that causes it.
fn add_record_end(edit cascades: List<Cascade>, a: Placed, b: Placed) {
  proved require ends_at_its_alignment(a), ends_at_its_alignment(b)
  proved require every cascade in cascades {
    starts_at_its_cause(cascade) and not cascade.resizes_record
  }

  claim if are_explained(old cascades, a, b) { are_explained(cascades, a, b) }
  claim every cascade in cascades { starts_at_its_cause(cascade) }
  claim every at: Size { listings(cascades, at) == listings(old cascades, at) }
  claim cascades.count(cascade => cascade.resizes_record)
    == if a.layout.size != b.layout.size { 1 } else { 0 }

  shift = shift_at(after_fields(a), after_fields(b))
  if not shift.is_shifted() { return }

  position = if shift.is_carried {
    furthest = furthest_field(if after_fields(a).end > after_fields(b).end { a } else { b })
    cascades.find_where(cascade => cascade.fields.has(furthest))
      else panic("a field that ends further on one platform is in a cascade")
  } else {
    cascades.push(Cascade {})
    cascades.size - 1
  }

  if shift.is_realigned { cascades[position].triggers.push(:own_align) }
  cascades[position].resizes_record = true
}

pub fn find(shape: Shape, a: Placed, b: Placed) -> List<Cascade> {
  require a.members.size == b.members.size
  proved require is_packed(shape, a), is_packed(shape, b)
  claim are_explained(result, a, b)
  claim are_complete(result, a, b)
  claim every cascade in result { starts_at_its_cause(cascade) }

  var cascades = List<Cascade>()
  for at in 0..a.members.size {
    invariant every cascade in cascades {
      starts_at_its_cause(cascade) and not cascade.resizes_record
    }

    invariant every field: Size {
      listings(cascades, field) == if field < at and differs(a, b, field) { 1 } else { 0 }
    }

    invariant if at > 0 and differs(a, b, at - 1) {
      cascades.last() is some(latest) and latest.fields.last() == at - 1
    }

    shift = shift_at(before_field(shape, a, at), before_field(shape, b, at))
    is_resized = a.members[at].size != b.members[at].size
    if not shift.is_shifted() and not is_resized { continue }

    // A shift can only be carried from the field before, which is in the latest cascade.
    if not shift.is_carried { cascades.push(Cascade {}) }
    edit cascade = cascades[cascades.size - 1]
    if shift.is_realigned { cascade.triggers.push(:field_align(at)) }
    if is_resized { cascade.triggers.push(:field_size(at)) }
    cascade.fields.push(at)
  }

  add_record_end(edit cascades, a, b)
  cascades
}
