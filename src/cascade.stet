// Compares one record's two layouts, and groups their differences into cascades. A cascade runs
// from where the layouts part until padding brings them together again.

import ./layout { Align, ByteCount, Shape }
import ./measure { Placed }

// Something that differs between the platforms, and so starts a cascade or adds to it.
pub type Trigger = field_size(Size) | field_align(Size) | own_align

pub data Cascade {
  triggers: List<Trigger> = [],  // The first one started it.
  fields: List<Size> = [],       // Those whose offset or size differs.
  resizes_record: Bool = false,
}

// Where the earlier fields end on one platform, and the alignment of what comes next.
data Boundary { end: ByteCount, align: Align }

// Why what comes next has different offsets. Neither is true if it doesn't.
data Shift { is_carried: Bool = false, is_realigned: Bool = false }

spec fn rounded_up(end: Int, align: Align) -> Int { (end + align - 1) / align * align }

// An end may be rounded by the other platform's alignment, so the result needn't fit in an Int.
fn next_offset(end: ByteCount, align: Align) -> i128 {
  claim result == rounded_up(end, align)

  i128(end) + layout.gap_after(end, align)
}

// Blames the earlier fields only if they would move the next one under a single alignment, and the
// alignment only if it would move the next one from a single end.
fn shift_at(a: Boundary, b: Boundary) -> Shift {
  // Every shift has a reason, and each reason that's given is a real difference.
  claim result.is_shifted() == (rounded_up(a.end, a.align) != rounded_up(b.end, b.align))
  claim if result.is_carried { a.end != b.end }
  claim if result.is_realigned { a.align != b.align }

  on_a = next_offset(a.end, a.align)
  on_b = next_offset(b.end, b.align)
  if on_a == on_b { return Shift {} }

  with_align_of_a = next_offset(b.end, a.align)
  with_align_of_b = next_offset(a.end, b.align)
  Shift {
    is_carried: on_a != with_align_of_a or on_b != with_align_of_b,
    is_realigned: on_a != with_align_of_b or on_b != with_align_of_a,
  }
}

fn Shift.is_shifted(self) -> Bool { @is_carried or @is_realigned }

fn before_field(shape: Shape, placed: Placed, at: Size) -> Boundary {
  end = if shape is :record and at > 0 { placed.layout.fields[at - 1].end() } else { 0 }
  Boundary { end, align: placed.members[at].align }
}

// Returns the first of the fields that end last.
fn furthest_field(placed: Placed) -> Size {
  placed.layout.fields.find_min_by(span => -span.end()) else panic("a record has a field")
}

fn after_fields(placed: Placed) -> Boundary {
  Boundary { end: placed.layout.fields[furthest_field(placed)].end(), align: placed.layout.align }
}

spec fn is_real(trigger: Trigger, a: Placed, b: Placed) -> Bool {
  count = min(a.members.size, b.members.size)
  match trigger {
    :field_size(at) => at < count and a.members[at].size != b.members[at].size
    :field_align(at) => at < count and a.members[at].align != b.members[at].align
    :own_align => a.layout.align != b.layout.align
  }
}

// Something started each cascade, and all that's blamed for it really differs.
spec fn are_explained(cascades: [Cascade], a: Placed, b: Placed) -> Bool {
  every cascade in cascades {
    cascade.triggers.size > 0 and every trigger in cascade.triggers { is_real(trigger, a, b) }
  }
}

// Adds a difference in the record's own size to the cascade that causes it.
fn add_record_end(edit cascades: List<Cascade>, a: Placed, b: Placed) {
  claim if are_explained(old cascades, a, b) { are_explained(cascades, a, b) }

  shift = shift_at(after_fields(a), after_fields(b))
  if not shift.is_shifted() { return }

  position = if shift.is_carried {
    furthest = furthest_field(if after_fields(a).end > after_fields(b).end { a } else { b })
    cascades.find_where(cascade => cascade.fields.has(furthest))
      else panic("a field that ends further on one platform is in a cascade")
  } else {
    cascades.push(Cascade {})
    cascades.size - 1
  }

  if shift.is_realigned { cascades[position].triggers.push(:own_align) }
  cascades[position].resizes_record = true
}

pub fn find(shape: Shape, a: Placed, b: Placed) -> List<Cascade> {
  require a.members.size == b.members.size
  claim are_explained(result, a, b)

  var cascades = List<Cascade>()
  for at in 0..a.members.size {
    shift = shift_at(before_field(shape, a, at), before_field(shape, b, at))
    is_resized = a.members[at].size != b.members[at].size
    if not shift.is_shifted() and not is_resized { continue }

    // A shift can only be carried from the field before, which is in the latest cascade.
    if not shift.is_carried { cascades.push(Cascade {}) }
    edit cascade = cascades[cascades.size - 1]
    if shift.is_realigned { cascade.triggers.push(:field_align(at)) }
    if is_resized { cascade.triggers.push(:field_size(at)) }
    cascade.fields.push(at)
  }

  add_record_end(edit cascades, a, b)
  cascades
}
