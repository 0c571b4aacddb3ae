// Decides when the placing of bit-fields starts a cascade or adds to one, and which bit-field to
// name. A bit-field's placing is its rule, and its type's size and alignment. A group is a run of
// adjacent bit-fields.

import ./boundary { Boundary, Shift }
import ./layout { Align, ByteCount, Frontier }
import ./measure { Placed }

// The bit-fields of one record, on both platforms.
pub type BitFields {
  pub readonly a: read Placed,
  pub readonly b: read Placed,
  differing: List<Size>,  // Those whose placing differs.
  harmless_group: Size?,  // The first of the group that ends the record, if that's harmless.
}
  claim @differing.is_sorted() and every at: Size { @differing.has(at) == differs(@a, @b, at) }

// `record_aligns` has each platform's `record_align`.
pub fn BitFields.new(a: Placed, b: Placed, record_aligns: (Align, Align)) -> BitFields {
  require a.members.size == b.members.size
  claim identical(result.a, a) and identical(result.b, b)

  var differing = List<Size>()
  for at, member in a.members {
    if member.bit_field is not none and member != b.members[at] { differing.push(at) }
  }

  BitFields { a, b, differing, harmless_group: harmless_last_group(a, b, record_aligns) }
}

pub fn BitFields.has(self, at: Size) -> Bool { is_bit_field(@a, at) }

// If placing starts a cascade at this field, returns the bit-field to name.
pub fn BitFields.starter(self, at: Size, shift: Shift) -> Size? {
  claim if result is some(named) { is_nearest(named, @a, @b, at + 1) }

  if @starts_cascade(at, shift) { @nearest_before(at + 1) } else { none }
}

// The same for the record's end, when no cascade is carried to it. A harmless group leaves the
// resize to the record's alignment.
pub fn BitFields.resizer(self, shift: Shift) -> Size? {
  claim if result is some(named) { is_nearest(named, @a, @b, @a.members.size) }

  if not shift.is_carried or (shift.is_realigned and @harmless_group is not none) { return none }
  @nearest_before(@a.members.size)
}

// If a group begins at this bit-field, and adds to the cascade that's carried to it, returns the
// one to name. It's tried from the byte where the field before it ends, on each platform.
pub fn BitFields.adder(self, first: Size) -> Size? {
  claim if result is some(named) { differs(@a, @b, named) }

  if first == 0 or @has(first - 1) or first == @harmless_group { return none }
  starts = [@a.layout.free_bytes[first - 1], @b.layout.free_bytes[first - 1]]
  moved = try starts.filter_map(start => @first_moved(first, start)).min()
  @nearest_before(moved + 1)
}

fn is_bit_field(placed: Placed, at: Size) -> Bool { placed.members.get(at)?.bit_field is not none }

fn BitFields.nearest_before(self, end: Int) -> Size {
  claim is_nearest(result, @a, @b, end)

  @differing.get(@differing.partition_point(at => at < end) - 1)
    else panic("bit-fields that are placed alike move nothing")
}

// Placing starts a cascade if it moves a bit-field that no cascade is carried to, or a field that
// follows one that's in no cascade.
fn BitFields.starts_cascade(self, at: Size, shift: Shift) -> Bool {
  (on_a, on_b) = (@a.layout.fields, @b.layout.fields)
  is_continued = shift.is_carried and at > 0 and on_a[at - 1] != on_b[at - 1]
  not is_continued and if @has(at) { on_a[at] != on_b[at] } else { shift.is_carried }
}

// Begins a group at one byte on both platforms, and returns the first thing that it would then
// move: one of its bit-fields, the field after it or the record's end.
fn BitFields.first_moved(self, first: Size, start: ByteCount) -> Size? {
  var on_a = Frontier.at_byte(start), on_b = Frontier.at_byte(start)
  for at in first..=@a.members.size {
    // What the group does from here on belongs to the next cascade.
    if @starts_cascade(at, boundary.actual_shift(:record, @a, @b, at)) { return none }

    (next_a, next_b) = (boundary.member_or_end(@a, at), boundary.member_or_end(@b, at))
    shift = boundary.shift_at(
      Boundary { earlier: on_a, next: next_a },
      Boundary { earlier: on_b, next: next_b },
    )
    if not @has(at) {
      return if shift.is_carried { at } else { none }
    }

    if shift.is_shifted() { return at }
    on_a = on_a.after(next_a)
    on_b = on_b.after(next_b)
  }

  none
}

// If the record ends with a group that either platform could place as the other does, and nothing
// would change, returns the group's first.
fn harmless_last_group(a: Placed, b: Placed, record_aligns: (Align, Align)) -> Size? {
  var first = a.members.size
  while first > 0 and is_bit_field(a, first - 1) { first -= 1 }
  is_harmless = first < a.members.size
    and is_kept_under(a, record_aligns.0, b, first)
    and is_kept_under(b, record_aligns.1, a, first)
  if is_harmless { first } else { none }
}

// Whether the record would keep its offsets and its size, if its fields from `first` on were placed
// wholly as in `other`.
fn is_kept_under(placed: Placed, record_align: Align, other: Placed, first: Size) -> Bool {
  var frontier = boundary.before_field(:record, placed, first).earlier, align = record_align
  for member in placed.members[..first] { align = max(align, member.align) }
  for at in first..placed.members.size {
    member = other.members[at]
    if frontier.offset_for(member) != placed.layout.fields[at].offset { return false }
    frontier = frontier.after(member)
    align = max(align, member.align)
  }

  frontier.offset_for(boundary.marker(align)) == layout.bits_in(placed.layout.size)
}

// It's a bit-field, and its rule, or its type's size or alignment, differs.
pub spec fn differs(a: Placed, b: Placed, at: Int) -> Bool {
  a.members.get(at) is some(on_a)
    and b.members.get(at) is some(on_b)
    and on_a.bit_field is not none
    and on_a != on_b
}

// It's the last bit-field before `end` whose placing differs.
pub spec fn is_nearest(at: Int, a: Placed, b: Placed, end: Int) -> Bool {
  at < end and differs(a, b, at) and every later in at + 1..end { not differs(a, b, later) }
}
