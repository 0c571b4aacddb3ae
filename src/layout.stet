// Places a record's fields in memory, given each one's size and alignment.

pub type ByteCount = Int where it >= 0
pub type BitCount = i128 where it >= 0  // Any size in bytes has to fit, so an Int won't do.
pub type Align = Int where it > 0 and it.is_power_of_two()

// A record's fields follow one another. A union's are alternatives, which overlap.
pub type Shape = record | union

// Whose way of placing bit-fields a compiler follows.
pub type BitFieldRule = gcc | msvc

// The room that a value needs.
pub data Footprint { size: ByteCount, align: Align }

pub data BitField { width: BitCount, rule: BitFieldRule }

// A field that's to be placed. A bit-field's `size` and `align` are those of its type.
pub data Member { size: ByteCount, align: Align, bit_field: BitField? = none }
  where if bit_field is some(bits) { 0 < bits.width <= 8 * size }

pub data Span { offset: BitCount, size: BitCount }

pub data Layout {
  size: ByteCount,
  align: Align,
  fields: List<Span>,
  free_bytes: List<ByteCount>,  // After each field, the first byte that an ordinary one may use.
  padding: List<Span>,
}

// A byte's offset, before it's known to fit in an Int.
pub type WideOffset = i128 where it >= 0

// Where the fields that have been placed so far leave off.
pub data Frontier {
  end: BitCount,            // The end of the last field.
  free_byte: WideOffset,    // The first byte that an ordinary field may use.
  unit: Footprint? = none,  // The type of the unit that ends there, after a bit-field of MSVC's.
}

// A size doesn't fit in an Int.
pub data TooLarge {}

pub fn bits_in(bytes: WideOffset) -> BitCount { 8 * bytes }

pub fn Span.end(self) -> BitCount { @offset + @size }

// How many of the spans cover this bit.
spec fn cover_count(spans: [Span], bit: Int) -> Int {
  spans.count(span => span.offset <= bit < span.offset + span.size)
}

fn next_multiple(offset: WideOffset, align: Align) -> WideOffset {
  claim offset <= result < offset + align and result % align == 0

  if offset % align == 0 { offset } else { offset + (align - offset % align) }
}

fn within_limit(bytes: WideOffset) -> ByteCount { Int.of(bytes) else fail TooLarge {} }

fn Member.bit_count(self) -> BitCount { @bit_field?.width else bits_in(@size) }

// The type of the unit that it lies in, if it's a bit-field of MSVC's.
pub fn Member.unit(self) -> Footprint? {
  if @bit_field?.rule == :msvc { Footprint { size: @size, align: @align } } else { none }
}

pub fn Frontier.at_byte(byte: ByteCount) -> Frontier {
  Frontier { end: bits_in(byte), free_byte: byte }
}

// Whether the member is a bit-field that may start at the very next bit.
fn Frontier.has_room_for(self, member: Member) -> Bool {
  bits = member.bit_field else return false
  match bits.rule {
    :gcc => bits_in(@end / 8 % member.align) + @end % 8 + bits.width <= bits_in(member.size)
    :msvc => @unit == member.unit() and @end + bits.width <= bits_in(@free_byte)
  }
}

pub fn Frontier.offset_for(self, member: Member) -> BitCount {
  claim if is_consistent(self) {
    result >= @end and suits(Span { offset: result, size: member.bit_count() }, member)
  }

  if @has_room_for(member) { return @end }

  // GCC knows no units, which matters when its rule is tried after a bit-field of MSVC's.
  earliest = if member.bit_field?.rule == :gcc { (@end + 7) / 8 } else { @free_byte }
  bits_in(next_multiple(earliest, member.align))
}

pub fn Frontier.after(self, member: Member) -> Frontier {
  claim if is_consistent(self) { is_consistent(result) }

  offset = @offset_for(member)
  end = offset + member.bit_count()
  unit = member.unit() else return Frontier { end, free_byte: (end + 7) / 8 }
  free_byte = if @has_room_for(member) { @free_byte } else { offset / 8 + unit.size }
  Frontier { end, free_byte, unit }
}

pub fn array_of(item: Footprint, count: Int) -> Footprint {
  require count >= 0
  claim if succeeds {
    result.size == item.size * count and result.align == item.align
  }

  Footprint { size: item.size.checked_mul(count) else fail TooLarge {}, align: item.align }
}

fn pad(edit padding: List<Span>, from: BitCount, to: BitCount) {
  claim every bit: i128 {
    cover_count(padding, bit)
      == cover_count(old padding, bit) + if from <= bit < to { 1 } else { 0 }
  }

  if from < to { padding.push(Span { offset: from, size: to - from }) }
}

// A record is aligned as strictly as its strictest field, and at least to `min_align`.
fn strictest_align(members: [Member], min_align: Align) -> Align {
  claim is_largest_align(result, members, min_align)
  claim result % min_align == 0
  claim every member in members { result % member.align == 0 }

  var strictest = min_align
  for member in members { strictest = max(strictest, member.align) }

  // Alignments are powers of two, so the largest is a multiple of all the others.
  proof smaller_divides_larger(min_align, strictest)

  // The same goes for each member's.
  prove every member in members { strictest % member.align == 0 } by {
    smaller_divides_larger(member.align, strictest)
  }

  strictest
}

pub proof fn smaller_divides_larger(smaller: Align, larger: Align) {
  require smaller <= larger
  claim larger % smaller == 0
}

pub fn place_record(members: [Member], min_align: Align) -> Layout {
  proved require have_one_rule(members)
  claim if succeeds { covers_each_bit(result, :record) }
  claim if succeeds { is_placed(result, :record, members, min_align) }

  var fields = List<Span>(), free_bytes = List<ByteCount>(), padding = List<Span>()
  fields.reserve_exact(members.size)
  free_bytes.reserve_exact(members.size)
  var frontier = Frontier.at_byte(0)
  for at, member in members {
    invariant fields.size == at and free_bytes.size == at
    invariant frontier.end == end_before(fields, at)
      and frontier.free_byte == free_before(free_bytes, at)
    invariant frontier.free_byte == furthest(free_bytes) and is_consistent(frontier)
    invariant if at == 0 { frontier.unit is none } else { frontier.unit == members[at - 1].unit() }
    invariant every done in 0..at {
      suits(fields[done], members[done]) and is_tight(fields, free_bytes, members, done)
    }

    invariant every bit: i128 {
      cover_count(fields, bit) + cover_count(padding, bit)
        == if 0 <= bit < frontier.end { 1 } else { 0 }
    }

    offset = frontier.offset_for(member)
    pad(edit padding, frontier.end, offset)
    fields.push(Span { offset, size: member.bit_count() })
    frontier = frontier.after(member)
    free_bytes.push(within_limit(frontier.free_byte))
  }

  align = strictest_align(members, min_align)
  size = within_limit(next_multiple(frontier.free_byte, align))
  pad(edit padding, frontier.end, bits_in(size))
  Layout { size, align, fields, free_bytes, padding }
}

pub fn place_union(members: [Member], min_align: Align) -> Layout {
  require every member in members { member.bit_field is none }
  claim if succeeds { covers_each_bit(result, :union) }
  claim if succeeds { is_placed(result, :union, members, min_align) }

  var fields = List<Span>(), padding = List<Span>()
  fields.reserve_exact(members.size)
  var end: ByteCount = 0
  for at, member in members {
    invariant fields.size == at and end == furthest(members[..at].map(done => done.size))

    // The alternatives so far cover everything up to the end of the largest.
    invariant every bit: i128 { (cover_count(fields, bit) > 0) == (0 <= bit < 8 * end) }

    fields.push(Span { offset: 0, size: bits_in(member.size) })
    end = max(end, member.size)
  }

  align = strictest_align(members, min_align)
  size = within_limit(next_multiple(end, align))
  pad(edit padding, bits_in(end), bits_in(size))
  Layout { size, align, fields, free_bytes: members.map(member => member.size), padding }
}

// Each bit is in exactly one field or one run of padding, and nothing lies outside the record.
// Only a union's alternatives may share a bit.
pub spec fn covers_each_bit(layout: Layout, shape: Shape) -> Bool {
  every bit: i128 {
    in_fields = cover_count(layout.fields, bit)
    (if shape is :union { min(in_fields, 1) } else { in_fields }) + cover_count(layout.padding, bit)
      == if 0 <= bit < 8 * layout.size { 1 } else { 0 }
  }
}

// Everything is aligned, and no offset, size or alignment is larger than the rules make it.
pub spec fn is_placed(layout: Layout, shape: Shape, members: [Member], min_align: Align) -> Bool {
  is_aligned(layout, members, min_align)
    and is_largest_align(layout.align, members, min_align)
    and 0 <= layout.size - furthest(layout.free_bytes) < layout.align
    and every at, member in members {
      match shape {
        :record => is_tight(layout.fields, layout.free_bytes, members, at)
        :union => member.bit_field is none
          and layout.fields[at].offset == 0
          and layout.free_bytes[at] == member.size
      }
    }
}

spec fn is_largest_align(align: Int, members: [Member], min_align: Int) -> Bool {
  (align == min_align or any member in members { align == member.align })
    and align >= min_align
    and every member in members { align >= member.align }
}

pub spec fn furthest(bytes: [ByteCount]) -> Int {
  claim every byte in bytes { byte <= result }
  claim if bytes.is_empty() {
    result == 0
  } else {
    any byte in bytes { byte == result }
  }

  last = bytes.last() else return 0
  max(furthest(bytes[..bytes.size - 1]), last)
}

// Each member has a field that suits it. The record's own size and alignment keep that so when it's
// put in another record or in an array.
spec fn is_aligned(layout: Layout, members: [Member], min_align: Align) -> Bool {
  layout.fields.size == members.size
    and layout.free_bytes.size == members.size
    and layout.size % layout.align == 0
    and layout.align % min_align == 0
    and every at, member in members {
      suits(layout.fields[at], member) and layout.align % member.align == 0
    }
}

// A bit-field has its width, and fits its type. Any other has its size, and is aligned.
spec fn suits(span: Span, member: Member) -> Bool {
  bits = member.bit_field
    else return span.size == 8 * member.size and is_multiple(span.offset, member.align)
  span.size == bits.width and fits_its_type(span.offset, bits.width, member.size, member.align)
}

// The bit is the first of a byte whose offset is a multiple of `align`.
spec fn is_multiple(bit: Int, align: Align) -> Bool { bit % 8 == 0 and bit / 8 % align == 0 }

// These bits lie within `size` bytes, counted from the last multiple of `align`.
pub spec fn fits_its_type(first: Int, width: Int, size: Int, align: Align) -> Bool {
  8 * (first / 8 % align) + first % 8 + width <= 8 * size
}

pub spec fn have_one_rule(members: [Member]) -> Bool {
  every one in members {
    every other in members {
      if one.bit_field is some(a) and other.bit_field is some(b) { a.rule == b.rule }
    }
  }
}

// The last field ends by the free byte, and inside any unit that's open, which is aligned.
spec fn is_consistent(frontier: Frontier) -> Bool {
  unit = frontier.unit else return 0 <= 8 * frontier.free_byte - frontier.end < 8
  start = frontier.free_byte - unit.size
  start >= 0 and start % unit.align == 0 and 8 * start <= frontier.end <= 8 * frontier.free_byte
}

spec fn end_before(fields: [Span], at: Int) -> Int {
  if 0 < at <= fields.size { fields[at - 1].offset + fields[at - 1].size } else { 0 }
}

pub spec fn free_before(free_bytes: [ByteCount], at: Int) -> Int {
  if 0 < at <= free_bytes.size { free_bytes[at - 1] } else { 0 }
}

// The member before this one is a bit-field of MSVC's, whose type has the same size and alignment.
spec fn follows_its_like(members: [Member], at: Int) -> Bool {
  0 < at < members.size
    and members[at - 1].bit_field is some(bits)
    and bits.rule is :msvc
    and members[at - 1].size == members[at].size
    and members[at - 1].align == members[at].align
}

// The field is at the first place that its rule allows after those before it, and keeps no more
// bytes from the next one than that rule says.
spec fn is_tight(fields: [Span], free_bytes: [ByteCount], members: [Member], at: Int) -> Bool {
  if not (0 <= at < min(fields.size, min(free_bytes.size, members.size))) { return false }
  (span, member, left_free) = (fields[at], members[at], free_bytes[at])
  (end, free) = (end_before(fields, at), free_before(free_bytes, at))
  is_at_next_multiple =
    is_multiple(span.offset, member.align) and 0 <= span.offset / 8 - free < member.align
  takes_only_its_bytes = 0 <= 8 * left_free - (span.offset + span.size) < 8

  bits = member.bit_field else return is_at_next_multiple and takes_only_its_bytes
  match bits.rule {
    :gcc => takes_only_its_bytes
      and if fits_its_type(end, bits.width, member.size, member.align) {
        span.offset == end
      } else {
        is_at_next_multiple
      }
    :msvc => if follows_its_like(members, at) and end + bits.width <= 8 * free {
      span.offset == end and left_free == free
    } else {
      is_at_next_multiple and left_free == span.offset / 8 + member.size
    }
  }
}
