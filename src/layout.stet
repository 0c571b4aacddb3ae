// Places a record's fields in memory, given each one's size and alignment.

pub type ByteCount = Int where it >= 0
pub type BitCount = i128 where it >= 0  // Any size in bytes has to fit, so an Int won't do.
pub type Align = Int where it > 0 and it.is_power_of_two()

// A record's fields follow one another. A union's are alternatives, which overlap.
pub type Shape = record | union

// Whose way of placing bit-fields a compiler follows.
pub type BitFieldRule = gcc | msvc

// The room that a value needs.
pub data Footprint { size: ByteCount, align: Align }

pub data Span { offset: BitCount, size: BitCount }

pub data Layout { size: ByteCount, align: Align, fields: List<Span>, padding: List<Span> }

// A size doesn't fit in an Int.
pub data TooLarge {}

pub fn bits_in(bytes: ByteCount) -> BitCount { 8 * i128(bytes) }

pub fn Span.end(self) -> BitCount { @offset + @size }

// How many of the spans hold this bit.
spec fn holders(spans: [Span], bit: Int) -> Int {
  spans.count(span => span.offset <= bit < span.offset + span.size)
}

// Returns the bytes to skip after `end` to reach a multiple of `align`.
pub fn gap_after(end: ByteCount, align: Align) -> ByteCount {
  claim result < align and (end + result) % align == 0

  if end % align == 0 { 0 } else { align - end % align }
}

fn add(a: ByteCount, b: ByteCount) -> ByteCount { a.checked_add(b) else fail TooLarge {} }

pub fn array_of(item: Footprint, count: Int) -> Footprint {
  require count >= 0
  claim if succeeds {
    result.size == item.size * count and result.align == item.align
  }

  Footprint { size: item.size.checked_mul(count) else fail TooLarge {}, align: item.align }
}

// Pads from `end` to the next multiple of `align`, and returns that multiple.
fn pad(edit padding: List<Span>, end: ByteCount, align: Align) -> ByteCount {
  claim if succeeds { end <= result < end + align and result % align == 0 }
  claim if succeeds {
    every bit: Int {
      holders(padding, bit)
        == holders(old padding, bit) + if 8 * end <= bit < 8 * result { 1 } else { 0 }
    }
  }

  gap = gap_after(end, align)
  if gap > 0 {
    padding.push(Span { offset: bits_in(end), size: bits_in(gap) })
  }

  add(end, gap)
}

// A record is aligned as strictly as its strictest field, and at least to `min_align`.
fn strictest_align(members: [Footprint], min_align: Align) -> Align {
  claim is_strictest(result, members, min_align)
  claim result % min_align == 0
  claim every member in members { result % member.align == 0 }

  var strictest = min_align
  for member in members { strictest = max(strictest, member.align) }

  // Alignments are powers of two, so the largest is a multiple of all the others.
  proof smaller_divides_larger(min_align, strictest)
  prove every member in members { strictest % member.align == 0 } by {
    smaller_divides_larger(member.align, strictest)
  }

  strictest
}

proof fn smaller_divides_larger(smaller: Align, larger: Align) {
  require smaller <= larger
  claim larger % smaller == 0
}

pub fn place_record(members: [Footprint], min_align: Align) -> Layout {
  claim if succeeds { covers_each_bit(result, :record) }
  claim if succeeds { is_placed(result, :record, members, min_align) }

  var fields = List<Span>(), padding = List<Span>()
  var end: ByteCount = 0
  for at, member in members {
    invariant fields.size == at and 8 * end == end_before(fields, at) and is_tight(fields, members)
    invariant 8 * end == furthest_end(fields)

    invariant every bit: Int {
      holders(fields, bit) + holders(padding, bit) == if 0 <= bit < 8 * end { 1 } else { 0 }
    }

    offset = pad(edit padding, end, member.align)
    fields.push(Span { offset: bits_in(offset), size: bits_in(member.size) })
    end = add(offset, member.size)
  }

  align = strictest_align(members, min_align)
  size = pad(edit padding, end, align)
  Layout { size, align, fields, padding }
}

pub fn place_union(members: [Footprint], min_align: Align) -> Layout {
  claim if succeeds { covers_each_bit(result, :union) }
  claim if succeeds { is_placed(result, :union, members, min_align) }

  var fields = List<Span>(), padding = List<Span>()
  var end: ByteCount = 0
  for at, member in members {
    invariant fields.size == at and 8 * end == furthest_end(fields)

    // The alternatives so far cover everything up to the end of the largest.
    invariant every bit: Int { (holders(fields, bit) > 0) == (0 <= bit < 8 * end) }

    fields.push(Span { offset: 0, size: bits_in(member.size) })
    end = max(end, member.size)
  }

  align = strictest_align(members, min_align)
  size = pad(edit padding, end, align)
  Layout { size, align, fields, padding }
}

// Each bit is in exactly one field or one run of padding, and nothing lies outside the record.
// Only a union's alternatives may share a bit.
pub spec fn covers_each_bit(layout: Layout, shape: Shape) -> Bool {
  every bit: Int {
    in_fields = holders(layout.fields, bit)
    (if shape is :union { min(in_fields, 1) } else { in_fields }) + holders(layout.padding, bit)
      == if 0 <= bit < 8 * layout.size { 1 } else { 0 }
  }
}

// Everything is aligned, and no offset, size or alignment is larger than that takes.
pub spec fn is_placed(
  layout: Layout,
  shape: Shape,
  members: [Footprint],
  min_align: Align,
) -> Bool {
  is_aligned(layout, members, min_align)
    and is_strictest(layout.align, members, min_align)
    and 0 <= 8 * layout.size - furthest_end(layout.fields) < 8 * layout.align
    and match shape {
      :record => is_tight(layout.fields, members)
      :union => every field in layout.fields { field.offset == 0 }
    }
}

spec fn is_strictest(align: Int, members: [Footprint], min_align: Int) -> Bool {
  (align == min_align or any member in members { align == member.align })
    and align >= min_align
    and every member in members { align >= member.align }
}

pub spec fn furthest_end(fields: [Span]) -> Int {
  claim every field in fields { field.offset + field.size <= result }
  claim if fields.is_empty() {
    result == 0
  } else {
    any field in fields { field.offset + field.size == result }
  }

  last = fields.last() else return 0
  max(furthest_end(fields[..fields.size - 1]), last.offset + last.size)
}

// Each member has a field of its size, at a multiple of its alignment. The record's own size and
// alignment keep that so when it's put in another record or in an array.
spec fn is_aligned(layout: Layout, members: [Footprint], min_align: Align) -> Bool {
  layout.fields.size == members.size
    and layout.size % layout.align == 0
    and layout.align % min_align == 0
    and every i in 0..members.size {
      layout.fields[i].size == 8 * members[i].size
        and layout.fields[i].offset % (8 * members[i].align) == 0
        and layout.align % members[i].align == 0
    }
}

pub spec fn end_before(fields: [Span], at: Int) -> Int {
  if 0 < at <= fields.size { fields[at - 1].offset + fields[at - 1].size } else { 0 }
}

// The fields are in order, and none is further on than its alignment needs.
spec fn is_tight(fields: [Span], members: [Footprint]) -> Bool {
  fields.size <= members.size and every i in 0..fields.size {
    0 <= fields[i].offset - end_before(fields, i) < 8 * members[i].align
  }
}
