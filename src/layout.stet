// Places a record's fields in memory, given each one's size and alignment.

pub type ByteCount = Int where it >= 0
pub type Align = Int where it > 0 and it.is_power_of_two()

// A record's fields follow one another. A union's are alternatives, which overlap.
pub type Shape = record | union

// The room that a value needs.
pub data Footprint { size: ByteCount, align: Align }

pub data Span { offset: ByteCount, size: ByteCount }

pub data Layout { size: ByteCount, align: Align, fields: List<Span>, padding: List<Span> }

// A size doesn't fit in an Int.
pub data TooLarge {}

pub fn Span.end(self) -> ByteCount { @offset + @size }

// How many of the spans hold this byte.
spec fn holders(spans: [Span], byte: Int) -> Int {
  spans.count(span => span.offset <= byte < span.offset + span.size)
}

// Returns the bytes to skip after `end` to reach a multiple of `align`.
pub fn gap_after(end: ByteCount, align: Align) -> ByteCount {
  claim result < align and (end + result) % align == 0

  if end % align == 0 { 0 } else { align - end % align }
}

fn add(a: ByteCount, b: ByteCount) -> ByteCount { a.checked_add(b) else fail TooLarge {} }

pub fn array_of(item: Footprint, count: Int) -> Footprint {
  require count >= 0
  claim if succeeds {
    result.size == item.size * count and result.align == item.align
  }

  Footprint { size: item.size.checked_mul(count) else fail TooLarge {}, align: item.align }
}

// Pads from `end` to the next multiple of `align`, and returns that multiple.
fn pad(edit padding: List<Span>, end: ByteCount, align: Align) -> ByteCount {
  claim if succeeds { end <= result < end + align and result % align == 0 }
  claim if succeeds {
    every byte: Int {
      holders(padding, byte)
        == holders(old padding, byte) + if end <= byte < result { 1 } else { 0 }
    }
  }

  gap = gap_after(end, align)
  if gap > 0 { padding.push(Span { offset: end, size: gap }) }
  add(end, gap)
}

// A record is aligned as strictly as its strictest field, and at least to `min_align`.
fn strictest_align(members: [Footprint], min_align: Align) -> Align {
  claim result == min_align or any member in members { result == member.align }
  claim result % min_align == 0
  claim every member in members { result % member.align == 0 }

  var strictest = min_align
  for member in members { strictest = max(strictest, member.align) }

  proof smaller_divides_larger(min_align, strictest)
  prove every member in members { strictest % member.align == 0 } by {
    smaller_divides_larger(member.align, strictest)
  }

  strictest
}

proof fn smaller_divides_larger(smaller: Align, larger: Align) {
  require smaller <= larger
  claim larger % smaller == 0
}

pub fn place_record(members: [Footprint], min_align: Align) -> Layout {
  // Each byte is in exactly one field or one run of padding, and nothing lies outside the record.
  claim if succeeds {
    every byte: Int {
      holders(result.fields, byte) + holders(result.padding, byte)
        == if 0 <= byte < result.size { 1 } else { 0 }
    }
  }

  claim if succeeds { is_aligned(result, members, min_align) }
  claim if succeeds { is_tight(result.fields, members) }

  var fields = List<Span>(), padding = List<Span>()
  var end: ByteCount = 0
  for at, member in members {
    invariant fields.size == at and end == end_before(fields, at) and is_tight(fields, members)

    invariant every byte: Int {
      holders(fields, byte) + holders(padding, byte) == if 0 <= byte < end { 1 } else { 0 }
    }

    offset = pad(edit padding, end, member.align)
    fields.push(Span { offset, size: member.size })
    end = add(offset, member.size)
  }

  align = strictest_align(members, min_align)
  size = pad(edit padding, end, align)
  Layout { size, align, fields, padding }
}

pub fn place_union(members: [Footprint], min_align: Align) -> Layout {
  // Each byte is in some alternative, or else in one run of padding, and nothing lies outside.
  claim if succeeds {
    every byte: Int {
      min(holders(result.fields, byte), 1) + holders(result.padding, byte)
        == if 0 <= byte < result.size { 1 } else { 0 }
    }
  }

  claim if succeeds { is_aligned(result, members, min_align) }
  claim if succeeds {
    every field in result.fields { field.offset == 0 }
  }

  var fields = List<Span>(), padding = List<Span>()
  var end: ByteCount = 0
  for at, member in members {
    invariant fields.size == at
    invariant every i in 0..at { fields[i].size == members[i].size and fields[i].offset == 0 }

    // The alternatives so far cover everything up to the end of the largest.
    invariant every byte: Int { (holders(fields, byte) > 0) == (0 <= byte < end) }

    fields.push(Span { offset: 0, size: member.size })
    end = max(end, member.size)
  }

  align = strictest_align(members, min_align)
  size = pad(edit padding, end, align)
  Layout { size, align, fields, padding }
}

// Each member has a field of its size, at a multiple of its alignment. The record's own size and
// alignment keep that so when it's put in another record or in an array.
spec fn is_aligned(layout: Layout, members: [Footprint], min_align: Int) -> Bool {
  layout.fields.size == members.size
    and layout.size % layout.align == 0
    and layout.align % min_align == 0
    and every i in 0..members.size {
      layout.fields[i].size == members[i].size
        and layout.fields[i].offset % members[i].align == 0
        and layout.align % members[i].align == 0
    }
}

spec fn end_before(fields: [Span], at: Int) -> Int {
  if 0 < at <= fields.size { fields[at - 1].offset + fields[at - 1].size } else { 0 }
}

// The fields are in order, and none is further on than its alignment needs.
spec fn is_tight(fields: [Span], members: [Footprint]) -> Bool {
  fields.size <= members.size and every i in 0..fields.size {
    0 <= fields[i].offset - end_before(fields, i) < members[i].align
  }
}
