fn members(pairs: [(Int, Int)]) -> List<Member> {
  pairs.map(((size, align)) => Member { size, align })
}

// Each is an offset and a size in bytes.
fn spans(pairs: [(Int, Int)]) -> List<Span> {
  pairs.map(((offset, size)) => Span { offset: 8 * offset, size: 8 * size })
}

test "a record is padded between its fields and after them" {
  expect place_record(members([(1, 1), (8, 8), (2, 2)]), 1) == Layout {
    size: 24,
    align: 8,
    fields: spans([(0, 1), (8, 8), (16, 2)]),
    free_bytes: [1, 16, 18],
    padding: spans([(1, 7), (18, 6)]),
  }
}

test "a union is as large as its largest alternative, padded for its strictest" {
  expect place_union(members([(5, 1), (4, 4)]), 1) == Layout {
    size: 8,
    align: 4,
    fields: spans([(0, 5), (0, 4)]),
    free_bytes: [5, 4],
    padding: spans([(5, 3)]),
  }
}

test "a platform's least alignment for records pads a small one" {
  expect place_record(members([(3, 1)]), 4).padding == spans([(3, 1)])
  expect place_union(members([(3, 1)]), 4).size == 4
}

test "a size that doesn't fit is refused, and the largest that does is placed" {
  largest = Int.max_value()
  expect place_record(members([(largest, 1)]), 1).size == largest
  expect place_record(members([(largest, 1), (1, 1)]), 1) fails TooLarge {}
  expect place_union(members([(largest, 1), (2, 2)]), 1) fails TooLarge {}
}

// Each field is its type's size and alignment, and then its width, or 0 if it's an ordinary one.
fn placed_by(rule: BitFieldRule, fields: [(Int, Int, Int)]) -> Layout {
  place_record(
    fields.map(((size, align, width)) => Member {
      size,
      align,
      bit_field: if width > 0 { BitField { width, rule } } else { none },
    }),
    1,
  )
}

fn Layout.bit_offsets(self) -> List<Int> { @fields.map(span => Int(span.offset)) }

test "gcc starts a bit-field at the next bit, unless it would overrun its type" {
  expect placed_by(:gcc, [(1, 1, 0), (4, 4, 1), (4, 4, 23)]).bit_offsets() == [0, 8, 9]
  expect placed_by(:gcc, [(1, 1, 0), (4, 4, 1), (4, 4, 24)]).bit_offsets() == [0, 8, 32]
}

test "gcc counts a type's size from the last multiple of its alignment" {
  expect placed_by(:gcc, [(5, 1, 0), (8, 4, 56)]).bit_offsets() == [0, 40]
  expect placed_by(:gcc, [(5, 1, 0), (8, 8, 56)]).bit_offsets() == [0, 64]
  expect placed_by(:gcc, [(1, 1, 0), (8, 4, 57)]).bit_offsets() == [0, 32]
}

test "an ordinary field follows gcc's last whole byte, and msvc's unit" {
  (rule, offset, size) = each((BitFieldRule.gcc, 8, 4), (BitFieldRule.msvc, 32, 8))
  placed = placed_by(rule, [(4, 4, 3), (1, 1, 0)])
  expect placed.bit_offsets() == [0, offset] and placed.size == size and placed.align == 4
  expect placed.padding[0] == Span { offset: 3, size: offset - 3 }
}

test "msvc shares a unit while the bit-fields fit, and their types' sizes and alignments match" {
  expect placed_by(:msvc, [(1, 1, 0), (4, 4, 1), (4, 4, 31), (4, 4, 1)]).bit_offsets()
    == [0, 32, 33, 64]
  expect placed_by(:msvc, [(8, 4, 1), (4, 4, 1), (4, 2, 1)]).bit_offsets() == [0, 64, 96]
  expect placed_by(:msvc, [(4, 4, 1), (4, 4, 0), (4, 4, 1)]).bit_offsets() == [0, 32, 64]
}

test "a record ends after msvc's whole unit, with one run of padding" {
  expect placed_by(:gcc, [(8, 4, 3)]).size == 4
  expect placed_by(:msvc, [(8, 4, 3)]).padding == [Span { offset: 3, size: 61 }]
}

test "the limit on a size counts bytes, and not bits" {
  (rule, largest) = (each(BitFieldRule.all), Int.max_value())
  expect placed_by(rule, [(largest - 1, 1, 0), (1, 1, 7), (1, 1, 1)]).size == largest
  expect placed_by(rule, [(largest - 1, 1, 0), (1, 1, 7), (1, 1, 2)]) fails TooLarge {}
}
