import ./measure { Placed }
import ./members { bytes, placed }

// Its offset and size are given in bytes.
fn span(offset: Int, size: Int) -> Span { Span { offset: 8 * offset, size: 8 * size } }

test "a record is padded between its fields and after them" {
  expect placed([bytes(1), bytes(8), bytes(2)]).layout == Layout {
    size: 24,
    align: 8,
    fields: [span(offset: 0, size: 1), span(offset: 8, size: 8), span(offset: 16, size: 2)],
    free_bytes: [1, 16, 18],
    padding: [span(offset: 1, size: 7), span(offset: 18, size: 6)],
  }
}

test "a union is as large as its largest alternative, padded for its strictest" {
  expect placed([bytes(5, align: 1), bytes(4)], shape: :union).layout == Layout {
    size: 8,
    align: 4,
    fields: [span(offset: 0, size: 5), span(offset: 0, size: 4)],
    free_bytes: [5, 4],
    padding: [span(offset: 5, size: 3)],
  }
}

test "a platform's least alignment for records pads a small one" {
  expect placed([bytes(3, align: 1)], record_align: 4).layout.padding == [span(offset: 3, size: 1)]
  expect placed([bytes(3, align: 1)], shape: :union, record_align: 4).layout.size == 4
}

test "a size that doesn't fit is refused, and the largest that does is placed" {
  largest = Int.max_value()
  expect placed([bytes(largest, align: 1)]).layout.size == largest
  expect placed([bytes(largest, align: 1), bytes(1)]) fails TooLarge {}
  expect placed([bytes(largest, align: 1), bytes(2)], shape: :union) fails TooLarge {}
}

fn Placed.bit_offsets(self) -> List<Int> { @layout.fields.map(span => Int(span.offset)) }

test "gcc starts a bit-field at the next bit, unless it would overrun its type" {
  expect placed([bytes(1), bytes(4).bits(1), bytes(4).bits(23)], :gcc).bit_offsets() == [0, 8, 9]
  expect placed([bytes(1), bytes(4).bits(1), bytes(4).bits(24)], :gcc).bit_offsets() == [0, 8, 32]
}

test "gcc counts a type's size from the last multiple of its alignment" {
  expect placed([bytes(5, align: 1), bytes(8, align: 4).bits(56)], :gcc).bit_offsets() == [0, 40]
  expect placed([bytes(5, align: 1), bytes(8).bits(56)], :gcc).bit_offsets() == [0, 64]
  expect placed([bytes(1), bytes(8, align: 4).bits(57)], :gcc).bit_offsets() == [0, 32]
}

test "an ordinary field follows gcc's last whole byte, and msvc's unit" {
  (rule, offset, size) = each((BitFieldRule.gcc, 8, 4), (BitFieldRule.msvc, 32, 8))
  record = placed([bytes(4).bits(3), bytes(1)], rule)
  expect record.bit_offsets() == [0, offset]
  expect record.layout.size == size and record.layout.align == 4
  expect record.layout.padding[0] == Span { offset: 3, size: offset - 3 }
}

test "msvc shares a unit while the bit-fields fit, and their types' sizes and alignments match" {
  alike = [bytes(1), bytes(4).bits(1), bytes(4).bits(31), bytes(4).bits(1)]
  unlike = [bytes(8, align: 4).bits(1), bytes(4).bits(1), bytes(4, align: 2).bits(1)]
  expect placed(alike, :msvc).bit_offsets() == [0, 32, 33, 64]
  expect placed(unlike, :msvc).bit_offsets() == [0, 64, 96]
  expect placed([bytes(4).bits(1), bytes(4), bytes(4).bits(1)], :msvc).bit_offsets() == [0, 32, 64]
}

test "a record ends after msvc's whole unit, with one run of padding" {
  expect placed([bytes(8, align: 4).bits(3)], :gcc).layout.size == 4
  expect placed([bytes(8, align: 4).bits(3)], :msvc).layout.padding
    == [Span { offset: 3, size: 61 }]
}

test "the limit on a size counts bytes, and not bits" {
  (rule, largest) = (each(BitFieldRule.all), Int.max_value())
  filler = bytes(largest - 1, align: 1)
  expect placed([filler, bytes(1).bits(7), bytes(1).bits(1)], rule).layout.size == largest
  expect placed([filler, bytes(1).bits(7), bytes(1).bits(2)], rule) fails TooLarge {}
}
