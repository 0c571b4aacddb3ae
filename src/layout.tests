fn members(pairs: [(Int, Int)]) -> List<Footprint> {
  pairs.map(((size, align)) => Footprint { size, align })
}

// Each is an offset and a size in bytes.
fn spans(pairs: [(Int, Int)]) -> List<Span> {
  pairs.map(((offset, size)) => Span { offset: 8 * offset, size: 8 * size })
}

test "a record is padded between its fields and after them" {
  expect place_record(members([(1, 1), (8, 8), (2, 2)]), 1) == Layout {
    size: 24,
    align: 8,
    fields: spans([(0, 1), (8, 8), (16, 2)]),
    padding: spans([(1, 7), (18, 6)]),
  }
}

test "a union is as large as its largest alternative, padded for its strictest" {
  expect place_union(members([(5, 1), (4, 4)]), 1)
    == Layout { size: 8, align: 4, fields: spans([(0, 5), (0, 4)]), padding: spans([(5, 3)]) }
}

test "a platform's least alignment for records pads a small one" {
  expect place_record(members([(3, 1)]), 4).padding == spans([(3, 1)])
  expect place_union(members([(3, 1)]), 4).size == 4
}

test "a size that doesn't fit is refused, and the largest that does is placed" {
  largest = Int.max_value()
  expect place_record(members([(largest, 1)]), 1).size == largest
  expect place_record(members([(largest, 1), (1, 1)]), 1) fails TooLarge {}
  expect place_union(members([(largest, 1), (2, 2)]), 1) fails TooLarge {}
}
