// Each member is a size and an alignment.
fn placed(shape: Shape, pairs: [(Int, Int)]) -> Placed {
  members = pairs.map(((size, align)) => Member { size, align })
  Placed {
    members,
    layout: match shape {
      :record => layout.place_record(members, 1)
      :union => layout.place_union(members, 1)
    },
  }
}

fn between(a: [(Int, Int)], b: [(Int, Int)], shape: Shape = :record) -> List<Cascade> {
  find(shape, placed(shape, a), placed(shape, b))
}

test "a wider field shifts all that follow it" {
  expect between([(4, 4), (4, 4), (4, 4)], [(4, 4), (8, 4), (4, 4)])
    == [Cascade { triggers: [:field_size(1)], fields: [1, 2], resizes_record: true }]
}

test "a cascade ends where padding absorbs it, and another can start" {
  expect between([(1, 1), (1, 1), (8, 8), (2, 2), (1, 1)], [(4, 1), (1, 1), (8, 8), (4, 2), (1, 1)])
    == [
      Cascade { triggers: [:field_size(0)], fields: [0, 1] },
      Cascade { triggers: [:field_size(3)], fields: [3, 4] },
    ]
}

test "an absorbed difference isn't blamed for what an alignment moves" {
  expect between([(1, 1), (8, 4)], [(4, 4), (8, 8)]) == [
    Cascade { triggers: [:field_size(0)], fields: [0] },
    Cascade { triggers: [:field_align(1), :own_align], fields: [1], resizes_record: true },
  ]
}

test "differences that cancel out leave the later fields alone" {
  expect between([(2, 2), (4, 2), (2, 2)], [(4, 2), (2, 2), (2, 2)])
    == [Cascade { triggers: [:field_size(0), :field_size(1)], fields: [0, 1] }]
}

test "an alignment may change only the padding at the end, or nothing" {
  expect between([(8, 4), (4, 4)], [(8, 8), (4, 4)])
    == [Cascade { triggers: [:own_align], resizes_record: true }]
  expect between([(8, 4), (8, 4)], [(8, 8), (8, 8)]).is_empty()
}

test "only a union's largest alternative resizes it" {
  expect between([(6, 1), (1, 1), (7, 1)], [(9, 1), (2, 1), (7, 1)], :union) == [
    Cascade { triggers: [:field_size(0)], fields: [0], resizes_record: true },
    Cascade { triggers: [:field_size(1)], fields: [1] },
  ]
}

test "an end near the largest size is compared without overflow" {
  expect between([(Int.max_value() - 1, 1), (1, 1)], [(8, 1), (8, 8)])[0].fields == [0, 1]
}
