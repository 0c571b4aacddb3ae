import ./layout { BitField, BitFieldRule }

// Each member is a size and an alignment.
fn placed(shape: Shape, pairs: [(Int, Int)]) -> Placed {
  members = pairs.map(((size, align)) => Member { size, align })
  Placed {
    members,
    min_align: 1,
    layout: match shape {
      :record => layout.place_record(members, 1)
      :union => layout.place_union(members, 1)
    },
  }
}

fn between(a: [(Int, Int)], b: [(Int, Int)], shape: Shape = :record) -> List<Cascade> {
  find(shape, placed(shape, a), placed(shape, b))
}

test "a wider field shifts all that follow it" {
  expect between([(4, 4), (4, 4), (4, 4)], [(4, 4), (8, 4), (4, 4)])
    == [Cascade { triggers: [:field_size(1)], fields: [1, 2], resizes_record: true }]
}

test "a cascade ends where padding absorbs it, and another can start" {
  expect between([(1, 1), (1, 1), (8, 8), (2, 2), (1, 1)], [(4, 1), (1, 1), (8, 8), (4, 2), (1, 1)])
    == [
      Cascade { triggers: [:field_size(0)], fields: [0, 1] },
      Cascade { triggers: [:field_size(3)], fields: [3, 4] },
    ]
}

test "an absorbed difference isn't blamed for what an alignment moves" {
  expect between([(1, 1), (8, 4)], [(4, 4), (8, 8)]) == [
    Cascade { triggers: [:field_size(0)], fields: [0] },
    Cascade { triggers: [:field_align(1), :own_align], fields: [1], resizes_record: true },
  ]
}

test "differences that cancel out leave the later fields alone" {
  expect between([(2, 2), (4, 2), (2, 2)], [(4, 2), (2, 2), (2, 2)])
    == [Cascade { triggers: [:field_size(0), :field_size(1)], fields: [0, 1] }]
}

test "an alignment may change only the padding at the end, or nothing" {
  expect between([(8, 4), (4, 4)], [(8, 8), (4, 4)])
    == [Cascade { triggers: [:own_align], resizes_record: true }]
  expect between([(8, 4), (8, 4)], [(8, 8), (8, 8)]).is_empty()
}

test "only a union's largest alternative resizes it" {
  expect between([(6, 1), (1, 1), (7, 1)], [(9, 1), (2, 1), (7, 1)], :union) == [
    Cascade { triggers: [:field_size(0)], fields: [0], resizes_record: true },
    Cascade { triggers: [:field_size(1)], fields: [1] },
  ]
}

test "an end near the largest size is compared without overflow" {
  expect between([(Int.max_value() - 1, 1), (1, 1)], [(8, 1), (8, 8)])[0].fields == [0, 1]
}

// Each field is its type's size and alignment, and then its width, or 0 if it's an ordinary one.
fn placed_by(rule: BitFieldRule, fields: [(Int, Int, Int)]) -> Placed {
  members = fields.map(((size, align, width)) => Member {
    size,
    align,
    bit_field: if width > 0 { BitField { width, rule } } else { none },
  })

  Placed { members, min_align: 1, layout: layout.place_record(members, 1) }
}

fn gcc_to_msvc(fields: [(Int, Int, Int)]) -> List<Cascade> {
  find(:record, placed_by(:gcc, fields), placed_by(:msvc, fields))
}

test "a bit-field that its placing moves starts a cascade, which the rest of its group joins" {
  expect gcc_to_msvc([(1, 1, 1), (4, 4, 7), (4, 4, 20)])
    == [Cascade { triggers: [:placing(1)], fields: [1, 2], resizes_record: true }]
  expect gcc_to_msvc([(4, 4, 1), (4, 4, 7), (4, 4, 20), (4, 4, 0)]).is_empty()
}

test "a unit that moves what follows it is blamed on its last bit-field" {
  expect gcc_to_msvc([(4, 4, 1), (4, 4, 4), (1, 1, 0)])
    == [Cascade { triggers: [:placing(1)], fields: [2], resizes_record: true }]
  expect gcc_to_msvc([(8, 4, 1), (8, 4, 4)])
    == [Cascade { triggers: [:placing(1)], resizes_record: true }]
}

test "a bit-field that's placed alike is passed over for the nearest that isn't" {
  a = placed_by(:msvc, [(4, 4, 5), (4, 4, 5), (4, 4, 5)])
  b = placed_by(:msvc, [(8, 4, 5), (4, 4, 5), (4, 4, 5)])
  expect find(:record, a, b)
    == [Cascade { triggers: [:placing(0)], fields: [1, 2], resizes_record: true }]
}

test "layouts that meet again inside a group end the cascade, and may part again" {
  expect gcc_to_msvc([(1, 1, 1), (2, 2, 9), (4, 4, 30), (1, 1, 1)]) == [
    Cascade { triggers: [:placing(1)], fields: [1] },
    Cascade { triggers: [:placing(3)], fields: [3], resizes_record: true },
  ]
}

test "a cascade ends at a bit-field that would absorb it on either platform" {
  a = placed_by(:gcc, [(1, 1, 0), (1, 1, 5), (8, 4, 60)])
  b = placed_by(:gcc, [(2, 1, 0), (1, 1, 5), (8, 8, 60)])
  expect find(:record, a, b) == [
    Cascade { triggers: [:field_size(0)], fields: [0, 1] },
    Cascade { triggers: [:placing(2), :own_align], fields: [2], resizes_record: true },
  ]
}

test "GCC's rule would absorb a shift from the next free bit, whatever unit MSVC has open" {
  a = placed_by(:gcc, [(8, 4, 59), (4, 2, 8), (4, 2, 32)])
  b = placed_by(:msvc, [(8, 8, 59), (4, 4, 8), (4, 4, 32)])
  expect find(:record, a, b).map(cascade => (cascade.triggers[0], cascade.fields))
    == [(:placing(1), [1]), (:placing(2), [2])]
}

// The triggers of each cascade from GCC to MSVC, after a first field of these two sizes.
fn triggers_after(sizes: (Int, Int), rest: [(Int, Int, Int)]) -> List<List<Trigger>> {
  a = placed_by(:gcc, [(sizes.0, 1, 0)] + rest)
  b = placed_by(:msvc, [(sizes.1, 1, 0)] + rest)
  triggers = find(:record, a, b).map(cascade => cascade.triggers)
  expect find(:record, b, a).map(cascade => cascade.triggers) == triggers
  triggers
}

test "a later group adds to a cascade only if it would move something from the same byte" {
  expect triggers_after((4, 8), [(2, 2, 5), (2, 2, 6), (1, 1, 0)]) == [[:field_size(0)]]
  expect triggers_after((4, 8), [(1, 1, 2), (2, 2, 9), (4, 4, 1)])
    == [[:field_size(0), :placing(2)]]
}

test "a later group may move only the field after it, or the record's end" {
  expect triggers_after((4, 8), [(4, 4, 1), (4, 4, 4), (1, 1, 0)])
    == [[:field_size(0), :placing(2)]]
  expect triggers_after((4, 8), [(4, 4, 1), (4, 4, 4), (4, 4, 0)]) == [[:field_size(0)]]
  expect triggers_after((4, 8), [(8, 4, 1), (8, 4, 4)]) == [[:field_size(0), :placing(2)]]
}

test "a later group is tried at each platform's byte, and the first thing that moves counts" {
  sizes = each((4, 9), (9, 4))
  expect triggers_after(sizes, [(4, 4, 8), (4, 4, 0)]) == [[:field_size(0), :placing(1)]]
  expect triggers_after(sizes, [(4, 4, 8), (1, 1, 1)]) == [[:field_size(0), :placing(1)]]
}

test "a group isn't blamed for the alignment of the field after it" {
  a = placed_by(:gcc, [(4, 4, 0), (4, 4, 1), (8, 4, 0)])
  b = placed_by(:msvc, [(8, 4, 0), (4, 4, 1), (8, 8, 0)])
  expect find(:record, a, b)[0].triggers == [:field_size(0), :field_align(2)]
}

test "a group doesn't add to one cascade by starting the next" {
  expect triggers_after((1, 2), [(1, 1, 1), (4, 4, 32), (1, 1, 1), (4, 4, 1)])
    == [[:field_size(0)], [:placing(4)]]
}

test "a resize is put down to the record's alignment if its last group is harmless" {
  a = placed_by(:msvc, [(8, 2, 0), (4, 2, 1), (4, 2, 2)])
  b = placed_by(:gcc, [(8, 8, 0), (4, 4, 1), (4, 4, 2)])
  expect find(:record, a, b) == [Cascade { triggers: [:own_align], resizes_record: true }]
  expect find(:record, b, a) == find(:record, a, b)
}

test "a last group is harmless only if it changes the record's size on neither platform" {
  // The unit would fit in GCC's padding, but without it MSVC's record would shrink.
  a = placed_by(:msvc, [(8, 2, 0), (4, 2, 1)])
  b = placed_by(:gcc, [(8, 8, 0), (4, 2, 1)])
  expect find(:record, a, b)[0].triggers == [:placing(1), :own_align]
  expect find(:record, b, a) == find(:record, a, b)
}
