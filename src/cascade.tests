import ./members { Sketch, bytes, placed }

fn cascades_of(a: Placed, b: Placed, shape: Shape = :record) -> List<Cascade> {
  find(shape, a, b, record_aligns: (1, 1))
}

fn between(a: [Sketch], b: [Sketch], shape: Shape = :record) -> List<Cascade> {
  cascades_of(placed(a, shape: shape), placed(b, shape: shape), shape)
}

test "a wider field shifts all that follow it" {
  expect between([bytes(4), bytes(4), bytes(4)], [bytes(4), bytes(8, align: 4), bytes(4)])
    == [Cascade { triggers: [:field_size(1)], fields: [1, 2], resizes_record: true }]
}

test "a cascade ends where padding absorbs it, and another can start" {
  a = [bytes(1), bytes(1), bytes(8), bytes(2), bytes(1)]
  b = [bytes(4, align: 1), bytes(1), bytes(8), bytes(4, align: 2), bytes(1)]
  expect between(a, b) == [
    Cascade { triggers: [:field_size(0)], fields: [0, 1] },
    Cascade { triggers: [:field_size(3)], fields: [3, 4] },
  ]
}

test "an absorbed difference isn't blamed for what an alignment moves" {
  expect between([bytes(1), bytes(8, align: 4)], [bytes(4), bytes(8)]) == [
    Cascade { triggers: [:field_size(0)], fields: [0] },
    Cascade { triggers: [:field_align(1), :own_align], fields: [1], resizes_record: true },
  ]
}

test "differences that cancel out leave the later fields alone" {
  expect between([bytes(2), bytes(4, align: 2), bytes(2)], [bytes(4, align: 2), bytes(2), bytes(2)])
    == [Cascade { triggers: [:field_size(0), :field_size(1)], fields: [0, 1] }]
}

test "an alignment may change only the padding at the end, or nothing" {
  expect between([bytes(8, align: 4), bytes(4)], [bytes(8), bytes(4)])
    == [Cascade { triggers: [:own_align], resizes_record: true }]
  expect between([bytes(8, align: 4), bytes(8, align: 4)], [bytes(8), bytes(8)]).is_empty()
}

test "only a union's largest alternative resizes it" {
  a = [bytes(6, align: 1), bytes(1), bytes(7, align: 1)]
  b = [bytes(9, align: 1), bytes(2, align: 1), bytes(7, align: 1)]
  expect between(a, b, :union) == [
    Cascade { triggers: [:field_size(0)], fields: [0], resizes_record: true },
    Cascade { triggers: [:field_size(1)], fields: [1] },
  ]
}

test "an end near the largest size is compared without overflow" {
  a = [bytes(Int.max_value() - 1, align: 1), bytes(1)]
  b = [bytes(8, align: 1), bytes(8)]
  expect between(a, b)[0].fields == [0, 1]
}

fn gcc_to_msvc(fields: [Sketch]) -> List<Cascade> {
  cascades_of(placed(fields, :gcc), placed(fields, :msvc))
}

test "a bit-field that its placing moves starts a cascade, which the rest of its group joins" {
  expect gcc_to_msvc([bytes(1).bits(1), bytes(4).bits(7), bytes(4).bits(20)])
    == [Cascade { triggers: [:placing(1)], fields: [1, 2], resizes_record: true }]
  expect gcc_to_msvc([bytes(4).bits(1), bytes(4).bits(7), bytes(4).bits(20), bytes(4)]).is_empty()
}

test "a unit that moves what follows it is blamed on its last bit-field" {
  expect gcc_to_msvc([bytes(4).bits(1), bytes(4).bits(4), bytes(1)])
    == [Cascade { triggers: [:placing(1)], fields: [2], resizes_record: true }]
  expect gcc_to_msvc([bytes(8, align: 4).bits(1), bytes(8, align: 4).bits(4)])
    == [Cascade { triggers: [:placing(1)], resizes_record: true }]
}

test "a bit-field that's placed alike is passed over for the nearest that isn't" {
  a = placed([bytes(4).bits(5), bytes(4).bits(5), bytes(4).bits(5)], :msvc)
  b = placed([bytes(8, align: 4).bits(5), bytes(4).bits(5), bytes(4).bits(5)], :msvc)
  expect cascades_of(a, b)
    == [Cascade { triggers: [:placing(0)], fields: [1, 2], resizes_record: true }]
}

test "layouts that meet again inside a group end the cascade, and may part again" {
  expect gcc_to_msvc([bytes(1).bits(1), bytes(2).bits(9), bytes(4).bits(30), bytes(1).bits(1)]) == [
    Cascade { triggers: [:placing(1)], fields: [1] },
    Cascade { triggers: [:placing(3)], fields: [3], resizes_record: true },
  ]
}

test "a cascade ends at a bit-field that would absorb it on either platform" {
  a = placed([bytes(1), bytes(1).bits(5), bytes(8, align: 4).bits(60)], :gcc)
  b = placed([bytes(2, align: 1), bytes(1).bits(5), bytes(8).bits(60)], :gcc)
  expect cascades_of(a, b) == [
    Cascade { triggers: [:field_size(0)], fields: [0, 1] },
    Cascade { triggers: [:placing(2), :own_align], fields: [2], resizes_record: true },
  ]
}

test "GCC's rule would absorb a shift from the next free bit, whatever unit MSVC has open" {
  a = placed(
    [bytes(8, align: 4).bits(59), bytes(4, align: 2).bits(8), bytes(4, align: 2).bits(32)],
    :gcc,
  )
  b = placed([bytes(8).bits(59), bytes(4).bits(8), bytes(4).bits(32)], :msvc)
  expect cascades_of(a, b).map(cascade => (cascade.triggers[0], cascade.fields))
    == [(:placing(1), [1]), (:placing(2), [2])]
}

// The triggers of each cascade from GCC to MSVC, after a first field of these two sizes.
fn triggers_after(sizes: (Int, Int), rest: [Sketch]) -> List<List<Trigger>> {
  a = placed([bytes(sizes.0, align: 1)] + rest, :gcc)
  b = placed([bytes(sizes.1, align: 1)] + rest, :msvc)
  triggers = cascades_of(a, b).map(cascade => cascade.triggers)
  expect cascades_of(b, a).map(cascade => cascade.triggers) == triggers
  triggers
}

test "a later group adds to a cascade only if it would move something from the same byte" {
  expect triggers_after((4, 8), [bytes(2).bits(5), bytes(2).bits(6), bytes(1)])
    == [[:field_size(0)]]
  expect triggers_after((4, 8), [bytes(1).bits(2), bytes(2).bits(9), bytes(4).bits(1)])
    == [[:field_size(0), :placing(2)]]
}

test "a later group may move only the field after it, or the record's end" {
  expect triggers_after((4, 8), [bytes(4).bits(1), bytes(4).bits(4), bytes(1)])
    == [[:field_size(0), :placing(2)]]
  expect triggers_after((4, 8), [bytes(4).bits(1), bytes(4).bits(4), bytes(4)])
    == [[:field_size(0)]]
  expect triggers_after((4, 8), [bytes(8, align: 4).bits(1), bytes(8, align: 4).bits(4)])
    == [[:field_size(0), :placing(2)]]
}

test "a later group is tried at each platform's byte, and the first thing that moves counts" {
  sizes = each((4, 9), (9, 4))
  expect triggers_after(sizes, [bytes(4).bits(8), bytes(4)]) == [[:field_size(0), :placing(1)]]
  expect triggers_after(sizes, [bytes(4).bits(8), bytes(1).bits(1)])
    == [[:field_size(0), :placing(1)]]
}

test "a group isn't blamed for the alignment of the field after it" {
  a = placed([bytes(4), bytes(4).bits(1), bytes(8, align: 4)], :gcc)
  b = placed([bytes(8, align: 4), bytes(4).bits(1), bytes(8)], :msvc)
  expect cascades_of(a, b)[0].triggers == [:field_size(0), :field_align(2)]
}

test "a group doesn't add to one cascade by starting the next" {
  group = [bytes(1).bits(1), bytes(4).bits(32), bytes(1).bits(1), bytes(4).bits(1)]
  expect triggers_after((1, 2), group) == [[:field_size(0)], [:placing(4)]]
}

test "a resize is put down to the record's alignment if its last group is harmless" {
  a = placed([bytes(8, align: 2), bytes(4, align: 2).bits(1), bytes(4, align: 2).bits(2)], :msvc)
  b = placed([bytes(8), bytes(4).bits(1), bytes(4).bits(2)], :gcc)
  expect cascades_of(a, b) == [Cascade { triggers: [:own_align], resizes_record: true }]
  expect cascades_of(b, a) == cascades_of(a, b)
}

test "a last group is harmless only if it changes the record's size on neither platform" {
  // The unit would fit in GCC's padding, but without it MSVC's record would shrink.
  a = placed([bytes(8, align: 2), bytes(4, align: 2).bits(1)], :msvc)
  b = placed([bytes(8), bytes(4, align: 2).bits(1)], :gcc)
  expect cascades_of(a, b)[0].triggers == [:placing(1), :own_align]
  expect cascades_of(b, a) == cascades_of(a, b)
}
