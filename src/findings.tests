import ./fixtures { compared, linux32, linux32_with, linux64 }
import ./layout { Footprint }
import ./platform { Meaning, Platform, Scalar }

// Each faulty type, with its faulty fields and the records that it affects.
fn faults(text: Str, take other: Platform = linux64()) -> List<Text> {
  comparison = compared(text, linux32(), other)
  examine(comparison).faulty.map(faulty => {
    record = comparison.schema.records[faulty.record]
    fields = faulty.fields.map(at => record.fields[at].name).join(" ")
    affects = faulty.affects.map(id => comparison.schema.records[id].name).join(" ")
    "{record.name}({fields}) -> {affects}"
  })
}

// Like linux64, but a `long` is aligned as on linux32.
fn loose_longs() -> Platform {
  var changed = linux64()
  changed.types["long"] = Scalar {
    footprint: Footprint { size: 8, align: 4 },
    meaning: Meaning { kind: :signed },
  }

  changed
}

test "a faulty type is found once, however many records hold it" {
  text = `
    record Item { id: long, count: int, weight: size_t }
    record Bag { items: Item[8], spare: Item }
    record Options { volume: int }
    saved record Save { bag: Bag, hand: Item, options: Options }
    saved record Ghost { bag: Bag }
    `
  expect faults(text) == ["Item(id weight) -> Bag Save Ghost"]
}

test "a stored pointer is a fault even between identical platforms" {
  text = `record Node { next: *Node } saved record Save { first: Node }`
  expect faults(text, linux32()) == ["Node(next) -> Save"]
}

test "a meaning can differ where the layout doesn't" {
  meaning = each(
    Meaning { kind: :unsigned },
    Meaning { kind: :pointer },
    Meaning { kind: :signed, format: "ebcdic" },
  )
  expect faults(`saved record Save { name: char[4], level: int }`, linux32_with("char", meaning))
    == ["Save(name) -> "]
}

test "an alignment is a fault only in the records where it moves something" {
  safe = `record Time { seconds: double } saved record Best { time: Time }`
  expect faults(safe).is_empty()
  expect faults(safe + `record Lap { number: int, time: Time } saved record Race { laps: Lap[3] }`)
    == ["Time(seconds) -> Lap Race"]
}

test "an alignment isn't a fault where another field would bring the same padding" {
  time = `record Time { seconds: double }`
  expect faults(time + `saved record Save { time: Time, next: *Save, level: int }`)
    == ["Save(next) -> "]
  expect faults(`saved record Save { start: double, lap: int, best: double, level: int }`)
    == ["Save(best) -> "]
}

test "an alignment isn't a fault where record_align would bring the same padding" {
  text = `saved record Save { time: double, id: long, level: int }`
  expect faults(text, Platform { ..loose_longs(), record_align: 8 }) == ["Save(id) -> "]
}

test "an alignment is a fault if it alone would pad the record on either platform" {
  // Only linux32's end isn't a multiple of 8 here.
  expect faults(`saved record Save { time: double, id: long }`) == ["Save(time id) -> "]

  // Only the other platform's isn't here, and both times get their alignment from one declaration.
  text = `
    record Time { seconds: double }
    saved record Save { start: Time, best: Time, id: long, level: int }
    `
  expect faults(text, loose_longs()) == ["Time(seconds) -> Save", "Save(id) -> "]
}

test "a smaller alternative is a fault though its union keeps its size" {
  expect faults(`saved union Value { raw: u8[8], number: long }`) == ["Value(number) -> "]
}

test "record_align is a fault of the record that it pads" {
  text = `record Color { rgb: u8[3] } saved record Save { colors: Color[4] }`
  expect faults(text, Platform { ..linux32(), record_align: 4 }) == ["Color() -> Save"]
}

test "a type that never reaches saved data isn't examined" {
  text = `saved record Save { level: int } record Live { save: Save, id: long, window: HWND }`
  expect examine(compared(text, linux32(), linux64())).passes()
}

test "byte order fails the check only for numbers wider than a byte" {
  little = linux32_with("u32", Meaning { kind: :bytes })
  big = Platform { ..little, byte_order: :big }
  expect examine(compared(`saved record Save { name: char[8], tag: u32 }`, little, big)).passes()
  expect not examine(compared(`saved record Save { level: u16 }`, little, big)).passes()
}

test "a bit-field's type is a fault only in the records where it moves something" {
  safe = `record Luck { roll: long:5, seed: u32 } saved record Best { luck: Luck }`
  expect faults(safe).is_empty()
  expect faults(safe + `saved record Save { turn: u32, luck: Luck }`) == ["Luck(roll) -> Save"]
}

test "a bit-field's meaning is a fault though nothing moves" {
  unsigned = linux32_with("char", Meaning { kind: :unsigned })
  expect faults(`saved record Save { mark: char:4 }`, unsigned) == ["Save(mark) -> "]
}

test "a stated alignment mends only its own field, and only if it's strict enough" {
  expect faults(`saved record Save { lap: int, a: u64 align 8, level: int, b: u64 }`)
    == ["Save(b) -> "]
  expect faults(`saved record Save { lap: int, a: u64 align 4 }`) == ["Save(a) -> "]
}

test "aligning a field doesn't mend the inside of the record that it holds" {
  text = `record Lap { number: int, time: double } saved record Save { lap: Lap align 16 }`
  expect faults(text) == ["Lap(time) -> Save"]
}

test "an alignment isn't a fault where a stated one would bring the same padding" {
  expect faults(`saved record Save { time: double, level: int align 8 }`).is_empty()
}

test "bit-fields, alternatives and arrays all tie for an alignment" {
  text = `
    record Luck { seed: u64, roll: u64:32, bonus: u32:32 }
    union Slot { times: double[2], luck: Luck, code: u32 }
    saved record Save { turn: u32, slot: Slot }
    `
  expect faults(text) == ["Luck(seed roll) -> Save", "Slot(times) -> Save"]
}

test "a declaration doesn't tie with a stricter one" {
  text = `
    record Lap { ticks: u64, best: long_double }
    record Time { seconds: double }
    saved record Save { turn: u32, lap: Lap }
    saved record Race { time: Time, save: Save align 32 }
    `
  expect faults(text) == ["Lap(best) -> Save Race"]
}

test "record_align ties only in a record where no field gives that alignment" {
  text = `
    record Tag { a: u8[8] }
    record Key { b: u8[8] }
    record Time { seconds: double }
    record Lap { tag: Tag, key: Key, time: Time }
    saved record Save { turn: u32, lap: Lap }
    `
  raised = Platform { ..linux64(), record_align: 8 }
  expect faults(text, raised).sorted()
    == ["Key() -> Save", "Tag() -> Save", "Time(seconds) -> Save"]
  expect examine(compared(text, linux32(), raised)).faulty
    .all(faulty => faulty.has_raised_align == faulty.fields.is_empty())
}
