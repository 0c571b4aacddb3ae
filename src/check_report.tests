import ./fixtures { compared, console, linux32, linux32_with, win64 }
import ./layout { Footprint }
import ./platform { Meaning, Platform }

fn report(text: Str, take a: Platform, take b: Platform) -> Text {
  comparison = compared(text, a, b)
  render(comparison, findings.examine(comparison))
}

test "a pointer and a change of meaning are named" {
  text = report(`saved record Save { next: *Save, grade: char }`, linux32(), console())
  expect text.contains("line 1  next: *Save  stored pointer\n")
  expect text.contains("line 1  grade: char  signed -> unsigned\n")
}

test "a cascade names each declaration that adds to it" {
  text = report("saved record Save \{\n a: wchar_t\n b: wchar_t\n}", linux32(), console())
  expect text.contains("In Save, started by Save.a (line 2)\n  and added to by Save.b (line 3)\n")
}

test "record_align is named as a cause" {
  raised = Platform { ..linux32(), record_align: 4 }
  text = report(`saved record Color { rgb: u8[3] }`, linux32(), raised)
  expect text.contains("line 1  (whole record)  record_align 1 -> 4\n")
  expect text.contains("In Color, started by the alignment of Color (line 1)\n")
}

test "byte order is one finding, with every field that it reverses" {
  text = `
    record Point { x: float, y: float, flags: u8[4] }
    union Place { point: Point, name: u8[12] }
    record Label { text: u8[4] }
    saved record Save { place: Place, label: Label, scores: u16[2] }
    `
  expected = `
    Byte order

      byte_order little -> big reverses the numbers in these fields
        Point  x, y
        Save   scores
        affects Point, Place, Save (saved)

      To swap these unions, a loader has to know which alternative is in use: Place

    FAIL: 3 fields in the opposite byte order.

    `
  expect report(text, linux32(), console()).ends_with(expected)
}

test "padding is reported, and passes if it moves nothing" {
  expected = `
        after      linux32       linux32
        Save.kind  1 byte at 1   1 byte at 1
        Save.last  3 bytes at 9  3 bytes at 9

    PASS: 1 saved record would read the same on both platforms.

    `
  text = `saved record Save { kind: u8, count: u16, gold: u32, last: u8 }`
  expect report(text, linux32(), linux32()).ends_with(expected)
}

test "padding that only one platform has is reported" {
  expect report(`saved record Save { level: int, time: double }`, linux32(), console())
    .contains("Save.level  none     4 bytes at 4\n")
}

test "padding that only the first platform has is reported" {
  expect report(`saved record Save { level: int, time: double }`, console(), linux32())
    .contains("Save.level  4 bytes at 4  none\n")
}

test "a union's padding is reported whichever platform has it" {
  text = `saved union Value { name: u8[12], time: double }`
  expect report(text, linux32(), console())
    .contains("alternative of Value  none     4 bytes at 12\n")
  expect report(text, console(), linux32()).contains("alternative of Value  4 bytes at 12  none\n")
}

test "a type that's a pointer on either platform is named as one" {
  text = `saved record Save { window: u32 }`
  handles = linux32_with("u32", Meaning { kind: :pointer })
  expect report(text, linux32(), handles)
    .contains("window: u32  stored pointer, unsigned -> pointer\n")
  expect report(text, handles, linux32())
    .contains("window: u32  stored pointer, pointer -> unsigned\n")
}

test "a field that's a number on either platform is among those that byte order reverses" {
  raw = Platform { ..linux32_with("u32", Meaning { kind: :bytes }), byte_order: :big }
  (first, second) = each((linux32(), raw), (raw, linux32()))
  expect report(`saved record Save { tag: u32 }`, first, second)
    .ends_with("FAIL: 1 faulty type, and 1 field in the opposite byte order.\n")
}

test "a change of format is named" {
  other = linux32_with("float", Meaning { kind: :float, format: "vax" })
  expect report(`saved record Save { speed: float }`, linux32(), other)
    .contains(" -> float (vax)\n")
}

test "a faulty bit-field's row gives each thing that differs, in order" {
  var other = win64()
  other.types["long"] = other.types.get("u64") else panic("win64 has this type")
  expect report(`saved record Save { n: long:5 }`, linux32(), other).contains(
    "n: long:5  signed -> unsigned, bit_fields gcc -> msvc, unit 4 -> 8, alignment 4 -> 8\n"
  )
}

test "the records whose bit-fields are reversed come last under byte order" {
  text = `
    record Flags { on: u8:1 }
    union Word { flags: Flags, raw: u8 }
    saved record Save { word: Word, level: u8:7 }
    `
  expected = `
      To swap these unions, a loader has to know which alternative is in use: Word

      A loader has to move these records' bit-fields one by one: Flags, Save (saved)

    Unused padding
    `
  expect report(text, linux32(), console()).contains(expected)
}

test "eight bits escape byte order only as a whole byte on both platforms" {
  big = Platform { ..win64(), byte_order: :big }
  (first, second) = each((linux32(), big), (big, linux32()))
  text = `saved record Save { whole: u8:8, low: u8:4, split: u32:8 }`
  expect report(text, first, second).contains("    Save  low, split\n")
}

test "a row gives the alignments that a field has with its stated one" {
  var other = linux32()
  other.types["long_double"].footprint = Footprint { size: 16, align: 16 }
  expect report(`saved record Save { x: long_double[2] align 8 }`, linux32(), other)
    .contains("x: long_double[2] align 8  size 24 -> 32, alignment 8 -> 16\n")
}
