import ./fixtures { linux32, linux64, linux64_file, mistake_in, win64 }
import ./notation
import ./platform

// The layout of the outermost record.
fn layout_of(text: Str, rules: Platform) -> Layout {
  records = measure(schema.of_saved(notation.parse(text)), rules).records
  records[records.size - 1].layout
}

test "sizes and alignments pass up through records, arrays and unions" {
  text = `
    record Hit { time: double, part: u8 }
    union Event { hits: Hit[2][3], next: *Event }
    saved record Log { kind: u8, event: Event, last: *Hit }
    `

  narrow = layout_of(text, linux32())
  expect narrow.size == 80 and narrow.fields.map(field => field.offset) == [0, 8 * 4, 8 * 76]

  wide = layout_of(text, linux64())
  expect wide.size == 112 and wide.fields.map(field => field.offset) == [0, 8 * 8, 8 * 104]
}

test "64-bit Windows has wide pointers and narrow longs" {
  expect layout_of(`saved record A { a: long, b: long, next: *A }`, win64()).size == 16
}

test "record_align pads each item of an array of small records" {
  text = `record Color { rgb: u8[3] } saved record Palette { colors: Color[16] }`
  expect layout_of(text, linux32()).size == 48
  expect layout_of(text, Platform { ..linux32(), record_align: 4 }).size == 64
}

test "a type must be either a record or the platform's" {
  expect layout_of(`saved record A { window: HWND }`, linux64()) fails BadInput {
    message: "`HWND` is neither a declared record nor a type of linux64",
    ..,
  }

  expect layout_of(`record int { n: u8 } saved record A { n: int }`, linux64()) fails BadInput {
    message: "`int` is both a declared record and a type of linux64",
    ..,
  }
}

test "a record with the name of a platform's type is refused at its line, unless it isn't saved" {
  clash = "\nrecord int \{ n: u8 }"
  expect layout_of(`saved record A { n: int }` + clash, linux64()) fails BadInput { line: 2, .. }
  expect layout_of(`saved record A { n: u16 }` + clash, linux64()).size == 2
}

test "a record that's too large for one platform is refused there" {
  text = `saved record A { n: long[1152921504606846976] }`
  expect layout_of(text, linux32()).size == 1 << 62
  expect layout_of(text, linux64()) fails BadInput {
    message: "`A` takes 2^63 bytes or more on linux64",
    ..,
  }
}

fn on_linux32(text: Str) -> Layout { layout_of(text, linux32()) }

test "a bad bit-field is refused at its line, unless it isn't saved" {
  not_integer = "isn't of a signed or unsigned type of linux32"
  too_wide = "is wider than the 32 bits that `long` has on linux32"
  (shape, written, problem) = each(
    ("record", "u8:0", "has no bits"),
    ("record", "long:33", too_wide),
    ("record", "long:" + "9".repeat(50), too_wide),
    ("record", "u8[1]:3", "is an array"),
    ("record", "u8:3[2]", "is an array"),
    ("record", "float:3", not_integer),
    ("record", "*u8:3", not_integer),
    ("record", "Inner:3", not_integer),
    ("record", "u8:3 align 1", "can't have an `align`"),
    ("union", "u8:3", "lies directly in a union"),
  )

  text = "record Inner \{ n: u8 } {shape} B \{\n n: {written} }\n"
  expect mistake_in(on_linux32, text + `saved record A { b: B }`)
    == "2: the bit-field `n` {problem}"
  expect layout_of(text + `saved record A { b: *B }`, linux32()).size == 4
}

test "a bit-field needs a platform that has a rule for it" {
  plain = Platform { ..linux32(), bit_fields: none }
  expect layout_of(`saved record A { n: u8 } record B { n: u8:1 }`, plain).size == 1
  expect layout_of(`saved record A { n: u8:1 }`, plain) fails BadInput {
    line: 1,
    message: "the bit-field `n` needs a `bit_fields` line, which linux32 doesn't have",
  }
}

test "a bit-field may be as wide as its type, however large that is" {
  expect layout_of(`saved record A { n: long:64 }`, linux64()).size == 8

  huge = platform.parse(linux64_file.utf8_lossy() + "type huge signed size {1 << 62} align 1")
  expect layout_of(`saved record A { n: huge:36893488147419103232 }`, huge).size == 1 << 62
}

test "a stated alignment never lowers the type's own" {
  text = `
    record Time { seconds: double }
    saved record A { tag: u8, n: u64 align 2, m: u8, time: Time align 1 }
    `
  expect layout_of(text, linux32()).fields.map(field => field.offset) == [0, 8 * 4, 8 * 12, 8 * 16]
  expect layout_of(text, linux64()).fields.map(field => field.offset) == [0, 8 * 8, 8 * 16, 8 * 24]
}

test "a bad alignment is refused at its line, unless it isn't saved" {
  number = each("0", "12", "10", "9223372036854775807", "9223372036854775808", "9".repeat(50))
  text = "record B \{\n n: u8 align {number} }\n"
  expect mistake_in(on_linux32, text + `saved record A { b: B }`)
    == "2: the alignment of `n` must be a power of two below 2^63, not {number}"
  expect layout_of(text + `saved record A { b: *B }`, linux32()).size == 4
}

test "an alignment is decimal, and may be as large as its record's size allows" {
  expect layout_of(`saved record A { n: u8 align 16 }`, linux32()).size == 16
  expect layout_of("saved record A \{ n: u8 align {1 << 62}, m: u8 }", linux32()).size == 1 << 62
  expect mistake_in(on_linux32, "saved record A \{ m: u8, n: u8 align {1 << 62} }")
    == "1: `A` takes 2^63 bytes or more on linux32"
}
