import ./fixtures { mistake_in }

const basics = "platform p\nbyte_order big\npointer size 4 align 2\n"

// The rule is on line 4.
fn after_basics(rule: Str) -> Platform { parse("{basics}{rule}") }

test "a platform's rules are read" {
  platform = parse("{basics}record_align 4\n\n type real float size 12 align 4 format x87 # wide")
  expect platform.name == "p" and platform.byte_order == :big and platform.record_align == 4
  expect platform.pointer.footprint == Footprint { size: 4, align: 2 }
  expect platform.types.get("real") == Scalar {
    footprint: Footprint { size: 12, align: 4 },
    meaning: Meaning { kind: :float, format: "x87" },
  }
}

test "a file from Windows is read, and records need no alignment by default" {
  expect parse("\u{feff}" + basics.replace("\n", "\r\n")).record_align == 1
}

test "a size or an alignment that no machine could have is refused" {
  align = each("0", "3", "-4", "four", "9223372036854775808")
  expect mistake_in(after_basics, "type t signed size 12 align {align}")
    == "4: an alignment must be a power of two, not `{align}`"

  size = each("0", "6", "-4", "9223372036854775808")
  expect mistake_in(after_basics, "type t signed size {size} align 4")
    == "4: a size must be a positive multiple of its alignment, not `{size}`"
}

test "a malformed rule says what was expected" {
  expect mistake_in(after_basics, "byte_order middle")
    == "4: expected `byte_order little` or `byte_order big`"
  expect mistake_in(after_basics, "type int size 4")
    .starts_with("4: expected `type NAME KIND size N align N`")
  expect mistake_in(after_basics, "endian big").starts_with("4: expected `platform`, `byte_order`")
  expect mistake_in(after_basics, "type 9t signed size 1 align 1")
    .starts_with("4: `9t` isn't a name")
  expect mistake_in(after_basics, "type t whole size 1 align 1")
    == "4: `whole` isn't one of the kinds: signed, unsigned, float, pointer, bytes"
}

test "a rule can't be given twice" {
  expect mistake_in(after_basics, "byte_order little") == "4: `byte_order` is given twice"
  expect parse(basics + "type t bytes size 1 align 1\n".repeat(2)) fails BadInput {
    line: 5,
    message: "the type `t` is given twice",
  }
}

test "the name, the byte order and the pointer are never guessed" {
  keyword = each("platform", "byte_order", "pointer")
  expect parse(basics.replace(keyword, "#")) fails BadInput { line: none, .. }
}

test "a platform may have one rule for bit-fields, and none is guessed" {
  expect parse(basics).bit_fields is none
  expect parse(basics + "bit_fields gcc").bit_fields == :gcc
  expect parse(basics + "bit_fields msvc").bit_fields == :msvc
  expect mistake_in(after_basics, "bit_fields clang")
    == "4: expected `bit_fields gcc` or `bit_fields msvc`"
  expect parse(basics + "bit_fields gcc\n".repeat(2)) fails BadInput {
    line: 5,
    message: "`bit_fields` is given twice",
  }
}
