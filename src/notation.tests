fn mistake_in(text: Str) -> Text {
  _ = parse(text) catch e { return "{e.line else 0}: {e.message}" }
  "none"
}

test "records and unions are read with their lines" {
  text = `
    # A comment.
    saved record Game {
      slots: *Item[4][2]  # Another.
      record: int
    }
    union Value { whole: int, real: float }
    `

  [game, value] = parse(text) else panic("expected two declarations")
  expect game.name == "Game" and game.line == 2 and game.shape == :record and game.is_saved
  expect game.fields[0].written == WrittenType { stars: 1, name: "Item", lengths: ["4", "2"] }
  expect game.fields.map(field => "{field.line} {field.name}: {field.written}")
    == ["3 slots: *Item[4][2]", "4 record: int"]
  expect value.line == 6 and value.shape == :union and not value.is_saved
  expect value.fields.map(field => field.name) == ["whole", "real"]
}

test "a bit-field is read with its width" {
  fields = parse(`record A { level: u32:7 mood: u8 : 03, slot: u8 }`)[0].fields
  expect fields.map(field => "{field.written}") == ["u32:7", "u8:03", "u8"]
}

test "an empty file and a file from Windows are read" {
  expect parse("").is_empty()
  expect parse("\u{feff}record A \{\r\n a: int\r\n}\r\n")[0].fields[0].line == 2
}

test "a comment ends at a lone carriage return" {
  expect parse("# Old.\rsaved record A \{ a: int }\r").map(found => found.line) == [2]
}

test "a syntax error gives its line and what was expected" {
  expect mistake_in(`struct A {}`) == "1: expected `record` or `union`"
  expect mistake_in(`saved union {}`) == "1: expected the union's name"
  expect mistake_in("record A \{\n int a;\n}") == "2: expected `:` after `int`, as in `health: int`"
  expect mistake_in("record A \{\n a: int\n") == "3: expected a field or `}`"
  expect mistake_in(`record A { a: 3 }`) == "1: expected a type, not `3`"
  expect mistake_in(`record A { a: int[-1] }`) == "1: expected an array's length, in digits"
  expect mistake_in(`record A { a: int[0x10] }`) == "1: expected `]`"
  expect mistake_in(`record A { bits: int:-3 }`) == "1: expected a bit-field's width, in digits"
  expect mistake_in(`record A { bits: int:3:3 }`) == "1: expected a field or `}`"
  expect mistake_in(`record A { int:3 }`) == "1: expected a type, not `3`"
}

test "damaged text is read or refused, and never crashes" (at: u8, inserted: Text) {
  text = `saved record A { a: *B[2], b: int } union B { c: u8 }`
  cut = Int(at) % text.size
  _ = parse(text[..cut] + inserted + text[cut + 1..]) catch e { expect e.line is not none }
}
