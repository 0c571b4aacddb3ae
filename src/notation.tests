import ./fixtures { mistake_in }

test "records and unions are read with their lines" {
  text = `
    # A comment.
    saved record Game {
      slots: *Item[4][2]  # Another.
      record: int
    }
    union Value { whole: int, real: float }
    `

  [game, value] = parse(text) else panic("expected two declarations")
  expect game.name == "Game" and game.line == 2 and game.shape == :record and game.is_saved
  expect game.fields[0].written == WrittenType { stars: 1, name: "Item", lengths: ["4", "2"] }
  expect game.fields.map(field => "{field.line} {field.name}: {field.written}")
    == ["3 slots: *Item[4][2]", "4 record: int"]
  expect value.line == 6 and value.shape == :union and not value.is_saved
  expect value.fields.map(field => field.name) == ["whole", "real"]
}

test "a bit-field is read with its width" {
  fields = parse(`record A { level: u32:7 mood: u8 : 03, slot: u8 }`)[0].fields
  expect fields.map(field => "{field.written}") == ["u32:7", "u8:03", "u8"]
}

fn fields_in(body: Str) -> List<Text> {
  parse("record A \{ {body} }")[0].fields.map(field => "{field.name}: {field.written}")
}

test "a field may end with its alignment" {
  expect fields_in("a: u64 align 8 b: *B[3]align 016, c: u8:1\n align # Why.\n 3 d: u8")
    == ["a: u64 align 8", "b: *B[3] align 016", "c: u8:1 align 3", "d: u8"]
}

test "a field or a type may be named align" {
  expect fields_in("a: u8 align: align align 4") == ["a: u8", "align: align align 4"]
  expect fields_in("a: u8 align 4 align: u8") == ["a: u8 align 4", "align: u8"]
  expect fields_in("a: u8:1 align # Why.\n : u8 align8: u8")
    == ["a: u8:1", "align: u8", "align8: u8"]
}

test "an align with no number, or a second one, is a syntax error at its own line" {
  no_number = "2: expected a number or `:` after `align`, as in `align 8`"
  expect mistake_in(
    parse,
    "record A \{ a: u8\n align" + each("", "\n}", ", }", "\n b: u8 }", " -8 }"),
  ) == no_number
  expect mistake_in(parse, "record A \{ a: u8 align 4\n align 4 }")
    == "2: expected only one `align` on a field"
}

test "an alignment comes last in its field, and is decimal" {
  expect mistake_in(parse, `record A { a: u8 align 4[2] }`) == "1: expected a field or `}`"
  expect mistake_in(parse, `record A { a: u8 align 4:2 }`) == "1: expected a field or `}`"
  expect mistake_in(parse, `record A { a: u8, align 4 }`)
    .starts_with("1: expected `:` after `align`")
  expect mistake_in(parse, `record A { a: u8 align 0x10 }`)
    .starts_with("1: expected `:` after `x10`")
}

test "an empty file and a file from Windows are read" {
  expect parse("").is_empty()
  expect parse("\u{feff}record A \{\r\n a: int\r\n}\r\n")[0].fields[0].line == 2
}

test "a comment ends at a lone carriage return" {
  expect parse("# Old.\rsaved record A \{ a: int }\r").map(found => found.line) == [2]
}

test "a syntax error gives its line and what was expected" {
  expect mistake_in(parse, `struct A {}`) == "1: expected `record` or `union`"
  expect mistake_in(parse, `saved union {}`) == "1: expected the union's name"
  expect mistake_in(parse, "record A \{\n int a;\n}")
    == "2: expected `:` after `int`, as in `health: int`"
  expect mistake_in(parse, "record A \{\n a: int\n") == "3: expected a field or `}`"
  expect mistake_in(parse, `record A { a: 3 }`) == "1: expected a type, not `3`"
  expect mistake_in(parse, `record A { a: int[-1] }`) == "1: expected an array's length, in digits"
  expect mistake_in(parse, `record A { a: int[0x10] }`) == "1: expected `]`"
  expect mistake_in(parse, `record A { bits: int:-3 }`)
    == "1: expected a bit-field's width, in digits"
  expect mistake_in(parse, `record A { bits: int:3:3 }`) == "1: expected a field or `}`"
  expect mistake_in(parse, `record A { int:3 }`) == "1: expected a type, not `3`"
}

test "damaged text is read or refused, and never crashes" (at: u8, inserted: Text) {
  text = `saved record A { a: *B[2], b: int } union B { c: u8 align 2 }`
  cut = Int(at) % text.size
  _ = parse(text[..cut] + inserted + text[cut + 1..]) catch e { expect e.line is not none }
}

const directive_words: List<Text> = [
  "pragma", "include", "define", "if", "ifdef", "ifndef", "elif", "else", "endif",
]

// Each is a place where a line may begin: at the top, between records, between fields, inside a
// field, in a record that isn't saved, and at the end.
fn file_with(line: Str, at: Int) -> Text {
  var lines: List<Text> = ["saved record A \{", "a:", "u8", "}", "record B \{ b: u8", "}"]
  lines.insert(at, line)
  each("", "\u{feff}") + lines.join(each("\n", "\r\n", "\r"))
}

test "every directive is a syntax error at its line, wherever it is" {
  word = each(directive_words)
  line = each("", " \t ") + "#{word}" + each("", " X", "\t1", "(X)", "<x.h>", "\u{a0}X")
  at = each(0..7)
  expect mistake_in(parse, file_with(line, at))
    == "{at + 1}: directives aren't supported, and `#{word}` is one"
}

test "any other # starts a comment" {
  word = each(directive_words)
  line = each(
    "# {word}",
    "#\t{word}",
    "##{word}",
    "#{word}s",
    "#{word}_",
    "#{word}0",
    "#{word.upper_ascii()}",
    "#{word[..word.size - 1]}",
    "# Not #{word}",
  )
  expect mistake_in(parse, file_with(line, each(0..7))) == "none"
  expect mistake_in(parse, "record A \{ a: u8 #{word}\n} #{word}") == "none"
}
