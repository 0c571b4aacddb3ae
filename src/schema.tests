import ./fixtures { mistake_in }

fn saved_in(text: Str) -> Schema { of_saved(notation.parse(text)) }

fn names(schema: Schema) -> List<Text> { schema.records.map(record => record.name) }

test "a record comes after those it holds, wherever they're declared" {
  schema = saved_in(`saved record A { b: B[2][3], c: C } record B { c: C } union C { n: int }`)
  expect names(schema) == ["C", "B", "A"]

  field = schema.records[2].fields[0]
  expect field.count == 6 and field.element is :record(id) and Int(id) == 1
  expect schema.records[0].fields[0].element == :scalar("int")
}

test "what a pointer points to isn't saved, and needn't be declared" {
  schema = saved_in(`saved record A { next: *A, b: *B[2], any: *void } record B { n: int }`)
  expect names(schema) == ["A"]
  expect schema.records[0].fields.all(field => field.element is :pointer)
}

test "a pointer to a pointer is a pointer" {
  schema = saved_in(`saved record A { rows: **B[2] } record B { n: int }`)
  field = schema.records[0].fields[0]
  expect names(schema) == ["A"] and field.element is :pointer and "{field.written}" == "**B[2]"
}

test "a mistake counts only if it reaches saved data" {
  (bad, message) = each(
    (`record B { c: C } record C { b: B[1] }`, "`B` holds itself: B -> C -> B"),
    (`record B { b: B }`, "`B` holds itself: B -> B"),
    (`record B { n: int } union B { n: int }`, "`B` is already declared on line 1"),
    (`record B { n: int, n: int }`, "`B` already has a field `n`"),
    (`record B {}`, "`B` has no fields"),
    (`record B { n: int[2][0] }`, "the array `n` has no items"),
    (`record B { n: int[9223372036854775808] }`, "the array `n` is too long"),
    (`record B { n: int[4294967296][4294967296] }`, "the array `n` is too long"),
  )

  expect mistake_in(saved_in, bad + `saved record A { b: B }`) == "1: {message}"
  expect mistake_in(saved_in, bad + `saved record A { b: *B }`) == "none"
  expect mistake_in(saved_in, bad + `record Live { a: A, b: B } saved record A { n: int }`)
    == "none"
}

test "roots can be chosen by name" {
  declarations = notation.parse(`saved record A { n: int } record B { c: C } record C { n: int }`)
  expect names(of_roots(declarations, ["B"])) == ["C", "B"]
  expect of_roots(declarations, ["int"]) fails BadInput { message: "no record is named `int`", .. }
}

test "a number with a leading zero is refused at its field's line, unless it isn't saved" {
  number = each("01", "08", "010", "016", "00", "0".repeat(50) + "16")
  written = each("u8[N]", "u8[2][N]", "*u8[N][2]", "u32:N", "u8 align N", "u8[2] align N")
  text = "record B \{\n n:\n {written.replace("N", number)} }\n"
  expect mistake_in(saved_in, text + `saved record A { b: B }`)
    == "2: the {number} in `n` has a leading zero, which C would read as octal"
  expect of_roots(notation.parse(text), ["B"]) fails BadInput { line: 2, .. }
  expect mistake_in(saved_in, text + `saved record A { b: *B }`) == "none"
}

test "a zero may be anywhere else in a number" {
  expect mistake_in(saved_in, `saved record A { a: u8[10][100] align 1024, b: u32:20 }`) == "none"
}
