// Reads record declarations. Only their syntax is checked here, because any other mistake counts
// only if it reaches saved data.

import scan
import ./input { BadInput }
import ./layout { Shape }

// A field's type as it's written, such as `*Item[4][2]`, which is an array of pointers. Only a
// bit-field, such as `u32:7`, has a width. `align` is the N of an `align N` that follows it.
pub data WrittenType {
  stars: Size,
  name: Text,
  lengths: List<Text>,
  width: Text? = none,
  align: Text? = none,
}

pub data Field { name: Text, line: Int, written: WrittenType }

pub data Declaration { name: Text, line: Int, shape: Shape, is_saved: Bool, fields: List<Field> }

pub WrittenType is Shown {
  fn text(self) -> Text {
    var text = "*".repeat(@stars)
    text.add(@name)
    for length in @lengths { text.add("[{length}]") }
    if @width is some(width) { text.add(":{width}") }
    if @align is some(align) { text.add(" align {align}") }
    text
  }
}

const digits = ascii_set("0123456789")
const indentation = ascii_set(" \t")

const directives: List<Text> = [
  "pragma", "include", "define", "if", "ifdef", "ifndef", "elif", "else", "endif",
]

type Parser { scanner: scan.Scanner, lines: scan.LineIndex }

// Returns the line of the next token.
fn Parser.line(edit self) -> Int {
  _ = @scanner.skip_to_token()
  @lines.line_at(@scanner.offset())
}

fn Parser.expected(edit self, what: Str) -> BadInput {
  BadInput { line: @line(), message: "expected {what}" }
}

fn Parser.eat_keyword(edit self, keyword: Str) -> Bool {
  @scanner.eat_keyword(keyword, input.name_bytes)
}

fn Parser.symbol(edit self, symbol: Str) {
  if not @scanner.eat_token(symbol) { fail @expected("`{symbol}`") }
}

fn Parser.name(edit self, what: Str) -> Text {
  word: Text = @scanner.eat_word(input.name_bytes)
  if word.is_empty() { fail @expected(what) }
  if not input.is_name(word) {
    line = @lines.line_at(@scanner.offset())
    fail BadInput { line, message: "expected {what}, not `{word}`" }
  }

  word
}

fn Parser.number(edit self, what: Str) -> Text {
  number: Text = @scanner.eat_word(digits)
  if number.is_empty() { fail @expected("{what}, in digits") }
  number
}

fn Parser.lengths(edit self) -> List<Text> {
  var lengths = List<Text>()
  while @scanner.eat_token("[") {
    lengths.push(@number("an array's length"))
    @symbol("]")
  }

  lengths
}

// Commas are optional, so an `align` that has a `:` after it is the next field's name.
fn Parser.is_at_align(self) -> Bool {
  var ahead = @scanner
  ahead.eat_keyword("align", input.name_bytes) and not ahead.eat_token(":")
}

fn Parser.align(edit self) -> Text? {
  if not @is_at_align() { return none }
  line = @line()
  _ = @eat_keyword("align")
  number: Text = @scanner.eat_word(digits)
  if number.is_empty() {
    fail BadInput { line, message: "expected a number or `:` after `align`, as in `align 8`" }
  }

  if @is_at_align() { fail @expected("only one `align` on a field") }
  number
}

fn Parser.written_type(edit self) -> WrittenType {
  var stars = 0
  while @scanner.eat_token("*") { stars += 1 }
  name = @name("a type")
  lengths = @lengths()
  if not @scanner.eat_token(":") { return WrittenType { stars, name, lengths, align: @align() } }

  // An array of bit-fields is a mistake only in saved data, whichever way round it's written.
  width = @number("a bit-field's width")
  WrittenType { stars, name, lengths: lengths + @lengths(), width, align: @align() }
}

fn Parser.field(edit self) -> Field {
  line = @line()
  name = @name("a field or `\}`")
  if not @scanner.eat_token(":") {
    fail BadInput { line, message: "expected `:` after `{name}`, as in `health: int`" }
  }

  Field { name, line, written: @written_type() }
}

fn Parser.shape(edit self) -> Shape {
  if @eat_keyword("record") { return :record }
  if @eat_keyword("union") { return :union }
  fail @expected("`record` or `union`")
}

fn Parser.declaration(edit self) -> Declaration {
  line = @line()
  is_saved = @eat_keyword("saved")
  shape = @shape()
  name = @name("the {shape.name}'s name")
  @symbol("\{")

  var fields = List<Field>()
  while not @scanner.eat_token("}") {
    fields.push(@field())
    _ = @scanner.eat_token(",")
  }

  Declaration { name, line, shape, is_saved, fields }
}

// A directive that's copied from C may change a layout, so it mustn't pass for a comment.
fn refuse_directives(source: Str) {
  for index, line in source.lines() {
    rest = line.trim_chars(indentation).strip_prefix("#") else continue
    word = rest[..rest.bytes.skip(0, input.name_bytes)]
    if directives.has(word) {
      fail BadInput {
        line: index + 1,
        message: "directives aren't supported, and `#{word}` is one",
      }
    }
  }
}

pub fn parse(text: Str) -> List<Declaration> {
  source = input.normalized(text)
  refuse_directives(source)
  var parser = Parser {
    scanner: scan.new(source, scan.Comments { line: "#" }),
    lines: scan.LineIndex.new(source),
  }

  var declarations = List<Declaration>()
  while parser.scanner.skip_to_token() is not none { declarations.push(parser.declaration()) }
  declarations
}
