// Reads record declarations. Only their syntax is checked here, because any other mistake counts
// only if it reaches saved data.

import scan
import ./input { BadInput }
import ./layout { Shape }

// A field's type as it's written, such as `*Item[4][2]`, which is an array of pointers.
pub data WrittenType { stars: Size, name: Text, lengths: List<Text> }

pub data Field { name: Text, line: Int, written: WrittenType }

pub data Declaration { name: Text, line: Int, shape: Shape, is_saved: Bool, fields: List<Field> }

pub WrittenType is Shown {
  fn text(self) -> Text {
    "*".repeat(@stars) + @name + @lengths.map(length => "[{length}]").join("")
  }
}

const digits = ascii_set("0123456789")

type Parser { scanner: scan.Scanner, lines: scan.LineIndex }

// Returns the line of the next token.
fn Parser.line(edit self) -> Int {
  _ = @scanner.skip_to_token()
  @lines.line_at(@scanner.offset())
}

fn Parser.expected(edit self, what: Str) -> BadInput {
  BadInput { line: @line(), message: "expected {what}" }
}

fn Parser.eat_keyword(edit self, keyword: Str) -> Bool {
  @scanner.eat_keyword(keyword, input.name_bytes)
}

fn Parser.symbol(edit self, symbol: Str) {
  if not @scanner.eat_token(symbol) { fail @expected("`{symbol}`") }
}

fn Parser.name(edit self, what: Str) -> Text {
  word: Text = @scanner.eat_word(input.name_bytes)
  if word.is_empty() { fail @expected(what) }
  if not input.is_name(word) {
    line = @lines.line_at(@scanner.offset())
    fail BadInput { line, message: "expected {what}, not `{word}`" }
  }

  word
}

fn Parser.written_type(edit self) -> WrittenType {
  var stars = 0, lengths = List<Text>()
  while @scanner.eat_token("*") { stars += 1 }
  name = @name("a type")
  while @scanner.eat_token("[") {
    length: Text = @scanner.eat_word(digits)
    if length.is_empty() { fail @expected("an array's length, in digits") }
    lengths.push(length)
    @symbol("]")
  }

  WrittenType { stars, name, lengths }
}

fn Parser.field(edit self) -> Field {
  line = @line()
  name = @name("a field or `\}`")
  if not @scanner.eat_token(":") {
    fail BadInput { line, message: "expected `:` after `{name}`, as in `health: int`" }
  }

  Field { name, line, written: @written_type() }
}

fn Parser.shape(edit self) -> Shape {
  if @eat_keyword("record") { return :record }
  if @eat_keyword("union") { return :union }
  fail @expected("`record` or `union`")
}

fn Parser.declaration(edit self) -> Declaration {
  line = @line()
  is_saved = @eat_keyword("saved")
  shape = @shape()
  name = @name("the {shape.name}'s name")
  @symbol("\{")

  var fields = List<Field>()
  while not @scanner.eat_token("}") {
    fields.push(@field())
    _ = @scanner.eat_token(",")
  }

  Declaration { name, line, shape, is_saved, fields }
}

pub fn parse(text: Str) -> List<Declaration> {
  source = input.normalized(text)
  var parser = Parser {
    scanner: scan.new(source, scan.Comments { line: "#" }),
    lines: scan.LineIndex.new(source),
  }

  var declarations = List<Declaration>()
  while parser.scanner.skip_to_token() is not none { declarations.push(parser.declaration()) }
  declarations
}
