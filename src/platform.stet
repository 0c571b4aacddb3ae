// Reads a platform's rules: its byte order, and the size, alignment and meaning of each type.

import ./input { BadInput }
import ./layout { Align, BitFieldRule, Footprint }

pub type ByteOrder = little | big

// How a value's bytes are read. `bytes` is raw data, which has no byte order.
pub type Kind = signed | unsigned | float | pointer | bytes

// `format` tells apart two encodings of one kind, such as the x87 and IEEE long doubles.
pub data Meaning { kind: Kind, format: Text? = none }

// With any other size, the second item of an array would be misaligned.
pub data Scalar { footprint: Footprint, meaning: Meaning }
  where footprint.size > 0 and footprint.size % footprint.align == 0

pub data Platform {
  name: Text,
  byte_order: ByteOrder,
  record_align: Align,  // The least alignment of any record or union.
  bit_fields: BitFieldRule?,
  pointer: Scalar,
  types: Map<Text, Scalar>,
} where pointer.meaning.kind is :pointer

pub fn Meaning.describe(self) -> Text {
  if @format is some(format) { "{@kind.name} ({format})" } else { @kind.name }
}

// The rules that have been read so far.
type Draft {
  name: Text? = none,
  byte_order: ByteOrder? = none,
  record_align: Align? = none,
  bit_fields: BitFieldRule? = none,
  pointer: Scalar? = none,
  types: Map<Text, Scalar> = Map(),
}

type BadRule { message: Text }

table usage(keyword: Str) -> Str {
  "platform"     => "`platform NAME`"
  "byte_order"   => "`byte_order little` or `byte_order big`"
  "record_align" => "`record_align N`"
  "bit_fields"   => "`bit_fields gcc` or `bit_fields msvc`"
  "pointer"      => "`pointer size N align N`"
  "type"         => "`type NAME KIND size N align N`, and then at most `format NAME`"
  else           => "`platform`, `byte_order`, `record_align`, `bit_fields`, `pointer` or `type`"
}

fn parse_name(word: Str) -> Text {
  if not input.is_name(word) {
    fail BadRule { message: "`{word}` isn't a name: use letters, digits and _, but no digit first" }
  }

  word
}

fn parse_align(word: Str) -> Align {
  if word.parse_digits(10) is some(number) and Align.of(number) is some(align) { return align }
  fail BadRule { message: "an alignment must be a power of two, not `{word}`" }
}

fn parse_footprint(size_word: Str, align_word: Str) -> Footprint {
  claim if succeeds { result.size > 0 and result.size % result.align == 0 }

  align = parse_align(align_word)
  if size_word.parse_digits(10) is some(size) and size > 0 and size % align == 0 {
    return Footprint { size, align }
  }

  fail BadRule { message: "a size must be a positive multiple of its alignment, not `{size_word}`" }
}

fn parse_kind(word: Str) -> Kind {
  kinds = Kind.all.map(kind => "{kind.name}").join(", ")
  Kind.from_name(word) else fail BadRule { message: "`{word}` isn't one of the kinds: {kinds}" }
}

fn set_once<T>(edit setting: T?, take value: T, keyword: Str) {
  if setting is not none { fail BadRule { message: "`{keyword}` is given twice" } }
  setting = value
}

fn Draft.add_type(edit self, name: Str, take scalar: Scalar) {
  if @types.has(name) { fail BadRule { message: "the type `{name}` is given twice" } }
  @types[parse_name(name)] = scalar
}

fn Draft.add_rule(edit self, words: [Str]) {
  match words {
    [] => {}
    ["platform", name] => set_once(edit @name, parse_name(name), "platform")
    ["byte_order", "little"] => set_once(edit @byte_order, ByteOrder.little, "byte_order")
    ["byte_order", "big"] => set_once(edit @byte_order, ByteOrder.big, "byte_order")
    ["record_align", align] => set_once(edit @record_align, parse_align(align), "record_align")
    ["bit_fields", "gcc"] => set_once(edit @bit_fields, BitFieldRule.gcc, "bit_fields")
    ["bit_fields", "msvc"] => set_once(edit @bit_fields, BitFieldRule.msvc, "bit_fields")
    ["pointer", "size", size, "align", align] => {
      meaning = Meaning { kind: :pointer }
      set_once(
        edit @pointer,
        Scalar { footprint: parse_footprint(size, align), meaning },
        "pointer",
      )
    }
    ["type", name, kind, "size", size, "align", align] => {
      meaning = Meaning { kind: parse_kind(kind) }
      @add_type(name, Scalar { footprint: parse_footprint(size, align), meaning })
    }
    ["type", name, kind, "size", size, "align", align, "format", format] => {
      meaning = Meaning { kind: parse_kind(kind), format: parse_name(format) }
      @add_type(name, Scalar { footprint: parse_footprint(size, align), meaning })
    }
    [keyword, ..] => fail BadRule { message: "expected {usage(keyword)}" }
  }
}

fn missing(keyword: Str) -> BadInput {
  BadInput { line: none, message: "expected a line that says {usage(keyword)}" }
}

pub fn parse(text: Str) -> Platform {
  var draft = Draft {}
  for index, line in input.normalized(text).lines() {
    (rule, _) = line.cut('#')
    draft.add_rule(rule.words().list()) catch e {
      fail BadInput { line: index + 1, message: e.message }
    }
  }

  Platform {
    name: draft.name else fail missing("platform"),
    byte_order: draft.byte_order else fail missing("byte_order"),
    record_align: draft.record_align else 1,
    bit_fields: draft.bit_fields,
    pointer: draft.pointer else fail missing("pointer"),
    types: draft.types,
  }
}
