// Pieces of text that the reports share.

import unicode
import ./layout { Member, Span }

pub fn byte_count(count: Int) -> Text {
  if count == 1 { "1 byte" } else { "{count} bytes" }
}

// Whether a span's offset and size are written in bytes or in bits.
pub type Scale = bytes | bits

pub fn field_scale(member: Member) -> Scale {
  if member.bit_field is none { :bytes } else { :bits }
}

// Padding always ends at a whole byte, but it may start inside one.
pub fn padding_scale(span: Span) -> Scale {
  if span.offset % 8 == 0 { :bytes } else { :bits }
}

pub fn offset(span: Span, scale: Scale) -> Text {
  byte = Int(span.offset / 8)
  match scale {
    :bytes => "{byte}"
    :bits => "{byte}:{span.offset % 8}"
  }
}

// A size in bytes is a bare number.
pub fn size(span: Span, scale: Scale) -> Text {
  match scale {
    :bytes => "{Int(span.size / 8)}"
    :bits => if span.size == 1 { "1 bit" } else { "{span.size} bits" }
  }
}

pub fn indented(text: Str) -> Text {
  var output = ""
  for line in text.lines() { output.add("  {line}\n") }
  output
}

// Lines up the rows' cells, and indents them.
pub fn columns(rows: [List<Text>], alignments: [unicode.Align] = []) -> Text {
  indented(unicode.format_table(rows, alignments))
}
