// Pieces of text that the reports share.

import unicode
import ./layout { BitCount }

pub fn byte_count(count: Int) -> Text {
  if count == 1 { "1 byte" } else { "{count} bytes" }
}

pub fn whole_bytes(bits: BitCount) -> Int { Int(bits / 8) }

pub fn indented(text: Str) -> Text { text.lines().map(line => "  {line}\n").join("") }

// Lines up the rows' cells, and indents them.
pub fn columns(rows: [List<Text>], alignments: [unicode.Align] = []) -> Text {
  indented(unicode.format_table(rows, alignments))
}
