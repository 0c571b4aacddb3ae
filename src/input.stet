// What the two kinds of input file have in common.

// A mistake in an input file. `line` is none if it's about the file as a whole.
pub data BadInput { line: Int?, message: Text }

pub const name_bytes = ascii_set_where(c => c is 'a'..='z' | 'A'..='Z' | '0'..='9' | '_')

pub fn is_name(word: Str) -> Bool {
  first = word.get(0) else return false
  not first.is_digit() and word.bytes.all(byte => name_bytes.has(byte))
}

// Editors on Windows often begin a file with this mark.
pub fn without_byte_order_mark(text: Str) -> Str { text.trim_prefix("\u{feff}") }
