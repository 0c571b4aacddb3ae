// What the two kinds of input file have in common.

// A mistake in an input file. `line` is none if it's about the file as a whole.
pub data BadInput { line: Int?, message: Text }

pub const name_bytes = ascii_set_where(c => c is 'a'..='z' | 'A'..='Z' | '0'..='9' | '_')

pub fn is_name(word: Str) -> Bool {
  first = word.get(0) else return false
  not first.is_digit() and word.bytes.all(byte => name_bytes.has(byte))
}

// Drops a byte-order mark, and ends every line with LF. A comment ends at LF, so in a file from a
// classic Mac it would otherwise hide all the declarations after it.
pub fn normalized(text: Str) -> Text {
  text.trim_prefix("\u{feff}").replace("\r\n", "\n").replace("\r", "\n")
}
