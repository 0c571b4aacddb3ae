// The example platforms, and helpers for every module's tests.

import ./input { BadInput }
import ./measure { Comparison }
import ./notation
import ./platform { Meaning, Platform }
import ./schema

pub const linux32_file: [u8] = embed "../examples/linux32.platform"
pub const linux64_file: [u8] = embed "../examples/linux64.platform"
pub const console_file: [u8] = embed "../examples/console.platform"
pub const win64_file: [u8] = embed "../examples/win64.platform"

pub fn linux32() -> Platform { platform.parse(linux32_file.utf8_lossy()) }
pub fn linux64() -> Platform { platform.parse(linux64_file.utf8_lossy()) }
pub fn console() -> Platform { platform.parse(console_file.utf8_lossy()) }
pub fn win64() -> Platform { platform.parse(win64_file.utf8_lossy()) }

pub fn linux32_with(name: Str, take meaning: Meaning) -> Platform {
  var changed = linux32()
  edit scalar = changed.types.get(name) else panic("linux32 has this type")
  scalar.meaning = meaning
  changed
}

pub fn compared(text: Str, take a: Platform, take b: Platform) -> Comparison {
  measure.compare(schema.of_saved(notation.parse(text)), a, b)
}

// Returns the line and the message with which `read` refuses the text, or "none" if it doesn't.
pub fn mistake_in<T>(read: fn(Str) -> T fails BadInput, text: Str) -> Text {
  _ = read(text) catch e { return "{e.line else 0}: {e.message}" }
  "none"
}
