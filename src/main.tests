// Runs the whole program, for the tests in commands/.

import server/scenarios { CommandResult, run_command }
import ./fixtures

pub const game = `
  saved record Save { version: u8, item: Item }
  union Item { id: long, name: char[9] }
  record Window { handle: *void }
  `

// Like win64, with every alignment capped at 2.
const zp2 = `
  platform zp2
  byte_order little
  pointer size 8 align 2
  bit_fields msvc
  type wchar_t unsigned size 2 align 2
  type u16 unsigned size 2 align 2
  type u32 unsigned size 4 align 2
  type u64 unsigned size 8 align 2
  type long signed size 4 align 2
  type double float size 8 align 2
  `

// Runs the program with these records in the file `game`. Each example platform is in a file of its
// own name, as is zp2, and `custom` is for any other.
pub fn savecheck(arguments: Str, records: [u8], custom: Str = "") -> CommandResult {
  files: [(Str, [u8])] = [
    ("game", records),
    ("linux32", fixtures.linux32_file),
    ("linux64", fixtures.linux64_file),
    ("win64", fixtures.win64_file),
    ("console", fixtures.console_file),
    ("zp2", zp2),
    ("custom", custom),
  ]

  var ended: CommandResult? = none
  scenarios.run(main, autostart: false, files: files, () => { ended = run_command(arguments) })
  ended else panic("the command was run")
}

pub fn passed(output: Str) -> CommandResult { CommandResult { stdout: output } }
pub fn failed(report: Str) -> CommandResult { CommandResult { exit_code: 1, stdout: report } }

pub fn refused(message: Str) -> CommandResult {
  CommandResult { exit_code: 2, stderr: "savecheck: {message}\n" }
}
