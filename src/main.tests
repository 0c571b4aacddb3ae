import server/scenarios { CommandResult, run_command, write_file }
import ./fixtures

const game = `
  saved record Save { version: u8, item: Item }
  union Item { id: long, name: char[9] }
  record Window { handle: *void }
  `

fn with_tool(scene: fn()) {
  files: [(Str, [u8])] = [
    ("game", game),
    ("linux32", fixtures.linux32_file),
    ("linux64", fixtures.linux64_file),
  ]

  scenarios.run(main, autostart: false, files: files, scene)
}

fn refused(message: Str) -> CommandResult {
  CommandResult { exit_code: 2, stderr: "savecheck: {message}\n" }
}

test "layout prints the saved records, with their padding" with scenarios {
  expected = `
    Layouts on linux32, little-endian

    union Item: 12 bytes, aligned to 4
      offset  size  field
           0     4  id: long
           0     9  name: char[9]
           9     3  (padding)

    record Save: 16 bytes, aligned to 4
      offset  size  field
           0     1  version: u8
           1     3  (padding)
           4    12  item: Item

    `

  with_tool(() => {
    expect run_command("layout game linux32") == CommandResult { stdout: expected }
  })
}

test "layout prints a record that's named, saved or not" with scenarios {
  with_tool(() => {
    output = run_command("layout game linux64 Window").stdout
    expect output.contains("record Window: 8 bytes") and not output.contains("Save")
    expect run_command("layout game linux64 Door") == refused("game: no record is named `Door`")
  })
}

test "a mistake is reported with its file and line" with scenarios {
  with_tool(() => {
    write_file("bad", "\nsaved record A \{ n: quad }")
    expect run_command("layout bad linux32")
      == refused("bad:2: `quad` is neither a declared record nor a type of linux32")
    expect run_command("layout game bad").stderr
      .starts_with("savecheck: bad:2: expected `platform`")
    expect run_command("layout gone linux32") == refused("gone: no such file or folder")
    expect run_command("layout game").exit_code == 2
  })
}

test "a comment needn't be UTF-8" with scenarios {
  with_tool(() => {
    write_file("old", concat(["# ", [u8(0x83), 0x5a], "\n", game]))
    expect run_command("layout old linux32") == run_command("layout game linux32")
  })
}
