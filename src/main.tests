import server/scenarios { CommandResult, run_command, write_file }
import ./fixtures

const game = `
  saved record Save { version: u8, item: Item }
  union Item { id: long, name: char[9] }
  record Window { handle: *void }
  `

fn with_tool(scene: fn()) {
  files: [(Str, [u8])] = [
    ("game", game),
    ("linux32", fixtures.linux32_file),
    ("linux64", fixtures.linux64_file),
    ("win64", fixtures.win64_file),
  ]

  scenarios.run(main, autostart: false, files: files, scene)
}

fn refused(message: Str) -> CommandResult {
  CommandResult { exit_code: 2, stderr: "savecheck: {message}\n" }
}

test "layout prints the saved records, with their padding" with scenarios {
  expected = `
    Layouts on linux32, little-endian

    union Item: 12 bytes, aligned to 4
      offset  size  field
           0     4  id: long
           0     9  name: char[9]
           9     3  (padding)

    record Save: 16 bytes, aligned to 4
      offset  size  field
           0     1  version: u8
           1     3  (padding)
           4    12  item: Item

    `

  with_tool(() => {
    expect run_command("layout game linux32") == CommandResult { stdout: expected }
  })
}

test "layout prints a record that's named, saved or not" with scenarios {
  with_tool(() => {
    output = run_command("layout game linux64 Window").stdout
    expect output.contains("record Window: 8 bytes") and not output.contains("Save")
    expect run_command("layout game linux64 Door") == refused("game: no record is named `Door`")
  })
}

test "layout says so when nothing is saved" with scenarios {
  with_tool(() => {
    write_file("unsaved", `record Live { id: long }`)
    expect run_command("layout unsaved linux32")
      == CommandResult { stdout: "No record is marked `saved`. Name those to lay out.\n" }
  })
}

test "a mistake is reported with its file and line" with scenarios {
  with_tool(() => {
    write_file("bad", "\nsaved record A \{ n: quad }")
    expect run_command("layout bad linux32")
      == refused("bad:2: `quad` is neither a declared record nor a type of linux32")
    expect run_command("layout game bad").stderr
      .starts_with("savecheck: bad:2: expected `platform`")
    expect run_command("layout gone linux32") == refused("gone: no such file or folder")
    expect run_command("layout game").exit_code == 2
  })
}

test "a comment needn't be UTF-8" with scenarios {
  with_tool(() => {
    write_file("old", concat(["# ", [u8(0x83), 0x5a], "\n", game]))
    expect run_command("layout old linux32") == run_command("layout game linux32")
  })
}

test "check reports a faulty type once, and the cascades that it starts" with scenarios {
  expected = `
    Comparing linux32 -> linux64. Sizes are in bytes, and offsets count from a record's start.

    Faulty types

      union Item
        line 2  id: long  size 4 -> 8, alignment 4 -> 8
        affects Save (saved)

    Shifted and resized fields

      In Item, started by Item.id (line 2)
        field  offset  size
        id     0       4 -> 8

      In Item, started by Item.id (line 2)
        field          offset  size
        (whole union)          12 -> 16

      In Save, started by Item.id (line 2)
        field           offset  size
        item            4 -> 8  12 -> 16
        (whole record)          16 -> 24

    Unused padding

      These bytes are saved with whatever was in memory. That doesn't fail the check.
        after                            linux32       linux64
        the largest alternative of Item  3 bytes at 9  7 bytes at 9
        Save.version                     3 bytes at 1  7 bytes at 1

    FAIL: 1 faulty type.

    `

  with_tool(() => {
    expect run_command("check game linux32 linux64")
      == CommandResult { exit_code: 1, stdout: expected }
  })
}

test "check passes when only unsaved types differ" with scenarios {
  with_tool(() => {
    write_file("safe", `saved record Save { level: int } record Live { id: long, window: HWND }`)
    result = run_command("check safe linux32 linux64")
    expect result.exit_code == 0
    expect result.stdout.ends_with("PASS: 1 saved record would read the same on both platforms.\n")
  })
}

test "check fails when only the byte order differs" with scenarios {
  with_tool(() => {
    write_file("level", `saved record Save { level: int }`)
    write_file("console", fixtures.console_file)
    result = run_command("check level linux32 console")
    expect result.exit_code == 1
    expect result.stdout.ends_with("FAIL: 1 field in the opposite byte order.\n")
  })
}

test "check says so when nothing is saved" with scenarios {
  with_tool(() => {
    write_file("unsaved", `record Live { id: long }`)
    result = run_command("check unsaved linux32 linux64")
    expect result.exit_code == 0 and result.stdout.ends_with("so nothing was checked.\n")
  })
}

test "check refuses a saved type that only one platform has" with scenarios {
  with_tool(() => {
    write_file("bare", "platform bare\nbyte_order little\npointer size 4 align 4")
    expect run_command("check game linux32 bare")
      == refused("game:2: `long` is neither a declared record nor a type of bare")
  })
}

test "check refuses a saved record that's also a platform's type" with scenarios {
  with_tool(() => {
    write_file("clash", `saved record size_t { low: u32 }`)
    expect run_command("check clash linux32 linux64")
      == refused("clash:1: `size_t` is both a declared record and a type of linux32")
  })
}

const hero = `
  saved record Hero {
    tag:   u8
    alive: u32:1
    level: u32:7
    gold:  u32:20
    mood:  u8:3
    keys:  u8:6
    slot:  u8
  }
  `

test "layout prints bit-fields as GCC places them" with scenarios {
  expected = `
    Layouts on linux64, little-endian

    record Hero: 12 bytes, aligned to 4
      offset     size  field
           0        1  tag: u8
         1:0    1 bit  alive: u32:1
         1:1   7 bits  level: u32:7
           2        2  (padding)
         4:0  20 bits  gold: u32:20
         6:4   3 bits  mood: u8:3
         6:7    1 bit  (padding)
         7:0   6 bits  keys: u8:6
         7:6   2 bits  (padding)
           8        1  slot: u8
           9        3  (padding)

    `

  with_tool(() => {
    write_file("hero", hero)
    expect run_command("layout hero linux64") == CommandResult { stdout: expected }
  })
}

test "layout prints bit-fields as MSVC places them" with scenarios {
  expected = `
    Layouts on win64, little-endian

    record Hero: 12 bytes, aligned to 4
      offset     size  field
           0        1  tag: u8
           1        3  (padding)
         4:0    1 bit  alive: u32:1
         4:1   7 bits  level: u32:7
         5:0  20 bits  gold: u32:20
         7:4   4 bits  (padding)
         8:0   3 bits  mood: u8:3
         8:3   5 bits  (padding)
         9:0   6 bits  keys: u8:6
         9:6   2 bits  (padding)
          10        1  slot: u8
          11        1  (padding)

    `

  with_tool(() => {
    write_file("hero", hero)
    expect run_command("layout hero win64") == CommandResult { stdout: expected }
  })
}

test "check refuses a bit-field that's too wide for one platform" with scenarios {
  with_tool(() => {
    write_file("clock", "saved record Clock \{\n  day:   long:32\n  ticks: long:33\n}\n")
    expect run_command("check clock linux64 win64") == refused(
      "clock:3: the bit-field `ticks` is wider than the 32 bits that `long` has on win64"
    )
  })
}
