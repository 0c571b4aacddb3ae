import server/scenarios { CommandResult, run_command }
import ./fixtures

with scenarios

const game = `
  saved record Save { version: u8, item: Item }
  union Item { id: long, name: char[9] }
  record Window { handle: *void }
  `

// Like win64, with every alignment capped at 2.
const zp2 = `
  platform zp2
  byte_order little
  pointer size 8 align 2
  bit_fields msvc
  type u16 unsigned size 2 align 2
  type u32 unsigned size 4 align 2
  type long signed size 4 align 2
  type double float size 8 align 2
  `

// Runs the program with these records in the file `game`. Each example platform is in a file of its
// own name, as is zp2, and `custom` is for any other.
fn savecheck(arguments: Str, records: [u8], custom: Str = "") -> CommandResult {
  files: [(Str, [u8])] = [
    ("game", records),
    ("linux32", fixtures.linux32_file),
    ("linux64", fixtures.linux64_file),
    ("win64", fixtures.win64_file),
    ("console", fixtures.console_file),
    ("zp2", zp2),
    ("custom", custom),
  ]

  var ended: CommandResult? = none
  scenarios.run(main, autostart: false, files: files, () => { ended = run_command(arguments) })
  ended else panic("the command was run")
}

fn passed(output: Str) -> CommandResult { CommandResult { stdout: output } }
fn failed(report: Str) -> CommandResult { CommandResult { exit_code: 1, stdout: report } }

fn refused(message: Str) -> CommandResult {
  CommandResult { exit_code: 2, stderr: "savecheck: {message}\n" }
}

test "layout prints the saved records, with their padding" {
  expected = `
    Layouts on linux32, little-endian

    union Item: 12 bytes, aligned to 4
      offset  size  field
           0     4  id: long
           0     9  name: char[9]
           9     3  (padding)

    record Save: 16 bytes, aligned to 4
      offset  size  field
           0     1  version: u8
           1     3  (padding)
           4    12  item: Item

    `

  expect savecheck("layout game linux32", game) == passed(expected)
}

test "layout prints a record that's named, saved or not" {
  output = savecheck("layout game linux64 Window", game).stdout
  expect output.contains("record Window: 8 bytes") and not output.contains("Save")
  expect savecheck("layout game linux64 Door", game) == refused("game: no record is named `Door`")
}

test "layout says so when nothing is saved" {
  records = `record Live { id: long }`
  expect savecheck("layout game linux32", records)
    == passed("No record is marked `saved`. Name those to lay out.\n")
}

test "a mistake is reported with its file and line" {
  bad = "\nsaved record A \{ n: quad }"
  expect savecheck("layout custom linux32", game, custom: bad)
    == refused("custom:2: `quad` is neither a declared record nor a type of linux32")
  expect savecheck("layout game custom", game, custom: bad).stderr
    .starts_with("savecheck: custom:2: expected `platform`")
  expect savecheck("layout gone linux32", game) == refused("gone: no such file or folder")
  expect savecheck("layout game", game).exit_code == 2
}

test "a comment needn't be UTF-8" {
  records = concat(["# ", [u8(0x83), 0x5a], "\n", game])
  expect savecheck("layout game linux32", records) == savecheck("layout game linux32", game)
}

test "check reports a faulty type once, and the cascades that it starts" {
  expected = `
    Comparing linux32 -> linux64. Sizes are in bytes, and offsets count from a record's start.

    Faulty types

      union Item
        line 2  id: long  size 4 -> 8, alignment 4 -> 8
        affects Save (saved)

    Shifted and resized fields

      In Item, started by Item.id (line 2)
        field  offset  size
        id     0       4 -> 8

      In Item, started by Item.id (line 2)
        field          offset  size
        (whole union)          12 -> 16

      In Save, started by Item.id (line 2)
        field           offset  size
        item            4 -> 8  12 -> 16
        (whole record)          16 -> 24

    Unused padding

      These bytes are saved with whatever was in memory. That doesn't fail the check.
        after                            linux32       linux64
        the largest alternative of Item  3 bytes at 9  7 bytes at 9
        Save.version                     3 bytes at 1  7 bytes at 1

    FAIL: 1 faulty type.

    `

  expect savecheck("check game linux32 linux64", game) == failed(expected)
}

test "check passes when only unsaved types differ" {
  records = `saved record Save { level: int } record Live { id: long, window: HWND }`
  result = savecheck("check game linux32 linux64", records)
  expect result.exit_code == 0
  expect result.stdout.ends_with("PASS: 1 saved record would read the same on both platforms.\n")
}

test "check fails when only the byte order differs" {
  records = `saved record Save { level: int }`
  result = savecheck("check game linux32 console", records)
  expect result.exit_code == 1
  expect result.stdout.ends_with("FAIL: 1 field in the opposite byte order.\n")
}

test "check says so when nothing is saved" {
  records = `record Live { id: long }`
  result = savecheck("check game linux32 linux64", records)
  expect result.exit_code == 0 and result.stdout.ends_with("so nothing was checked.\n")
}

test "check refuses a saved type that only one platform has" {
  bare = "platform bare\nbyte_order little\npointer size 4 align 4"
  expect savecheck("check game linux32 custom", game, custom: bare)
    == refused("game:2: `long` is neither a declared record nor a type of bare")
}

test "check refuses a saved record that's also a platform's type" {
  records = `saved record size_t { low: u32 }`
  expect savecheck("check game linux32 linux64", records)
    == refused("game:1: `size_t` is both a declared record and a type of linux32")
}

const hero = `
  saved record Hero {
    tag:   u8
    alive: u32:1
    level: u32:7
    gold:  u32:20
    mood:  u8:3
    keys:  u8:6
    slot:  u8
  }
  `

test "layout prints bit-fields as GCC places them" {
  expected = `
    Layouts on linux64, little-endian

    record Hero: 12 bytes, aligned to 4
      offset     size  field
           0        1  tag: u8
         1:0    1 bit  alive: u32:1
         1:1   7 bits  level: u32:7
           2        2  (padding)
         4:0  20 bits  gold: u32:20
         6:4   3 bits  mood: u8:3
         6:7    1 bit  (padding)
         7:0   6 bits  keys: u8:6
         7:6   2 bits  (padding)
           8        1  slot: u8
           9        3  (padding)

    `

  expect savecheck("layout game linux64", hero) == passed(expected)
}

test "layout prints bit-fields as MSVC places them" {
  expected = `
    Layouts on win64, little-endian

    record Hero: 12 bytes, aligned to 4
      offset     size  field
           0        1  tag: u8
           1        3  (padding)
         4:0    1 bit  alive: u32:1
         4:1   7 bits  level: u32:7
         5:0  20 bits  gold: u32:20
         7:4   4 bits  (padding)
         8:0   3 bits  mood: u8:3
         8:3   5 bits  (padding)
         9:0   6 bits  keys: u8:6
         9:6   2 bits  (padding)
          10        1  slot: u8
          11        1  (padding)

    `

  expect savecheck("layout game win64", hero) == passed(expected)
}

test "check refuses a bit-field that's too wide for one platform" {
  records = "saved record Clock \{\n  day:   long:32\n  ticks: long:33\n}\n"
  expect savecheck("check game linux64 win64", records)
    == refused("game:3: the bit-field `ticks` is wider than the 32 bits that `long` has on win64")
}

test "check traces a holder's cascade to the bit-field that moves" {
  records = `
    record Flags {
      alive: u8:1
      level: u32:7
      gold:  u32:20
    }
    saved record Save {
      party: Flags[2]
      score: u32
    }
    `
  expected = `
    Comparing linux64 -> win64. Sizes are in bytes, and offsets count from a record's start.

    Faulty types

      record Flags
        line 3  level: u32:7  bit_fields gcc -> msvc
        affects Save (saved)

    Shifted and resized fields

      In Flags, started by Flags.level (line 3)
        field           offset      size
        level           0:1 -> 4:0  7 bits
        gold            1:0 -> 4:7  20 bits
        (whole record)              4 -> 8

      In Save, started by Flags.level (line 3)
        field           offset   size
        party           0        8 -> 16
        score           8 -> 16  4
        (whole record)           12 -> 20

    Unused padding

      These bytes are saved with whatever was in memory. That doesn't fail the check.
        after        linux64        win64
        Flags.alive  none           31 bits at 0:1
        Flags.gold   4 bits at 3:4  5 bits at 7:3

    FAIL: 1 faulty type.

    `

  expect savecheck("check game linux64 win64", records) == failed(expected)
}

test "check names one bit-field of each group that moves something" {
  records = `
    saved record Door {
      open:  u32:1
      lock:  u32:4
      key:   u8
      room:  u32
      red:   u16:5
      green: u16:6
      owner: u32
      hinge: u8:2
      wear:  u16:9
    }
    `
  expected = `
    Comparing linux64 -> win64. Sizes are in bytes, and offsets count from a record's start.

    Faulty types

      record Door (saved)
        line 3   lock: u32:4  bit_fields gcc -> msvc
        line 10  wear: u16:9  bit_fields gcc -> msvc

    Shifted and resized fields

      In Door, started by Door.lock (line 3)
      and added to by Door.wear (line 10)
        field           offset        size
        key             1 -> 4        1
        room            4 -> 8        4
        red             8:0 -> 12:0   5 bits
        green           8:5 -> 12:5   6 bits
        owner           12 -> 16      4
        hinge           16:0 -> 20:0  2 bits
        wear            16:2 -> 22:0  9 bits
        (whole record)                20 -> 24

    Unused padding

      These bytes are saved with whatever was in memory. That doesn't fail the check.
        after       linux64          win64
        Door.lock   3 bits at 0:5    27 bits at 0:5
        Door.key    2 bytes at 2     3 bytes at 5
        Door.green  21 bits at 9:3   21 bits at 13:3
        Door.hinge  none             14 bits at 20:2
        Door.wear   21 bits at 17:3  7 bits at 23:1

    FAIL: 1 faulty type.

    `

  expect savecheck("check game linux64 win64", records) == failed(expected)
}

test "check passes bit-fields whose rule and type differ, if nothing moves" {
  records = `
    record Flags { alive: u32:1, level: u32:7, gold: u32:24 }
    union Word { raw: u32, flags: Flags }
    record Luck { roll: long:5, bonus: long:27, seed: u32 }
    saved record Save { word: Word, turn: u32, luck: Luck }
    record Debug { mask: u8:9, none: u32:0 }
    `
  expected = `
    Comparing linux64 -> win64. Sizes are in bytes, and offsets count from a record's start.

    PASS: 1 saved record would read the same on both platforms.

    `

  expect savecheck("check game linux64 win64", records) == passed(expected)
}

test "check names a bit-field's unit and its meaning" {
  records = `
    saved record Quest {
      stage: long:5
      tries: int:5
      mark:  char:4
    }
    `
  handheld = `
    platform handheld
    byte_order little
    pointer size 8 align 8
    bit_fields msvc
    type char unsigned size 1 align 1
    type u8 unsigned size 1 align 1
    type u16 unsigned size 2 align 2
    type u32 unsigned size 4 align 4
    type int signed size 4 align 4
    type long signed size 8 align 8
    `
  expected = `
    Comparing win64 -> handheld. Sizes are in bytes, and offsets count from a record's start.

    Faulty types

      record Quest (saved)
        line 2  stage: long:5  unit 4 -> 8, alignment 4 -> 8
        line 4  mark: char:4   signed -> unsigned

    Shifted and resized fields

      In Quest, started by Quest.stage (line 2)
        field           offset       size
        tries           0:5 -> 8:0   5 bits
        mark            4:0 -> 12:0  4 bits
        (whole record)               8 -> 16

    Unused padding

      These bytes are saved with whatever was in memory. That doesn't fail the check.
        after        win64           handheld
        Quest.stage  none            59 bits at 0:5
        Quest.tries  22 bits at 1:2  27 bits at 8:5
        Quest.mark   28 bits at 4:4  28 bits at 12:4

    FAIL: 1 faulty type.

    `

  expect savecheck("check game win64 custom", records, custom: handheld) == failed(expected)
}

test "check lists the bit-fields that byte order reverses" {
  records = `
    record Flags { alive: u8:1, mood: u8:7 }
    record Colour { red: u32:8, green: u32:8, blue: u32:8, alpha: u32:8 }
    saved record Save { tint: Colour, flags: Flags, score: u16 }
    `
  expected = `
    Comparing linux32 -> console. Sizes are in bytes, and offsets count from a record's start.

    Byte order

      byte_order little -> big reverses the numbers in these fields
        Flags  alive, mood
        Save   score
        affects Flags, Save (saved)

      A loader has to move these records' bit-fields one by one: Flags

    Unused padding

      These bytes are saved with whatever was in memory. That doesn't fail the check.
        after       linux32      console
        Save.flags  1 byte at 5  1 byte at 5

    FAIL: 3 fields in the opposite byte order.

    `

  expect savecheck("check game linux32 console", records) == failed(expected)
}

test "layout aligns an array as a whole, and keeps its size" {
  records = `
    saved record Body {
      tag:  u8
      pos:  float[3] align 16
      mass: float
      rest: u8:3
      kind: u8 align 2
    }
    `
  expected = `
    Layouts on linux32, little-endian

    record Body: 48 bytes, aligned to 16
      offset     size  field
           0        1  tag: u8
           1       15  (padding)
          16       12  pos: float[3] align 16
          28        4  mass: float
        32:0   3 bits  rest: u8:3
        32:3  13 bits  (padding)
          34        1  kind: u8 align 2
          35       13  (padding)

    `

  expect savecheck("layout game linux32", records) == passed(expected)
}

test "layout aligns an alternative, a record and a pointer, and no others" {
  records = `
    record Pair { x: u16, y: u8 }
    union Slot {
      code: u8[5] align 8
      pair: Pair
    }
    saved record Bag {
      count: u8
      first: Pair align 4
      other: Pair
      slots: Slot[2]
      owner: *Hero align 32
    }
    `
  expected = `
    Layouts on linux64, little-endian

    record Pair: 4 bytes, aligned to 2
      offset  size  field
           0     2  x: u16
           2     1  y: u8
           3     1  (padding)

    union Slot: 8 bytes, aligned to 8
      offset  size  field
           0     5  code: u8[5] align 8
           0     4  pair: Pair
           5     3  (padding)

    record Bag: 64 bytes, aligned to 32
      offset  size  field
           0     1  count: u8
           1     3  (padding)
           4     4  first: Pair align 4
           8     4  other: Pair
          12     4  (padding)
          16    16  slots: Slot[2]
          32     8  owner: *Hero align 32
          40    24  (padding)

    `

  expect savecheck("layout game linux64", records) == passed(expected)
}

test "check refuses an alignment that isn't a power of two" {
  records = "saved record Body \{\n  tag: u8\n  pos: float[3] align 12\n}\n"
  expect savecheck("check game linux32 linux64", records)
    == refused("game:3: the alignment of `pos` must be a power of two below 2^63, not 12")
}

test "layout refuses an alignment on a bit-field" {
  records = `
    saved record Hero {
      tag:   u8
      alive: u32:1
      level: u32:7 align 8
    }
    `

  expect savecheck("layout game win64", records)
    == refused("game:4: the bit-field `level` can't have an `align`")
}

test "check takes align as a name, and ignores unsaved alignments" {
  records = `
    record align { x: u8 }
    saved record Label { size: u8 align: u8 wrap: align align 4 pad: u8[3] }
    record Unsaved { a: u8 align 3, b: u8:1 align 4 }
    `
  expected = `
    Comparing linux64 -> win64. Sizes are in bytes, and offsets count from a record's start.

    Unused padding

      These bytes are saved with whatever was in memory. That doesn't fail the check.
        after        linux64       win64
        Label.align  2 bytes at 2  2 bytes at 2

    PASS: 1 saved record would read the same on both platforms.

    `

  expect savecheck("check game linux64 win64", records) == passed(expected)
}

test "check passes fields that state the stricter alignment" {
  records = `
    record Hero {
      id:     u32
      seed:   u64 align 8
      level:  u8
      played: double align 8
    }
    saved record Save {
      version: u32
      party:   Hero[4]
      crc:     u32
    }
    `
  expected = `
    Comparing linux32 -> linux64. Sizes are in bytes, and offsets count from a record's start.

    Unused padding

      These bytes are saved with whatever was in memory. That doesn't fail the check.
        after         linux32         linux64
        Hero.id       4 bytes at 4    4 bytes at 4
        Hero.level    7 bytes at 17   7 bytes at 17
        Save.version  4 bytes at 4    4 bytes at 4
        Save.crc      4 bytes at 140  4 bytes at 140

    PASS: 1 saved record would read the same on both platforms.

    `

  expect savecheck("check game linux32 linux64", records) == passed(expected)
}

test "check gives only the size of a field whose alignment is mended" {
  records = `
    saved record Item {
      kind:  u32
      id:    long align 8
      count: u16
      stamp: u64 align 8
    }
    `
  expected = `
    Comparing linux32 -> linux64. Sizes are in bytes, and offsets count from a record's start.

    Faulty types

      record Item (saved)
        line 3  id: long align 8  size 4 -> 8

    Shifted and resized fields

      In Item, started by Item.id (line 3)
        field           offset    size
        id              8         4 -> 8
        count           12 -> 16  2
        stamp           16 -> 24  8
        (whole record)            24 -> 32

    Unused padding

      These bytes are saved with whatever was in memory. That doesn't fail the check.
        after       linux32        linux64
        Item.kind   4 bytes at 4   4 bytes at 4
        Item.count  2 bytes at 14  6 bytes at 18

    FAIL: 1 faulty type.

    `

  expect savecheck("check game linux32 linux64", records) == failed(expected)
}

test "check leaves out a holder that mends a record's alignment" {
  records = `
    record Clock { ticks: u64 }
    saved record Mended {
      version: u32
      clock:   Clock align 8
    }
    saved record Unmended {
      version: u32
      clock:   Clock
    }
    `
  expected = `
    Comparing linux32 -> linux64. Sizes are in bytes, and offsets count from a record's start.

    Faulty types

      record Clock
        line 1  ticks: u64  alignment 4 -> 8
        affects Unmended (saved)

    Shifted and resized fields

      In Unmended, started by Clock.ticks (line 1)
        field           offset  size
        clock           4 -> 8  8
        (whole record)          12 -> 16

    Unused padding

      These bytes are saved with whatever was in memory. That doesn't fail the check.
        after             linux32       linux64
        Mended.version    4 bytes at 4  4 bytes at 4
        Unmended.version  none          4 bytes at 4

    FAIL: 1 faulty type.

    `

  expect savecheck("check game linux32 linux64", records) == failed(expected)
}

test "check refuses a packed record" {
  records = `
    #pragma pack(1)
    saved record S { flags: u32:4, gold: u32 }
    `

  expect savecheck("check game linux64 win64", records)
    == refused("game:1: directives aren't supported, and `#pragma` is one")
}

test "layout refuses a directive in a record that isn't saved" {
  records = `
    saved record S { gold: u32 }
    record Unused {
      id: u32
      #ifdef _WIN32
      handle: u64
      #endif
    }
    `

  expect savecheck("layout game linux64", records)
    == refused("game:4: directives aren't supported, and `#ifdef` is one")
}

test "check passes comments that look like directives, and an unsaved 010" {
  records = `
    # if the hero dies, this stays
    #iffy, but a comment
    saved record S {
      gold: u32  #pragma once had a use
      name: u8[10]
    }
    record Unused { n: u8[010] }
    `
  expected = `
    Comparing linux32 -> linux64. Sizes are in bytes, and offsets count from a record's start.

    Unused padding

      These bytes are saved with whatever was in memory. That doesn't fail the check.
        after   linux32        linux64
        S.name  2 bytes at 14  2 bytes at 14

    PASS: 1 saved record would read the same on both platforms.

    `

  expect savecheck("check game linux32 linux64", records) == passed(expected)
}

test "check refuses a length with a leading zero" {
  records = "saved record S \{\n  name: u8[014]\n  stamp: u64\n}\n"
  expect savecheck("check game linux32 linux64", records)
    == refused("game:2: the 014 in `name` has a leading zero, which C would read as octal")
}

test "check says that a type affects a record where its alignment only ties" {
  records = `
    record Time { t: u64 }
    saved record A { tag: u32, t: Time }
    saved record B { id: u64, t: Time, flag: u8 }
    `
  expected = `
    Comparing linux32 -> linux64. Sizes are in bytes, and offsets count from a record's start.

    Faulty types

      record Time
        line 1  t: u64  alignment 4 -> 8
        affects A (saved), B (saved)

      record B (saved)
        line 3  id: u64  alignment 4 -> 8

    Shifted and resized fields

      In A, started by Time.t (line 1)
        field           offset  size
        t               4 -> 8  8
        (whole record)          12 -> 16

      In B, started by B.id (line 3)
        field           offset  size
        (whole record)          20 -> 24

    Unused padding

      These bytes are saved with whatever was in memory. That doesn't fail the check.
        after   linux32        linux64
        A.tag   none           4 bytes at 4
        B.flag  3 bytes at 17  7 bytes at 17

    FAIL: 2 faulty types.

    `

  expect savecheck("check game linux32 linux64", records) == failed(expected)
}

test "check reports each declaration that ties for an alignment, at any depth" {
  records = `
    record A { x: u64 }
    record B { y: double, z: u64, fixed: u32[2] }
    record M { a: A, b: B }
    record S { t: u32, m: M }
    saved record Game { s: S }
    saved record Even { b: B, a: A }
    `
  expected = `
    Comparing linux32 -> linux64. Sizes are in bytes, and offsets count from a record's start.

    Faulty types

      record A
        line 1  x: u64  alignment 4 -> 8
        affects S, Game (saved)

      record B
        line 2  y: double  alignment 4 -> 8
        line 2  z: u64     alignment 4 -> 8
        affects S, Game (saved)

    Shifted and resized fields

      In S, started by A.x (line 1)
        field           offset  size
        m               4 -> 8  32
        (whole record)          36 -> 40

      In Game, started by A.x (line 1)
        field           offset  size
        s               0       36 -> 40
        (whole record)          36 -> 40

    Unused padding

      These bytes are saved with whatever was in memory. That doesn't fail the check.
        after  linux32  linux64
        S.t    none     4 bytes at 4

    FAIL: 2 faulty types.

    `

  expect savecheck("check game linux32 linux64", records) == failed(expected)
}

test "check puts a resize down to alignment if the last bit-field is harmless" {
  records = `
    saved record S { t: double, flag: u32:1 }
    `
  expected = `
    Comparing zp2 -> linux64. Sizes are in bytes, and offsets count from a record's start.

    Faulty types

      record S (saved)
        line 1  t: double  alignment 2 -> 8

    Shifted and resized fields

      In S, started by S.t (line 1)
        field           offset  size
        (whole record)          12 -> 16

    Unused padding

      These bytes are saved with whatever was in memory. That doesn't fail the check.
        after   zp2             linux64
        S.flag  31 bits at 8:1  63 bits at 8:1

    FAIL: 1 faulty type.

    `

  expect savecheck("check game zp2 linux64", records) == failed(expected)
}

test "check blames a last bit-field only where its placing matters" {
  records = `
    saved record Quiet {
      id: long
      flag: u32:1
    }
    saved record Loud {
      tag: u16
      flag: u32:1
    }
    `
  expected = `
    Comparing zp2 -> linux64. Sizes are in bytes, and offsets count from a record's start.

    Faulty types

      record Quiet (saved)
        line 2  id: long  size 4 -> 8, alignment 2 -> 8

      record Loud (saved)
        line 7  flag: u32:1  bit_fields msvc -> gcc, alignment 2 -> 4

    Shifted and resized fields

      In Quiet, started by Quiet.id (line 2)
        field           offset      size
        id              0           4 -> 8
        flag            4:0 -> 8:0  1 bit
        (whole record)              8 -> 16

      In Loud, started by Loud.flag (line 7)
        field           offset  size
        (whole record)          6 -> 4

    Unused padding

      These bytes are saved with whatever was in memory. That doesn't fail the check.
        after       zp2             linux64
        Quiet.flag  31 bits at 4:1  63 bits at 8:1
        Loud.flag   31 bits at 2:1  15 bits at 2:1

    FAIL: 2 faulty types.

    `

  expect savecheck("check game zp2 linux64", records) == failed(expected)
}
