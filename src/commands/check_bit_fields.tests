// What `savecheck check` prints for bit-fields.

import server/scenarios
import ../main { failed, passed, savecheck }

with scenarios

test "check passes bit-fields whose rule and type differ, if nothing moves" {
  records = `
    record Flags { alive: u32:1, level: u32:7, gold: u32:24 }
    union Word { raw: u32, flags: Flags }
    record Luck { roll: long:5, bonus: long:27, seed: u32 }
    saved record Save { word: Word, turn: u32, luck: Luck }
    record Debug { mask: u8:9, none: u32:0 }
    `
  expected = `
    Comparing linux64 -> win64. Sizes are in bytes, and offsets count from a record's start.

    PASS: 1 saved record would read the same on both platforms.

    `

  expect savecheck("check game linux64 win64", records) == passed(expected)
}

test "check traces a holder's cascade to the bit-field that moves" {
  records = `
    record Flags {
      alive: u8:1
      level: u32:7
      gold:  u32:20
    }
    saved record Save {
      party: Flags[2]
      score: u32
    }
    `
  expected = `
    Comparing linux64 -> win64. Sizes are in bytes, and offsets count from a record's start.

    Faulty types

      record Flags
        line 3  level: u32:7  bit_fields gcc -> msvc
        affects Save (saved)

    Shifted and resized fields

      In Flags, started by Flags.level (line 3)
        field           offset      size
        level           0:1 -> 4:0  7 bits
        gold            1:0 -> 4:7  20 bits
        (whole record)              4 -> 8

      In Save, started by Flags.level (line 3)
        field           offset   size
        party           0        8 -> 16
        score           8 -> 16  4
        (whole record)           12 -> 20

    Unused padding

      These bytes are saved with whatever was in memory. That doesn't fail the check.
        after        linux64        win64
        Flags.alive  none           31 bits at 0:1
        Flags.gold   4 bits at 3:4  5 bits at 7:3

    FAIL: 1 faulty type.

    `

  expect savecheck("check game linux64 win64", records) == failed(expected)
}

test "check names one bit-field of each group that moves something" {
  records = `
    saved record Door {
      open:  u32:1
      lock:  u32:4
      key:   u8
      room:  u32
      red:   u16:5
      green: u16:6
      owner: u32
      hinge: u8:2
      wear:  u16:9
    }
    `
  expected = `
    Comparing linux64 -> win64. Sizes are in bytes, and offsets count from a record's start.

    Faulty types

      record Door (saved)
        line 3   lock: u32:4  bit_fields gcc -> msvc
        line 10  wear: u16:9  bit_fields gcc -> msvc

    Shifted and resized fields

      In Door, started by Door.lock (line 3)
      and added to by Door.wear (line 10)
        field           offset        size
        key             1 -> 4        1
        room            4 -> 8        4
        red             8:0 -> 12:0   5 bits
        green           8:5 -> 12:5   6 bits
        owner           12 -> 16      4
        hinge           16:0 -> 20:0  2 bits
        wear            16:2 -> 22:0  9 bits
        (whole record)                20 -> 24

    Unused padding

      These bytes are saved with whatever was in memory. That doesn't fail the check.
        after       linux64          win64
        Door.lock   3 bits at 0:5    27 bits at 0:5
        Door.key    2 bytes at 2     3 bytes at 5
        Door.green  21 bits at 9:3   21 bits at 13:3
        Door.hinge  none             14 bits at 20:2
        Door.wear   21 bits at 17:3  7 bits at 23:1

    FAIL: 1 faulty type.

    `

  expect savecheck("check game linux64 win64", records) == failed(expected)
}

test "check names a bit-field's unit and its meaning" {
  records = `
    saved record Quest {
      stage: long:5
      tries: int:5
      mark:  char:4
    }
    `
  handheld = `
    platform handheld
    byte_order little
    pointer size 8 align 8
    bit_fields msvc
    type char unsigned size 1 align 1
    type u8 unsigned size 1 align 1
    type u16 unsigned size 2 align 2
    type u32 unsigned size 4 align 4
    type int signed size 4 align 4
    type long signed size 8 align 8
    `
  expected = `
    Comparing win64 -> handheld. Sizes are in bytes, and offsets count from a record's start.

    Faulty types

      record Quest (saved)
        line 2  stage: long:5  unit 4 -> 8, alignment 4 -> 8
        line 4  mark: char:4   signed -> unsigned

    Shifted and resized fields

      In Quest, started by Quest.stage (line 2)
        field           offset       size
        tries           0:5 -> 8:0   5 bits
        mark            4:0 -> 12:0  4 bits
        (whole record)               8 -> 16

    Unused padding

      These bytes are saved with whatever was in memory. That doesn't fail the check.
        after        win64           handheld
        Quest.stage  none            59 bits at 0:5
        Quest.tries  22 bits at 1:2  27 bits at 8:5
        Quest.mark   28 bits at 4:4  28 bits at 12:4

    FAIL: 1 faulty type.

    `

  expect savecheck("check game win64 custom", records, custom: handheld) == failed(expected)
}

test "check lists the bit-fields that byte order reverses" {
  records = `
    record Flags { alive: u8:1, mood: u8:7 }
    record Colour { red: u32:8, green: u32:8, blue: u32:8, alpha: u32:8 }
    saved record Save { tint: Colour, flags: Flags, score: u16 }
    `
  expected = `
    Comparing linux32 -> console. Sizes are in bytes, and offsets count from a record's start.

    Byte order

      byte_order little -> big reverses the numbers in these fields
        Flags  alive, mood
        Save   score
        affects Flags, Save (saved)

      A loader has to move these records' bit-fields one by one: Flags

    Unused padding

      These bytes are saved with whatever was in memory. That doesn't fail the check.
        after       linux32      console
        Save.flags  1 byte at 5  1 byte at 5

    FAIL: 3 fields in the opposite byte order.

    `

  expect savecheck("check game linux32 console", records) == failed(expected)
}

test "check puts a resize down to alignment if the last bit-field is harmless" {
  records = `
    saved record S { t: double, flag: u32:1 }
    `
  expected = `
    Comparing zp2 -> linux64. Sizes are in bytes, and offsets count from a record's start.

    Faulty types

      record S (saved)
        line 1  t: double  alignment 2 -> 8

    Shifted and resized fields

      In S, started by S.t (line 1)
        field           offset  size
        (whole record)          12 -> 16

    Unused padding

      These bytes are saved with whatever was in memory. That doesn't fail the check.
        after   zp2             linux64
        S.flag  31 bits at 8:1  63 bits at 8:1

    FAIL: 1 faulty type.

    `

  expect savecheck("check game zp2 linux64", records) == failed(expected)
}

test "check blames a last bit-field only where its placing matters" {
  records = `
    saved record Quiet {
      id: long
      flag: u32:1
    }
    saved record Loud {
      tag: u16
      flag: u32:1
    }
    `
  expected = `
    Comparing zp2 -> linux64. Sizes are in bytes, and offsets count from a record's start.

    Faulty types

      record Quiet (saved)
        line 2  id: long  size 4 -> 8, alignment 2 -> 8

      record Loud (saved)
        line 7  flag: u32:1  bit_fields msvc -> gcc, alignment 2 -> 4

    Shifted and resized fields

      In Quiet, started by Quiet.id (line 2)
        field           offset      size
        id              0           4 -> 8
        flag            4:0 -> 8:0  1 bit
        (whole record)              8 -> 16

      In Loud, started by Loud.flag (line 7)
        field           offset  size
        (whole record)          6 -> 4

    Unused padding

      These bytes are saved with whatever was in memory. That doesn't fail the check.
        after       zp2             linux64
        Quiet.flag  31 bits at 4:1  63 bits at 8:1
        Loud.flag   31 bits at 2:1  15 bits at 2:1

    FAIL: 2 faulty types.

    `

  expect savecheck("check game zp2 linux64", records) == failed(expected)
}

test "check may name a harmless last bit-field for the alignment that it gives" {
  records = `
    saved record S { name: wchar_t[4], flag: u64:1 }
    `
  expected = `
    Comparing zp2 -> linux64. Sizes are in bytes, and offsets count from a record's start.

    Faulty types

      record S (saved)
        line 1  name: wchar_t[4]  unsigned -> signed, size 8 -> 16, alignment 2 -> 4
        line 1  flag: u64:1       bit_fields msvc -> gcc, alignment 2 -> 8

    Shifted and resized fields

      In S, started by S.name (line 1)
      and added to by S.flag (line 1)
        field           offset       size
        name            0            8 -> 16
        flag            8:0 -> 16:0  1 bit
        (whole record)               16 -> 24

    Unused padding

      These bytes are saved with whatever was in memory. That doesn't fail the check.
        after   zp2             linux64
        S.flag  63 bits at 8:1  63 bits at 16:1

    FAIL: 1 faulty type.

    `

  expect savecheck("check game zp2 linux64", records) == failed(expected)
}
