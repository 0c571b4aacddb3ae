// What `savecheck check` prints for alignments: those that are stated, and those that tie.

import server/scenarios
import ../fixtures
import ../main { failed, passed, savecheck }

with scenarios

test "check takes align as a name, and ignores unsaved alignments" {
  records = `
    record align { x: u8 }
    saved record Label { size: u8 align: u8 wrap: align align 4 pad: u8[3] }
    record Unsaved { a: u8 align 3, b: u8:1 align 4 }
    `
  expected = `
    Comparing linux64 -> win64. Sizes are in bytes, and offsets count from a record's start.

    Unused padding

      These bytes are saved with whatever was in memory. That doesn't fail the check.
        after        linux64       win64
        Label.align  2 bytes at 2  2 bytes at 2

    PASS: 1 saved record would read the same on both platforms.

    `

  expect savecheck("check game linux64 win64", records) == passed(expected)
}

test "check passes fields that state the stricter alignment" {
  records = `
    record Hero {
      id:     u32
      seed:   u64 align 8
      level:  u8
      played: double align 8
    }
    saved record Save {
      version: u32
      party:   Hero[4]
      crc:     u32
    }
    `
  expected = `
    Comparing linux32 -> linux64. Sizes are in bytes, and offsets count from a record's start.

    Unused padding

      These bytes are saved with whatever was in memory. That doesn't fail the check.
        after         linux32         linux64
        Hero.id       4 bytes at 4    4 bytes at 4
        Hero.level    7 bytes at 17   7 bytes at 17
        Save.version  4 bytes at 4    4 bytes at 4
        Save.crc      4 bytes at 140  4 bytes at 140

    PASS: 1 saved record would read the same on both platforms.

    `

  expect savecheck("check game linux32 linux64", records) == passed(expected)
}

test "check gives only the size of a field whose alignment is mended" {
  records = `
    saved record Item {
      kind:  u32
      id:    long align 8
      count: u16
      stamp: u64 align 8
    }
    `
  expected = `
    Comparing linux32 -> linux64. Sizes are in bytes, and offsets count from a record's start.

    Faulty types

      record Item (saved)
        line 3  id: long align 8  size 4 -> 8

    Shifted and resized fields

      In Item, started by Item.id (line 3)
        field           offset    size
        id              8         4 -> 8
        count           12 -> 16  2
        stamp           16 -> 24  8
        (whole record)            24 -> 32

    Unused padding

      These bytes are saved with whatever was in memory. That doesn't fail the check.
        after       linux32        linux64
        Item.kind   4 bytes at 4   4 bytes at 4
        Item.count  2 bytes at 14  6 bytes at 18

    FAIL: 1 faulty type.

    `

  expect savecheck("check game linux32 linux64", records) == failed(expected)
}

test "check leaves out a holder that mends a record's alignment" {
  records = `
    record Clock { ticks: u64 }
    saved record Mended {
      version: u32
      clock:   Clock align 8
    }
    saved record Unmended {
      version: u32
      clock:   Clock
    }
    `
  expected = `
    Comparing linux32 -> linux64. Sizes are in bytes, and offsets count from a record's start.

    Faulty types

      record Clock
        line 1  ticks: u64  alignment 4 -> 8
        affects Unmended (saved)

    Shifted and resized fields

      In Unmended, started by Clock.ticks (line 1)
        field           offset  size
        clock           4 -> 8  8
        (whole record)          12 -> 16

    Unused padding

      These bytes are saved with whatever was in memory. That doesn't fail the check.
        after             linux32       linux64
        Mended.version    4 bytes at 4  4 bytes at 4
        Unmended.version  none          4 bytes at 4

    FAIL: 1 faulty type.

    `

  expect savecheck("check game linux32 linux64", records) == failed(expected)
}

test "check says that a type affects a record where its alignment only ties" {
  records = `
    record Time { t: u64 }
    saved record A { tag: u32, t: Time }
    saved record B { id: u64, t: Time, flag: u8 }
    `
  expected = `
    Comparing linux32 -> linux64. Sizes are in bytes, and offsets count from a record's start.

    Faulty types

      record Time
        line 1  t: u64  alignment 4 -> 8
        affects A (saved), B (saved)

      record B (saved)
        line 3  id: u64  alignment 4 -> 8

    Shifted and resized fields

      In A, started by Time.t (line 1)
        field           offset  size
        t               4 -> 8  8
        (whole record)          12 -> 16

      In B, started by B.id (line 3)
        field           offset  size
        (whole record)          20 -> 24

    Unused padding

      These bytes are saved with whatever was in memory. That doesn't fail the check.
        after   linux32        linux64
        A.tag   none           4 bytes at 4
        B.flag  3 bytes at 17  7 bytes at 17

    FAIL: 2 faulty types.

    `

  expect savecheck("check game linux32 linux64", records) == failed(expected)
}

test "check reports each declaration that ties for an alignment, at any depth" {
  records = `
    record A { x: u64 }
    record B { y: double, z: u64, fixed: u32[2] }
    record M { a: A, b: B }
    record S { t: u32, m: M }
    saved record Game { s: S }
    saved record Even { b: B, a: A }
    `
  expected = `
    Comparing linux32 -> linux64. Sizes are in bytes, and offsets count from a record's start.

    Faulty types

      record A
        line 1  x: u64  alignment 4 -> 8
        affects S, Game (saved)

      record B
        line 2  y: double  alignment 4 -> 8
        line 2  z: u64     alignment 4 -> 8
        affects S, Game (saved)

    Shifted and resized fields

      In S, started by A.x (line 1)
        field           offset  size
        m               4 -> 8  32
        (whole record)          36 -> 40

      In Game, started by A.x (line 1)
        field           offset  size
        s               0       36 -> 40
        (whole record)          36 -> 40

    Unused padding

      These bytes are saved with whatever was in memory. That doesn't fail the check.
        after  linux32  linux64
        S.t    none     4 bytes at 4

    FAIL: 2 faulty types.

    `

  expect savecheck("check game linux32 linux64", records) == failed(expected)
}

test "check blames each record_align and each field that ties for an alignment" {
  records = `
    record Tag { a: u8[8] }
    record Key { b: u8[8] }
    record Time { seconds: double }
    record Lap { tag: Tag, key: Key, time: Time }
    saved record Save { turn: u32, lap: Lap }
    `
  raised = fixtures.linux64_file.utf8_lossy().replace("linux64", "raised\nrecord_align 8")
  expected = `
    Comparing linux32 -> raised. Sizes are in bytes, and offsets count from a record's start.

    Faulty types

      record Tag
        line 1  (whole record)  record_align 1 -> 8
        affects Save (saved)

      record Key
        line 2  (whole record)  record_align 1 -> 8
        affects Save (saved)

      record Time
        line 3  seconds: double  alignment 4 -> 8
        affects Save (saved)

    Shifted and resized fields

      In Save, started by the alignment of Tag (line 1)
        field           offset  size
        lap             4 -> 8  24
        (whole record)          28 -> 32

    Unused padding

      These bytes are saved with whatever was in memory. That doesn't fail the check.
        after      linux32  raised
        Save.turn  none     4 bytes at 4

    FAIL: 3 faulty types.

    `

  expect savecheck("check game linux32 custom", records, custom: raised) == failed(expected)
}

test "check blames none of the fields that tie, if none alone would move anything" {
  records = `
    saved record S { a: u64, b: u64, id: long, n: u32 }
    `
  expected = `
    Comparing linux32 -> linux64. Sizes are in bytes, and offsets count from a record's start.

    Faulty types

      record S (saved)
        line 1  id: long  size 4 -> 8, alignment 4 -> 8

    Shifted and resized fields

      In S, started by S.id (line 1)
        field           offset    size
        id              16        4 -> 8
        n               20 -> 24  4
        (whole record)            24 -> 32

    Unused padding

      These bytes are saved with whatever was in memory. That doesn't fail the check.
        after  linux32  linux64
        S.n    none     4 bytes at 28

    FAIL: 1 faulty type.

    `

  expect savecheck("check game linux32 linux64", records) == failed(expected)
}
