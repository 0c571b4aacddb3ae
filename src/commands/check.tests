// What `savecheck check` prints for ordinary fields and for byte order, and its verdicts.

import server/scenarios
import ../main { failed, game, passed, savecheck }

with scenarios

const readme: [u8] = embed "../../README.md"
const sample_game: [u8] = embed "../../examples/game.records"

test "check prints the whole report that README.md shows" {
  result = savecheck("check game linux32 linux64", sample_game)
  quoted = result.stdout.lines().map(line => if line.is_empty() { "\n" } else { "    {line}\n" })
  expect result.exit_code == 1
  expect readme.contains("this report:\n\n{quoted.join("")}\n#")
}

test "check reports a faulty type once, and the cascades that it starts" {
  expected = `
    Comparing linux32 -> linux64. Sizes are in bytes, and offsets count from a record's start.

    Faulty types

      union Item
        line 2  id: long  size 4 -> 8, alignment 4 -> 8
        affects Save (saved)

    Shifted and resized fields

      In Item, started by Item.id (line 2)
        field  offset  size
        id     0       4 -> 8

      In Item, started by Item.id (line 2)
        field          offset  size
        (whole union)          12 -> 16

      In Save, started by Item.id (line 2)
        field           offset  size
        item            4 -> 8  12 -> 16
        (whole record)          16 -> 24

    Unused padding

      These bytes are saved with whatever was in memory. That doesn't fail the check.
        after                            linux32       linux64
        the largest alternative of Item  3 bytes at 9  7 bytes at 9
        Save.version                     3 bytes at 1  7 bytes at 1

    FAIL: 1 faulty type.

    `

  expect savecheck("check game linux32 linux64", game) == failed(expected)
}

test "check passes when only unsaved types differ" {
  records = `saved record Save { level: int } record Live { id: long, window: HWND }`
  result = savecheck("check game linux32 linux64", records)
  expect result.exit_code == 0
  expect result.stdout.ends_with("PASS: 1 saved record would read the same on both platforms.\n")
}

test "check says so when nothing is saved" {
  records = `record Live { id: long }`
  result = savecheck("check game linux32 linux64", records)
  expect result.exit_code == 0 and result.stdout.ends_with("so nothing was checked.\n")
}

test "check passes comments that look like directives, and an unsaved 010" {
  records = `
    # if the hero dies, this stays
    #iffy, but a comment
    saved record S {
      gold: u32  #pragma once had a use
      name: u8[10]
    }
    record Unused { n: u8[010] }
    `
  expected = `
    Comparing linux32 -> linux64. Sizes are in bytes, and offsets count from a record's start.

    Unused padding

      These bytes are saved with whatever was in memory. That doesn't fail the check.
        after   linux32        linux64
        S.name  2 bytes at 14  2 bytes at 14

    PASS: 1 saved record would read the same on both platforms.

    `

  expect savecheck("check game linux32 linux64", records) == passed(expected)
}

test "check fails when only the byte order differs" {
  records = `saved record Save { level: int }`
  result = savecheck("check game linux32 console", records)
  expect result.exit_code == 1
  expect result.stdout.ends_with("FAIL: 1 field in the opposite byte order.\n")
}

test "check fails a stored pointer that has the same size on both platforms" {
  records = `
    record Node { next: *Node, hp: int }
    union Target { index: u64, node: *Node }
    saved record Save { first: Node, aim: Target }
    record Live { window: HWND }
    `
  expected = `
    Comparing linux64 -> win64. Sizes are in bytes, and offsets count from a record's start.

    Faulty types

      record Node
        line 1  next: *Node  stored pointer
        affects Save (saved)

      union Target
        line 2  node: *Node  stored pointer
        affects Save (saved)

    Unused padding

      These bytes are saved with whatever was in memory. That doesn't fail the check.
        after    linux64        win64
        Node.hp  4 bytes at 12  4 bytes at 12

    FAIL: 2 faulty types.

    `

  expect savecheck("check game linux64 win64", records) == failed(expected)
}

test "check starts a new cascade after the layouts have met again" {
  records = `
    saved record Quest {
      kind:  u8
      title: wchar_t
      seed:  u64 align 16
      owner: long
      steps: u16
    }
    `
  expected = `
    Comparing linux64 -> win64. Sizes are in bytes, and offsets count from a record's start.

    Faulty types

      record Quest (saved)
        line 3  title: wchar_t  signed -> unsigned, size 4 -> 2, alignment 4 -> 2
        line 5  owner: long     size 8 -> 4, alignment 8 -> 4

    Shifted and resized fields

      In Quest, started by Quest.title (line 3)
        field  offset  size
        title  4 -> 2  4 -> 2

      In Quest, started by Quest.owner (line 5)
        field           offset    size
        owner           24        8 -> 4
        steps           32 -> 28  2
        (whole record)            48 -> 32

    Unused padding

      These bytes are saved with whatever was in memory. That doesn't fail the check.
        after        linux64         win64
        Quest.kind   3 bytes at 1    1 byte at 1
        Quest.title  8 bytes at 8    12 bytes at 4
        Quest.steps  14 bytes at 34  2 bytes at 30

    FAIL: 1 faulty type.

    `

  expect savecheck("check game linux64 win64", records) == failed(expected)
}

test "check reports faulty types and an opposite byte order together" {
  records = `
    record Point { x: float, y: float }
    union Place { point: Point, name: char[8] }
    saved record Save { far: long_double, place: Place }
    `
  expected = `
    Comparing linux32 -> console. Sizes are in bytes, and offsets count from a record's start.

    Faulty types

      union Place
        line 2  name: char[8]  signed -> unsigned
        affects Save (saved)

      record Save (saved)
        line 3  far: long_double  float (x87) -> float, size 12 -> 8, alignment 4 -> 8

    Shifted and resized fields

      In Save, started by Save.far (line 3)
        field           offset   size
        far             0        12 -> 8
        place           12 -> 8  8
        (whole record)           20 -> 16

    Byte order

      byte_order little -> big reverses the numbers in these fields
        Point  x, y
        Save   far
        affects Point, Place, Save (saved)

      To swap these unions, a loader has to know which alternative is in use: Place

    FAIL: 2 faulty types, and 3 fields in the opposite byte order.

    `

  expect savecheck("check game linux32 console", records) == failed(expected)
}
