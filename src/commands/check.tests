// What `savecheck check` prints for ordinary fields and for byte order, and its verdicts.

import server/scenarios
import ../main { failed, game, passed, savecheck }

with scenarios

test "check reports a faulty type once, and the cascades that it starts" {
  expected = `
    Comparing linux32 -> linux64. Sizes are in bytes, and offsets count from a record's start.

    Faulty types

      union Item
        line 2  id: long  size 4 -> 8, alignment 4 -> 8
        affects Save (saved)

    Shifted and resized fields

      In Item, started by Item.id (line 2)
        field  offset  size
        id     0       4 -> 8

      In Item, started by Item.id (line 2)
        field          offset  size
        (whole union)          12 -> 16

      In Save, started by Item.id (line 2)
        field           offset  size
        item            4 -> 8  12 -> 16
        (whole record)          16 -> 24

    Unused padding

      These bytes are saved with whatever was in memory. That doesn't fail the check.
        after                            linux32       linux64
        the largest alternative of Item  3 bytes at 9  7 bytes at 9
        Save.version                     3 bytes at 1  7 bytes at 1

    FAIL: 1 faulty type.

    `

  expect savecheck("check game linux32 linux64", game) == failed(expected)
}

test "check passes when only unsaved types differ" {
  records = `saved record Save { level: int } record Live { id: long, window: HWND }`
  result = savecheck("check game linux32 linux64", records)
  expect result.exit_code == 0
  expect result.stdout.ends_with("PASS: 1 saved record would read the same on both platforms.\n")
}

test "check says so when nothing is saved" {
  records = `record Live { id: long }`
  result = savecheck("check game linux32 linux64", records)
  expect result.exit_code == 0 and result.stdout.ends_with("so nothing was checked.\n")
}

test "check passes comments that look like directives, and an unsaved 010" {
  records = `
    # if the hero dies, this stays
    #iffy, but a comment
    saved record S {
      gold: u32  #pragma once had a use
      name: u8[10]
    }
    record Unused { n: u8[010] }
    `
  expected = `
    Comparing linux32 -> linux64. Sizes are in bytes, and offsets count from a record's start.

    Unused padding

      These bytes are saved with whatever was in memory. That doesn't fail the check.
        after   linux32        linux64
        S.name  2 bytes at 14  2 bytes at 14

    PASS: 1 saved record would read the same on both platforms.

    `

  expect savecheck("check game linux32 linux64", records) == passed(expected)
}

test "check fails when only the byte order differs" {
  records = `saved record Save { level: int }`
  result = savecheck("check game linux32 console", records)
  expect result.exit_code == 1
  expect result.stdout.ends_with("FAIL: 1 field in the opposite byte order.\n")
}
