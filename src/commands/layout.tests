// What `savecheck layout` prints.

import server/scenarios
import ../main { game, passed, savecheck }

with scenarios

test "layout prints the saved records, with their padding" {
  expected = `
    Layouts on linux32, little-endian

    union Item: 12 bytes, aligned to 4
      offset  size  field
           0     4  id: long
           0     9  name: char[9]
           9     3  (padding)

    record Save: 16 bytes, aligned to 4
      offset  size  field
           0     1  version: u8
           1     3  (padding)
           4    12  item: Item

    `

  expect savecheck("layout game linux32", game) == passed(expected)
}

test "layout prints a record that's named, saved or not" {
  output = savecheck("layout game linux64 Window", game).stdout
  expect output.contains("record Window: 8 bytes") and not output.contains("Save")
}

test "layout says so when nothing is saved" {
  records = `record Live { id: long }`
  expect savecheck("layout game linux32", records)
    == passed("No record is marked `saved`. Name those to lay out.\n")
}

test "a comment needn't be UTF-8" {
  records = concat(["# ", [u8(0x83), 0x5a], "\n", game])
  expect savecheck("layout game linux32", records) == savecheck("layout game linux32", game)
}

const hero = `
  saved record Hero {
    tag:   u8
    alive: u32:1
    level: u32:7
    gold:  u32:20
    mood:  u8:3
    keys:  u8:6
    slot:  u8
  }
  `

test "layout prints bit-fields as GCC places them" {
  expected = `
    Layouts on linux64, little-endian

    record Hero: 12 bytes, aligned to 4
      offset     size  field
           0        1  tag: u8
         1:0    1 bit  alive: u32:1
         1:1   7 bits  level: u32:7
           2        2  (padding)
         4:0  20 bits  gold: u32:20
         6:4   3 bits  mood: u8:3
         6:7    1 bit  (padding)
         7:0   6 bits  keys: u8:6
         7:6   2 bits  (padding)
           8        1  slot: u8
           9        3  (padding)

    `

  expect savecheck("layout game linux64", hero) == passed(expected)
}

test "layout prints bit-fields as MSVC places them" {
  expected = `
    Layouts on win64, little-endian

    record Hero: 12 bytes, aligned to 4
      offset     size  field
           0        1  tag: u8
           1        3  (padding)
         4:0    1 bit  alive: u32:1
         4:1   7 bits  level: u32:7
         5:0  20 bits  gold: u32:20
         7:4   4 bits  (padding)
         8:0   3 bits  mood: u8:3
         8:3   5 bits  (padding)
         9:0   6 bits  keys: u8:6
         9:6   2 bits  (padding)
          10        1  slot: u8
          11        1  (padding)

    `

  expect savecheck("layout game win64", hero) == passed(expected)
}

test "layout aligns an array as a whole, and keeps its size" {
  records = `
    saved record Body {
      tag:  u8
      pos:  float[3] align 16
      mass: float
      rest: u8:3
      kind: u8 align 2
    }
    `
  expected = `
    Layouts on linux32, little-endian

    record Body: 48 bytes, aligned to 16
      offset     size  field
           0        1  tag: u8
           1       15  (padding)
          16       12  pos: float[3] align 16
          28        4  mass: float
        32:0   3 bits  rest: u8:3
        32:3  13 bits  (padding)
          34        1  kind: u8 align 2
          35       13  (padding)

    `

  expect savecheck("layout game linux32", records) == passed(expected)
}

test "layout aligns an alternative, a record and a pointer, and no others" {
  records = `
    record Pair { x: u16, y: u8 }
    union Slot {
      code: u8[5] align 8
      pair: Pair
    }
    saved record Bag {
      count: u8
      first: Pair align 4
      other: Pair
      slots: Slot[2]
      owner: *Hero align 32
    }
    `
  expected = `
    Layouts on linux64, little-endian

    record Pair: 4 bytes, aligned to 2
      offset  size  field
           0     2  x: u16
           2     1  y: u8
           3     1  (padding)

    union Slot: 8 bytes, aligned to 8
      offset  size  field
           0     5  code: u8[5] align 8
           0     4  pair: Pair
           5     3  (padding)

    record Bag: 64 bytes, aligned to 32
      offset  size  field
           0     1  count: u8
           1     3  (padding)
           4     4  first: Pair align 4
           8     4  other: Pair
          12     4  (padding)
          16    16  slots: Slot[2]
          32     8  owner: *Hero align 32
          40    24  (padding)

    `

  expect savecheck("layout game linux64", records) == passed(expected)
}

test "layout prints arrays of arrays and of pointers, and only what the named record holds" {
  records = `
    saved record Save { level: int }
    record Cell { kind: u8, height: u16 }
    record Map { tag: u8, cells: Cell[2][3], rows: **Cell[2] }
    `
  expected = `
    Layouts on linux32, little-endian

    record Cell: 4 bytes, aligned to 2
      offset  size  field
           0     1  kind: u8
           1     1  (padding)
           2     2  height: u16

    record Map: 36 bytes, aligned to 4
      offset  size  field
           0     1  tag: u8
           1     1  (padding)
           2    24  cells: Cell[2][3]
          26     2  (padding)
          28     8  rows: **Cell[2]

    `

  expect savecheck("layout game linux32 Map", records) == passed(expected)
}
