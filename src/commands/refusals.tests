// The mistakes that end a command with exit code 2, and their messages.

import server/scenarios
import ../main { game, refused, savecheck }

with scenarios

test "a mistake is reported with its file and line" {
  bad = "\nsaved record A \{ n: quad }"
  expect savecheck("layout custom linux32", game, custom: bad)
    == refused("custom:2: `quad` is neither a declared record nor a type of linux32")
  expect savecheck("layout game custom", game, custom: bad).stderr
    .starts_with("savecheck: custom:2: expected `platform`")
  expect savecheck("layout gone linux32", game) == refused("gone: no such file or folder")
  expect savecheck("layout game", game).exit_code == 2
}

test "layout refuses a name that no record has" {
  expect savecheck("layout game linux64 Door", game) == refused("game: no record is named `Door`")
}

test "check refuses a saved type that only one platform has" {
  bare = "platform bare\nbyte_order little\npointer size 4 align 4"
  expect savecheck("check game linux32 custom", game, custom: bare)
    == refused("game:2: `long` is neither a declared record nor a type of bare")
}

test "check refuses a saved record that's also a platform's type" {
  records = `saved record size_t { low: u32 }`
  expect savecheck("check game linux32 linux64", records)
    == refused("game:1: `size_t` is both a declared record and a type of linux32")
}

test "check refuses a bit-field that's too wide for one platform" {
  records = "saved record Clock \{\n  day:   long:32\n  ticks: long:33\n}\n"
  expect savecheck("check game linux64 win64", records)
    == refused("game:3: the bit-field `ticks` is wider than the 32 bits that `long` has on win64")
}

test "check refuses an alignment that isn't a power of two" {
  records = "saved record Body \{\n  tag: u8\n  pos: float[3] align 12\n}\n"
  expect savecheck("check game linux32 linux64", records)
    == refused("game:3: the alignment of `pos` must be a power of two below 2^63, not 12")
}

test "layout refuses an alignment on a bit-field" {
  records = `
    saved record Hero {
      tag:   u8
      alive: u32:1
      level: u32:7 align 8
    }
    `

  expect savecheck("layout game win64", records)
    == refused("game:4: the bit-field `level` can't have an `align`")
}

test "check refuses a length with a leading zero" {
  records = "saved record S \{\n  name: u8[014]\n  stamp: u64\n}\n"
  expect savecheck("check game linux32 linux64", records)
    == refused("game:2: the 014 in `name` has a leading zero, which C would read as octal")
}

test "check refuses a packed record" {
  records = `
    #pragma pack(1)
    saved record S { flags: u32:4, gold: u32 }
    `

  expect savecheck("check game linux64 win64", records)
    == refused("game:1: directives aren't supported, and `#pragma` is one")
}

test "layout refuses a directive in a record that isn't saved" {
  records = `
    saved record S { gold: u32 }
    record Unused {
      id: u32
      #ifdef _WIN32
      handle: u64
      #endif
    }
    `

  expect savecheck("layout game linux64", records)
    == refused("game:4: directives aren't supported, and `#ifdef` is one")
}

test "check refuses records that hold each other" {
  records = `
    record Bag { pocket: Pocket }
    record Pocket { bags: Bag[2] }
    saved record Save { bag: Bag }
    `

  expect savecheck("check game linux32 linux64", records)
    == refused("game:1: `Bag` holds itself: Bag -> Pocket -> Bag")
}
