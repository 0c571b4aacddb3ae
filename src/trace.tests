import ./fixtures { compared, linux32, linux64, win64 }
import ./platform { Platform }

// Each cascade, as its record and its origins.
fn traces(text: Str, take other: Platform = linux64()) -> List<Text> {
  comparison = compared(text, linux32(), other)
  trace(Alignments.new(comparison)).map(traced => {
    origins = traced.origins.map(origin => {
      record = comparison.schema.records[origin.record]
      if origin.field is some(at) { "{record.name}.{record.fields[at].name}" } else { record.name }
    })

    "{comparison.schema.records[traced.record].name}: {origins.join(" ")}"
  })
}

test "a size is traced through arrays, unions and records" {
  text = `
    record Item { id: long }
    union Slot { item: Item, code: int }
    saved record Save { slots: Slot[4], check: int }
    `
  expect traces(text) == ["Item: Item.id", "Slot: Item.id", "Save: Item.id"]
}

test "an alignment is traced to a record whose own layout is the same" {
  text = `
    record Time { label: char[8], seconds: double }
    record Lap { time: Time }
    saved record Save { number: int, lap: Lap }
    `
  expect traces(text) == ["Save: Time.seconds"]
}

test "a cascade has each declaration that adds to it, once, and the starter first" {
  text = `
    record Item { id: long }
    saved record Save { gold: long, a: Item, b: Item, level: int }
    `
  expect traces(text) == ["Item: Item.id", "Save: Save.gold Item.id"]
}

test "a nested record's size is traced to the cascade that reaches its end" {
  text = `
    union Slot { small: long, large: size_t[8] }
    saved record Save { slot: Slot }
    `
  expect traces(text) == ["Slot: Slot.small", "Slot: Slot.large", "Save: Slot.large"]
}

test "record_align is traced to the record that it pads" {
  text = `record Color { rgb: u8[3] } saved record Save { colors: Color[2], level: u8 }`
  expect traces(text, Platform { ..linux32(), record_align: 4 }) == ["Color: Color", "Save: Color"]
}

test "a holder names what started a nested record's cascade, and not what added to it" {
  text = `
    record Item { id: long, weight: size_t }
    record Bag { items: Item[2], owner: long }
    saved record Save { bag: Bag }
    `
  expect traces(text) == ["Item: Item.id Item.weight", "Bag: Item.id Bag.owner", "Save: Item.id"]
}

test "an alignment that several fields give a record is traced to the first" {
  text = `
    record Lap { flags: u8[8], seconds: double, ticks: u64 }
    saved record Save { number: int, lap: Lap }
    `
  expect traces(text) == ["Save: Lap.seconds"]
}

test "a union's size is traced to the first of its largest alternatives" {
  text = `
    union Slot { id: long, weight: size_t }
    saved record Save { slot: Slot }
    `
  expect traces(text) == ["Slot: Slot.id", "Slot: Slot.weight", "Save: Slot.id"]
}

test "an alignment is traced only to a field whose stated one leaves it different" {
  text = `
    record Lap { seconds: double align 8, ticks: u64 }
    record Time { seconds: double align 4 }
    saved record Save { number: int, lap: Lap, best: Time, level: int, last: Time }
    `
  expect traces(text) == ["Save: Time.seconds"]
}

test "a resize is traced to record_align if that leaves the last bit-field harmless" {
  var capped = win64()
  capped.types["u32"].footprint.align = 2
  raised = Platform { ..linux64(), record_align: 8 }
  (a, b) = each((capped, raised), (raised, capped))
  comparison = compared(`saved record Save { tag: u16[4], flag: u32:1 }`, a, b)
  expect trace(Alignments.new(comparison)).map(traced => traced.cascade.triggers) == [[:own_align]]
}
