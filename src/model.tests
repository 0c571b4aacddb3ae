// Compares the checker with a slow model on random records and platforms. The model lists every
// value in a record at its absolute offset, and calls none of the program's code.

import random
import ./check_report
import ./findings
import ./fixtures { compared }
import ./measure { Comparison, Measured }
import ./platform
import ./schema { RecordId }

data Type { size: Int, align: Int, kind: Text, format: Text? = none }

// The first type is the pointer.
data Machine { is_big: Bool, record_align: Int, types: List<Type> }

data Member { is_record: Bool, target: Int, lengths: List<Int> }
data Struct { is_union: Bool, is_saved: Bool, members: List<Member> }
data World { structs: List<Struct>, a: Machine, b: Machine }

const type_count = 5
const kinds: List<Text> = ["signed", "unsigned", "float", "bytes"]
const formats: List<Text?> = [none, none, "ieee", "vax"]
const array_shapes: List<List<Int>> = [[], [], [], [], [], [1], [3], [2, 3]]

// A pointer always fails the check, so it's rare.
fn random_kind(edit rng: random.Rng) -> Text {
  if rng.below(16) == 0 { "pointer" } else { kinds[rng.below(kinds.size)] }
}

fn random_type(edit rng: random.Rng, kind: Str, take format: Text?) -> Type {
  align = 1 << rng.below(4)
  Type { size: align * (1 + rng.below(3)), align, kind, format }
}

// The second machine differs in only a few rules, so that many worlds pass or nearly do.
fn random_machines(edit rng: random.Rng) -> (Machine, Machine) {
  var types: List<Type> = [random_type(edit rng, "pointer", none)]
  for _ in 1..type_count {
    kind = random_kind(edit rng)
    format = formats[rng.below(formats.size)]
    types.push(random_type(edit rng, kind, format))
  }

  a = Machine {
    is_big: rng.below(2) == 0,
    record_align: if rng.below(5) == 0 { 4 } else { 1 },
    types,
  }

  var b = a
  for _ in 0..1 + rng.below(3) {
    at = rng.below(type_count)
    match rng.below(10) {
      0 => b.is_big = not b.is_big
      1 => b.record_align = 1 << rng.below(3)
      2 if at > 0 => b.types[at].kind = random_kind(edit rng)
      3 if at > 0 => b.types[at].format = formats[rng.below(formats.size)]
      4..=6 => b.types[at] = random_type(edit rng, b.types[at].kind, b.types[at].format)
      else => b.types[at].align = (1 << rng.below(4)).gcd(b.types[at].size)
    }
  }

  if rng.below(2) == 0 { (a, b) } else { (b, a) }
}

fn random_world(edit rng: random.Rng) -> World {
  var structs = List<Struct>()
  for number in 0..1 + rng.below(5) {
    var members = List<Member>()
    for _ in 0..1 + rng.below(4) {
      is_record = number > 0 and rng.below(3) == 0
      target = if is_record {
        rng.below(number)
      } else if rng.below(20) == 0 {
        0
      } else {
        1 + rng.below(type_count - 1)
      }

      lengths = array_shapes[rng.below(array_shapes.size)]
      members.push(Member { is_record, target, lengths })
    }

    structs.push(Struct { is_union: rng.below(4) == 0, is_saved: rng.below(2) == 0, members })
  }

  (a, b) = random_machines(edit rng)
  World { structs, a, b }
}

fn Machine.source(self) -> Text {
  var text = "platform p\nbyte_order {if @is_big { "big" } else { "little" }}\n"
  text += "record_align {@record_align}\n"
  for at, each in @types {
    start = if at == 0 { "pointer" } else { "type t{at} {each.kind}" }
    text += "{start} size {each.size} align {each.align}"
    text += if each.format is some(format) { " format {format}\n" } else { "\n" }
  }

  text
}

fn Member.written(self) -> Text {
  prefix = if @is_record { "R" } else if @target == 0 { "*R" } else { "t" }
  "{prefix}{@target}" + @lengths.map(length => "[{length}]").join("")
}

fn Member.count(self) -> Int {
  var count = 1
  for length in @lengths { count *= length }
  count
}

// Holders come first, which isn't the order that the checker works in.
fn World.source(self) -> Text {
  var text = ""
  for number, each in reverse @structs {
    if each.is_saved { text += "saved " }
    text += "{if each.is_union { "union" } else { "record" }} R{number} \{\n"
    for at, member in each.members { text += "  f{at}: {member.written()}\n" }
    text += "}\n"
  }

  text
}

// A value in memory. A record is one too, and comes before those inside it.
data Value { offset: Int, size: Int, kind: Text, format: Text? = none }

// `fields` has each member's offset and size.
data Image { size: Int, align: Int, fields: List<(Int, Int)>, values: List<Value> }

fn World.image(self, machine: Machine, number: Int) -> Image {
  var size = 0, align = machine.record_align
  var fields = List<(Int, Int)>(), values = List<Value>()
  for member in @structs[number].members {
    item = if member.is_record {
      @image(machine, member.target)
    } else {
      scalar = machine.types[member.target]
      value = Value { offset: 0, size: scalar.size, kind: scalar.kind, format: scalar.format }
      Image { size: scalar.size, align: scalar.align, fields: [], values: [value] }
    }

    var offset = if @structs[number].is_union { 0 } else { size }
    while offset % item.align != 0 { offset += 1 }
    fields.push((offset, item.size * member.count()))
    for _ in 0..member.count() {
      for value in item.values {
        values.push(Value { ..value, offset: offset + value.offset })
      }

      offset += item.size
    }

    size = max(size, offset)
    align = max(align, item.align)
  }

  while size % align != 0 { size += 1 }
  values.insert(0, Value { offset: 0, size, kind: "record" })
  Image { size, align, fields, values }
}

fn World.holds(self, outer: Int, inner: Int) -> Bool {
  outer == inner
    or @structs[outer].members.any(member => member.is_record and @holds(member.target, inner))
}

// Apart from byte order.
fn World.is_misread(self, number: Int) -> Bool {
  values = @image(@a, number).values
  values != @image(@b, number).values or values.any(value => value.kind == "pointer")
}

fn is_wide_number(size: Int, kind: Str) -> Bool {
  size > 1 and kind is "signed" | "unsigned" | "float"
}

fn World.is_reversed(self, number: Int) -> Bool {
  @a.is_big != @b.is_big
    and @image(@a, number).values.any(value => is_wide_number(value.size, value.kind))
}

fn World.comparison(self, extra: Str = "") -> Comparison {
  compared(@source() + extra, platform.parse(@a.source()), platform.parse(@b.source()))
}

fn number_of(comparison: Comparison, id: RecordId) -> Int {
  comparison.schema.records[id].name[1..].to_int() else panic("a record is named by its number")
}

fn for_each_world(check: fn(World)) {
  var rng = random.new(1)
  for _ in 0..3000 { check(random_world(edit rng)) }
}

test "the worlds save each kind of type, and change each part of its meaning" {
  var seen = Set<Text>()
  for_each_world(world => {
    for member in world.structs.filter(each => each.is_saved).flat_map(each => each.members) {
      if member.is_record or member.target == 0 { continue }
      (a, b) = (world.a.types[member.target], world.b.types[member.target])
      if a == b and world.a.is_big != world.b.is_big { seen.add("reversed {a.kind}") }
      if a != b and a == Type { ..b, format: a.format } { seen.add("only the format") }
      if a.kind == "pointer" and b.kind != "pointer" { seen.add("a pointer on the first") }
      if a.kind != "pointer" and b.kind == "pointer" { seen.add("a pointer on the second") }
    }
  })

  expect seen.keys().sorted() == [
    "a pointer on the first",
    "a pointer on the second",
    "only the format",
    "reversed bytes",
    "reversed float",
    "reversed pointer",
    "reversed signed",
    "reversed unsigned",
  ]
}

fn expect_layout(measured: Measured, id: RecordId, image: Image) {
  layout = measured.of(id).layout
  expect layout.size == image.size and layout.align == image.align
  expect layout.fields.map(span => (Int(span.offset), Int(span.size))) == image.fields
}

test "the layouts are the model's" {
  for_each_world(world => {
    comparison = world.comparison()
    for id: RecordId, _ in comparison.schema.records {
      expect_layout(comparison.a, id, world.image(world.a, number_of(comparison, id)))
      expect_layout(comparison.b, id, world.image(world.b, number_of(comparison, id)))
    }
  })
}

test "the check passes exactly when every saved value would read the same" {
  var passes = 0, failures = 0
  for_each_world(world => {
    var is_safe = true
    for number, each in world.structs {
      if each.is_saved and (world.is_misread(number) or world.is_reversed(number)) {
        is_safe = false
      }
    }

    expect findings.examine(world.comparison()).passes() == is_safe
    if is_safe { passes += 1 } else { failures += 1 }
  })

  expect passes > 600 and failures > 600
}

test "the cascades have each shifted or resized field once, and no other" {
  for_each_world(world => {
    comparison = world.comparison()
    cascades = findings.examine(comparison).cascades
    for id: RecordId, _ in comparison.schema.records {
      a = world.image(world.a, number_of(comparison, id))
      b = world.image(world.b, number_of(comparison, id))
      here = cascades.filter(traced => traced.record == id).map(traced => traced.cascade)
      for at in 0..a.fields.size {
        expect here.count(each => each.fields.has(at))
          == if a.fields[at] == b.fields[at] { 0 } else { 1 }
      }

      expect here.count(each => each.resizes_record) == if a.size == b.size { 0 } else { 1 }
    }
  })
}

test "a cascade is traced to reported declarations inside its record that really differ" {
  for_each_world(world => {
    comparison = world.comparison()
    found = findings.examine(comparison)
    for traced in found.cascades {
      expect not traced.origins.is_empty()
      for origin in traced.origins {
        number = number_of(comparison, origin.record)
        expect world.holds(number_of(comparison, traced.record), number)

        faulty = found.faulty.first_where(each => each.record == origin.record)
          else panic("an origin isn't reported as faulty")
        expect traced.record == origin.record or faulty.affects.has(traced.record)

        if origin.field is some(at) {
          member = world.structs[number].members[at]
          expect faulty.fields.has(at) and not member.is_record
          (a, b) = (world.a.types[member.target], world.b.types[member.target])
          expect a.size != b.size or a.align != b.align
        } else {
          expect faulty.has_raised_align and world.a.record_align != world.b.record_align
        }
      }
    }
  })
}

test "a faulty type is reported once, with the records that it affects" {
  for_each_world(world => {
    comparison = world.comparison()
    faulty = findings.examine(comparison).faulty
    for id: RecordId, _ in comparison.schema.records {
      number = number_of(comparison, id)
      expect faulty.count(each => each.record == id) <= 1
      if world.is_misread(number) {
        expect faulty.any(each => each.record == id or each.affects.has(id))
      }

      for each in faulty.filter(each => each.record != id) {
        inner = number_of(comparison, each.record)
        if each.affects.has(id) {
          expect world.holds(number, inner) and world.is_misread(number)
        }

        is_always_harmful = world.structs[inner].members.any(member => {
          if member.is_record { return false }
          (a, b) = (world.a.types[member.target], world.b.types[member.target])
          a.size != b.size or a.kind != b.kind or a.format != b.format or a.kind == "pointer"
        })

        if is_always_harmful and world.holds(number, inner) { expect each.affects.has(id) }
      }
    }
  })
}

fn report(comparison: Comparison) -> Text {
  check_report.render(comparison, findings.examine(comparison))
}

test "types that never reach saved data change nothing in the report" {
  unsaved = `record Live { first: R0, own: Live, own: HWND[0], next: *Live } union Live {}`
  for_each_world(world => {
    expect report(world.comparison(unsaved)) == report(world.comparison())
  })
}
