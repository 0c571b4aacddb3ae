// Draws the worlds on which the program is compared with the model.

import random
import ./world { Field, Platform, Record, Type, World }

pub const type_count = 5
const kinds: List<Text> = ["signed", "unsigned", "float", "bytes"]
const rules: List<Text> = ["gcc", "msvc"]
const formats: List<Text?> = [none, none, "ieee", "vax"]
const array_shapes: List<List<Int>> = [[], [], [], [], [], [1], [3], [2, 3]]

// A pointer always fails the check, so it's rare.
fn random_kind(edit rng: random.Rng) -> Text {
  if rng.below(16) == 0 { "pointer" } else { kinds[rng.below(kinds.size)] }
}

fn random_type(edit rng: random.Rng, kind: Str, take format: Text?) -> Type {
  align = 1 << rng.below(4)
  Type { size: align * (1 + rng.below(3)), align, kind, format }
}

// The second platform differs in only a few rules, so that many worlds pass or nearly do.
fn random_platforms(edit rng: random.Rng) -> (Platform, Platform) {
  var types: List<Type> = [random_type(edit rng, "pointer", none)]
  for _ in 1..type_count {
    kind = random_kind(edit rng)
    format = formats[rng.below(formats.size)]
    types.push(random_type(edit rng, kind, format))
  }

  a = Platform {
    is_big: rng.below(2) == 0,
    record_align: if rng.below(5) == 0 { 4 } else { 1 },
    types,
  }

  var b = a
  for _ in 0..1 + rng.below(3) {
    at = rng.below(type_count)
    match rng.below(10) {
      0 => b.is_big = not b.is_big
      1 => b.record_align = 1 << rng.below(3)
      2 if at > 0 => b.types[at].kind = random_kind(edit rng)
      3 if at > 0 => b.types[at].format = formats[rng.below(formats.size)]
      4..=6 => b.types[at] = random_type(edit rng, b.types[at].kind, b.types[at].format)
      else => b.types[at].align = (1 << rng.below(4)).gcd(b.types[at].size)
    }
  }

  if rng.below(2) == 0 { (a, b) } else { (b, a) }
}

fn random_world(edit rng: random.Rng) -> World {
  var records = List<Record>()
  for number in 0..1 + rng.below(5) {
    var fields = List<Field>()
    for _ in 0..1 + rng.below(4) {
      is_record = number > 0 and rng.below(3) == 0
      target = if is_record {
        rng.below(number)
      } else if rng.below(20) == 0 {
        0
      } else {
        1 + rng.below(type_count - 1)
      }

      lengths = array_shapes[rng.below(array_shapes.size)]
      fields.push(Field { is_record, target, lengths })
    }

    records.push(Record { is_union: rng.below(4) == 0, is_saved: rng.below(2) == 0, fields })
  }

  (a, b) = random_platforms(edit rng)
  World { records, a, b }
}

// Most types keep their size and differ in alignment, so that several often compete for the blame.
pub fn realigned_world(edit rng: random.Rng) -> World {
  var world = random_world(edit rng)
  for at in 0..type_count {
    size = [2, 4, 4, 8, 8, 16][rng.below(6)]
    align = max(size >> rng.below(3), 1)
    world.a.types[at] = Type { ..world.a.types[at], size, align }
    world.b.types[at] = Type { ..world.a.types[at], align: size }
    if rng.below(4) == 0 { world.b.types[at].size *= 2 }
  }

  if rng.below(2) == 0 { world } else { World { ..world, a: world.b, b: world.a } }
}

fn draw_rules(edit rng: random.Rng, edit world: World) {
  world.a.rule = rules[rng.below(2)]
  world.b.rule = rules[rng.below(2)]
}

// The edge cases are one bit, one byte and the type's whole size.
type Widths = often_narrow | with_edge_cases

// It fits its type on both platforms.
fn random_bit_field(edit rng: random.Rng, a: Platform, b: Platform, widths: Widths) -> Field {
  target = 1 + rng.below(type_count - 1)
  most = 8 * min(a.types[target].size, b.types[target].size)
  width = match widths {
    :often_narrow => 1 + rng.below([8, most][rng.below(2)])
    :with_edge_cases => [1, 8, most, 1 + rng.below(8), 1 + rng.below(most)][rng.below(5)]
  }

  Field { is_record: false, target, lengths: [], width }
}

// Its types are integers, and its records have runs of bit-fields among their other fields.
pub fn bit_field_world(edit rng: random.Rng) -> World {
  var world = if rng.below(3) == 0 { realigned_world(edit rng) } else { random_world(edit rng) }
  draw_rules(edit rng, edit world)
  for at in 1..type_count {
    if world.a.types[at].kind is not "signed" | "unsigned" { world.a.types[at].kind = "signed" }
    if world.b.types[at].kind is not "signed" | "unsigned" { world.b.types[at].kind = "signed" }
  }

  for edit each in world.records {
    if each.is_union { continue }
    for _ in 0..rng.below(8) {
      field = random_bit_field(edit rng, world.a, world.b, :with_edge_cases)
      each.fields.insert(rng.below(each.fields.size + 1), field)
    }
  }

  world
}

// One platform caps its alignments, as `/Zp2` does, and each record ends with a few bit-fields.
pub fn capped_world(edit rng: random.Rng) -> World {
  var world = random_world(edit rng)
  draw_rules(edit rng, edit world)
  cap = 1 << rng.below(3)
  for at in 1..type_count {
    size = [1, 2, 4, 4, 8, 8][rng.below(6)]
    world.a.types[at] = Type { size, align: size, kind: "unsigned" }
    world.b.types[at] = Type { size, align: min(size, cap), kind: "unsigned" }
    if rng.below(4) == 0 { world.b.types[at].size *= 2 }
  }

  for edit each in world.records {
    if each.is_union { continue }
    for _ in 0..1 + rng.below(3) {
      each.fields.push(random_bit_field(edit rng, world.a, world.b, :often_narrow))
    }
  }

  if rng.below(2) == 0 { world } else { World { ..world, a: world.b, b: world.a } }
}

// Some fields state an alignment, which may be below, between or above their type's two.
fn stated_align_world(edit rng: random.Rng) -> World {
  var world = match rng.below(4) {
    0 => random_world(edit rng)
    1 => bit_field_world(edit rng)
    else => realigned_world(edit rng)
  }

  for edit each in world.records {
    for edit field in each.fields {
      if field.width is none and rng.below(3) == 0 { field.align = 1 << rng.below(6) }
    }
  }

  world
}

// The platforms differ only in that two types are aligned to 4 on the first and to 8 on the second,
// so ties are common and nothing cancels. Each type has a twin, `type_count` places later, that's
// aligned on both as it is on the first.
pub fn tied_world(edit rng: random.Rng) -> World {
  var world = random_world(edit rng)
  for at, (size, align) in [(4, 4), (8, 4), (16, 4), (4, 4), (1, 1)] {
    world.a.types[at] = Type { ..world.a.types[at], size, align }
  }

  world.a.types = world.a.types + world.a.types
  world.b = world.a
  for at in 1..=2 { world.b.types[at].align = 8 }
  world
}

pub fn for_each_world(check: fn(World)) {
  var rng = random.new(1)
  for _ in 0..3000 { check(random_world(edit rng)) }
  for _ in 0..2000 { check(realigned_world(edit rng)) }
  for _ in 0..3000 { check(bit_field_world(edit rng)) }
  for _ in 0..3000 { check(stated_align_world(edit rng)) }
  for _ in 0..1000 { check(tied_world(edit rng)) }
  for _ in 0..1000 { check(capped_world(edit rng)) }
}
