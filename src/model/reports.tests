// The slow model of both reports. It has their words and lines, but doesn't line up their columns.

import ./blame { cascades_in, fault_of }
import ./world { Image, Origin, Type, World, is_wide_number }

fn both(a: Str, b: Str) -> Text {
  if a == b { a } else { "{a} -> {b}" }
}

fn bytes(count: Int) -> Text {
  "{count} byte" + if count == 1 { "" } else { "s" }
}

fn offset_text(offset: Int, in_bits: Bool) -> Text {
  if in_bits { "{offset / 8}:{offset % 8}" } else { "{offset / 8}" }
}

fn size_text(size: Int, in_bits: Bool) -> Text {
  if not in_bits { return "{size / 8}" }
  "{size} bit" + if size == 1 { "" } else { "s" }
}

fn titled(title: Str, lines: Str) -> Text {
  if lines.is_empty() { "" } else { "{title}\n{lines}" }
}

fn Type.meaning(self) -> Text {
  @kind + if @format is some(format) { " ({format})" } else { "" }
}

// Returns the offset and size of each run of bits that no field covers.
fn Image.padding(self) -> List<(Int, Int)> {
  edges = Set.of(@fields.map(field => field.0) + @ends() + [0, 8 * @size]).keys().sorted()
  var runs = List<(Int, Int)>()
  for at, bit in edges[..edges.size - 1] {
    if @fields.any(((offset, size)) => offset <= bit < offset + size) { continue }
    runs.push((bit, edges[at + 1] - bit))
  }

  runs
}

fn names_of(world: World, numbers: [Int]) -> Text {
  numbers.map(n => if world.records[n].is_saved { "R{n} (saved)" } else { "R{n}" }).join(", ")
}

fn line_of(world: World, number: Int, field: Int?) -> Text {
  first = 1 + world.records[number + 1..].sum(each => each.fields.size + 2)
  "line {if field is some(at) { first + 1 + at } else { first }}"
}

fn origin_name(world: World, origin: Origin) -> Text {
  line = line_of(world, origin.number, origin.field)
  at = origin.field else return "the alignment of R{origin.number} ({line})"
  "R{origin.number}.f{at} ({line})"
}

fn faulty_lines(world: World, number: Int, order: [Int]) -> Text {
  fault = fault_of(world, number) else return ""
  shape = world.records[number].shape()
  var text = "{shape} {names_of(world, [number])}\n"
  if fault.has_raised_align {
    text += "{line_of(world, number, none)} (whole {shape}) "
    text += "record_align {world.a.record_align} -> {world.b.record_align}\n"
  }

  for at in fault.fields {
    field = world.records[number].fields[at]
    (a, b, count) = (world.a.types[field.target], world.b.types[field.target], field.count())
    var faults = List<Text>()
    if a.kind == "pointer" or b.kind == "pointer" { faults.push("stored pointer") }
    if a.meaning() != b.meaning() { faults.push("{a.meaning()} -> {b.meaning()}") }
    if field.width is none {
      if a.size != b.size { faults.push("size {a.size * count} -> {b.size * count}") }
    } else {
      if world.a.rule != world.b.rule {
        faults.push("bit_fields {world.a.rule else ""} -> {world.b.rule else ""}")
      }

      if a.size != b.size { faults.push("unit {a.size} -> {b.size}") }
    }

    (on_a, on_b) = (world.item(world.a, number, at).align, world.item(world.b, number, at).align)
    if on_a != on_b { faults.push("alignment {on_a} -> {on_b}") }
    text += "{line_of(world, number, at)} f{at}: {field.written()} {faults.join(", ")}\n"
  }

  if fault.affects.is_empty() { return text }
  text + "affects {names_of(world, order.filter(other => fault.affects.has(other)))}\n"
}

fn cascade_lines(world: World, number: Int) -> Text {
  (a, b) = (world.image(world.a, number), world.image(world.b, number))
  var text = ""
  for cascade in cascades_in(world, number) {
    origins = cascade.origins.map(origin => origin_name(world, origin))
    text += "In R{number}, started by {origins[0]}\n"
    if origins.size > 1 { text += "and added to by {origins[1..].join(", ")}\n" }
    text += "field offset size\n"
    for at in cascade.fields {
      in_bits = world.records[number].fields[at].width is not none
      offset = both(offset_text(a.fields[at].0, in_bits), offset_text(b.fields[at].0, in_bits))
      size = both(size_text(a.fields[at].1, in_bits), size_text(b.fields[at].1, in_bits))
      text += "f{at} {offset} {size}\n"
    }

    if cascade.resizes {
      text += "(whole {world.records[number].shape()}) {a.size} -> {b.size}\n"
    }
  }

  text
}

fn reversed_fields(world: World, number: Int) -> List<Int> {
  var reversed = List<Int>()
  for at, field in world.records[number].fields {
    if field.is_record or world.a.is_big == world.b.is_big { continue }
    is_listed = [world.a, world.b].any(on => {
      width = field.width
        else return is_wide_number(on.types[field.target].size, on.types[field.target].kind)
      width != 8 or world.image(on, number).fields[at].0 % 8 != 0
    })

    if is_listed { reversed.push(at) }
  }

  reversed
}

fn byte_order_lines(world: World, order: [Int]) -> Text {
  reversed = order.filter(number => not reversed_fields(world, number).is_empty())
  if reversed.is_empty() { return "" }

  var text = "byte_order {world.a.byte_order()} -> {world.b.byte_order()} "
  text += "reverses the numbers in these fields\n"
  for number in reversed {
    text += "R{number} {reversed_fields(world, number).map(at => "f{at}").join(", ")}\n"
  }

  affected = order.filter(outer => reversed.any(inner => world.holds(outer, inner)))
  text += "affects {names_of(world, affected)}\n"
  unions = affected.filter(number => world.records[number].is_union)
  if not unions.is_empty() {
    text += "To swap these unions, a loader has to know which alternative is in use: "
    text += "{names_of(world, unions)}\n"
  }

  declaring = reversed.filter(number => {
    reversed_fields(world, number).any(at => world.records[number].fields[at].width is not none)
  })

  if declaring.is_empty() { return text }
  text + "A loader has to move these records' bit-fields one by one: {names_of(world, declaring)}\n"
}

fn padding_lines(world: World, number: Int) -> Text {
  is_union = world.records[number].is_union
  images = [world.a, world.b].map(
    on => (world.image(on, number).ends(), world.image(on, number).padding())
  )
  var text = ""
  for at in 0..if is_union { 1 } else { world.records[number].fields.size } {
    cells = images.map(((ends, padding)) => {
      runs = padding.filter(((offset, _)) => is_union or offset == ends[at])
      (offset, size) = runs.first() else return "none"
      if offset % 8 == 0 { return "{bytes(size / 8)} at {offset / 8}" }
      "{size_text(size, true)} at {offset_text(offset, true)}"
    })

    place = if is_union { "the largest alternative of R{number}" } else { "R{number}.f{at}" }
    if cells.any(cell => cell != "none") { text += "{place} {cells.join(" ")}\n" }
  }

  text
}

fn verdict(world: World) -> Text {
  saved = world.records.count(each => each.is_saved)
  faulty = world.checked().count(number => fault_of(world, number) is not none)
  reversed = world.checked().sum(number => reversed_fields(world, number).size)
  in_order = "{reversed.with_noun("field")} in the opposite byte order"
  match (saved, faulty, reversed) {
    (0, _, _) => "PASS: no record is marked `saved`, so nothing was checked."
    (_, 0, 0) => "PASS: {saved.with_noun("saved record")} would read the same on both platforms."
    (_, _, 0) => "FAIL: {faulty.with_noun("faulty type")}."
    (_, 0, _) => "FAIL: {in_order}."
    else => "FAIL: {faulty.with_noun("faulty type")}, and {in_order}."
  }
}

// What `check` prints, given the order in which it lists the records.
pub fn check_text(world: World, order: [Int]) -> Text {
  padding_title = `
    Unused padding
    These bytes are saved with whatever was in memory. That doesn't fail the check.
    after a b
    `

  "Comparing a -> b. Sizes are in bytes, and offsets count from a record's start.\n"
    + titled("Faulty types", order.map(n => faulty_lines(world, n, order)).join(""))
    + titled("Shifted and resized fields", order.map(n => cascade_lines(world, n)).join(""))
    + titled("Byte order", byte_order_lines(world, order))
    + titled(padding_title, order.map(n => padding_lines(world, n)).join(""))
    + verdict(world)
}

fn layout_lines(world: World, number: Int) -> Text {
  image = world.image(world.a, number)
  padding = image.padding()
  var text =
    "{world.records[number].shape()} R{number}: {bytes(image.size)}, aligned to {image.align}\n"
  text += "offset size field\n"
  for bit in Set.of((image.fields + padding).map(span => span.0)).keys().sorted() {
    for at, (offset, size) in image.fields {
      if offset != bit { continue }
      field = world.records[number].fields[at]
      in_bits = field.width is not none
      text += "{offset_text(bit, in_bits)} {size_text(size, in_bits)} f{at}: {field.written()}\n"
    }

    for (offset, size) in padding {
      if offset != bit { continue }
      text += "{offset_text(bit, bit % 8 != 0)} {size_text(size, bit % 8 != 0)} (padding)\n"
    }
  }

  text
}

// What `layout` prints for the first platform.
pub fn layout_text(world: World, order: [Int]) -> Text {
  "Layouts on a, {world.a.byte_order()}-endian\n"
    + order.map(number => layout_lines(world, number)).join("")
}
