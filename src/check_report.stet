// Writes the output of `savecheck check`.

import ./blame
import ./findings { FaultyType, Findings }
import ./layout { BitCount, Layout, Span }
import ./measure { Comparison }
import ./origin { Origin }
import ./prose
import ./schema { Record, RecordId }
import ./trace { Traced }

// A value on both platforms, which is written once if it's the same.
fn change<T: Equal + Shown>(a: T, b: T) -> Text {
  if a == b { "{a}" } else { "{a} -> {b}" }
}

// Leaves out a section that has no entries.
fn section(title: Str, entries: [Text]) -> Text {
  if entries.is_empty() { return "" }
  "{title}\n\n" + entries.map(entry => prose.indented(entry) + "\n").join("")
}

fn record_names(comparison: Comparison, ids: [RecordId]) -> Text {
  names = ids.map(id => {
    record = comparison.schema.records[id]
    if record.is_saved { "{record.name} (saved)" } else { record.name }
  })

  names.join(", ")
}

fn field_faults(comparison: Comparison, id: RecordId, at: Size) -> Text {
  (a, b) = comparison.scalars(comparison.schema.records[id].fields[at])
    else panic("a faulty field holds a scalar or a pointer")
  room_a = comparison.a.of(id).members[at]
  room_b = comparison.b.of(id).members[at]

  var faults = List<Text>()
  if blame.is_pointer(a, b) { faults.push("stored pointer") }
  if a.meaning != b.meaning {
    faults.push(change(a.meaning.describe(), b.meaning.describe()))
  }

  if room_a.bit_field is some(on_a) and room_b.bit_field is some(on_b) and on_a.rule != on_b.rule {
    faults.push("bit_fields {change(on_a.rule.name, on_b.rule.name)}")
  }

  if room_a.size != room_b.size {
    label = if room_a.bit_field is none { "size" } else { "unit" }
    faults.push("{label} {change(room_a.size, room_b.size)}")
  }

  if room_a.align != room_b.align {
    faults.push("alignment {change(room_a.align, room_b.align)}")
  }

  faults.join(", ")
}

fn faulty_entry(comparison: Comparison, faulty: FaultyType) -> Text {
  record = comparison.schema.records[faulty.record]
  var rows = List<List<Text>>()
  if faulty.has_raised_align {
    rule = change(comparison.a.platform.record_align, comparison.b.platform.record_align)
    rows.push(["line {record.line}", "(whole {record.shape.name})", "record_align {rule}"])
  }

  for at in faulty.fields {
    field = record.fields[at]
    faults = field_faults(comparison, faulty.record, at)
    rows.push(["line {field.line}", "{field.name}: {field.written}", faults])
  }

  var entry = "{record.shape.name} {record_names(comparison, [faulty.record])}\n"
  entry += prose.columns(rows)
  if not faulty.affects.is_empty() {
    entry += "  affects {record_names(comparison, faulty.affects)}\n"
  }

  entry
}

fn origin_name(comparison: Comparison, origin: Origin) -> Text {
  record = comparison.schema.records[origin.record]
  at = origin.field else return "the alignment of {record.name} (line {record.line})"
  "{record.name}.{record.fields[at].name} (line {record.fields[at].line})"
}

fn cascade_entry(comparison: Comparison, traced: Traced) -> Text {
  record = comparison.schema.records[traced.record]
  a = comparison.a.of(traced.record).layout
  b = comparison.b.of(traced.record).layout

  var rows: List<List<Text>> = [["field", "offset", "size"]]
  for at in traced.cascade.fields {
    scale = prose.field_scale(comparison.a.of(traced.record).members[at])
    (on_a, on_b) = (a.fields[at], b.fields[at])
    var offset = prose.offset(on_a, scale), size = prose.size(on_a, scale)
    if on_a.offset != on_b.offset { offset.add(" -> {prose.offset(on_b, scale)}") }
    if on_a.size != on_b.size { size.add(" -> {prose.size(on_b, scale)}") }
    rows.push([record.fields[at].name, offset, size])
  }

  if traced.cascade.resizes_record {
    rows.push(["(whole {record.shape.name})", "", change(a.size, b.size)])
  }

  origins = traced.origins.map(origin => origin_name(comparison, origin))
  var entry = "In {record.name}, started by {origins[0]}\n"
  if origins.size > 1 { entry += "and added to by {origins[1..].join(", ")}\n" }
  entry + prose.columns(rows)
}

fn byte_order_entries(comparison: Comparison, found: Findings) -> List<Text> {
  if found.swapped.is_empty() { return [] }

  rows: List<List<Text>> = found.swapped.map(swapped => {
    record = comparison.schema.records[swapped.record]
    [record.name, swapped.fields.map(at => record.fields[at].name).join(", ")]
  })

  order = change(comparison.a.platform.byte_order.name, comparison.b.platform.byte_order.name)
  var entry = "byte_order {order} reverses the numbers in these fields\n"
  entry += prose.columns(rows)
  entry += "  affects {record_names(comparison, found.swap_affects)}\n"

  var entries: List<Text> = [entry]
  unions = found.swap_affects.filter(id => comparison.schema.records[id].shape is :union)
  if not unions.is_empty() {
    names = record_names(comparison, unions)
    entries.push("To swap these unions, a loader has to know which alternative is in use: {names}")
  }

  with_bit_fields = found.swapped.filter(swapped => {
    record = comparison.schema.records[swapped.record]
    swapped.fields.any(at => record.fields[at].written.width is not none)
  })

  if not with_bit_fields.is_empty() {
    names = record_names(comparison, with_bit_fields.map(swapped => swapped.record))
    entries.push("A loader has to move these records' bit-fields one by one: {names}")
  }

  entries
}

// Returns the run of padding that starts at this offset, if there is one.
fn padding_at(layout: Layout, offset: BitCount) -> Span? {
  span = try layout.padding.get(layout.padding.partition_point(span => span.offset < offset))
  if span.offset == offset { span } else { none }
}

fn padding_cell(padding: Span?) -> Text {
  span = padding else return "none"
  scale = prose.padding_scale(span)
  size = if scale is :bytes {
    prose.byte_count(Int(span.size / 8))
  } else {
    prose.size(span, scale)
  }

  "{size} at {prose.offset(span, scale)}"
}

// A row for each place where either platform pads the record.
fn padding_rows(record: Record, a: Layout, b: Layout) -> List<List<Text>> {
  var rows = List<List<Text>>()
  if record.shape is :union {
    if a.padding.is_empty() and b.padding.is_empty() { return rows }
    place = "the largest alternative of {record.name}"
    return [[place, padding_cell(a.padding.first()), padding_cell(b.padding.first())]]
  }

  for at, field in record.fields {
    on_a = padding_at(a, a.fields[at].end())
    on_b = padding_at(b, b.fields[at].end())
    if on_a is none and on_b is none { continue }
    rows.push(["{record.name}.{field.name}", padding_cell(on_a), padding_cell(on_b)])
  }

  rows
}

fn padding_entries(comparison: Comparison) -> List<Text> {
  var rows: List<List<Text>> = [["after", comparison.a.platform.name, comparison.b.platform.name]]
  for id: RecordId, record in comparison.schema.records {
    rows.append(padding_rows(record, comparison.a.of(id).layout, comparison.b.of(id).layout))
  }

  if rows.size == 1 { return [] }
  [
    "These bytes are saved with whatever was in memory. That doesn't fail the check.\n"
      + prose.columns(rows),
  ]
}

fn verdict(comparison: Comparison, found: Findings) -> Text {
  saved_count = comparison.schema.records.count(record => record.is_saved)
  if saved_count == 0 {
    return "PASS: no record is marked `saved`, so nothing was checked."
  }

  if found.passes() {
    return "PASS: {saved_count.with_noun("saved record")} would read the same on both platforms."
  }

  var reasons = List<Text>()
  if not found.faulty.is_empty() { reasons.push(found.faulty.size.with_noun("faulty type")) }
  if not found.swapped.is_empty() {
    swapped_count = found.swapped.sum(swapped => swapped.fields.size)
    reasons.push("{swapped_count.with_noun("field")} in the opposite byte order")
  }

  "FAIL: {reasons.join(", and ")}."
}

pub fn render(comparison: Comparison, found: Findings) -> Text {
  platforms = "{comparison.a.platform.name} -> {comparison.b.platform.name}"
  "Comparing {platforms}. Sizes are in bytes, and offsets count from a record's start.\n\n"
    + section("Faulty types", found.faulty.map(faulty => faulty_entry(comparison, faulty)))
    + section(
      "Shifted and resized fields",
      found.cascades.map(each => cascade_entry(comparison, each)),
    )
    + section("Byte order", byte_order_entries(comparison, found))
    + section("Unused padding", padding_entries(comparison))
    + "{verdict(comparison, found)}\n"
}
