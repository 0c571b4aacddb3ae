// Finds the records that some roots hold, and links each to those inside it. A record that the
// roots don't hold is left out before anything checks it, so no later step can fail because of it.

part proofs/schema

import graph
import ./input { BadInput }
import ./layout { Align, Shape }
import ./notation { Declaration, WrittenType }

pub type RecordId = index of Schema.records

// What a field holds, or each item if it's an array. A scalar is a type that a platform supplies.
pub type Element = pointer | scalar(Text) | record(RecordId)

pub type Count = Int where it >= 1

// `count` is the number of elements, over all of an array's dimensions.
pub data Field {
  name: Text,
  line: Int,
  written: WrittenType,
  element: Element,
  count: Count,
  stated_align: Align?,
}

pub data Record { name: Text, line: Int, shape: Shape, is_saved: Bool, fields: List<Field> }

// Each record comes after all those that it holds.
pub data Schema { records: List<Record> }

// The name of what a field holds. A pointer holds only an address, and not what it points to.
fn held_name(field: notation.Field) -> Str? {
  if field.written.stars == 0 { field.written.name[..] } else { none }
}

// For each name that's declared, the names of the types that it holds directly.
fn names_held(declarations: [Declaration]) -> Map<Text, List<Text>> {
  claim lists_what_is_held(result, declarations)

  var held = Map<Text, List<Text>>()
  for at, declaration in declarations {
    invariant lists_what_is_held(held, declarations[..at])

    names: List<Text> = declaration.fields.filter_map(field => held_name(field))
    prove every inner: Text { names.has(inner) == has_field_of(declaration, inner) }
    held.get_or_insert(declaration.name, []).append(names)
  }

  held
}

// Returns the declarations that the roots hold at any depth, and the roots, in the file's order.
fn reached_from(roots: [Text], declarations: [Declaration]) -> List<Declaration> {
  claim result == reached_part(declarations, roots)

  held = names_held(declarations)
  reached = graph.reachable(roots, name => held.get(name) else [])
  prove is_closed(reached, declarations, roots)
  prove every names: Set<Text> {
    if is_closed(names, declarations, roots) {
      every name in reached { names.has(name) }
    }
  } by {
    search_stays_inside(names, declarations, roots, reached.keys(), reached.size)
  }

  prove every declaration in declarations {
    reached.has(declaration.name) == is_reached(declaration.name, declarations, roots)
  }

  declarations.filter(declaration => reached.has(declaration.name))
}

fn positions_by_name(declarations: [Declaration]) -> Map<Text, Int> {
  var positions = Map<Text, Int>()
  for position, declaration in declarations {
    if positions.get(declaration.name) is some(first) {
      message = "`{declaration.name}` is already declared on line {declarations[first].line}"
      fail BadInput { line: declaration.line, message }
    }

    positions[declaration.name] = position
  }

  positions
}

// Returns the declarations' positions, each after those of the records that it holds.
fn inner_first(declarations: [Declaration]) -> List<u32> {
  claim if succeeds { result.size == declarations.size }
  claim if succeeds {
    every at in 0..declarations.size {
      any position in result { Int(position) == at }
    }
  }

  positions = positions_by_name(declarations)
  held = declarations.map(declaration => {
    declaration.fields.filter_map(field => positions.get(try held_name(field)))
  })

  graph.Graph.of_lists(held).reverse_toposort() catch cycle {
    first = declarations[cycle.nodes[0]]
    path = cycle.nodes.map(node => declarations[node].name).join(" -> ")
    message = "`{first.name}` holds itself: {path} -> {first.name}"
    fail BadInput { line: first.line, message }
  }
}

fn refuse_octal(field: notation.Field, digits: Str) {
  if digits.size > 1 and digits.starts_with("0") {
    message = "the {digits} in `{field.name}` has a leading zero, which C would read as octal"
    fail BadInput { line: field.line, message }
  }
}

fn element_count(field: notation.Field) -> Count {
  claim if succeeds { result == product(field.written.lengths) }

  too_long = BadInput { line: field.line, message: "the array `{field.name}` is too long" }
  var count = 1
  for digits in field.written.lengths {
    length = digits.parse_digits(10) else fail too_long
    count = count.checked_mul(length) else fail too_long
  }

  Count.of(count)
    else fail BadInput { line: field.line, message: "the array `{field.name}` has no items" }
}

fn stated_align(field: notation.Field) -> Align? {
  digits = try field.written.align
  if digits.parse_digits(10) is some(number) and Align.of(number) is some(align) { return align }
  message = "the alignment of `{field.name}` must be a power of two below 2^63, not {digits}"
  fail BadInput { line: field.line, message }
}

fn link_field(field: notation.Field, ids: Map<Text, RecordId>) -> Field {
  claim if succeeds { is_field_of(result, field) and has_its_id(result, ids) }

  for length in field.written.lengths { refuse_octal(field, length) }
  if field.written.width is some(width) { refuse_octal(field, width) }
  if field.written.align is some(align) { refuse_octal(field, align) }

  element: Element = match held_name(field) {
    none => :pointer
    some(name) => if ids.get(name) is some(id) { :record(id) } else { :scalar(name) }
  }

  Field {
    name: field.name,
    line: field.line,
    written: field.written,
    element,
    count: element_count(field),
    stated_align: stated_align(field),
  }
}

fn link_record(declaration: Declaration, ids: Map<Text, RecordId>) -> Record {
  claim if succeeds {
    is_copy_of(result, declaration) and every field in result.fields { has_its_id(field, ids) }
  }

  // C and C++ give an empty record different sizes, and a platform doesn't say which applies.
  if declaration.fields.is_empty() {
    fail BadInput { line: declaration.line, message: "`{declaration.name}` has no fields" }
  }

  var names = Set<Text>()
  for field in declaration.fields {
    if names.has(field.name) {
      message = "`{declaration.name}` already has a field `{field.name}`"
      fail BadInput { line: field.line, message }
    }

    names.add(field.name)
  }

  Record {
    name: declaration.name,
    line: declaration.line,
    shape: declaration.shape,
    is_saved: declaration.is_saved,
    fields: declaration.fields.map(field => link_field(field, ids)),
  }
}

fn link(reached: [Declaration], roots: [Text]) -> Schema {
  claim if succeeds { is_schema_of(result, reached) }

  var schema = Schema { records: [] }, ids = Map<Text, RecordId>()
  order = inner_first(reached)
  for done, position in order {
    invariant schema.records.size == done
    invariant every name, id in ids { Int(id) < done and schema.records[id].name == name }
    invariant every at, record in schema.records {
      Int(order[at]) < reached.size and is_copy_of(record, reached[order[at]])
    }

    invariant are_linked(schema.records)

    declaration = reached[position]
    schema.records.push(link_record(declaration, ids))
    ids[declaration.name] = RecordId.at(schema.records, schema.records.size - 1)
  }

  for root in roots {
    if not ids.has(root) {
      fail BadInput { line: none, message: "no record is named `{root}`" }
    }
  }

  schema
}

pub fn of_roots(declarations: [Declaration], roots: [Text]) -> Schema {
  // Only a declaration that's reached can make it fail, or change its result.
  claim if link(reached_part(declarations, roots), roots) returns schema {
    succeeds and result == schema
  }

  claim if succeeds { is_schema_of(result, reached_part(declarations, roots)) }

  link(reached_from(roots, declarations), roots)
}

fn saved_names(declarations: [Declaration]) -> List<Text> {
  claim every name: Text {
    result.has(name) == any each in declarations { each.is_saved and each.name == name }
  }

  saved = declarations.filter(declaration => declaration.is_saved)
  saved.map(declaration => declaration.name)
}

pub fn of_saved(declarations: [Declaration]) -> Schema {
  // Only a declaration that reaches saved data can make it fail, or change its result.
  spec roots = saved_names(declarations)
  claim if link(reached_part(declarations, roots), roots) returns schema {
    succeeds and result == schema
  }

  claim if succeeds { is_schema_of(result, reached_part(declarations, roots)) }

  of_roots(declarations, saved_names(declarations))
}

// Whether `outer` is `inner`, or holds it at any depth.
pub spec fn Schema.contains(self, outer: RecordId, inner: RecordId) -> Bool {
  decreases Int(outer)

  record = @records.get(Int(outer)) else return false
  outer == inner or any field in record.fields {
    field.element is :record(held) and held < outer and @contains(held, inner)
  }
}

// One of its fields holds that type, and doesn't just point to it.
spec fn has_field_of(declaration: Declaration, inner: Text) -> Bool {
  any field in declaration.fields { field.written.stars == 0 and field.written.name == inner }
}

spec fn declares_holding(declarations: [Declaration], outer: Text, inner: Text) -> Bool {
  any declaration in declarations {
    declaration.name == outer and has_field_of(declaration, inner)
  }
}

spec fn lists_what_is_held(held: Map<Text, List<Text>>, declarations: [Declaration]) -> Bool {
  every outer: Text {
    every inner: Text {
      (held.get(outer) is some(names) and names.has(inner))
        == declares_holding(declarations, outer, inner)
    }
  }
}

// The names include the roots, and whatever any of them holds.
spec fn is_closed(names: Set<Text>, declarations: [Declaration], roots: [Text]) -> Bool {
  (every root in roots { names.has(root) }) and every outer in names {
    every inner: Text {
      if declares_holding(declarations, outer, inner) { names.has(inner) }
    }
  }
}

// It's a root, or one holds it at some depth, so no closed set can leave it out.
spec fn is_reached(name: Text, declarations: [Declaration], roots: [Text]) -> Bool {
  every names: Set<Text> {
    if is_closed(names, declarations, roots) { names.has(name) }
  }
}

spec fn reached_part(declarations: [Declaration], roots: [Text]) -> [Declaration] {
  declarations.filter(declaration => is_reached(declaration.name, declarations, roots))
}

spec fn product(lengths: [Text]) -> Int {
  last = lengths.last() else return 1
  product(lengths[..lengths.size - 1]) * (last.parse_digits(10) else 0)
}

// C would read it as octal if it had more digits after a first 0.
spec fn is_decimal_in_c(digits: Text) -> Bool { digits.size <= 1 or digits[0] != '0' }

// The game's compiler reads each of its numbers in the base that they're read in here.
spec fn is_read_as_in_c(written: WrittenType) -> Bool {
  (every length in written.lengths { is_decimal_in_c(length) })
    and (if written.width is some(width) { is_decimal_in_c(width) })
    and if written.align is some(align) { is_decimal_in_c(align) }
}

spec fn is_field_of(field: Field, declared: notation.Field) -> Bool {
  written = declared.written
  field.name == declared.name
    and field.line == declared.line
    and field.written == written
    and is_read_as_in_c(written)
    and field.count == product(written.lengths)
    and match written.align {
      some(digits) => field.stated_align is some(align) and digits.parse_digits(10) == align
      none => field.stated_align is none
    }
    and (field.element is :pointer) == (written.stars > 0)
    and if field.element is :scalar(name) { name == written.name }
}

spec fn has_its_id(field: Field, ids: Map<Text, RecordId>) -> Bool {
  if field.element is :record(id) { ids.get(field.written.name) == id }
}

spec fn is_copy_of(record: Record, declaration: Declaration) -> Bool {
  record.name == declaration.name
    and record.line == declaration.line
    and record.shape == declaration.shape
    and record.is_saved == declaration.is_saved
    and record.fields.size == declaration.fields.size
    and every at, field in record.fields { is_field_of(field, declaration.fields[at]) }
}

// A field that holds a record leads to an earlier one, which has the name that was written.
spec fn are_linked(records: [Record]) -> Bool {
  every at, record in records {
    every field in record.fields {
      if field.element is :record(id) {
        Int(id) < at and records[Int(id)].name == field.written.name
      }
    }
  }
}

// The schema has each of these declarations once, as it was written, and no others.
spec fn is_schema_of(schema: Schema, declarations: [Declaration]) -> Bool {
  schema.records.size == declarations.size
    and are_linked(schema.records)
    and (every declaration in declarations {
      any record in schema.records { is_copy_of(record, declaration) }
    })
    and every record in schema.records {
      any declaration in declarations { is_copy_of(record, declaration) }
    }
}
