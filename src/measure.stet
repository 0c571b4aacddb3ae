// Lays out every record of a schema under one platform's rules.

part proofs/measure

import ./input { BadInput }
import ./layout { Align, BitField, Footprint, Layout, Member, Shape }
import ./platform { Platform, Scalar }
import ./schema { Element, Field, Record, RecordId, Schema }

// `members` has the room that each field needs.
pub data Placed { members: List<Member>, layout: Layout }

// `records` is in the schema's order.
pub data Measured { platform: Platform, records: List<Placed> }

pub fn Measured.of(self, id: RecordId) -> read Placed { @records[Int(id)] }

// What the platform supplied for an element, or none if it's a record or an unknown type.
pub spec fn supplied(platform: Platform, element: Element) -> Scalar? {
  match element {
    :pointer => platform.pointer
    :scalar(name) => platform.types.get(name)
    :record(_) => none
  }
}

// A field is aligned as its element is, unless it states a stricter alignment.
pub spec fn align_of(field: Field, element_align: Align) -> Int {
  if field.stated_align is some(stated) and stated > element_align { stated } else { element_align }
}

// The member has the field's alignment, and its element's size times their number. An element's
// come from the platform, or from the layout of the record that's held, which is one of `earlier`.
// A bit-field is one integer, with the width that was written and the platform's rule.
pub spec fn is_room_for(
  member: Member,
  field: Field,
  platform: Platform,
  earlier: [Placed],
) -> Bool {
  if field.written.width is some(digits) {
    supplied(platform, field.element) is some(scalar)
      and scalar.meaning.kind is :signed | :unsigned
      and field.written.lengths.is_empty()
      and field.stated_align is none
      and member.size == scalar.footprint.size
      and member.align == scalar.footprint.align
      and member.bit_field is some(bits)
      and platform.bit_fields == bits.rule
      and i128.parse(digits) returns width
      and bits.width == width
  } else if field.element is :record(inner) {
    member.bit_field is none
      and earlier.get(Int(inner)) is some(held)
      and member.size == held.layout.size * field.count
      and member.align == align_of(field, held.layout.align)
  } else {
    member.bit_field is none
      and supplied(platform, field.element) is some(scalar)
      and member.size == scalar.footprint.size * field.count
      and member.align == align_of(field, scalar.footprint.align)
  }
}

// The record is placed by the platform's rules, none of which gives its name another layout.
pub spec fn is_laid_out(
  placed: Placed,
  record: Record,
  platform: Platform,
  earlier: [Placed],
) -> Bool {
  not platform.types.has(record.name)
    and layout.covers_each_bit(placed.layout, record.shape)
    and layout.is_placed(placed.layout, record.shape, placed.members, platform.record_align)
    and placed.members.size == record.fields.size
    and every at, field in record.fields {
      is_room_for(placed.members[at], field, platform, earlier)
    }
}

pub spec fn is_measured(measured: Measured, schema: Schema) -> Bool {
  measured.records.size == schema.records.size and every id, record in schema.records {
    is_laid_out(measured.records[id], record, measured.platform, measured.records[..id])
  }
}

fn Measured.name(self) -> Str { @platform.name }

fn Measured.element_footprint(self, field: Field) -> Footprint {
  match field.element {
    :pointer => @platform.pointer.footprint
    :scalar(name) => {
      scalar = @platform.types.get(name) else {
        message = "`{name}` is neither a declared record nor a type of {@name()}"
        fail BadInput { line: field.line, message }
      }

      scalar.footprint
    }
    :record(id) => Footprint { size: @of(id).layout.size, align: @of(id).layout.align }
  }
}

fn bad_bit_field(field: Field, problem: Str) -> BadInput {
  BadInput { line: field.line, message: "the bit-field `{field.name}` {problem}" }
}

fn Measured.is_integer(self, element: Element) -> Bool {
  element is :scalar(name) and @platform.types.get(name)?.meaning.kind is some(:signed | :unsigned)
}

fn Measured.bit_field(self, field: Field, digits: Str, shape: Shape) -> Member {
  room = @element_footprint(field)
  if shape is :union { fail bad_bit_field(field, "lies directly in a union") }
  if not field.written.lengths.is_empty() { fail bad_bit_field(field, "is an array") }
  if field.stated_align is not none { fail bad_bit_field(field, "can't have an `align`") }
  if not @is_integer(field.element) {
    fail bad_bit_field(field, "isn't of a signed or unsigned type of {@name()}")
  }

  rule = @platform.bit_fields
    else fail bad_bit_field(field, "needs a `bit_fields` line, which {@name()} doesn't have")

  most = layout.bits_in(room.size)
  too_wide = "is wider than the {most} bits that `{field.written.name}` has on {@name()}"
  width = i128.parse(digits) catch _ { fail bad_bit_field(field, too_wide) }
  if width > most { fail bad_bit_field(field, too_wide) }
  if width < 1 { fail bad_bit_field(field, "has no bits") }
  Member { size: room.size, align: room.align, bit_field: BitField { width, rule } }
}

fn Measured.room_for(self, field: Field, shape: Shape) -> Member {
  claim if succeeds { is_room_for(result, field, @platform, @records) }
  claim if succeeds and shape is :union { result.bit_field is none }

  if field.written.width is some(digits) { return @bit_field(field, digits, shape) }
  room = layout.array_of(@element_footprint(field), field.count)

  // A stated alignment never lowers the type's own, which every offset has to obey.
  Member { size: room.size, align: max(room.align, field.stated_align else 1) }
}

fn Measured.place(self, record: Record) -> Placed {
  claim if succeeds { is_laid_out(result, record, @platform, @records) }

  if @platform.types.has(record.name) {
    message = "`{record.name}` is both a declared record and a type of {@name()}"
    fail BadInput { line: record.line, message }
  }

  members = record.fields.map(field => @room_for(field, record.shape))
  placed = match record.shape {
    :record => layout.place_record(members, @platform.record_align)
    :union => layout.place_union(members, @platform.record_align)
  }

  Placed { members, layout: placed }
}

pub fn measure(schema: Schema, take platform: Platform) -> Measured {
  claim if succeeds {
    identical(result.platform, old platform) and is_measured(result, schema)
  }

  var measured = Measured { platform, records: [] }
  for done, record in schema.records {
    invariant measured.records.size == done and every id in 0..done {
      is_laid_out(
        measured.records[id],
        schema.records[id],
        measured.platform,
        measured.records[..id],
      )
    }

    placed = measured.place(record) catch layout.TooLarge(_) {
      message = "`{record.name}` takes 2^63 bytes or more on {measured.name()}"
      fail BadInput { line: record.line, message }
    }

    measured.records.push(placed)
  }

  measured
}

// One schema, laid out on two platforms.
pub type Comparison {
  pub readonly schema: Schema,
  pub readonly a: Measured,
  pub readonly b: Measured,
}
  claim is_measured(@a, @schema) and is_measured(@b, @schema)

pub fn compare(take schema: Schema, take a: Platform, take b: Platform) -> Comparison {
  claim if succeeds {
    identical(result.schema, old schema)
      and identical(result.a.platform, old a)
      and identical(result.b.platform, old b)
  }

  Comparison { schema, a: measure(schema, a), b: measure(schema, b) }
}

// Returns what a field's elements are on each platform, or none if they're records.
pub fn Comparison.scalars(self, field: Field) -> (Scalar, Scalar)? {
  match field.element {
    :pointer => (@a.platform.pointer, @b.platform.pointer)
    :scalar(name) => (@a.known_type(name), @b.known_type(name))
    :record(_) => none
  }
}

fn Measured.known_type(self, name: Str) -> Scalar {
  @platform.types.get(name) else panic("measure refuses a type that the platform lacks")
}
