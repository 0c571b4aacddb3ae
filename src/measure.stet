// Lays out every record of a schema under one platform's rules.

import ./input { BadInput }
import ./layout { Footprint, Layout }
import ./platform { Platform, Scalar }
import ./schema { Field, Record, RecordId, Schema }

// `members` has the room that each field needs.
pub data Placed { members: List<Footprint>, layout: Layout }

// `records` is in the schema's order.
pub data Measured { platform: Platform, records: List<Placed> }

pub fn Measured.of(self, id: RecordId) -> read Placed { @records[Int(id)] }

fn Measured.name(self) -> Str { @platform.name }

fn Measured.element_footprint(self, schema: Schema, field: Field) -> Footprint {
  match field.element {
    :pointer => @platform.pointer.footprint
    :scalar(name) => {
      scalar = @platform.types.get(name) else {
        message = "`{name}` is neither a declared record nor a type of {@name()}"
        fail BadInput { line: field.line, message }
      }

      scalar.footprint
    }
    :record(id) => {
      name = schema.records[id].name
      if @platform.types.has(name) {
        message = "`{name}` is both a declared record and a type of {@name()}"
        fail BadInput { line: field.line, message }
      }

      Footprint { size: @of(id).layout.size, align: @of(id).layout.align }
    }
  }
}

fn Measured.place(self, schema: Schema, record: Record) -> Placed {
  members = record.fields.map(field => {
    layout.array_of(@element_footprint(schema, field), field.count)
  })

  placed = match record.shape {
    :record => layout.place_record(members, @platform.record_align)
    :union => layout.place_union(members, @platform.record_align)
  }

  Placed { members, layout: placed }
}

pub fn measure(schema: Schema, take platform: Platform) -> Measured {
  var measured = Measured { platform, records: [] }
  for record in schema.records {
    placed = measured.place(schema, record) catch layout.TooLarge(_) {
      message = "`{record.name}` takes 2^63 bytes or more on {measured.name()}"
      fail BadInput { line: record.line, message }
    }

    measured.records.push(placed)
  }

  measured
}

// One schema, laid out on two platforms.
pub data Comparison { schema: Schema, a: Measured, b: Measured }

pub fn compare(take schema: Schema, take a: Platform, take b: Platform) -> Comparison {
  Comparison { schema, a: measure(schema, a), b: measure(schema, b) }
}

// Returns what a field's elements are on each platform, or none if they're records.
pub fn Comparison.scalars(self, field: Field) -> (Scalar, Scalar)? {
  match field.element {
    :pointer => (@a.platform.pointer, @b.platform.pointer)
    :scalar(name) => (@a.known_type(name), @b.known_type(name))
    :record(_) => none
  }
}

fn Measured.known_type(self, name: Str) -> Scalar {
  @platform.types.get(name) else panic("measure refuses a type that the platform lacks")
}
