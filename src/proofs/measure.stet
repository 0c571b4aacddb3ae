// Proves that the alignment of each record's own fields adds up to alignment at every depth.

part of measure

// A record's is higher than that of each element in it.
spec fn rank(element: Element) -> Int {
  if element is :record(id) { Int(id) + 1 } else { 0 }
}

spec fn room_of(measured: Measured, element: Element) -> Footprint? {
  :record(id) = element else return supplied(measured.platform, element)?.footprint
  held = try measured.records.get(Int(id))
  Footprint { size: held.layout.size, align: held.layout.align }
}

spec fn size_of(measured: Measured, element: Element) -> Int {
  room_of(measured, element)?.size else 0
}

// If the element starts at `start`, each scalar and pointer in it lies at a multiple of the
// alignment that the platform supplied, each bit-field fits within its type's size from such a
// multiple, and each field lies at a multiple of any alignment that it states, however deep in
// records and arrays it is.
spec fn is_aligned_inside(
  measured: Measured,
  schema: Schema,
  element: Element,
  start: Int,
) -> Bool {
  decreases rank(element)

  :record(id) = element
    else return supplied(measured.platform, element) is some(scalar)
      and start % scalar.footprint.align == 0

  record = schema.records.get(Int(id)) else return false
  placed = measured.records.get(Int(id)) else return false
  every at, field in record.fields {
    rank(field.element) < rank(element)
      and placed.layout.fields.get(at) is some(span)
      and (if field.stated_align is some(stated) {
        span.offset % 8 == 0 and (start + span.offset / 8) % stated == 0
      })
      and if field.written.width is not none {
        supplied(measured.platform, field.element) is some(scalar)
          and layout.fits_its_type(
            8 * start + span.offset,
            span.size,
            scalar.footprint.size,
            scalar.footprint.align,
          )
      } else {
        span.offset % 8 == 0 and every item in 0..field.count {
          is_aligned_inside(
            measured,
            schema,
            field.element,
            start + span.offset / 8 + item * size_of(measured, field.element),
          )
        }
      }
  }
}

pub proof fn nothing_is_misaligned(
  measured: Measured,
  schema: Schema,
  element: Element,
  start: Int,
) {
  require is_measured(measured, schema)
  require room_of(measured, element) is some(room) and start >= 0 and start % room.align == 0
  claim is_aligned_inside(measured, schema, element, start)
  decreases rank(element)

  if element is :record(id) {
    (record, placed) = (schema.records[id], measured.records[Int(id)])
    prove is_laid_out(placed, record, measured.platform, measured.records[..Int(id)])
    prove every at, field in record.fields {
      (span, member) = (placed.layout.fields[at], placed.members[at])
      if field.written.width is not none {
        layout.fits_its_type(8 * start + span.offset, span.size, member.size, member.align)
      }
    } by {
      bit_field_still_fits(
        start,
        placed.layout.align,
        placed.layout.fields[at].offset,
        placed.members[at].align,
      )
    }

    prove every at, field in record.fields {
      if field.stated_align is some(stated) {
        (start + placed.layout.fields[at].offset / 8) % stated == 0
      }
    } by {
      if field.stated_align is some(stated) {
        offset = placed.layout.fields[at].offset / 8
        item_is_aligned(start, placed.layout.align, offset, placed.members[at].align, 0, 0, stated)
      }
    }

    prove every at, field in record.fields {
      every item in 0..field.count {
        field.written.width is not none
          or is_aligned_inside(
            measured,
            schema,
            field.element,
            start + placed.layout.fields[at].offset / 8 + item * size_of(measured, field.element),
          )
      }
    } by {
      (offset, size) = (placed.layout.fields[at].offset / 8, size_of(measured, field.element))
      if room_of(measured, field.element) is some(inner) {
        item_is_aligned(
          start,
          placed.layout.align,
          offset,
          placed.members[at].align,
          item,
          size,
          inner.align,
        )
      }

      nothing_is_misaligned(measured, schema, field.element, start + offset + item * size)
    }
  }
}

// Moving a record by a multiple of its alignment keeps each bit as far from the last multiple.
proof fn bit_field_still_fits(start: Int, outer: Int, offset: Int, align: Int) {
  require start >= 0, outer > 0, offset >= 0, align > 0, start % outer == 0, outer % align == 0
  claim (8 * start + offset) / 8 % align == offset / 8 % align

  steps = start / outer * (outer / align) + offset / 8 / align
  division_is_unique(start + offset / 8, align, steps, offset / 8 % align)
}

// A field that's aligned to `strict` has its items at multiples of any looser alignment that
// divides their size.
proof fn item_is_aligned(
  start: Int,
  outer: Int,
  offset: Int,
  strict: Align,
  item: Int,
  size: Int,
  align: Align,
) {
  require start >= 0, outer > 0, offset >= 0, item >= 0, size >= 0, align <= strict
  require start % outer == 0, outer % strict == 0, offset % strict == 0, size % align == 0
  claim start + offset + item * size >= 0 and (start + offset + item * size) % align == 0

  // `align` divides `strict`, so each of the three terms is a multiple of it.
  layout.smaller_divides_larger(align, strict)
}
