// The slow model's records and platforms, and how it lays them out. It lists every value in a
// record at its absolute offset.
//
// Nothing in this folder calls the program's code. Its Platform, Record, Field, Origin and Cascade
// are the model's own versions of the program's types of those names. A record is known by its
// number, which is its position in the World.

// The program's `platform.Scalar`.
pub data Type { size: Int, align: Int, kind: Text, format: Text? = none }

// The first type is the pointer. `exceptions` gives single declarations an alignment of their own.
pub data Platform {
  is_big: Bool,
  record_align: Int,
  rule: Text? = none,
  types: List<Type>,
  exceptions: Map<Origin, Int> = Map(),
}

// `target` is the number of the record that it holds, or else the position of a platform's type.
pub data Field {
  is_record: Bool,
  target: Int,
  lengths: List<Int>,
  width: Int? = none,
  align: Int? = none,
}

pub data Record { is_union: Bool, is_saved: Bool, fields: List<Field> }

// All that one check is given.
pub data World { records: List<Record>, a: Platform, b: Platform }

// A declaration to blame. It's the record's own alignment if `field` is none.
pub data Origin { number: Int, field: Int? }

pub fn Platform.byte_order(self) -> Str {
  if @is_big { "big" } else { "little" }
}

pub fn Record.shape(self) -> Str {
  if @is_union { "union" } else { "record" }
}

pub fn Platform.source(self, name: Str) -> Text {
  var text = "platform {name}\nbyte_order {@byte_order()}\n"
  text += "record_align {@record_align}\n"
  if @rule is some(rule) { text += "bit_fields {rule}\n" }
  for at, each in @types {
    start = if at == 0 { "pointer" } else { "type t{at} {each.kind}" }
    text += "{start} size {each.size} align {each.align}"
    text += if each.format is some(format) { " format {format}\n" } else { "\n" }
  }

  text
}

pub fn Field.written(self) -> Text {
  prefix = if @is_record { "R" } else if @target == 0 { "*R" } else { "t" }
  if @width is some(width) { return "{prefix}{@target}:{width}" }
  suffix = if @align is some(align) { " align {align}" } else { "" }
  "{prefix}{@target}" + @lengths.map(length => "[{length}]").join("") + suffix
}

pub fn Field.count(self) -> Int {
  var count = 1
  for length in @lengths { count *= length }
  count
}

// Holders come first, which isn't the order that the checker works in.
pub fn World.source(self) -> Text {
  var text = ""
  for number, each in reverse @records {
    if each.is_saved { text += "saved " }
    text += "{each.shape()} R{number} \{\n"
    for at, field in each.fields { text += "  f{at}: {field.written()}\n" }
    text += "}\n"
  }

  text
}

pub fn World.holds(self, outer: Int, inner: Int) -> Bool {
  outer == inner
    or @records[outer].fields.any(field => field.is_record and @holds(field.target, inner))
}

// The records that reach saved data.
pub fn World.checked(self) -> List<Int> {
  numbers = List.filled_by(@records.size, number => number)
  numbers.filter(inner => numbers.any(outer => @records[outer].is_saved and @holds(outer, inner)))
}

// A value in memory. A record is one too, and comes before those inside it. Offsets and
// sizes are in bits, apart from an Image's own.
pub data Value {
  offset: Int,
  size: Int,
  kind: Text,
  format: Text? = none,
  is_bit_field: Bool = false,
}

// The program's `layout.Layout`. `fields` has each field's offset and size, and `cursors` has the
// cursor before each and after all.
pub data Image {
  size: Int,
  align: Int,
  fields: List<(Int, Int)>,
  values: List<Value>,
  cursors: List<Cursor> = [],
}

// The next free bit, and the unit that MSVC has open: its first bit, and its type's size and
// alignment.
pub data Cursor { bit: Int, unit: (Int, Int, Int)? = none }

// What's placed, as a `layout.Member` is in the program. `size` and `align` are in bytes, and a
// bit-field has a width and a rule.
pub data Piece { size: Int, align: Int, width: Int? = none, rule: Text? = none }

pub fn World.declared_align(self, platform: Platform, origin: Origin) -> Int {
  if platform.exceptions.get(origin) is some(align) { return align }
  at = origin.field else return platform.record_align
  platform.types[@records[origin.number].fields[at].target].align
}

// One of a field's items, with the alignment of the whole field. That's the least that keeps it
// at a multiple both of its type's and of the one that it states.
pub fn World.item(self, platform: Platform, number: Int, at: Int) -> Image {
  var item = @type_image(platform, number, at)
  stated = @records[number].fields[at].align else return item
  while item.align % stated != 0 { item.align *= 2 }
  item
}

pub fn World.type_image(self, platform: Platform, number: Int, at: Int) -> Image {
  field = @records[number].fields[at]
  if field.is_record { return @image(platform, field.target) }
  scalar = platform.types[field.target]
  value = Value {
    offset: 0,
    size: field.width else (8 * scalar.size),
    kind: scalar.kind,
    format: scalar.format,
    is_bit_field: field.width is not none,
  }

  align = @declared_align(platform, Origin { number, field: at })
  Image { size: scalar.size, align, fields: [], values: [value] }
}

pub fn aligned(offset: Int, align: Int) -> Int {
  var next = offset
  while next % align != 0 { next += 1 }
  next
}

pub fn Cursor.free_byte(self) -> Int {
  if @unit is some((start, size, _)) { start / 8 + size } else { aligned(@bit, 8) / 8 }
}

// Returns the piece's offset, and the cursor after it.
pub fn Cursor.put(self, piece: Piece) -> (Int, Cursor) {
  ordinary = 8 * aligned(@free_byte(), piece.align)
  width = piece.width else return (ordinary, Cursor { bit: ordinary + 8 * piece.size })
  if piece.rule == "gcc" {
    var multiple = @bit
    while multiple % (8 * piece.align) != 0 { multiple -= 1 }
    offset = if @bit + width > multiple + 8 * piece.size {
      multiple + 8 * piece.align
    } else {
      @bit
    }

    return (offset, Cursor { bit: offset + width })
  }

  if @unit is some((start, size, align))
      and (size, align) == (piece.size, piece.align)
      and @bit + width <= start + 8 * size {
    return (@bit, Cursor { ..self, bit: @bit + width })
  }

  (ordinary, Cursor { bit: ordinary + width, unit: (ordinary, piece.size, piece.align) })
}

fn Field.piece(self, item: Image, platform: Platform) -> Piece {
  rule = if @width is none { none } else { platform.rule }
  Piece { size: item.size * @count(), align: item.align, width: @width, rule }
}

pub fn World.image(self, platform: Platform, number: Int) -> Image {
  var size = 0, align = @declared_align(platform, Origin { number, field: none })
  var fields = List<(Int, Int)>(), values = List<Value>()
  var cursors: List<Cursor> = [Cursor { bit: 0 }]
  for at, field in @records[number].fields {
    item = @item(platform, number, at)
    (offset, after) = cursors[at].put(field.piece(item, platform))
    fields.push((offset, after.bit - offset))
    for index in 0..field.count() {
      for value in item.values {
        values.push(Value { ..value, offset: offset + 8 * index * item.size + value.offset })
      }
    }

    cursors.push(if @records[number].is_union { Cursor { bit: 0 } } else { after })
    size = max(size, after.free_byte())
    align = max(align, item.align)
  }

  cursors[cursors.size - 1] = Cursor { bit: 8 * size }
  size = aligned(size, align)
  values.insert(0, Value { offset: 0, size: 8 * size, kind: "record" })
  Image { size, align, fields, values, cursors }
}

pub fn Image.ends(self) -> List<Int> { @fields.map(((offset, size)) => offset + size) }

// Each field, and then the record's end.
pub fn World.pieces(self, platform: Platform, number: Int) -> List<Piece> {
  var pieces = List<Piece>()
  for at, field in @records[number].fields {
    pieces.push(field.piece(@item(platform, number, at), platform))
  }

  pieces + [Piece { size: 0, align: @image(platform, number).align }]
}

// Apart from byte order.
pub fn World.is_misread(self, number: Int) -> Bool {
  values = @image(@a, number).values
  values != @image(@b, number).values or values.any(value => value.kind == "pointer")
}

pub fn is_wide_number(size: Int, kind: Str) -> Bool {
  size > 1 and kind is "signed" | "unsigned" | "float"
}

// Which bit of which byte holds each of a bit-field's own bits, from its least significant.
fn Value.memory_bits(self, platform: Platform) -> List<(Int, Int)> {
  bits = List.filled_by(@size, n => ((@offset + n) / 8, (@offset + n) % 8))
  if platform.is_big { bits.reversed().map(((byte, bit)) => (byte, 7 - bit)) } else { bits }
}

pub fn World.is_reversed(self, number: Int) -> Bool {
  @a.is_big != @b.is_big and @image(@a, number).values.any(value => {
    if not value.is_bit_field { return is_wide_number(value.size / 8, value.kind) }
    value.memory_bits(@a) != value.memory_bits(@b)
  })
}
