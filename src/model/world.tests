// The slow model's records and platforms, and how it lays them out. It lists every value in a
// record at its absolute offset. Nothing in this folder calls the program's code.

pub data Type { size: Int, align: Int, kind: Text, format: Text? = none }

// The first type is the pointer. `exceptions` gives single declarations an alignment of their own.
pub data Machine {
  is_big: Bool,
  record_align: Int,
  rule: Text? = none,
  types: List<Type>,
  exceptions: Map<Cause, Int> = Map(),
}

pub data Member {
  is_record: Bool,
  target: Int,
  lengths: List<Int>,
  width: Int? = none,
  align: Int? = none,
}

pub data Struct { is_union: Bool, is_saved: Bool, members: List<Member> }

pub data World { structs: List<Struct>, a: Machine, b: Machine }

// A declaration to blame. It's the record's own alignment if `member` is none.
pub data Cause { number: Int, member: Int? }

pub fn Machine.byte_order(self) -> Str {
  if @is_big { "big" } else { "little" }
}

pub fn Struct.shape(self) -> Str {
  if @is_union { "union" } else { "record" }
}

pub fn Machine.source(self, name: Str) -> Text {
  var text = "platform {name}\nbyte_order {@byte_order()}\n"
  text += "record_align {@record_align}\n"
  if @rule is some(rule) { text += "bit_fields {rule}\n" }
  for at, each in @types {
    start = if at == 0 { "pointer" } else { "type t{at} {each.kind}" }
    text += "{start} size {each.size} align {each.align}"
    text += if each.format is some(format) { " format {format}\n" } else { "\n" }
  }

  text
}

pub fn Member.written(self) -> Text {
  prefix = if @is_record { "R" } else if @target == 0 { "*R" } else { "t" }
  if @width is some(width) { return "{prefix}{@target}:{width}" }
  suffix = if @align is some(align) { " align {align}" } else { "" }
  "{prefix}{@target}" + @lengths.map(length => "[{length}]").join("") + suffix
}

pub fn Member.count(self) -> Int {
  var count = 1
  for length in @lengths { count *= length }
  count
}

// Holders come first, which isn't the order that the checker works in.
pub fn World.source(self) -> Text {
  var text = ""
  for number, each in reverse @structs {
    if each.is_saved { text += "saved " }
    text += "{each.shape()} R{number} \{\n"
    for at, member in each.members { text += "  f{at}: {member.written()}\n" }
    text += "}\n"
  }

  text
}

pub fn World.holds(self, outer: Int, inner: Int) -> Bool {
  outer == inner
    or @structs[outer].members.any(member => member.is_record and @holds(member.target, inner))
}

// The records that reach saved data.
pub fn World.checked(self) -> List<Int> {
  numbers = List.filled_by(@structs.size, number => number)
  numbers.filter(inner => numbers.any(outer => @structs[outer].is_saved and @holds(outer, inner)))
}

// A value in memory. A record is one too, and comes before those inside it. Offsets and
// sizes are in bits, apart from an Image's own.
pub data Value {
  offset: Int,
  size: Int,
  kind: Text,
  format: Text? = none,
  is_bit_field: Bool = false,
}

// `fields` has each member's offset and size, and `cursors` has the cursor before each and after
// all.
pub data Image {
  size: Int,
  align: Int,
  fields: List<(Int, Int)>,
  values: List<Value>,
  cursors: List<Cursor> = [],
}

// The next free bit, and the unit that MSVC has open: its first bit, and its type's size and
// alignment.
pub data Cursor { bit: Int, unit: (Int, Int, Int)? = none }

// What's placed: `size` and `align` are in bytes, and a bit-field has a width and a rule.
pub data Piece { size: Int, align: Int, width: Int? = none, rule: Text? = none }

pub fn World.declared_align(self, machine: Machine, cause: Cause) -> Int {
  if machine.exceptions.get(cause) is some(align) { return align }
  at = cause.member else return machine.record_align
  machine.types[@structs[cause.number].members[at].target].align
}

// One of a member's items, with the alignment of the whole member. That's the least that keeps it
// at a multiple both of its type's and of the one that it states.
pub fn World.item(self, machine: Machine, number: Int, at: Int) -> Image {
  var item = @type_image(machine, number, at)
  stated = @structs[number].members[at].align else return item
  while item.align % stated != 0 { item.align *= 2 }
  item
}

pub fn World.type_image(self, machine: Machine, number: Int, at: Int) -> Image {
  member = @structs[number].members[at]
  if member.is_record { return @image(machine, member.target) }
  scalar = machine.types[member.target]
  value = Value {
    offset: 0,
    size: member.width else (8 * scalar.size),
    kind: scalar.kind,
    format: scalar.format,
    is_bit_field: member.width is not none,
  }

  align = @declared_align(machine, Cause { number, member: at })
  Image { size: scalar.size, align, fields: [], values: [value] }
}

pub fn aligned(offset: Int, align: Int) -> Int {
  var next = offset
  while next % align != 0 { next += 1 }
  next
}

pub fn Cursor.free_byte(self) -> Int {
  if @unit is some((start, size, _)) { start / 8 + size } else { aligned(@bit, 8) / 8 }
}

// Returns the piece's offset, and the cursor after it.
pub fn Cursor.put(self, piece: Piece) -> (Int, Cursor) {
  ordinary = 8 * aligned(@free_byte(), piece.align)
  width = piece.width else return (ordinary, Cursor { bit: ordinary + 8 * piece.size })
  if piece.rule == "gcc" {
    var multiple = @bit
    while multiple % (8 * piece.align) != 0 { multiple -= 1 }
    offset = if @bit + width > multiple + 8 * piece.size {
      multiple + 8 * piece.align
    } else {
      @bit
    }

    return (offset, Cursor { bit: offset + width })
  }

  if @unit is some((start, size, align))
      and (size, align) == (piece.size, piece.align)
      and @bit + width <= start + 8 * size {
    return (@bit, Cursor { ..self, bit: @bit + width })
  }

  (ordinary, Cursor { bit: ordinary + width, unit: (ordinary, piece.size, piece.align) })
}

fn Member.piece(self, item: Image, machine: Machine) -> Piece {
  rule = if @width is none { none } else { machine.rule }
  Piece { size: item.size * @count(), align: item.align, width: @width, rule }
}

pub fn World.image(self, machine: Machine, number: Int) -> Image {
  var size = 0, align = @declared_align(machine, Cause { number, member: none })
  var fields = List<(Int, Int)>(), values = List<Value>()
  var cursors: List<Cursor> = [Cursor { bit: 0 }]
  for at, member in @structs[number].members {
    item = @item(machine, number, at)
    (offset, after) = cursors[at].put(member.piece(item, machine))
    fields.push((offset, after.bit - offset))
    for index in 0..member.count() {
      for value in item.values {
        values.push(Value { ..value, offset: offset + 8 * index * item.size + value.offset })
      }
    }

    cursors.push(if @structs[number].is_union { Cursor { bit: 0 } } else { after })
    size = max(size, after.free_byte())
    align = max(align, item.align)
  }

  cursors[cursors.size - 1] = Cursor { bit: 8 * size }
  size = aligned(size, align)
  values.insert(0, Value { offset: 0, size: 8 * size, kind: "record" })
  Image { size, align, fields, values, cursors }
}

pub fn Image.ends(self) -> List<Int> { @fields.map(((offset, size)) => offset + size) }

// Each member, and then the record's end.
pub fn World.pieces(self, machine: Machine, number: Int) -> List<Piece> {
  var pieces = List<Piece>()
  for at, member in @structs[number].members {
    pieces.push(member.piece(@item(machine, number, at), machine))
  }

  pieces + [Piece { size: 0, align: @image(machine, number).align }]
}

// Apart from byte order.
pub fn World.is_misread(self, number: Int) -> Bool {
  values = @image(@a, number).values
  values != @image(@b, number).values or values.any(value => value.kind == "pointer")
}

pub fn is_wide_number(size: Int, kind: Str) -> Bool {
  size > 1 and kind is "signed" | "unsigned" | "float"
}

// Which bit of which byte holds each of a bit-field's own bits, from its least significant.
fn Value.memory_bits(self, machine: Machine) -> List<(Int, Int)> {
  bits = List.filled_by(@size, n => ((@offset + n) / 8, (@offset + n) % 8))
  if machine.is_big { bits.reversed().map(((byte, bit)) => (byte, 7 - bit)) } else { bits }
}

pub fn World.is_reversed(self, number: Int) -> Bool {
  @a.is_big != @b.is_big and @image(@a, number).values.any(value => {
    if not value.is_bit_field { return is_wide_number(value.size / 8, value.kind) }
    value.memory_bits(@a) != value.memory_bits(@b)
  })
}
