// The slow model's cascades and faulty types. It decides what a declaration does by changing that
// one alone, and laying the records out again.

import ./world { Cursor, Field, Image, Origin, Piece, Platform, World, aligned }

// Its first origin started it. `aligned_at` has the fields, or the record's end, whose alignment
// starts it or adds to it.
pub data Cascade {
  fields: List<Int> = [],
  resizes: Bool = false,
  origins: List<Origin> = [],
  aligned_at: List<Int> = [],
}

// One record on one platform.
data Side { image: Image, pieces: List<Piece> }

// Each platform, paired with a copy that aligns just this declaration as the other platform does.
pub fn crossed(world: World, origin: Origin) -> List<(Platform, Platform)> {
  [(world.a, world.b), (world.b, world.a)].map(((platform, other)) => {
    exceptions = Map.of_pairs([(origin, world.declared_align(other, origin))])
    (platform, Platform { ..platform, exceptions })
  })
}

fn size_origin(world: World, number: Int, at: Int) -> Origin {
  field = world.records[number].fields[at]
  if not field.is_record { return Origin { number, field: at } }
  cascades_in(world, field.target).filter(cascade => cascade.resizes)[0].origins[0]
}

fn align_origin(world: World, number: Int, at: Int) -> Origin {
  field = world.records[number].fields[at]
  if field.is_record { own_align_origin(world, field.target) } else { Origin { number, field: at } }
}

fn own_align_origin(world: World, number: Int) -> Origin {
  strictest = max(world.image(world.a, number).align, world.image(world.b, number).align)
  for at in 0..world.records[number].fields.size {
    if max(world.item(world.a, number, at).align, world.item(world.b, number, at).align)
        == strictest {
      return align_origin(world, number, at)
    }
  }

  Origin { number, field: none }
}

// Says whether the cursors would move what comes next as one of the pieces, and whether the pieces
// would from one of the cursors. Neither counts if it doesn't move.
fn reasons(cursors: [Cursor], pieces: [Piece]) -> (Bool, Bool) {
  if cursors[0].put(pieces[0]).0 == cursors[1].put(pieces[1]).0 { return (false, false) }
  by_ends = pieces.any(piece => cursors[0].put(piece).0 != cursors[1].put(piece).0)
  by_aligns = cursors.any(cursor => cursor.put(pieces[0]).0 != cursor.put(pieces[1]).0)
  (by_ends, by_aligns)
}

fn reasons_at(a: Side, b: Side, at: Int) -> (Bool, Bool) {
  reasons([a.image.cursors[at], b.image.cursors[at]], [a.pieces[at], b.pieces[at]])
}

// Whether giving just this declaration its other alignment changes the padding before a field, or
// at the record's end, while the fields before that stay where they are.
fn moves_alone(world: World, origin: Origin, number: Int, at: Int) -> Bool {
  crossed(world, origin).any(((platform, changed)) => {
    cursor = world.image(platform, number).cursors[at]
    cursor.put(world.pieces(platform, number)[at]).0
      != cursor.put(world.pieces(changed, number)[at]).0
  })
}

// The nearest bit-field, at or before this place, whose rule, type size or alignment differs.
fn nearest_differing(a: Side, b: Side, at: Int) -> Int {
  var field = at
  while a.pieces[field].width is none or a.pieces[field] == b.pieces[field] { field -= 1 }
  field
}

// Whether this moves because of a bit-field, and not because the field before it did.
fn placing_starts_at(a: Side, b: Side, at: Int) -> Bool {
  (by_ends, by_aligns) = reasons_at(a, b, at)
  if a.pieces[at].width is not none and by_aligns and not by_ends { return true }
  by_ends
    and a.pieces[at - 1].width is not none
    and a.image.fields[at - 1] == b.image.fields[at - 1]
}

// The first thing that the group at `first` would move, from either platform's byte.
fn first_moved_by_group(a: Side, b: Side, first: Int) -> Int? {
  var moved = List<Int>()
  for start in [a.image.cursors[first], b.image.cursors[first]] {
    var cursors: List<Cursor> = [start, start], at = first
    while a.pieces[at].width is not none {
      (on_a, on_b) = (cursors[0].put(a.pieces[at]), cursors[1].put(b.pieces[at]))
      if on_a.0 != on_b.0 { moved.push(at) }
      cursors = [on_a.1, on_b.1]
      at += 1
    }

    if reasons(cursors, [a.pieces[at], b.pieces[at]]).0 { moved.push(at) }
  }

  earliest = try moved.min()
  for at in first..=earliest {
    if placing_starts_at(a, b, at) { return none }
  }

  earliest
}

// Whether this field is in the group of bit-fields that ends its record, and each platform would
// keep that group's offsets and the record's size if it placed the group as the other does.
pub fn is_in_harmless_ending(world: World, number: Int, field: Int) -> Bool {
  fields = world.records[number].fields
  if fields[field..].any(each => each.width is none) { return false }
  [(world.a, world.b), (world.b, world.a)].all(((platform, other)) => {
    (own, borrowed) = (world.pieces(platform, number), world.pieces(other, number))
    var cursor = Cursor { bit: 0 }, align = platform.record_align, offsets = List<Int>()
    for at in 0..fields.size {
      piece = if fields[at..].all(each => each.width is not none) { borrowed[at] } else { own[at] }
      (offset, after) = cursor.put(piece)
      offsets.push(offset)
      cursor = after
      align = max(align, piece.align)
    }

    image = world.image(platform, number)
    offsets == image.fields.map(span => span.0) and aligned(cursor.free_byte(), align) == image.size
  })
}

pub fn cascades_in(world: World, number: Int) -> List<Cascade> {
  [a, b] = [world.a, world.b].map(on => Side {
    image: world.image(on, number),
    pieces: world.pieces(on, number),
  }) else panic("there are two platforms")

  fields = world.records[number].fields
  var cascades = List<Cascade>()
  for at, field in fields {
    if a.image.fields[at] == b.image.fields[at] { continue }
    (by_ends, by_aligns) = reasons_at(a, b, at)
    if placing_starts_at(a, b, at) {
      cascades.push(Cascade { origins: [Origin { number, field: nearest_differing(a, b, at) }] })
    } else if not by_ends {
      cascades.push(Cascade {})
    }

    edit cascade = cascades[cascades.size - 1]
    cascade.fields.push(at)
    if field.width is not none {
      if fields[at - 1].width is none
          and first_moved_by_group(a, b, at) is some(moved)
          and not is_in_harmless_ending(world, number, at) {
        cascade.origins.push_unique(Origin { number, field: nearest_differing(a, b, moved) })
      }

      continue
    }

    if by_aligns and moves_alone(world, align_origin(world, number, at), number, at) {
      cascade.origins.push_unique(align_origin(world, number, at))
      cascade.aligned_at.push(at)
    }

    if a.image.fields[at].1 != b.image.fields[at].1 {
      cascade.origins.push_unique(size_origin(world, number, at))
    }
  }

  if a.image.size == b.image.size { return cascades }

  end = fields.size
  (by_ends, by_aligns) = reasons_at(a, b, end)
  longer = if a.image.cursors[end].bit > b.image.cursors[end].bit { a.image } else { b.image }
  furthest = longer.ends().find(longer.ends().max() else 0) else panic("a field ends there")
  is_new = not by_ends or placing_starts_at(a, b, end)
  if is_new { cascades.push(Cascade {}) }
  edit cascade = cascades.last_where(each => is_new or each.fields.has(furthest))
    else panic("the furthest field differs")
  cascade.resizes = true
  if placing_starts_at(a, b, end) and not is_in_harmless_ending(world, number, end - 1) {
    cascade.origins.push(Origin { number, field: nearest_differing(a, b, end) })
  }

  if by_aligns and moves_alone(world, own_align_origin(world, number), number, end) {
    cascade.origins.push_unique(own_align_origin(world, number))
    cascade.aligned_at.push(end)
  }

  cascades
}

// Whether this declaration alone would raise a field, or the record's end, to its stricter
// alignment. `record_align` counts only in a record where no field has that alignment.
fn gives_align(world: World, origin: Origin, number: Int, at: Int) -> Bool {
  if origin.field is some(field) {
    if world.records[origin.number].fields[field].is_record { return false }
  } else if own_align_origin(world, origin.number) != origin {
    return false
  }

  stricter = max(world.pieces(world.a, number)[at].align, world.pieces(world.b, number)[at].align)
  crossed(world, origin).any(((platform, changed)) => {
    world.pieces(platform, number)[at].align < stricter
      and world.pieces(changed, number)[at].align == stricter
  })
}

// Whether this declaration starts or adds to a cascade in that record, gives an alignment that
// does, or is misread there.
fn harms(world: World, origin: Origin, number: Int) -> Bool {
  if not world.holds(number, origin.number) { return false }
  for cascade in cascades_in(world, number) {
    if cascade.origins.has(origin) { return true }
    if cascade.aligned_at.any(at => gives_align(world, origin, number, at)) { return true }
  }

  field = world.records[origin.number].fields[origin.field else return false]
  number == origin.number and is_always_harmful(world, field)
}

pub fn is_always_harmful(world: World, field: Field) -> Bool {
  if field.is_record { return false }
  (a, b) = (world.a.types[field.target], world.b.types[field.target])
  (a.size != b.size and field.width is none)
    or a.kind != b.kind
    or a.format != b.format
    or a.kind == "pointer"
}

// The program's `findings.FaultyType`. `affects` is in the order of the records' numbers.
pub data Fault { fields: List<Int>, has_raised_align: Bool, affects: List<Int> }

pub fn fault_of(world: World, number: Int) -> Fault? {
  var origins: List<Origin> = [Origin { number, field: none }]
  for at in 0..world.records[number].fields.size { origins.push(Origin { number, field: at }) }

  checked = world.checked()
  harmful = origins.filter(origin => checked.any(site => harms(world, origin, site)))
  if harmful.is_empty() { return none }

  sites = checked.filter(site => harmful.any(origin => harms(world, origin, site)))
  Fault {
    fields: harmful.filter_map(origin => origin.field),
    has_raised_align: harmful[0].field is none,
    affects: checked.filter(
      outer => outer != number and sites.any(site => world.holds(outer, site))
    ),
  }
}
