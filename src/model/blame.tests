// The slow model's cascades and faulty types. It decides what a declaration does by changing that
// one alone, and laying the records out again.

import ./world { Cause, Cursor, Image, Machine, Member, Piece, World, aligned }

// A cascade. Its first cause started it. `realigned` has the members, or the record's end, whose
// alignment starts it or adds to it.
pub data Run {
  members: List<Int> = [],
  resizes: Bool = false,
  causes: List<Cause> = [],
  realigned: List<Int> = [],
}

// One record on one machine.
data Side { image: Image, pieces: List<Piece> }

// Each machine, paired with a copy that aligns just this declaration as the other machine does.
pub fn crossed(world: World, cause: Cause) -> List<(Machine, Machine)> {
  [(world.a, world.b), (world.b, world.a)].map(((machine, other)) => {
    exceptions = Map.of_pairs([(cause, world.declared_align(other, cause))])
    (machine, Machine { ..machine, exceptions })
  })
}

fn size_cause(world: World, number: Int, at: Int) -> Cause {
  member = world.structs[number].members[at]
  if not member.is_record { return Cause { number, member: at } }
  cascades_in(world, member.target).filter(run => run.resizes)[0].causes[0]
}

fn align_cause(world: World, number: Int, at: Int) -> Cause {
  member = world.structs[number].members[at]
  if member.is_record {
    own_align_cause(world, member.target)
  } else {
    Cause { number, member: at }
  }
}

fn own_align_cause(world: World, number: Int) -> Cause {
  strictest = max(world.image(world.a, number).align, world.image(world.b, number).align)
  for at in 0..world.structs[number].members.size {
    if max(world.item(world.a, number, at).align, world.item(world.b, number, at).align)
        == strictest {
      return align_cause(world, number, at)
    }
  }

  Cause { number, member: none }
}

// Says whether the cursors would move what comes next as one of the pieces, and whether the pieces
// would from one of the cursors. Neither counts if it doesn't move.
fn reasons(cursors: [Cursor], pieces: [Piece]) -> (Bool, Bool) {
  if cursors[0].put(pieces[0]).0 == cursors[1].put(pieces[1]).0 { return (false, false) }
  by_ends = pieces.any(piece => cursors[0].put(piece).0 != cursors[1].put(piece).0)
  by_aligns = cursors.any(cursor => cursor.put(pieces[0]).0 != cursor.put(pieces[1]).0)
  (by_ends, by_aligns)
}

fn reasons_at(a: Side, b: Side, at: Int) -> (Bool, Bool) {
  reasons([a.image.cursors[at], b.image.cursors[at]], [a.pieces[at], b.pieces[at]])
}

// Whether giving just this declaration its other alignment changes the padding before a member, or
// at the record's end, while the members before that stay where they are.
fn moves_alone(world: World, cause: Cause, number: Int, at: Int) -> Bool {
  crossed(world, cause).any(((machine, changed)) => {
    cursor = world.image(machine, number).cursors[at]
    cursor.put(world.pieces(machine, number)[at]).0
      != cursor.put(world.pieces(changed, number)[at]).0
  })
}

// The nearest bit-field, at or before this place, whose rule, type size or alignment differs.
fn nearest_differing(a: Side, b: Side, at: Int) -> Int {
  var member = at
  while a.pieces[member].width is none or a.pieces[member] == b.pieces[member] { member -= 1 }
  member
}

// Whether this moves because of a bit-field, and not because the member before it did.
fn placing_starts_at(a: Side, b: Side, at: Int) -> Bool {
  (by_ends, by_aligns) = reasons_at(a, b, at)
  if a.pieces[at].width is not none and by_aligns and not by_ends { return true }
  by_ends
    and a.pieces[at - 1].width is not none
    and a.image.fields[at - 1] == b.image.fields[at - 1]
}

// The first thing that the group at `first` would move, from either machine's byte.
fn first_moved_by_group(a: Side, b: Side, first: Int) -> Int? {
  var moved = List<Int>()
  for start in [a.image.cursors[first], b.image.cursors[first]] {
    var cursors: List<Cursor> = [start, start], at = first
    while a.pieces[at].width is not none {
      (on_a, on_b) = (cursors[0].put(a.pieces[at]), cursors[1].put(b.pieces[at]))
      if on_a.0 != on_b.0 { moved.push(at) }
      cursors = [on_a.1, on_b.1]
      at += 1
    }

    if reasons(cursors, [a.pieces[at], b.pieces[at]]).0 { moved.push(at) }
  }

  earliest = try moved.min()
  for at in first..=earliest {
    if placing_starts_at(a, b, at) { return none }
  }

  earliest
}

// Whether this member is in the group of bit-fields that ends its record, and each machine would
// keep that group's offsets and the record's size if it placed the group as the other does.
pub fn is_in_harmless_ending(world: World, number: Int, member: Int) -> Bool {
  members = world.structs[number].members
  if members[member..].any(each => each.width is none) { return false }
  [(world.a, world.b), (world.b, world.a)].all(((machine, other)) => {
    (own, borrowed) = (world.pieces(machine, number), world.pieces(other, number))
    var cursor = Cursor { bit: 0 }, align = machine.record_align, offsets = List<Int>()
    for at in 0..members.size {
      piece = if members[at..].all(each => each.width is not none) { borrowed[at] } else { own[at] }
      (offset, after) = cursor.put(piece)
      offsets.push(offset)
      cursor = after
      align = max(align, piece.align)
    }

    image = world.image(machine, number)
    offsets == image.fields.map(field => field.0)
      and aligned(cursor.free_byte(), align) == image.size
  })
}

pub fn cascades_in(world: World, number: Int) -> List<Run> {
  [a, b] = [world.a, world.b].map(on => Side {
    image: world.image(on, number),
    pieces: world.pieces(on, number),
  }) else panic("there are two machines")

  members = world.structs[number].members
  var runs = List<Run>()
  for at, member in members {
    if a.image.fields[at] == b.image.fields[at] { continue }
    (by_ends, by_aligns) = reasons_at(a, b, at)
    if placing_starts_at(a, b, at) {
      runs.push(Run { causes: [Cause { number, member: nearest_differing(a, b, at) }] })
    } else if not by_ends {
      runs.push(Run {})
    }

    edit run = runs[runs.size - 1]
    run.members.push(at)
    if member.width is not none {
      if members[at - 1].width is none
          and first_moved_by_group(a, b, at) is some(moved)
          and not is_in_harmless_ending(world, number, at) {
        run.causes.push_unique(Cause { number, member: nearest_differing(a, b, moved) })
      }

      continue
    }

    if by_aligns and moves_alone(world, align_cause(world, number, at), number, at) {
      run.causes.push_unique(align_cause(world, number, at))
      run.realigned.push(at)
    }

    if a.image.fields[at].1 != b.image.fields[at].1 {
      run.causes.push_unique(size_cause(world, number, at))
    }
  }

  if a.image.size == b.image.size { return runs }

  end = members.size
  (by_ends, by_aligns) = reasons_at(a, b, end)
  longer = if a.image.cursors[end].bit > b.image.cursors[end].bit { a.image } else { b.image }
  furthest = longer.ends().find(longer.ends().max() else 0) else panic("a member ends there")
  is_new = not by_ends or placing_starts_at(a, b, end)
  if is_new { runs.push(Run {}) }
  edit run = runs.last_where(each => is_new or each.members.has(furthest))
    else panic("the furthest member differs")
  run.resizes = true
  if placing_starts_at(a, b, end) and not is_in_harmless_ending(world, number, end - 1) {
    run.causes.push(Cause { number, member: nearest_differing(a, b, end) })
  }

  if by_aligns and moves_alone(world, own_align_cause(world, number), number, end) {
    run.causes.push_unique(own_align_cause(world, number))
    run.realigned.push(end)
  }

  runs
}

// Whether this declaration alone would raise a member, or the record's end, to its stricter
// alignment. `record_align` counts only in a record where no member has that alignment.
fn gives_align(world: World, cause: Cause, number: Int, at: Int) -> Bool {
  if cause.member is some(member) {
    if world.structs[cause.number].members[member].is_record { return false }
  } else if own_align_cause(world, cause.number) != cause {
    return false
  }

  stricter = max(world.pieces(world.a, number)[at].align, world.pieces(world.b, number)[at].align)
  crossed(world, cause).any(((machine, changed)) => {
    world.pieces(machine, number)[at].align < stricter
      and world.pieces(changed, number)[at].align == stricter
  })
}

// Whether this declaration starts or adds to a cascade in that record, gives an alignment that
// does, or is misread there.
fn harms(world: World, cause: Cause, number: Int) -> Bool {
  if not world.holds(number, cause.number) { return false }
  for run in cascades_in(world, number) {
    if run.causes.has(cause) { return true }
    if run.realigned.any(at => gives_align(world, cause, number, at)) { return true }
  }

  member = world.structs[cause.number].members[cause.member else return false]
  number == cause.number and is_always_harmful(world, member)
}

pub fn is_always_harmful(world: World, member: Member) -> Bool {
  if member.is_record { return false }
  (a, b) = (world.a.types[member.target], world.b.types[member.target])
  (a.size != b.size and member.width is none)
    or a.kind != b.kind
    or a.format != b.format
    or a.kind == "pointer"
}

// `members` are those at fault. `affects` is in the order of the records' numbers.
pub data Fault { members: List<Int>, has_raised_align: Bool, affects: List<Int> }

pub fn fault_of(world: World, number: Int) -> Fault? {
  var causes: List<Cause> = [Cause { number, member: none }]
  for at in 0..world.structs[number].members.size { causes.push(Cause { number, member: at }) }

  checked = world.checked()
  harmful = causes.filter(cause => checked.any(site => harms(world, cause, site)))
  if harmful.is_empty() { return none }

  sites = checked.filter(site => harmful.any(cause => harms(world, cause, site)))
  Fault {
    members: harmful.filter_map(cause => cause.member),
    has_raised_align: harmful[0].member is none,
    affects: checked.filter(
      outer => outer != number and sites.any(site => world.holds(outer, site))
    ),
  }
}
