// Compares the checker with a slow model on random records and platforms. The model lists every
// value in a record at its absolute offset, and calls none of the program's code.

import random
import ./check_report
import ./findings
import ./fixtures { compared }
import ./layout_report
import ./measure { Comparison, Measured }
import ./model/random_worlds {
  bit_field_world, capped_world, for_each_world, realigned_world, tied_world, type_count,
}
import ./model/world {
  Cause, Cursor, Image, Machine, Member, Piece, Type, World, aligned, is_wide_number,
}
import ./platform
import ./schema { RecordId }

// Each machine, paired with a copy that aligns just this declaration as the other machine does.
fn World.crossed(self, cause: Cause) -> List<(Machine, Machine)> {
  [(@a, @b), (@b, @a)].map(((machine, other)) => {
    exceptions = Map.of_pairs([(cause, @declared_align(other, cause))])
    (machine, Machine { ..machine, exceptions })
  })
}

// A cascade. Its first cause started it. `realigned` has the members, or the record's end, whose
// alignment starts it or adds to it.
data Run {
  members: List<Int> = [],
  resizes: Bool = false,
  causes: List<Cause> = [],
  realigned: List<Int> = [],
}

fn World.size_cause(self, number: Int, at: Int) -> Cause {
  member = @structs[number].members[at]
  if not member.is_record { return Cause { number, member: at } }
  @runs(member.target).filter(run => run.resizes)[0].causes[0]
}

fn World.align_cause(self, number: Int, at: Int) -> Cause {
  member = @structs[number].members[at]
  if member.is_record { @own_align_cause(member.target) } else { Cause { number, member: at } }
}

fn World.own_align_cause(self, number: Int) -> Cause {
  strictest = max(@image(@a, number).align, @image(@b, number).align)
  for at in 0..@structs[number].members.size {
    if max(@item(@a, number, at).align, @item(@b, number, at).align) == strictest {
      return @align_cause(number, at)
    }
  }

  Cause { number, member: none }
}

// One record on one machine.
data Side { image: Image, pieces: List<Piece> }

// Says whether the cursors would move what comes next as one of the pieces, and whether the pieces
// would from one of the cursors. Neither counts if it doesn't move.
fn reasons(cursors: [Cursor], pieces: [Piece]) -> (Bool, Bool) {
  if cursors[0].put(pieces[0]).0 == cursors[1].put(pieces[1]).0 { return (false, false) }
  by_ends = pieces.any(piece => cursors[0].put(piece).0 != cursors[1].put(piece).0)
  by_aligns = cursors.any(cursor => cursor.put(pieces[0]).0 != cursor.put(pieces[1]).0)
  (by_ends, by_aligns)
}

fn reasons_at(a: Side, b: Side, at: Int) -> (Bool, Bool) {
  reasons([a.image.cursors[at], b.image.cursors[at]], [a.pieces[at], b.pieces[at]])
}

// Whether giving just this declaration its other alignment changes the padding before a member, or
// at the record's end, while the members before that stay where they are.
fn World.moves_alone(self, cause: Cause, number: Int, at: Int) -> Bool {
  @crossed(cause).any(((machine, changed)) => {
    cursor = @image(machine, number).cursors[at]
    cursor.put(@pieces(machine, number)[at]).0 != cursor.put(@pieces(changed, number)[at]).0
  })
}

// The nearest bit-field, at or before this place, whose rule, type size or alignment differs.
fn nearest_differing(a: Side, b: Side, at: Int) -> Int {
  var member = at
  while a.pieces[member].width is none or a.pieces[member] == b.pieces[member] { member -= 1 }
  member
}

// Whether this moves because of a bit-field, and not because the member before it did.
fn placing_starts_at(a: Side, b: Side, at: Int) -> Bool {
  (by_ends, by_aligns) = reasons_at(a, b, at)
  if a.pieces[at].width is not none and by_aligns and not by_ends { return true }
  by_ends
    and a.pieces[at - 1].width is not none
    and a.image.fields[at - 1] == b.image.fields[at - 1]
}

// The first thing that the group at `first` would move, from either machine's byte.
fn first_moved_by_group(a: Side, b: Side, first: Int) -> Int? {
  var moved = List<Int>()
  for start in [a.image.cursors[first], b.image.cursors[first]] {
    var cursors: List<Cursor> = [start, start], at = first
    while a.pieces[at].width is not none {
      (on_a, on_b) = (cursors[0].put(a.pieces[at]), cursors[1].put(b.pieces[at]))
      if on_a.0 != on_b.0 { moved.push(at) }
      cursors = [on_a.1, on_b.1]
      at += 1
    }

    if reasons(cursors, [a.pieces[at], b.pieces[at]]).0 { moved.push(at) }
  }

  earliest = try moved.min()
  for at in first..=earliest {
    if placing_starts_at(a, b, at) { return none }
  }

  earliest
}

// Whether this member is in the group of bit-fields that ends its record, and each machine would
// keep that group's offsets and the record's size if it placed the group as the other does.
fn World.is_in_harmless_ending(self, number: Int, member: Int) -> Bool {
  members = @structs[number].members
  if members[member..].any(each => each.width is none) { return false }
  [(@a, @b), (@b, @a)].all(((machine, other)) => {
    (own, borrowed) = (@pieces(machine, number), @pieces(other, number))
    var cursor = Cursor { bit: 0 }, align = machine.record_align, offsets = List<Int>()
    for at in 0..members.size {
      piece = if members[at..].all(each => each.width is not none) { borrowed[at] } else { own[at] }
      (offset, after) = cursor.put(piece)
      offsets.push(offset)
      cursor = after
      align = max(align, piece.align)
    }

    image = @image(machine, number)
    offsets == image.fields.map(field => field.0)
      and aligned(cursor.free_byte(), align) == image.size
  })
}

fn World.runs(self, number: Int) -> List<Run> {
  [a, b] = [@a, @b].map(on => Side { image: @image(on, number), pieces: @pieces(on, number) })
    else panic("there are two machines")
  members = @structs[number].members
  var runs = List<Run>()
  for at, member in members {
    if a.image.fields[at] == b.image.fields[at] { continue }
    (by_ends, by_aligns) = reasons_at(a, b, at)
    if placing_starts_at(a, b, at) {
      runs.push(Run { causes: [Cause { number, member: nearest_differing(a, b, at) }] })
    } else if not by_ends {
      runs.push(Run {})
    }

    edit run = runs[runs.size - 1]
    run.members.push(at)
    if member.width is not none {
      if members[at - 1].width is none
          and first_moved_by_group(a, b, at) is some(moved)
          and not @is_in_harmless_ending(number, at) {
        run.causes.push_unique(Cause { number, member: nearest_differing(a, b, moved) })
      }

      continue
    }

    if by_aligns and @moves_alone(@align_cause(number, at), number, at) {
      run.causes.push_unique(@align_cause(number, at))
      run.realigned.push(at)
    }

    if a.image.fields[at].1 != b.image.fields[at].1 {
      run.causes.push_unique(@size_cause(number, at))
    }
  }

  if a.image.size == b.image.size { return runs }

  end = members.size
  (by_ends, by_aligns) = reasons_at(a, b, end)
  longer = if a.image.cursors[end].bit > b.image.cursors[end].bit { a.image } else { b.image }
  furthest = longer.ends().find(longer.ends().max() else 0) else panic("a member ends there")
  is_new = not by_ends or placing_starts_at(a, b, end)
  if is_new { runs.push(Run {}) }
  edit run = runs.last_where(each => is_new or each.members.has(furthest))
    else panic("the furthest member differs")
  run.resizes = true
  if placing_starts_at(a, b, end) and not @is_in_harmless_ending(number, end - 1) {
    run.causes.push(Cause { number, member: nearest_differing(a, b, end) })
  }

  if by_aligns and @moves_alone(@own_align_cause(number), number, end) {
    run.causes.push_unique(@own_align_cause(number))
    run.realigned.push(end)
  }

  runs
}

// Whether this declaration alone would raise a member, or the record's end, to its stricter
// alignment. `record_align` counts only in a record where no member has that alignment.
fn World.gives_align(self, cause: Cause, number: Int, at: Int) -> Bool {
  if cause.member is some(member) {
    if @structs[cause.number].members[member].is_record { return false }
  } else if @own_align_cause(cause.number) != cause {
    return false
  }

  stricter = max(@pieces(@a, number)[at].align, @pieces(@b, number)[at].align)
  @crossed(cause).any(((machine, changed)) => {
    @pieces(machine, number)[at].align < stricter and @pieces(changed, number)[at].align == stricter
  })
}

// Whether this declaration starts or adds to a cascade in that record, gives an alignment that
// does, or is misread there.
fn World.harms(self, cause: Cause, number: Int) -> Bool {
  if not @holds(number, cause.number) { return false }
  for run in @runs(number) {
    if run.causes.has(cause) { return true }
    if run.realigned.any(at => @gives_align(cause, number, at)) { return true }
  }

  member = @structs[cause.number].members[cause.member else return false]
  number == cause.number and @is_always_harmful(member)
}

fn World.is_always_harmful(self, member: Member) -> Bool {
  if member.is_record { return false }
  (a, b) = (@a.types[member.target], @b.types[member.target])
  (a.size != b.size and member.width is none)
    or a.kind != b.kind
    or a.format != b.format
    or a.kind == "pointer"
}

// `members` are those at fault. `affects` is in the order of the records' numbers.
data Fault { members: List<Int>, has_raised_align: Bool, affects: List<Int> }

fn World.fault(self, number: Int) -> Fault? {
  var causes: List<Cause> = [Cause { number, member: none }]
  for at in 0..@structs[number].members.size { causes.push(Cause { number, member: at }) }

  checked = @checked()
  harmful = causes.filter(cause => checked.any(site => @harms(cause, site)))
  if harmful.is_empty() { return none }

  sites = checked.filter(site => harmful.any(cause => @harms(cause, site)))
  Fault {
    members: harmful.filter_map(cause => cause.member),
    has_raised_align: harmful[0].member is none,
    affects: checked.filter(outer => outer != number and sites.any(site => @holds(outer, site))),
  }
}

fn World.comparison(self, extra: Str = "") -> Comparison {
  compared(@source() + extra, platform.parse(@a.source("a")), platform.parse(@b.source("b")))
}

fn number_of(comparison: Comparison, id: RecordId) -> Int {
  comparison.schema.records[id].name[1..].to_int() else panic("a record is named by its number")
}

// The checked records, in the order that the reports list them.
fn numbers_in(comparison: Comparison) -> List<Int> {
  var numbers = List<Int>()
  for id: RecordId, _ in comparison.schema.records { numbers.push(number_of(comparison, id)) }
  numbers
}

test "the worlds save each kind of type, and change each part of its meaning" {
  var seen = Set<Text>()
  for_each_world(world => {
    for member in world.structs.filter(each => each.is_saved).flat_map(each => each.members) {
      if member.is_record or member.target == 0 { continue }
      (a, b) = (world.a.types[member.target], world.b.types[member.target])
      if a == b and world.a.is_big != world.b.is_big { seen.add("reversed {a.kind}") }
      if a != b and a == Type { ..b, format: a.format } { seen.add("only the format") }
      if a.kind == "pointer" and b.kind != "pointer" { seen.add("a pointer on the first") }
      if a.kind != "pointer" and b.kind == "pointer" { seen.add("a pointer on the second") }
    }
  })

  expect seen.keys().sorted() == [
    "a pointer on the first",
    "a pointer on the second",
    "only the format",
    "reversed bytes",
    "reversed float",
    "reversed pointer",
    "reversed signed",
    "reversed unsigned",
  ]
}

test "the worlds have bit-fields that pass, that start cascades and that add to them" {
  var seen = Set<Text>()
  for_each_world(world => {
    comparison = world.comparison()
    found = findings.examine(comparison)
    fields = comparison.schema.records.flat_map(record => record.fields)
    if fields.all(field => field.written.width is none) { return }
    if found.passes() and world.a.rule != world.b.rule { seen.add("passes under two rules") }
    for traced in found.cascades {
      (triggers, moved) = (traced.cascade.triggers, traced.cascade.fields)
      if triggers[1..].any(trigger => trigger is :placing(_)) { seen.add("adds") }
      :placing(at) = triggers[0] else continue
      seen.add(match moved.first() {
        none => "moves the end"
        some(first) => if first == at { "moves itself" } else { "moves a later field" }
      })
    }
  })

  expect seen.keys().sorted()
    == ["adds", "moves a later field", "moves itself", "moves the end", "passes under two rules"]
}

test "the worlds state alignments that mend a difference, narrow it and leave it" {
  var seen = Set<Text>()
  for_each_world(world => {
    for number, each in world.structs {
      for at, member in each.members {
        if not each.is_saved or member.align is none { continue }
        own = [world.a, world.b].map(on => world.type_image(on, number, at).align)
        raised = [world.a, world.b].map(on => world.item(on, number, at).align)
        if own[0] == own[1] { continue }
        effect = if raised[0] == raised[1] {
          "mends"
        } else if raised == own {
          "leaves"
        } else {
          "narrows"
        }

        seen.add("{effect} a {if member.is_record { "record" } else { "scalar" }}")
      }
    }
  })

  expect seen.size == 6
}

fn expect_layout(measured: Measured, id: RecordId, image: Image) {
  layout = measured.of(id).layout
  expect layout.size == image.size and layout.align == image.align
  expect layout.fields.map(span => (Int(span.offset), Int(span.size))) == image.fields
}

test "the layouts are the model's" {
  for_each_world(world => {
    comparison = world.comparison()
    for id: RecordId, _ in comparison.schema.records {
      expect_layout(comparison.a, id, world.image(world.a, number_of(comparison, id)))
      expect_layout(comparison.b, id, world.image(world.b, number_of(comparison, id)))
    }
  })
}

test "the check passes exactly when every saved value would read the same" {
  var passes = 0, failures = 0
  for_each_world(world => {
    var is_safe = true
    for number, each in world.structs {
      if each.is_saved and (world.is_misread(number) or world.is_reversed(number)) {
        is_safe = false
      }
    }

    expect findings.examine(world.comparison()).passes() == is_safe
    if is_safe { passes += 1 } else { failures += 1 }
  })

  expect passes > 600 and failures > 600
}

test "the cascades have each shifted or resized field once, and no other" {
  for_each_world(world => {
    comparison = world.comparison()
    cascades = findings.examine(comparison).cascades
    for id: RecordId, _ in comparison.schema.records {
      a = world.image(world.a, number_of(comparison, id))
      b = world.image(world.b, number_of(comparison, id))
      here = cascades.filter(traced => traced.record == id).map(traced => traced.cascade)
      for at in 0..a.fields.size {
        expect here.count(each => each.fields.has(at))
          == if a.fields[at] == b.fields[at] { 0 } else { 1 }
      }

      expect here.count(each => each.resizes_record) == if a.size == b.size { 0 } else { 1 }
    }
  })
}

test "a cascade is traced to reported declarations inside its record that really differ" {
  for_each_world(world => {
    comparison = world.comparison()
    found = findings.examine(comparison)
    for traced in found.cascades {
      expect not traced.origins.is_empty()
      for origin in traced.origins {
        number = number_of(comparison, origin.record)
        expect world.holds(number_of(comparison, traced.record), number)

        faulty = found.faulty.first_where(each => each.record == origin.record)
          else panic("an origin isn't reported as faulty")
        expect traced.record == origin.record or faulty.affects.has(traced.record)

        if origin.field is some(at) {
          member = world.structs[number].members[at]
          expect faulty.fields.has(at) and not member.is_record
          (a, b) = (world.a.types[member.target], world.b.types[member.target])
          is_ruled_apart = member.width is not none and world.a.rule != world.b.rule
          is_realigned =
            world.item(world.a, number, at).align != world.item(world.b, number, at).align
          expect a.size != b.size or (a.align != b.align and is_realigned) or is_ruled_apart
        } else {
          expect faulty.has_raised_align and world.a.record_align != world.b.record_align
        }
      }
    }
  })
}

test "an ordinary field of one size is blamed only where its alignment alone moves something" {
  for_each_world(world => {
    comparison = world.comparison()
    for traced in findings.examine(comparison).cascades {
      site = number_of(comparison, traced.record)
      for origin in traced.origins {
        number = number_of(comparison, origin.record)
        if origin.field is some(at) {
          if world.structs[number].members[at].width is not none { continue }
          if world.item(world.a, number, at).size != world.item(world.b, number, at).size {
            continue
          }
        }

        crossed = world.crossed(Cause { number, member: origin.field.map(at => Int(at)) })
        expect crossed.any(((machine, changed)) => {
          world.image(machine, site).values != world.image(changed, site).values
        })
      }
    }
  })
}

test "a record's last bit-fields are blamed for their placing only if the other would matter" {
  var rng = random.new(5), spared = 0
  for _ in 0..5000 {
    world = if rng.below(2) == 0 { capped_world(edit rng) } else { bit_field_world(edit rng) }
    comparison = world.comparison()
    for traced in findings.examine(comparison).cascades {
      number = number_of(comparison, traced.record)
      for trigger in traced.cascade.triggers {
        if trigger is :placing(at) { expect not world.is_in_harmless_ending(number, at) }
      }

      last = world.structs[number].members.size - 1
      if traced.cascade.fields.is_empty() and world.is_in_harmless_ending(number, last) {
        spared += 1
      }
    }
  }

  expect spared > 20
}

test "a faulty type is reported once, with the records that it affects" {
  for_each_world(world => {
    comparison = world.comparison()
    faulty = findings.examine(comparison).faulty
    for id: RecordId, _ in comparison.schema.records {
      number = number_of(comparison, id)
      expect faulty.count(each => each.record == id) <= 1
      if world.is_misread(number) {
        expect faulty.any(each => each.record == id or each.affects.has(id))
      }

      for each in faulty.filter(each => each.record != id) {
        inner = number_of(comparison, each.record)
        if each.affects.has(id) {
          expect world.holds(number, inner) and world.is_misread(number)
        }

        is_always_harmful =
          world.structs[inner].members.any(member => world.is_always_harmful(member))
        if is_always_harmful and world.holds(number, inner) { expect each.affects.has(id) }
      }
    }
  })
}

test "the records that are checked are those that reach saved data, each after those it holds" {
  for_each_world(world => {
    numbers = numbers_in(world.comparison())
    expect numbers.sorted() == world.checked()
    for at, number in numbers {
      expect not numbers[at + 1..].any(later => world.holds(number, later))
    }
  })
}

test "the cascades and their origins are the model's, in its order" {
  for_each_world(world => {
    comparison = world.comparison()
    runs = findings.examine(comparison).cascades.map(traced => Run {
      members: traced.cascade.fields.map(at => Int(at)),
      resizes: traced.cascade.resizes_record,
      causes: traced.origins.map(origin => Cause {
        number: number_of(comparison, origin.record),
        member: origin.field.map(at => Int(at)),
      }),
    })

    modeled = numbers_in(comparison).flat_map(number => world.runs(number))
    expect runs == modeled.map(run => Run { ..run, realigned: [] })
  })
}

test "the faulty types, their fields and the records that they affect are the model's" {
  set_time_limit(120s)
  for_each_world(world => {
    comparison = world.comparison()
    faults = findings.examine(comparison).faulty.map(faulty => {
      fault = Fault {
        members: faulty.fields.map(at => Int(at)),
        has_raised_align: faulty.has_raised_align,
        affects: faulty.affects.map(id => number_of(comparison, id)).sorted(),
      }

      (number_of(comparison, faulty.record), fault)
    })

    expect faults == numbers_in(comparison).filter_map(number => (number, try world.fault(number)))
  })
}

test "stating the strictest alignment on every field mends all that alignment moves" {
  var rng = random.new(2), mended = 0
  for _ in 0..2000 {
    var world = realigned_world(edit rng)
    if world.a.types.map(each => each.size) != world.b.types.map(each => each.size) { continue }
    if findings.examine(world.comparison()).cascades.is_empty() { continue }

    for edit each in world.structs {
      for edit member in each.members { member.align = 32 }
    }

    expect findings.examine(world.comparison()).cascades.is_empty()
    mended += 1
  }

  expect mended > 100
}

test "where nothing cancels, mending what one run reports leaves nothing for the next" {
  var rng = random.new(3), mended = 0
  for _ in 0..2000 {
    var world = tied_world(edit rng)
    comparison = world.comparison()
    found = findings.examine(comparison)
    if found.cascades.is_empty() { continue }

    for faulty in found.faulty {
      for at in faulty.fields {
        edit member = world.structs[number_of(comparison, faulty.record)].members[at]
        if member.target > 0 { member.target += type_count }
      }
    }

    expect findings.examine(world.comparison()).cascades.is_empty()
    mended += 1
  }

  expect mended > 500
}

test "where nothing cancels, a field affects each record that it alone would change" {
  var rng = random.new(4)
  for _ in 0..2000 {
    world = tied_world(edit rng)
    comparison = world.comparison()
    faulty = findings.examine(comparison).faulty
    for id: RecordId, _ in comparison.schema.records {
      number = number_of(comparison, id)
      for at, member in world.structs[number].members {
        if member.is_record { continue }
        (machine, changed) = world.crossed(Cause { number, member: at })[0]
        for site: RecordId, _ in comparison.schema.records {
          outer = number_of(comparison, site)
          if world.image(machine, outer).values == world.image(changed, outer).values { continue }
          expect faulty.any(each => {
            each.record == id and each.fields.has(at) and (site == id or each.affects.has(site))
          })
        }
      }
    }
  }
}

test "the same declarations are at fault whichever platform comes first" {
  for_each_world(world => {
    swapped = World { ..world, a: world.b, b: world.a }
    expect findings.examine(world.comparison()) == findings.examine(swapped.comparison())
  })
}

fn report(comparison: Comparison) -> Text {
  check_report.render(comparison, findings.examine(comparison))
}

test "types that never reach saved data change nothing in the report" {
  unsaved = `record Live { first: R0, own: Live, own: HWND[0], next: *Live } union Live {}`
  for_each_world(world => {
    expect report(world.comparison(unsaved)) == report(world.comparison())
  })
}

// The model's reports don't line up their columns, so they're compared word by word on each line.
fn squeezed(text: Str) -> List<Text> {
  text.lines().filter(line => not line.is_blank()).map(line => line.words().list().join(" "))
}

fn both(a: Str, b: Str) -> Text {
  if a == b { a } else { "{a} -> {b}" }
}

fn bytes(count: Int) -> Text {
  "{count} byte" + if count == 1 { "" } else { "s" }
}

fn offset_text(offset: Int, in_bits: Bool) -> Text {
  if in_bits { "{offset / 8}:{offset % 8}" } else { "{offset / 8}" }
}

fn size_text(size: Int, in_bits: Bool) -> Text {
  if not in_bits { return "{size / 8}" }
  "{size} bit" + if size == 1 { "" } else { "s" }
}

fn titled(title: Str, lines: Str) -> Text {
  if lines.is_empty() { "" } else { "{title}\n{lines}" }
}

fn Type.meaning(self) -> Text {
  @kind + if @format is some(format) { " ({format})" } else { "" }
}

// Returns the offset and size of each run of bits that no member covers.
fn Image.padding(self) -> List<(Int, Int)> {
  edges = Set.of(@fields.map(field => field.0) + @ends() + [0, 8 * @size]).keys().sorted()
  var runs = List<(Int, Int)>()
  for at, bit in edges[..edges.size - 1] {
    if @fields.any(((offset, size)) => offset <= bit < offset + size) { continue }
    runs.push((bit, edges[at + 1] - bit))
  }

  runs
}

fn World.names(self, numbers: [Int]) -> Text {
  numbers.map(n => if @structs[n].is_saved { "R{n} (saved)" } else { "R{n}" }).join(", ")
}

fn World.line(self, number: Int, member: Int?) -> Text {
  first = 1 + @structs[number + 1..].sum(each => each.members.size + 2)
  "line {if member is some(at) { first + 1 + at } else { first }}"
}

fn World.cause_name(self, cause: Cause) -> Text {
  line = @line(cause.number, cause.member)
  at = cause.member else return "the alignment of R{cause.number} ({line})"
  "R{cause.number}.f{at} ({line})"
}

fn World.faulty_lines(self, number: Int, order: [Int]) -> Text {
  fault = @fault(number) else return ""
  shape = @structs[number].shape()
  var text = "{shape} {@names([number])}\n"
  if fault.has_raised_align {
    text += "{@line(number, none)} (whole {shape}) "
    text += "record_align {@a.record_align} -> {@b.record_align}\n"
  }

  for at in fault.members {
    member = @structs[number].members[at]
    (a, b, count) = (@a.types[member.target], @b.types[member.target], member.count())
    var faults = List<Text>()
    if a.kind == "pointer" or b.kind == "pointer" { faults.push("stored pointer") }
    if a.meaning() != b.meaning() { faults.push("{a.meaning()} -> {b.meaning()}") }
    if member.width is none {
      if a.size != b.size { faults.push("size {a.size * count} -> {b.size * count}") }
    } else {
      if @a.rule != @b.rule {
        faults.push("bit_fields {@a.rule else ""} -> {@b.rule else ""}")
      }

      if a.size != b.size { faults.push("unit {a.size} -> {b.size}") }
    }

    (on_a, on_b) = (@item(@a, number, at).align, @item(@b, number, at).align)
    if on_a != on_b { faults.push("alignment {on_a} -> {on_b}") }
    text += "{@line(number, at)} f{at}: {member.written()} {faults.join(", ")}\n"
  }

  if fault.affects.is_empty() { return text }
  text + "affects {@names(order.filter(other => fault.affects.has(other)))}\n"
}

fn World.cascade_lines(self, number: Int) -> Text {
  (a, b) = (@image(@a, number), @image(@b, number))
  var text = ""
  for run in @runs(number) {
    causes = run.causes.map(cause => @cause_name(cause))
    text += "In R{number}, started by {causes[0]}\n"
    if causes.size > 1 { text += "and added to by {causes[1..].join(", ")}\n" }
    text += "field offset size\n"
    for at in run.members {
      in_bits = @structs[number].members[at].width is not none
      offset = both(offset_text(a.fields[at].0, in_bits), offset_text(b.fields[at].0, in_bits))
      size = both(size_text(a.fields[at].1, in_bits), size_text(b.fields[at].1, in_bits))
      text += "f{at} {offset} {size}\n"
    }

    if run.resizes {
      text += "(whole {@structs[number].shape()}) {a.size} -> {b.size}\n"
    }
  }

  text
}

fn World.reversed_members(self, number: Int) -> List<Int> {
  var reversed = List<Int>()
  for at, member in @structs[number].members {
    if member.is_record or @a.is_big == @b.is_big { continue }
    is_listed = [@a, @b].any(on => {
      width = member.width
        else return is_wide_number(on.types[member.target].size, on.types[member.target].kind)
      width != 8 or @image(on, number).fields[at].0 % 8 != 0
    })

    if is_listed { reversed.push(at) }
  }

  reversed
}

fn World.byte_order_lines(self, order: [Int]) -> Text {
  reversed = order.filter(number => not @reversed_members(number).is_empty())
  if reversed.is_empty() { return "" }

  var text = "byte_order {@a.byte_order()} -> {@b.byte_order()} "
  text += "reverses the numbers in these fields\n"
  for number in reversed {
    text += "R{number} {@reversed_members(number).map(at => "f{at}").join(", ")}\n"
  }

  affected = order.filter(outer => reversed.any(inner => @holds(outer, inner)))
  text += "affects {@names(affected)}\n"
  unions = affected.filter(number => @structs[number].is_union)
  if not unions.is_empty() {
    text += "To swap these unions, a loader has to know which alternative is in use: "
    text += "{@names(unions)}\n"
  }

  declaring = reversed.filter(number => {
    @reversed_members(number).any(at => @structs[number].members[at].width is not none)
  })

  if declaring.is_empty() { return text }
  text + "A loader has to move these records' bit-fields one by one: {@names(declaring)}\n"
}

fn World.padding_lines(self, number: Int) -> Text {
  is_union = @structs[number].is_union
  images = [@a, @b].map(on => (@image(on, number).ends(), @image(on, number).padding()))
  var text = ""
  for at in 0..if is_union { 1 } else { @structs[number].members.size } {
    cells = images.map(((ends, padding)) => {
      runs = padding.filter(((offset, _)) => is_union or offset == ends[at])
      (offset, size) = runs.first() else return "none"
      if offset % 8 == 0 { return "{bytes(size / 8)} at {offset / 8}" }
      "{size_text(size, true)} at {offset_text(offset, true)}"
    })

    place = if is_union { "the largest alternative of R{number}" } else { "R{number}.f{at}" }
    if cells.any(cell => cell != "none") { text += "{place} {cells.join(" ")}\n" }
  }

  text
}

fn World.verdict(self) -> Text {
  saved = @structs.count(each => each.is_saved)
  faulty = @checked().count(number => @fault(number) is not none)
  reversed = @checked().sum(number => @reversed_members(number).size)
  in_order = "{reversed.with_noun("field")} in the opposite byte order"
  match (saved, faulty, reversed) {
    (0, _, _) => "PASS: no record is marked `saved`, so nothing was checked."
    (_, 0, 0) => "PASS: {saved.with_noun("saved record")} would read the same on both platforms."
    (_, _, 0) => "FAIL: {faulty.with_noun("faulty type")}."
    (_, 0, _) => "FAIL: {in_order}."
    else => "FAIL: {faulty.with_noun("faulty type")}, and {in_order}."
  }
}

test "check prints the model's report" {
  set_time_limit(120s)
  padding_title = `
    Unused padding
    These bytes are saved with whatever was in memory. That doesn't fail the check.
    after a b
    `

  for_each_world(world => {
    comparison = world.comparison()
    order = numbers_in(comparison)
    expected = "Comparing a -> b. Sizes are in bytes, and offsets count from a record's start.\n"
      + titled("Faulty types", order.map(n => world.faulty_lines(n, order)).join(""))
      + titled("Shifted and resized fields", order.map(n => world.cascade_lines(n)).join(""))
      + titled("Byte order", world.byte_order_lines(order))
      + titled(padding_title, order.map(n => world.padding_lines(n)).join(""))
      + world.verdict()
    expect squeezed(report(comparison)) == squeezed(expected)
  })
}

fn World.layout_lines(self, number: Int) -> Text {
  image = @image(@a, number)
  padding = image.padding()
  var text = "{@structs[number].shape()} R{number}: {bytes(image.size)}, aligned to {image.align}\n"
  text += "offset size field\n"
  for bit in Set.of((image.fields + padding).map(span => span.0)).keys().sorted() {
    for at, (offset, size) in image.fields {
      if offset != bit { continue }
      member = @structs[number].members[at]
      in_bits = member.width is not none
      text += "{offset_text(bit, in_bits)} {size_text(size, in_bits)} f{at}: {member.written()}\n"
    }

    for (offset, size) in padding {
      if offset != bit { continue }
      text += "{offset_text(bit, bit % 8 != 0)} {size_text(size, bit % 8 != 0)} (padding)\n"
    }
  }

  text
}

test "layout prints the model's fields and padding" {
  for_each_world(world => {
    comparison = world.comparison()
    if world.checked().is_empty() { return }
    expected = "Layouts on a, {world.a.byte_order()}-endian\n"
      + numbers_in(comparison).map(number => world.layout_lines(number)).join("")
    expect squeezed(layout_report.render(comparison.schema, comparison.a)) == squeezed(expected)
  })
}
