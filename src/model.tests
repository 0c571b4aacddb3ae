// Compares the checker with a slow model on random records and platforms. The model lists every
// value in a record at its absolute offset, and calls none of the program's code.

import random
import ./check_report
import ./findings
import ./fixtures { compared }
import ./layout_report
import ./measure { Comparison, Measured }
import ./model/blame {
  Fault, Run, cascades_in, crossed, fault_of, is_always_harmful, is_in_harmless_ending,
}
import ./model/random_worlds {
  bit_field_world, capped_world, for_each_world, realigned_world, tied_world, type_count,
}
import ./model/reports
import ./model/world { Cause, Image, Type, World }
import ./platform
import ./schema { RecordId }

fn World.comparison(self, extra: Str = "") -> Comparison {
  compared(@source() + extra, platform.parse(@a.source("a")), platform.parse(@b.source("b")))
}

fn number_of(comparison: Comparison, id: RecordId) -> Int {
  comparison.schema.records[id].name[1..].to_int() else panic("a record is named by its number")
}

// The checked records, in the order that the reports list them.
fn numbers_in(comparison: Comparison) -> List<Int> {
  var numbers = List<Int>()
  for id: RecordId, _ in comparison.schema.records { numbers.push(number_of(comparison, id)) }
  numbers
}

test "the worlds save each kind of type, and change each part of its meaning" {
  var seen = Set<Text>()
  for_each_world(world => {
    for member in world.structs.filter(each => each.is_saved).flat_map(each => each.members) {
      if member.is_record or member.target == 0 { continue }
      (a, b) = (world.a.types[member.target], world.b.types[member.target])
      if a == b and world.a.is_big != world.b.is_big { seen.add("reversed {a.kind}") }
      if a != b and a == Type { ..b, format: a.format } { seen.add("only the format") }
      if a.kind == "pointer" and b.kind != "pointer" { seen.add("a pointer on the first") }
      if a.kind != "pointer" and b.kind == "pointer" { seen.add("a pointer on the second") }
    }
  })

  expect seen.keys().sorted() == [
    "a pointer on the first",
    "a pointer on the second",
    "only the format",
    "reversed bytes",
    "reversed float",
    "reversed pointer",
    "reversed signed",
    "reversed unsigned",
  ]
}

test "the worlds have bit-fields that pass, that start cascades and that add to them" {
  var seen = Set<Text>()
  for_each_world(world => {
    comparison = world.comparison()
    found = findings.examine(comparison)
    fields = comparison.schema.records.flat_map(record => record.fields)
    if fields.all(field => field.written.width is none) { return }
    if found.passes() and world.a.rule != world.b.rule { seen.add("passes under two rules") }
    for traced in found.cascades {
      (triggers, moved) = (traced.cascade.triggers, traced.cascade.fields)
      if triggers[1..].any(trigger => trigger is :placing(_)) { seen.add("adds") }
      :placing(at) = triggers[0] else continue
      seen.add(match moved.first() {
        none => "moves the end"
        some(first) => if first == at { "moves itself" } else { "moves a later field" }
      })
    }
  })

  expect seen.keys().sorted()
    == ["adds", "moves a later field", "moves itself", "moves the end", "passes under two rules"]
}

test "the worlds state alignments that mend a difference, narrow it and leave it" {
  var seen = Set<Text>()
  for_each_world(world => {
    for number, each in world.structs {
      for at, member in each.members {
        if not each.is_saved or member.align is none { continue }
        own = [world.a, world.b].map(on => world.type_image(on, number, at).align)
        raised = [world.a, world.b].map(on => world.item(on, number, at).align)
        if own[0] == own[1] { continue }
        effect = if raised[0] == raised[1] {
          "mends"
        } else if raised == own {
          "leaves"
        } else {
          "narrows"
        }

        seen.add("{effect} a {if member.is_record { "record" } else { "scalar" }}")
      }
    }
  })

  expect seen.size == 6
}

fn expect_layout(measured: Measured, id: RecordId, image: Image) {
  layout = measured.of(id).layout
  expect layout.size == image.size and layout.align == image.align
  expect layout.fields.map(span => (Int(span.offset), Int(span.size))) == image.fields
}

test "the layouts are the model's" {
  for_each_world(world => {
    comparison = world.comparison()
    for id: RecordId, _ in comparison.schema.records {
      expect_layout(comparison.a, id, world.image(world.a, number_of(comparison, id)))
      expect_layout(comparison.b, id, world.image(world.b, number_of(comparison, id)))
    }
  })
}

test "the check passes exactly when every saved value would read the same" {
  var passes = 0, failures = 0
  for_each_world(world => {
    var is_safe = true
    for number, each in world.structs {
      if each.is_saved and (world.is_misread(number) or world.is_reversed(number)) {
        is_safe = false
      }
    }

    expect findings.examine(world.comparison()).passes() == is_safe
    if is_safe { passes += 1 } else { failures += 1 }
  })

  expect passes > 600 and failures > 600
}

test "the cascades have each shifted or resized field once, and no other" {
  for_each_world(world => {
    comparison = world.comparison()
    cascades = findings.examine(comparison).cascades
    for id: RecordId, _ in comparison.schema.records {
      a = world.image(world.a, number_of(comparison, id))
      b = world.image(world.b, number_of(comparison, id))
      here = cascades.filter(traced => traced.record == id).map(traced => traced.cascade)
      for at in 0..a.fields.size {
        expect here.count(each => each.fields.has(at))
          == if a.fields[at] == b.fields[at] { 0 } else { 1 }
      }

      expect here.count(each => each.resizes_record) == if a.size == b.size { 0 } else { 1 }
    }
  })
}

test "a cascade is traced to reported declarations inside its record that really differ" {
  for_each_world(world => {
    comparison = world.comparison()
    found = findings.examine(comparison)
    for traced in found.cascades {
      expect not traced.origins.is_empty()
      for origin in traced.origins {
        number = number_of(comparison, origin.record)
        expect world.holds(number_of(comparison, traced.record), number)

        faulty = found.faulty.first_where(each => each.record == origin.record)
          else panic("an origin isn't reported as faulty")
        expect traced.record == origin.record or faulty.affects.has(traced.record)

        if origin.field is some(at) {
          member = world.structs[number].members[at]
          expect faulty.fields.has(at) and not member.is_record
          (a, b) = (world.a.types[member.target], world.b.types[member.target])
          is_ruled_apart = member.width is not none and world.a.rule != world.b.rule
          is_realigned =
            world.item(world.a, number, at).align != world.item(world.b, number, at).align
          expect a.size != b.size or (a.align != b.align and is_realigned) or is_ruled_apart
        } else {
          expect faulty.has_raised_align and world.a.record_align != world.b.record_align
        }
      }
    }
  })
}

test "an ordinary field of one size is blamed only where its alignment alone moves something" {
  for_each_world(world => {
    comparison = world.comparison()
    for traced in findings.examine(comparison).cascades {
      site = number_of(comparison, traced.record)
      for origin in traced.origins {
        number = number_of(comparison, origin.record)
        if origin.field is some(at) {
          if world.structs[number].members[at].width is not none { continue }
          if world.item(world.a, number, at).size != world.item(world.b, number, at).size {
            continue
          }
        }

        pairs = crossed(world, Cause { number, member: origin.field.map(at => Int(at)) })
        expect pairs.any(((machine, changed)) => {
          world.image(machine, site).values != world.image(changed, site).values
        })
      }
    }
  })
}

test "a record's last bit-fields are blamed for their placing only if the other would matter" {
  var rng = random.new(5), spared = 0
  for _ in 0..5000 {
    world = if rng.below(2) == 0 { capped_world(edit rng) } else { bit_field_world(edit rng) }
    comparison = world.comparison()
    for traced in findings.examine(comparison).cascades {
      number = number_of(comparison, traced.record)
      for trigger in traced.cascade.triggers {
        if trigger is :placing(at) { expect not is_in_harmless_ending(world, number, at) }
      }

      last = world.structs[number].members.size - 1
      if traced.cascade.fields.is_empty() and is_in_harmless_ending(world, number, last) {
        spared += 1
      }
    }
  }

  expect spared > 20
}

test "a faulty type is reported once, with the records that it affects" {
  for_each_world(world => {
    comparison = world.comparison()
    faulty = findings.examine(comparison).faulty
    for id: RecordId, _ in comparison.schema.records {
      number = number_of(comparison, id)
      expect faulty.count(each => each.record == id) <= 1
      if world.is_misread(number) {
        expect faulty.any(each => each.record == id or each.affects.has(id))
      }

      for each in faulty.filter(each => each.record != id) {
        inner = number_of(comparison, each.record)
        if each.affects.has(id) {
          expect world.holds(number, inner) and world.is_misread(number)
        }

        is_misread = world.structs[inner].members.any(member => is_always_harmful(world, member))
        if is_misread and world.holds(number, inner) { expect each.affects.has(id) }
      }
    }
  })
}

test "the records that are checked are those that reach saved data, each after those it holds" {
  for_each_world(world => {
    numbers = numbers_in(world.comparison())
    expect numbers.sorted() == world.checked()
    for at, number in numbers {
      expect not numbers[at + 1..].any(later => world.holds(number, later))
    }
  })
}

test "the cascades and their origins are the model's, in its order" {
  for_each_world(world => {
    comparison = world.comparison()
    runs = findings.examine(comparison).cascades.map(traced => Run {
      members: traced.cascade.fields.map(at => Int(at)),
      resizes: traced.cascade.resizes_record,
      causes: traced.origins.map(origin => Cause {
        number: number_of(comparison, origin.record),
        member: origin.field.map(at => Int(at)),
      }),
    })

    modeled = numbers_in(comparison).flat_map(number => cascades_in(world, number))
    expect runs == modeled.map(run => Run { ..run, realigned: [] })
  })
}

test "the faulty types, their fields and the records that they affect are the model's" {
  set_time_limit(120s)
  for_each_world(world => {
    comparison = world.comparison()
    faults = findings.examine(comparison).faulty.map(faulty => {
      fault = Fault {
        members: faulty.fields.map(at => Int(at)),
        has_raised_align: faulty.has_raised_align,
        affects: faulty.affects.map(id => number_of(comparison, id)).sorted(),
      }

      (number_of(comparison, faulty.record), fault)
    })

    expect faults
      == numbers_in(comparison).filter_map(number => (number, try fault_of(world, number)))
  })
}

test "stating the strictest alignment on every field mends all that alignment moves" {
  var rng = random.new(2), mended = 0
  for _ in 0..2000 {
    var world = realigned_world(edit rng)
    if world.a.types.map(each => each.size) != world.b.types.map(each => each.size) { continue }
    if findings.examine(world.comparison()).cascades.is_empty() { continue }

    for edit each in world.structs {
      for edit member in each.members { member.align = 32 }
    }

    expect findings.examine(world.comparison()).cascades.is_empty()
    mended += 1
  }

  expect mended > 100
}

test "where nothing cancels, mending what one run reports leaves nothing for the next" {
  var rng = random.new(3), mended = 0
  for _ in 0..2000 {
    var world = tied_world(edit rng)
    comparison = world.comparison()
    found = findings.examine(comparison)
    if found.cascades.is_empty() { continue }

    for faulty in found.faulty {
      for at in faulty.fields {
        edit member = world.structs[number_of(comparison, faulty.record)].members[at]
        if member.target > 0 { member.target += type_count }
      }
    }

    expect findings.examine(world.comparison()).cascades.is_empty()
    mended += 1
  }

  expect mended > 500
}

test "where nothing cancels, a field affects each record that it alone would change" {
  var rng = random.new(4)
  for _ in 0..2000 {
    world = tied_world(edit rng)
    comparison = world.comparison()
    faulty = findings.examine(comparison).faulty
    for id: RecordId, _ in comparison.schema.records {
      number = number_of(comparison, id)
      for at, member in world.structs[number].members {
        if member.is_record { continue }
        (machine, changed) = crossed(world, Cause { number, member: at })[0]
        for site: RecordId, _ in comparison.schema.records {
          outer = number_of(comparison, site)
          if world.image(machine, outer).values == world.image(changed, outer).values { continue }
          expect faulty.any(each => {
            each.record == id and each.fields.has(at) and (site == id or each.affects.has(site))
          })
        }
      }
    }
  }
}

test "the same declarations are at fault whichever platform comes first" {
  for_each_world(world => {
    swapped = World { ..world, a: world.b, b: world.a }
    expect findings.examine(world.comparison()) == findings.examine(swapped.comparison())
  })
}

fn report(comparison: Comparison) -> Text {
  check_report.render(comparison, findings.examine(comparison))
}

test "types that never reach saved data change nothing in the report" {
  unsaved = `record Live { first: R0, own: Live, own: HWND[0], next: *Live } union Live {}`
  for_each_world(world => {
    expect report(world.comparison(unsaved)) == report(world.comparison())
  })
}

// The model's reports don't line up their columns, so they're compared word by word on each line.
fn squeezed(text: Str) -> List<Text> {
  text.lines().filter(line => not line.is_blank()).map(line => line.words().list().join(" "))
}

test "check prints the model's report" {
  set_time_limit(120s)
  for_each_world(world => {
    comparison = world.comparison()
    expected = reports.check_text(world, numbers_in(comparison))
    expect squeezed(report(comparison)) == squeezed(expected)
  })
}

test "layout prints the model's fields and padding" {
  for_each_world(world => {
    comparison = world.comparison()
    if world.checked().is_empty() { return }
    expected = reports.layout_text(world, numbers_in(comparison))
    expect squeezed(layout_report.render(comparison.schema, comparison.a)) == squeezed(expected)
  })
}
