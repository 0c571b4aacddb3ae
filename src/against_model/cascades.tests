// Which fields each cascade has, and which declarations it names.

import random
import ../findings
import ../model/blame { Cascade, cascades_in, crossed, is_in_harmless_ending }
import ../model/random_worlds { bit_field_world, capped_world, for_each_world, realigned_world }
import ../model/world { Origin }
import ../schema { RecordId }
import ./helpers { comparison_of, number_of, numbers_in }

test "the cascades and their origins are the model's, in its order" {
  for_each_world(world => {
    comparison = comparison_of(world)
    cascades = findings.examine(comparison).cascades.map(traced => Cascade {
      fields: traced.cascade.fields.map(at => Int(at)),
      resizes: traced.cascade.resizes_record,
      origins: traced.origins.map(origin => Origin {
        number: number_of(comparison, origin.record),
        field: origin.field.map(at => Int(at)),
      }),
    })

    modeled = numbers_in(comparison).flat_map(number => cascades_in(world, number))
    expect cascades == modeled.map(cascade => Cascade { ..cascade, aligned_at: [] })
  })
}

test "the cascades have each shifted or resized field once, and no other" {
  for_each_world(world => {
    comparison = comparison_of(world)
    cascades = findings.examine(comparison).cascades
    for id: RecordId, _ in comparison.schema.records {
      a = world.image(world.a, number_of(comparison, id))
      b = world.image(world.b, number_of(comparison, id))
      here = cascades.filter(traced => traced.record == id).map(traced => traced.cascade)
      for at in 0..a.fields.size {
        expect here.count(each => each.fields.has(at))
          == if a.fields[at] == b.fields[at] { 0 } else { 1 }
      }

      expect here.count(each => each.resizes_record) == if a.size == b.size { 0 } else { 1 }
    }
  })
}

test "a cascade is traced to reported declarations inside its record that really differ" {
  for_each_world(world => {
    comparison = comparison_of(world)
    found = findings.examine(comparison)
    for traced in found.cascades {
      expect not traced.origins.is_empty()
      for origin in traced.origins {
        number = number_of(comparison, origin.record)
        expect world.holds(number_of(comparison, traced.record), number)

        faulty = found.faulty.first_where(each => each.record == origin.record)
          else panic("an origin isn't reported as faulty")
        expect traced.record == origin.record or faulty.affects.has(traced.record)

        if origin.field is some(at) {
          field = world.records[number].fields[at]
          expect faulty.fields.has(at) and not field.is_record
          (a, b) = (world.a.types[field.target], world.b.types[field.target])
          is_ruled_apart = field.width is not none and world.a.rule != world.b.rule
          is_realigned =
            world.item(world.a, number, at).align != world.item(world.b, number, at).align
          expect a.size != b.size or (a.align != b.align and is_realigned) or is_ruled_apart
        } else {
          expect faulty.has_raised_align and world.a.record_align != world.b.record_align
        }
      }
    }
  })
}

test "an ordinary field of one size is blamed only where its alignment alone moves something" {
  for_each_world(world => {
    comparison = comparison_of(world)
    for traced in findings.examine(comparison).cascades {
      site = number_of(comparison, traced.record)
      for origin in traced.origins {
        number = number_of(comparison, origin.record)
        if origin.field is some(at) {
          if world.records[number].fields[at].width is not none { continue }
          if world.item(world.a, number, at).size != world.item(world.b, number, at).size {
            continue
          }
        }

        pairs = crossed(world, Origin { number, field: origin.field.map(at => Int(at)) })
        expect pairs.any(((platform, changed)) => {
          world.image(platform, site).values != world.image(changed, site).values
        })
      }
    }
  })
}

test "a record's last bit-fields are blamed for their placing only if the other would matter" {
  var rng = random.new(5), spared = 0
  for _ in 0..5000 {
    world = if rng.below(2) == 0 { capped_world(edit rng) } else { bit_field_world(edit rng) }
    comparison = comparison_of(world)
    for traced in findings.examine(comparison).cascades {
      number = number_of(comparison, traced.record)
      for trigger in traced.cascade.triggers {
        if trigger is :placing(at) { expect not is_in_harmless_ending(world, number, at) }
      }

      last = world.records[number].fields.size - 1
      if traced.cascade.fields.is_empty() and is_in_harmless_ending(world, number, last) {
        spared += 1
      }
    }
  }

  expect spared > 20
}

test "stating the strictest alignment on every field mends all that alignment moves" {
  var rng = random.new(2), mended = 0
  for _ in 0..2000 {
    var world = realigned_world(edit rng)
    if world.a.types.map(each => each.size) != world.b.types.map(each => each.size) { continue }
    if findings.examine(comparison_of(world)).cascades.is_empty() { continue }

    for edit each in world.records {
      for edit field in each.fields { field.align = 32 }
    }

    expect findings.examine(comparison_of(world)).cascades.is_empty()
    mended += 1
  }

  expect mended > 100
}
