// Which types are faulty, for which declarations, and what they affect.

import random
import ../findings
import ../model/blame { Fault, crossed, fault_of, is_always_harmful }
import ../model/random_worlds { for_each_world, tied_world, type_count }
import ../model/world { Origin, World }
import ../schema { RecordId }
import ./helpers { comparison_of, number_of, numbers_in }

test "the faulty types, their fields and the records that they affect are the model's" {
  set_time_limit(120s)
  for_each_world(world => {
    comparison = comparison_of(world)
    faults = findings.examine(comparison).faulty.map(faulty => {
      fault = Fault {
        fields: faulty.fields.map(at => Int(at)),
        has_raised_align: faulty.has_raised_align,
        affects: faulty.affects.map(id => number_of(comparison, id)).sorted(),
      }

      (number_of(comparison, faulty.record), fault)
    })

    expect faults
      == numbers_in(comparison).filter_map(number => (number, try fault_of(world, number)))
  })
}

test "a faulty type is reported once, with the records that it affects" {
  for_each_world(world => {
    comparison = comparison_of(world)
    faulty = findings.examine(comparison).faulty
    for id: RecordId, _ in comparison.schema.records {
      number = number_of(comparison, id)
      expect faulty.count(each => each.record == id) <= 1
      if world.is_misread(number) {
        expect faulty.any(each => each.record == id or each.affects.has(id))
      }

      for each in faulty.filter(each => each.record != id) {
        inner = number_of(comparison, each.record)
        if each.affects.has(id) {
          expect world.holds(number, inner) and world.is_misread(number)
        }

        is_misread = world.records[inner].fields.any(field => is_always_harmful(world, field))
        if is_misread and world.holds(number, inner) { expect each.affects.has(id) }
      }
    }
  })
}

test "where nothing cancels, mending what one run reports leaves nothing for the next" {
  var rng = random.new(3), mended = 0
  for _ in 0..2000 {
    var world = tied_world(edit rng)
    comparison = comparison_of(world)
    found = findings.examine(comparison)
    if found.cascades.is_empty() { continue }

    for faulty in found.faulty {
      for at in faulty.fields {
        edit field = world.records[number_of(comparison, faulty.record)].fields[at]
        if field.target > 0 { field.target += type_count }
      }
    }

    expect findings.examine(comparison_of(world)).cascades.is_empty()
    mended += 1
  }

  expect mended > 500
}

test "where nothing cancels, a field affects each record that it alone would change" {
  var rng = random.new(4)
  for _ in 0..2000 {
    world = tied_world(edit rng)
    comparison = comparison_of(world)
    faulty = findings.examine(comparison).faulty
    for id: RecordId, _ in comparison.schema.records {
      number = number_of(comparison, id)
      for at, field in world.records[number].fields {
        if field.is_record { continue }
        (platform, changed) = crossed(world, Origin { number, field: at })[0]
        for site: RecordId, _ in comparison.schema.records {
          outer = number_of(comparison, site)
          if world.image(platform, outer).values == world.image(changed, outer).values { continue }
          expect faulty.any(each => {
            each.record == id and each.fields.has(at) and (site == id or each.affects.has(site))
          })
        }
      }
    }
  }
}

test "the same declarations are at fault whichever platform comes first" {
  for_each_world(world => {
    swapped = World { ..world, a: world.b, b: world.a }
    expect findings.examine(comparison_of(world)) == findings.examine(comparison_of(swapped))
  })
}
