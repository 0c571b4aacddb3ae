// Which records are checked, how they're laid out, and whether the check passes.

import ../findings
import ../measure { Measured }
import ../model/random_worlds { for_each_world }
import ../model/world { Image }
import ../schema { RecordId }
import ./helpers { comparison_of, number_of, numbers_in }

test "the records that are checked are those that reach saved data, each after those it holds" {
  for_each_world(world => {
    numbers = numbers_in(comparison_of(world))
    expect numbers.sorted() == world.checked()
    for at, number in numbers {
      expect not numbers[at + 1..].any(later => world.holds(number, later))
    }
  })
}

fn expect_layout(measured: Measured, id: RecordId, image: Image) {
  layout = measured.of(id).layout
  expect layout.size == image.size and layout.align == image.align
  expect layout.fields.map(span => (Int(span.offset), Int(span.size))) == image.fields
}

test "the layouts are the model's" {
  for_each_world(world => {
    comparison = comparison_of(world)
    for id: RecordId, _ in comparison.schema.records {
      expect_layout(comparison.a, id, world.image(world.a, number_of(comparison, id)))
      expect_layout(comparison.b, id, world.image(world.b, number_of(comparison, id)))
    }
  })
}

test "the check passes exactly when every saved value would read the same" {
  var passes = 0, failures = 0
  for_each_world(world => {
    var is_safe = true
    for number, each in world.records {
      if each.is_saved and (world.is_misread(number) or world.is_reversed(number)) {
        is_safe = false
      }
    }

    expect findings.examine(comparison_of(world)).passes() == is_safe
    if is_safe { passes += 1 } else { failures += 1 }
  })

  expect passes > 600 and failures > 600
}
