// The tests in this folder compare the program with the slow model in model/, on random worlds.
// These helpers hand a world to the program, and turn its ids back into the model's numbers.

import ../fixtures { compared }
import ../measure { Comparison }
import ../model/world { World }
import ../platform
import ../schema { RecordId }

pub fn comparison_of(world: World, extra: Str = "") -> Comparison {
  compared(
    world.source() + extra,
    platform.parse(world.a.source("a")),
    platform.parse(world.b.source("b")),
  )
}

pub fn number_of(comparison: Comparison, id: RecordId) -> Int {
  comparison.schema.records[id].name[1..].to_int() else panic("a record is named by its number")
}

// The checked records, in the order that the reports list them.
pub fn numbers_in(comparison: Comparison) -> List<Int> {
  var numbers = List<Int>()
  for id: RecordId, _ in comparison.schema.records { numbers.push(number_of(comparison, id)) }
  numbers
}
