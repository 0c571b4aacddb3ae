// Builds records from their members' sizes and alignments, for tests that need no platform.

import ./layout { BitField, BitFieldRule, Member, Shape }
import ./measure { Placed }

// A member whose rule for bit-fields hasn't been chosen yet.
pub data Sketch { size: Int, align: Int, width: Int? = none }

// An ordinary field. Unless the test says otherwise, it's aligned to its size.
pub fn bytes(size: Int, align: Int? = none) -> Sketch { Sketch { size, align: align else size } }

// A bit-field of this type, so that `bytes(4).bits(7)` is like `u32:7`.
pub fn Sketch.bits(self, width: Int) -> Sketch { Sketch { ..self, width } }

pub fn placed(
  sketches: [Sketch],
  rule: BitFieldRule = :gcc,
  shape: Shape = :record,
  record_align: Int = 1,
) -> Placed {
  members = sketches.map(sketch => Member {
    size: sketch.size,
    align: sketch.align,
    bit_field: sketch.width.map(width => BitField { width, rule }),
  })

  Placed {
    members,
    layout: match shape {
      :record => layout.place_record(members, record_align)
      :union => layout.place_union(members, record_align)
    },
  }
}
