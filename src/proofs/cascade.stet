// The lemmas that callers of `find` need.

part of cascade

// A layout's offsets and size are the ones that `shift_at` works out again.
pub proof fn placed_is_padded_as_needed(shape: Shape, placed: Placed, min_align: Align) {
  require layout.is_placed(placed.layout, shape, placed.members, min_align)
  claim is_padded_as_needed(shape, placed)

  fields = placed.layout.fields

  // The record's size, like each offset, is the only multiple that so little padding can reach.
  only_multiple_in_reach(
    layout.furthest(placed.layout.free_bytes),
    placed.layout.align,
    placed.layout.size,
  )
  prove every at, member in placed.members {
    if member.bit_field is none {
      fields[at].offset == 8 * rounded_up(free_before_field(shape, placed, at), member.align)
    }
  } by {
    if member.bit_field is none {
      only_multiple_in_reach(
        free_before_field(shape, placed, at),
        member.align,
        fields[at].offset / 8,
      )
    }
  }
}

proof fn only_multiple_in_reach(end: Int, align: Align, offset: Int) {
  require 0 <= end <= offset < end + align, offset % align == 0
  claim offset == rounded_up(end, align)
}

pub proof fn none_means_same(cascades: [Cascade], a: Placed, b: Placed) {
  require are_complete(cascades, a, b), every cascade in cascades { starts_at_its_cause(cascade) }
  require a.layout.fields.size == b.layout.fields.size
  claim cascades.is_empty()
    == (a.layout.size == b.layout.size and a.layout.fields == b.layout.fields)
}
