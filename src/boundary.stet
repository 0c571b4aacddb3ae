// Says why a field, or a record's end, lies at different offsets on the two platforms.

import ./layout { Align, BitCount, Frontier, Member, Shape }
import ./measure { Placed }

// Where the earlier fields leave off on one platform, and what comes next.
pub data Boundary { earlier: Frontier, next: Member }

// Why what comes next has different offsets. The shift is carried if that's due to the earlier
// fields, and realigned if it's due to its own rules. It's neither if the offsets are the same.
pub data Shift { is_carried: Bool = false, is_realigned: Bool = false }

// The record's end is placed as an empty field would be.
pub fn marker(align: Align) -> Member { Member { size: 0, align } }

pub fn next_offset(earlier: Frontier, next: Member) -> BitCount {
  claim if next.bit_field is none { result == 8 * rounded_up(earlier.free_byte, next.align) }

  earlier.offset_for(next)
}

// Blames the earlier fields only if they would move the next one under a single platform's rules,
// and those rules only if they would move it from a single end.
pub fn shift_at(a: Boundary, b: Boundary) -> Shift {
  // Every shift of an ordinary field has a reason, and each that's given is a real difference.
  claim if a.next.bit_field is none and b.next.bit_field is none {
    result.is_shifted()
        == (rounded_up(a.earlier.free_byte, a.next.align)
          != rounded_up(b.earlier.free_byte, b.next.align))
      and (if result.is_carried { a.earlier.free_byte != b.earlier.free_byte })
      and if result.is_realigned { a.next.align != b.next.align }
  }

  on_a = next_offset(a.earlier, a.next)
  on_b = next_offset(b.earlier, b.next)
  if on_a == on_b { return Shift {} }

  with_rules_of_a = next_offset(b.earlier, a.next)
  with_rules_of_b = next_offset(a.earlier, b.next)
  Shift {
    is_carried: on_a != with_rules_of_a or on_b != with_rules_of_b,
    is_realigned: on_a != with_rules_of_b or on_b != with_rules_of_a,
  }
}

pub fn Shift.is_shifted(self) -> Bool { @is_carried or @is_realigned }

fn frontier_after(placed: Placed, at: Size) -> Frontier {
  Frontier {
    end: placed.layout.fields[at].end(),
    free_byte: placed.layout.free_bytes[at],
    unit: placed.members[at].unit(),
  }
}

pub fn member_or_end(placed: Placed, at: Size) -> Member {
  placed.members.get(at) else marker(placed.layout.align)
}

// In a record, `at` may be one past the last field, for its end.
pub fn before_field(shape: Shape, placed: Placed, at: Size) -> Boundary {
  next = member_or_end(placed, at)
  if shape is :union or at == 0 { return Boundary { earlier: Frontier.at_byte(0), next } }
  Boundary { earlier: frontier_after(placed, at - 1), next }
}

pub fn actual_shift(shape: Shape, a: Placed, b: Placed, at: Size) -> Shift {
  shift_at(before_field(shape, a, at), before_field(shape, b, at))
}

pub fn after_fields(placed: Placed) -> Boundary {
  claim result.earlier.free_byte == layout.furthest(placed.layout.free_bytes)
    and result.next == Member { size: 0, align: placed.layout.align }

  free_byte = placed.layout.free_bytes.max() else panic("a record has a field")
  Boundary { earlier: Frontier.at_byte(free_byte), next: marker(placed.layout.align) }
}

// Whether what comes next would move, if it had this other alignment.
pub fn Boundary.moves_under(self, other: Align) -> Bool {
  next_offset(@earlier, marker(other)) != next_offset(@earlier, @next)
}

pub spec fn rounded_up(end: Int, align: Align) -> Int { (end + align - 1) / align * align }
