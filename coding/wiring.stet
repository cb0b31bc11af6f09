// Says what each wire of the cable is for. The groups come first and then the checks, with a shield
// between every two:
//
//   group 0   shield   group 1   shield   check 0   shield   check 1   shield   check 2
//
// A shield is never marked, so the marks of a whole frame are as spaced as those of one group. The
// checks leave the shields out, since a wrong one gives itself away. That can save a check.

import ./codebook { GroupBits, GroupWires, group_wires }
import ./grouping
import ./hamming
import ./limbs

// The bits of a word that a group carries, and the wires that it carries them on.
pub data Group { first_bit: Size, bits: GroupBits, first_wire: Size, wires: GroupWires }

// `covers` is a mask of a frame, and includes the check's own wire. Every frame that's sent has an
// even number of marks under it.
pub data Check { wire: Size, covers: List<u64> }

pub type Role = code | check | shield

pub type Wiring {
  pub readonly data_bits: Size,
  pub readonly wires: Size,
  pub readonly groups: List<Group>,
  pub readonly checks: List<Check>,
  pub readonly shields: List<u64>,  // This is a mask of a frame.
}

pub fn lay_out(sizes: [GroupBits]) -> Wiring {
  require not sizes.is_empty()
  claim result.groups.map(group => group.bits) == sizes and result.data_bits == sizes.sum()
  claim result.wires == grouping.wires_for(sizes)

  var groups = List<Group>(), data_bits: Size = 0, span: Size = 0
  for at, bits in sizes {
    invariant span == grouping.span_of(sizes[..at])

    groups.push(Group { first_bit: data_bits, bits, first_wire: span, wires: group_wires(bits) })
    data_bits += bits
    span += group_wires(bits) + 1
  }

  check_count = hamming.check_count(span - sizes.size)
  wires = span + 2 * check_count - 1
  checks = List.filled_by(check_count, index => new_check(index, span + 2 * index, groups, wires))
  Wiring { data_bits, wires, groups, checks, shields: shield_mask(groups, checks, wires) }
}

fn new_check(index: Size, own_wire: Size, groups: [Group], wires: Size) -> Check {
  var covers = List.filled(limbs.count(wires), u64(0)), column = u64(1)
  limbs.flip_bit(edit covers, own_wire)
  for group in groups {
    for wire in group.first_wire..group.first_wire + group.wires {
      column = hamming.next_column(column)
      if (column >> index) & 1 == 1 { limbs.flip_bit(edit covers, wire) }
    }
  }

  Check { wire: own_wire, covers }
}

// There's a shield just before every group and check but the first group.
fn shield_mask(groups: [Group], checks: [Check], wires: Size) -> List<u64> {
  var shields = List.filled(limbs.count(wires), u64(0))
  for group in groups[1..] { limbs.flip_bit(edit shields, group.first_wire - 1) }
  for check in checks { limbs.flip_bit(edit shields, check.wire - 1) }
  shields
}

// How many u64s a word takes in a stream.
pub fn Wiring.word_limbs(self) -> Size { limbs.count(@data_bits) }

// How many u64s a frame takes in a stream.
pub fn Wiring.frame_limbs(self) -> Size { limbs.count(@wires) }

pub fn Wiring.role(self, wire: Size) -> Role {
  require wire < @wires

  if limbs.get_bit(@shields, wire) {
    :shield
  } else if wire < @checks[0].wire {
    :code
  } else {
    :check
  }
}

// Draws the cable from its first wire on, with d for a group's wire, C for a check and | for a
// shield.
pub fn Wiring.diagram(self) -> Text {
  var text = ""
  for wire in 0..@wires {
    text.push(match @role(wire) {
      :code => 'd'
      :check => 'C'
      :shield => '|'
    })
  }

  text
}
