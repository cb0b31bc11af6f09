// Says what each wire of the cable is for. The groups come first and then the checks, with a shield
// between every two:
//
//   group 0   shield   group 1   shield   check 0   shield   check 1   shield   check 2
//
// A shield is never marked, so the marks of a whole frame are as spaced as those of one group. The
// checks leave the shields out, since a wrong one gives itself away. That can save a check.
//
// This file has the type and its rules. The code that makes a wiring or reads one is in wiring/.

part wiring/layout, wiring/resting, wiring/floating, wiring/columns, wiring/diagram
part proofs/layout, proofs/resting, proofs/floating, proofs/columns

import ./codebook { GroupBits, GroupWires, group_wires, is_in_codebook }
import ./grouping
import ./hamming
import ./levels { Level, dead_marks }
import ./limbs { field, flipped, is_odd, is_row, is_set, limb_parity, low_bits }

// This stands where a wrong or broken wire would, when there's none. Inverting it changes nothing.
pub const no_wire = -1

// The bits of a word that a group carries, and the wires that it carries them on.
pub data Group { first_bit: Size, bits: GroupBits, first_wire: Size, wires: GroupWires }

// `covers` is a mask of a frame, and includes the check's own wire. Every frame that's sent has an
// even number of marks under it.
pub data Check { wire: Size, covers: List<u64> }

// A strict bus has one more check, and its shield.
pub table Kind | extra_checks: Size | extra_wires: Size {
  plain        | 0                  | 0
  strict       | 1                  | 2
}

// `wires_by_column` is the lookup that finds a wrong wire. Take the Hamming checks that disagree as
// the bits of a number, leaving out a strict bus's last check, and the entry at that index is the
// wire that they blame. Entry 0 is that last check's own wire, and means nothing on a plain bus.
pub type Wiring {
  pub readonly kind: Kind,
  pub readonly is_grounded: Bool,
  pub readonly floats_high: Bool,
  pub readonly data_bits: Size,
  pub readonly wires: Size,
  pub readonly groups: List<Group>,
  pub readonly checks: List<Check>,
  pub readonly shields: List<u64>,  // This is a mask of a frame.
  pub readonly resting: List<u64>,  // This is the frame with no marks.
  pub readonly wires_by_column: List<u32>,
}
  claim 1 <= @data_bits <= @wires and 1 <= @checks.size < 64
  claim @shields.size == limbs.count(@wires)
  claim every check in @checks { check.covers.size == @shields.size }
  claim share_out_bits(@groups, @data_bits)
  claim lie_apart(@groups, @checks, @wires)
  claim are_the_other_wires(@shields, @groups, @checks, @wires)
  claim cover_no_others(@checks, @groups)
  claim tell_wires_apart(@checks, @shields, @wires)
  claim lists_wires(@wires_by_column, @checks, @kind, @wires)
  claim is_row(@resting, @wires) and alternates_in_groups(@resting, @groups)
  claim if @is_grounded { are_low(@shields, @resting) }
  claim if @floats_high { @is_grounded and @kind is :strict }
  claim if @kind is :strict {
    @checks.size >= 3 and have_odd_columns(@checks, @shields, @wires)
  }
  // A dead cable is at least three wires from every frame. wiring/resting.stet sees to that.
  claim every level: Level {
    if catches(level, @kind, @floats_high) {
      keeps_far(level, @resting, @groups, @checks, @shields, @wires)
    }
  }

// How many u64s a word takes in a stream.
pub fn Wiring.word_limbs(self) -> Size { limbs.count(@data_bits) }

// How many u64s a frame takes in a stream.
pub fn Wiring.frame_limbs(self) -> Size { limbs.count(@wires) }

// The two differ only in where their shields and checks rest.
pub spec fn Wiring.has_layout_of(self, other: Wiring) -> Bool {
  @kind == other.kind
    and @data_bits == other.data_bits
    and @wires == other.wires
    and @groups == other.groups
    and @checks == other.checks
    and @shields == other.shields
}

pub spec fn Group.has_data_bit(self, bit: Int) -> Bool { @first_bit <= bit < @first_bit + @bits }

pub spec fn Group.has_wire(self, wire: Int) -> Bool { @first_wire <= wire < @first_wire + @wires }

pub spec fn is_code(groups: [Group], wire: Int) -> Bool {
  any group in groups { group.has_wire(wire) }
}

pub spec fn is_check(checks: [Check], wire: Int) -> Bool {
  any check in checks { check.wire == wire }
}

// Each bit of a word is in just one group, which has the wires for that many bits.
pub spec fn share_out_bits(groups: [Group], data_bits: Int) -> Bool {
  opaque

  (every group in groups {
    group.first_bit + group.bits <= data_bits and group.wires == group_wires(group.bits)
  })
    and (every j in 0..groups.size {
      every i in 0..j { groups[i].first_bit + groups[i].bits <= groups[j].first_bit }
    })
    and every bit in 0..data_bits {
      any group in groups { group.has_data_bit(bit) }
    }
}

// The groups and then the checks lie along the cable, and no two of them touch.
pub spec fn lie_apart(groups: [Group], checks: [Check], wires: Int) -> Bool {
  opaque

  (every j in 0..groups.size {
    every i in 0..j {
      groups[i].first_wire + groups[i].wires < groups[j].first_wire
    }
  })
    and (every group in groups {
      group.first_wire + group.wires < wires
        and every check in checks { group.first_wire + group.wires < check.wire }
    })
    and every j in 0..checks.size {
      checks[j].wire < wires and every i in 0..j { checks[i].wire + 1 < checks[j].wire }
    }
}

// The shields are just the wires that belong to no group or check.
pub spec fn are_the_other_wires(
  shields: [u64],
  groups: [Group],
  checks: [Check],
  wires: Int,
) -> Bool {
  opaque

  every wire: Int {
    is_set(shields, wire)
      == (0 <= wire < wires and not is_code(groups, wire) and not is_check(checks, wire))
  }
}

// A check covers its own wire, and otherwise only the groups' wires.
pub spec fn cover_no_others(checks: [Check], groups: [Group]) -> Bool {
  opaque

  every check in checks {
    is_set(check.covers, check.wire) and every wire: Int {
      if is_set(check.covers, wire) { wire == check.wire or is_code(groups, wire) }
    }
  }
}

// Each wire but a shield has a column of its own. The other number may be off the cable, where no
// check covers it, so this also says that the column isn't empty.
pub spec fn tell_wires_apart(checks: [Check], shields: [u64], wires: Int) -> Bool {
  opaque

  every wire in 0..wires {
    every other: Int {
      if other != wire and not is_set(shields, wire) {
        any check in checks { is_set(check.covers, wire) != is_set(check.covers, other) }
      }
    }
  }
}

// Of the groups' wires, just the odd ones rest high.
pub spec fn alternates_in_groups(resting: [u64], groups: [Group]) -> Bool {
  opaque

  every wire: Int {
    if is_code(groups, wire) { is_set(resting, wire) == (wire % 2 == 1) }
  }
}

// No shield is high in this frame.
pub spec fn are_low(shields: [u64], frame: [u64]) -> Bool {
  opaque

  every wire: Int { not (is_set(shields, wire) and is_set(frame, wire)) }
}

// The list has an entry for each wire's column, and each entry is a wire with that column. The
// first entry is only for the strict check's wire, and a plain bus never reads it.
pub spec fn lists_wires(by_column: [u32], checks: [Check], kind: Kind, wires: Int) -> Bool {
  opaque

  hamming_checks = checks.size - kind.extra_checks
  (every wire in 0..wires {
    low_bits(column_of(checks, wire), hamming_checks) < by_column.size
  })
    and every at, wire in by_column {
      wire < wires
        and column_of(checks, wire) != 0
        and if at > 0 or kind is :strict { low_bits(column_of(checks, wire), hamming_checks) == at }
    }
}

// Each wire but a shield is under an odd number of checks.
pub spec fn have_odd_columns(checks: [Check], shields: [u64], wires: Int) -> Bool {
  opaque

  every wire in 0..wires {
    is_set(shields, wire) or limb_parity(column_of(checks, wire)) == 1
  }
}

// A plain bus catches no dead cable, and only one that floats high catches a floating one.
pub spec fn catches(level: Level, kind: Kind, floats_high: Bool) -> Bool {
  if level is :floating { floats_high } else { kind is :strict }
}

// With these resting levels, a cable that's dead at this level is three wires from every frame.
pub spec fn keeps_far(
  level: Level,
  resting: [u64],
  groups: [Group],
  checks: [Check],
  shields: [u64],
  wires: Int,
) -> Bool {
  is_far_from_words(dead_marks(level, resting, shields, wires), groups, checks, shields, wires)
}

// Inverting up to two wires never makes these marks a word's. If it leaves no shield marked, then a
// check or a group gives them away.
pub spec fn is_far_from_words(
  marks: [u64],
  groups: [Group],
  checks: [Check],
  shields: [u64],
  wires: Int,
) -> Bool {
  opaque

  every a in no_wire..wires {
    every b in no_wire..wires {
      mended = flipped(flipped(marks, a), b)
      if are_low(shields, mended) { is_no_word(mended, checks, groups) }
    }
  }
}

// Some check disagrees with these marks, or some group has no value's pattern.
pub spec fn is_no_word(marks: [u64], checks: [Check], groups: [Group]) -> Bool {
  opaque

  (any check in checks { is_odd(marks, check.covers) })
    or any group in groups { is_misspelled(marks, group) }
}

pub spec fn is_misspelled(marks: [u64], group: Group) -> Bool {
  not is_in_codebook(field(marks, group.first_wire, group.wires), group.bits)
}
