// Why trying a few wires shows that no two make some marks a word's.

part of wiring

// Inverting one wire, or none, never makes these marks a word's.
spec fn needs_two_wires(wiring: Wiring, marks: [u64]) -> Bool {
  opaque

  every wire in no_wire..wiring.wires {
    is_no_word(flipped(marks, wire), wiring.checks, wiring.groups)
  }
}

// A wire that's outside a group leaves its pattern alone.
proof fn keeps_pattern(marks: [u64], group: Group, wire: Int) {
  require wire < 64 * marks.size, not group.has_wire(wire)
  claim is_misspelled(flipped(marks, wire), group) == is_misspelled(marks, group)

  limbs.same_field(flipped(marks, wire), marks, group.first_wire, group.wires)
}

// Marks are a word's just if their syndrome is 0 and no group is misspelled.
proof fn reads_syndrome(wiring: Wiring, marks: [u64], syndrome: u64) {
  require has_syndrome(marks, wiring.checks, syndrome)
  claim is_no_word(marks, wiring.checks, wiring.groups)
    == (syndrome != 0 or any group in wiring.groups { is_misspelled(marks, group) })
}

// A wire that's under no check is in no group either, so inverting it mends nothing.
proof fn unguarded_wire_mends_nothing(wiring: Wiring, marks: [u64], syndrome: u64, wire: Int) {
  require wiring.kind is :strict, marks.size == wiring.frame_limbs(), wire < wiring.wires
  require has_syndrome(marks, wiring.checks, syndrome), column_of(wiring.checks, wire) == 0
  require is_no_word(marks, wiring.checks, wiring.groups)
  claim is_no_word(flipped(marks, wire), wiring.checks, wiring.groups)

  weighs_column(wiring, wire)
  prove not is_code(wiring.groups, wire)
  flips_syndrome(marks, wiring.checks, syndrome, wire)
  reads_syndrome(wiring, marks, syndrome)
  reads_syndrome(wiring, flipped(marks, wire), syndrome)
  if wiring.groups.first_where(group => is_misspelled(marks, group)) is some(group) {
    keeps_pattern(marks, group, wire)
  }
}

// Only the wire that the checks blame could put them right, which is no_wire if they blame none.
proof fn only_blamed_wire_mends(wiring: Wiring, marks: [u64], syndrome: u64, blamed: Int) {
  require wiring.kind is :strict,
    marks.size == wiring.frame_limbs(),
    no_wire <= blamed < wiring.wires
  require has_syndrome(marks, wiring.checks, syndrome)
  require if syndrome == 0 {
    blamed == no_wire
  } else {
    column_of(wiring.checks, blamed) == syndrome
  }

  claim if is_no_word(flipped(marks, blamed), wiring.checks, wiring.groups) {
    needs_two_wires(wiring, marks)
  }

  if is_no_word(flipped(marks, blamed), wiring.checks, wiring.groups) {
    prove every wire in no_wire..wiring.wires {
      is_no_word(flipped(marks, wire), wiring.checks, wiring.groups)
    } by {
      if column_of(wiring.checks, wire) != syndrome {
        // Any other column leaves some check disagreeing.
        checks_still_disagree(wiring, marks, syndrome, wire)
      } else if syndrome == 0 {
        unguarded_wire_mends_nothing(wiring, marks, syndrome, wire)
      } else if wire != blamed {
        weighs_column(wiring, wire)
        prove any check in wiring.checks {
          is_set(check.covers, wire) != is_set(check.covers, blamed)
        }
      }
    }
  }
}

proof fn checks_still_disagree(wiring: Wiring, marks: [u64], syndrome: u64, wire: Int) {
  require marks.size == wiring.frame_limbs(), wire < wiring.wires
  require has_syndrome(marks, wiring.checks, syndrome), column_of(wiring.checks, wire) != syndrome
  claim is_no_word(flipped(marks, wire), wiring.checks, wiring.groups)

  flips_syndrome(marks, wiring.checks, syndrome, wire)
}

// Two wires with odd columns leave an odd syndrome odd, so one of the pair has to mend nothing.
proof fn odd_syndrome_resists_pair(wiring: Wiring, marks: [u64], syndrome: u64, a: Int, b: Int) {
  require wiring.kind is :strict, marks.size == wiring.frame_limbs()
  require has_syndrome(marks, wiring.checks, syndrome), limb_parity(syndrome) == 1
  require needs_two_wires(wiring, marks), no_wire <= a < wiring.wires, no_wire <= b < wiring.wires
  claim is_no_word(flipped(flipped(marks, a), b), wiring.checks, wiring.groups)

  first = column_of(wiring.checks, a)
  second = column_of(wiring.checks, b)
  if second == 0 {
    unguarded_wire_mends_nothing(wiring, flipped(marks, a), syndrome ^ first, b)
  } else if first == 0 {
    // This is the same case, with the two swapped.
    flips_syndrome(marks, wiring.checks, syndrome, b)
    unguarded_wire_mends_nothing(wiring, flipped(marks, b), syndrome ^ second, a)
    limbs.flips_commute(marks, a, b)
  } else {
    weighs_column(wiring, a)
    weighs_column(wiring, b)
    checks_still_disagree(wiring, flipped(marks, a), syndrome ^ first, b)
  }
}

proof fn odd_syndrome_is_far(wiring: Wiring, marks: [u64], syndrome: u64) {
  require wiring.kind is :strict, marks.size == wiring.frame_limbs()
  require has_syndrome(marks, wiring.checks, syndrome)
  claim if limb_parity(syndrome) == 1 and needs_two_wires(wiring, marks) {
    is_far_from_words(marks, wiring.groups, wiring.checks, wiring.shields, wiring.wires)
  }

  if limb_parity(syndrome) == 1 and needs_two_wires(wiring, marks) {
    prove every a in no_wire..wiring.wires {
      every b in no_wire..wiring.wires {
        is_no_word(flipped(flipped(marks, a), b), wiring.checks, wiring.groups)
      }
    } by {
      odd_syndrome_resists_pair(wiring, marks, syndrome, a, b)
    }
  }
}

proof fn misspelled_group_is_far(wiring: Wiring, marks: [u64], group: Group) {
  require marks.size == wiring.frame_limbs(), wiring.groups.has(group), is_misspelled(marks, group)
  require every wire in group.first_wire..group.first_wire + group.wires {
    needs_two_wires(wiring, flipped(marks, wire))
  }

  claim is_far_from_words(marks, wiring.groups, wiring.checks, wiring.shields, wiring.wires)

  prove every a in no_wire..wiring.wires {
    every b in no_wire..wiring.wires {
      is_no_word(flipped(flipped(marks, a), b), wiring.checks, wiring.groups)
    }
  } by {
    if group.has_wire(b) {
      limbs.flips_commute(marks, a, b)
    } else if not group.has_wire(a) {
      // Neither wire is in the group, so it stays misspelled.
      keeps_pattern(marks, group, a)
      keeps_pattern(flipped(marks, a), group, b)
    }
  }
}
