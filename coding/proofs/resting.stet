// Why each choice of resting levels puts a dead cable three wires from every frame.

part of wiring

// Each check's wire is under that check alone, and the shield before it is under none.
spec fn stand_alone(checks: [Check], limb_count: Int) -> Bool {
  every j, own in checks {
    1 <= own.wire < 64 * limb_count and own.covers.size == limb_count and every i, check in checks {
      is_set(check.covers, own.wire) == (i == j)
        and not is_set(check.covers, own.wire - 1)
        and if i < j { check.wire + 1 < own.wire }
    }
  }
}

proof fn checks_stand_alone(groups: [Group], checks: [Check], wires: Size) {
  require are_checks_for(checks, groups, wires),
    every check in checks { check.covers.size == limbs.count(wires) }
  claim stand_alone(checks, limbs.count(wires))
  claim every check in checks {
    not is_code(groups, check.wire) and not is_code(groups, check.wire - 1)
  }

  groups_are_in_order(groups)
}

proof fn keeps_checks_apart(wiring: Wiring) {
  claim stand_alone(wiring.checks, wiring.shields.size)

  prove any group in wiring.groups { group.has_data_bit(0) }
}

// This is what the lemmas below need of a strict bus. Laying one out has no Wiring to give them
// yet.
spec fn is_strict_layout(checks: [Check], shields: [u64], wires: Size) -> Bool {
  opaque

  3 <= checks.size < 64
    and stand_alone(checks, limbs.count(wires))
    and have_odd_columns(checks, shields, wires)
    and every check in checks {
      check.wire < wires and is_set(shields, check.wire - 1) and every wire: Int {
        if is_set(check.covers, wire) { wire < wires and not is_set(shields, wire) }
      }
    }
}

proof fn lays_out_strictly(groups: [Group], checks: [Check], shields: [u64], wires: Size) {
  require are_checks_for(checks, groups, wires), are_the_other_wires(shields, groups, checks, wires)
  require checks.size == plain_checks_for(groups) + 1, checks.size >= 3
  require every check in checks { check.covers.size == limbs.count(wires) }
  claim have_odd_columns(checks, shields, wires) and is_strict_layout(checks, shields, wires)

  groups_are_in_order(groups)
  checks_stand_alone(groups, checks, wires)
  columns_are_odd(groups, checks, shields, wires)
}

proof fn low_cable_marks_what_rests_high(resting: [u64], shields: [u64], wires: Int) {
  claim dead_marks(:low, resting, shields, wires) == resting
}

// With every wire low, just two checks disagree, and no wire is under just two.
proof fn no_wire_mends_two_checks(
  resting: [u64],
  checks: [Check],
  shields: [u64],
  wires: Size,
  wire: Int,
) {
  require is_strict_layout(checks, shields, wires), have_ungrounded_levels(resting, checks)
  require wire < wires
  claim any check in checks { is_set(check.covers, wire) != is_odd(resting, check.covers) }

  if every check in checks { is_set(check.covers, wire) == is_odd(resting, check.covers) } {
    prove checks.size >= 3 and is_set(checks[0].covers, wire)
    two: u64 = if is_odd(checks[1].covers, checks[1].covers) { 0b101 } else { 0b011 }
    limbs.same_bits_are_equal(column_of(checks, wire), two)
    prove limb_parity(two) == 0
    prove 0 <= wire < wires and not is_set(shields, wire)
    prove have_odd_columns(checks, shields, wires)
    prove limb_parity(column_of(checks, wire)) == 1
  }
}

proof fn ungrounded_low_cable_is_far(
  resting: [u64],
  groups: [Group],
  checks: [Check],
  shields: [u64],
  wires: Size,
) {
  require is_strict_layout(checks, shields, wires), resting.size == limbs.count(wires)
  require have_ungrounded_levels(resting, checks)
  claim keeps_far(:low, resting, groups, checks, shields, wires)

  low_cable_marks_what_rests_high(resting, shields, wires)
  shield = checks[1].wire - 1
  prove every a in no_wire..wires {
    every b in no_wire..wires {
      mended = flipped(flipped(resting, a), b)
      if are_low(shields, mended) { is_no_word(mended, checks, groups) }
    }
  } by {
    // One of the two is spent on the shield that rests high, and the other can't mend the checks.
    prove not is_set(flipped(flipped(resting, a), b), shield)
    prove a == shield or b == shield
    flips_checks(resting, checks, a)
    flips_checks(flipped(resting, a), checks, b)
    no_wire_mends_two_checks(resting, checks, shields, wires, if a == shield { b } else { a })
  }
}

// If inverting two wires of a cable that's all high leaves no shield marked, check 1 disagrees.
proof fn high_cable_resists_pair(
  resting: [u64],
  checks: [Check],
  shields: [u64],
  wires: Size,
  mended: [u64],
  a: Int,
  b: Int,
) {
  require is_strict_layout(checks, shields, wires), are_low(shields, mended)
  require have_ungrounded_levels(resting, checks) or are_low(shields, resting)
  require every wire in 0..wires {
    wire == a or wire == b or is_set(mended, wire) != is_set(resting, wire)
  }

  claim checks.size >= 3 and is_odd(mended, checks[1].covers)

  // Both wires are spent on two shields that rest low, and a grounded bus has one more.
  (first, third) = (checks[0].wire - 1, checks[2].wire - 1)
  prove (a == first and b == third) or (a == third and b == first)
  limbs.parity_of_inverse(mended, resting, checks[1].covers)
}

proof fn high_cable_is_far(
  resting: [u64],
  groups: [Group],
  checks: [Check],
  shields: [u64],
  wires: Size,
) {
  require is_strict_layout(checks, shields, wires), resting.size == limbs.count(wires)
  require have_ungrounded_levels(resting, checks) or are_low(shields, resting)
  claim keeps_far(:high, resting, groups, checks, shields, wires)

  marks = dead_marks(:high, resting, shields, wires)
  prove every a in no_wire..wires {
    every b in no_wire..wires {
      mended = flipped(flipped(marks, a), b)
      if are_low(shields, mended) { is_no_word(mended, checks, groups) }
    }
  } by {
    high_cable_resists_pair(resting, checks, shields, wires, flipped(flipped(marks, a), b), a, b)
  }
}

proof fn grounded_high_cable_is_far(wiring: Wiring, resting: [u64]) {
  require wiring.kind is :strict, resting.size == wiring.frame_limbs()
  require are_low(wiring.shields, resting)
  claim keeps_far(:high, resting, wiring.groups, wiring.checks, wiring.shields, wiring.wires)

  keeps_checks_apart(wiring)
  prove is_strict_layout(wiring.checks, wiring.shields, wiring.wires)
  high_cable_is_far(resting, wiring.groups, wiring.checks, wiring.shields, wiring.wires)
}

// No other wire has this one's column.
proof fn even_wire_leaves_it_unmendable(wiring: Wiring, group: Group, wire: Int) {
  require wiring.groups.has(group), group.wires > 1, group.has_wire(wire), wire % 2 == 0
  claim wire < wiring.wires
  claim if wiring.kind is :strict {
    leaves_low_cable_unmendable(
      column_of(wiring.checks, wire),
      wiring.checks,
      wiring.groups,
      wiring.wires,
    )
  }

  prove is_code(wiring.groups, wire) and wire < wiring.wires and not is_set(wiring.shields, wire)
  prove every other in 0..wiring.wires {
    if other != wire {
      column_of(wiring.checks, other) != column_of(wiring.checks, wire)
    }
  } by {
    prove any check in wiring.checks { is_set(check.covers, wire) != is_set(check.covers, other) }
  }
}

// Both neighbors of an even wire rest high, and one of them is in its group.
proof fn even_wire_misspells(wiring: Wiring, resting: [u64], group: Group, wire: Int) {
  require resting.size == wiring.frame_limbs(), alternates_in_groups(resting, wiring.groups)
  require wiring.groups.has(group), group.wires > 1, group.has_wire(wire), wire % 2 == 0
  claim is_misspelled(flipped(resting, wire), group)

  marks = flipped(resting, wire)
  low = if group.has_wire(wire + 1) { wire } else { wire - 1 }
  prove is_code(wiring.groups, low) and is_code(wiring.groups, low + 1)
  prove low + 1 < wiring.wires
  prove is_set(marks, low) and is_set(marks, low + 1)

  // No value's pattern has two marks side by side.
  prove not codebook.is_spaced(field(marks, group.first_wire, group.wires))
}

proof fn grounded_low_cable_is_far(wiring: Wiring, resting: [u64], syndrome: u64) {
  require wiring.kind is :strict, resting.size == wiring.frame_limbs()
  require alternates_in_groups(resting, wiring.groups)
  require has_syndrome(resting, wiring.checks, syndrome)
  require leaves_low_cable_unmendable(syndrome, wiring.checks, wiring.groups, wiring.wires)
  claim keeps_far(:low, resting, wiring.groups, wiring.checks, wiring.shields, wiring.wires)

  low_cable_marks_what_rests_high(resting, wiring.shields, wiring.wires)
  prove limb_parity(syndrome) == 1 and syndrome != 0
  prove every wire in no_wire..wiring.wires {
    is_no_word(flipped(resting, wire), wiring.checks, wiring.groups)
  } by {
    if column_of(wiring.checks, wire) != syndrome {
      checks_still_disagree(wiring, resting, syndrome, wire)
    } else {
      // The checks blame this wire, but repairing it leaves two marks side by side.
      weighs_column(wiring, wire)
      if wiring.groups.first_where(group => group.has_wire(wire) and group.wires > 1)
          is some(group) {
        even_wire_misspells(wiring, resting, group, wire)
      }
    }
  }

  odd_syndrome_is_far(wiring, resting, syndrome)
}
