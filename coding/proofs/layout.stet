// Why laying the parts out one after another gives a sound wiring.

part of wiring

spec fn bits_before(groups: [Group], count: Int) -> Int {
  if 1 <= count <= groups.size { groups[count - 1].first_bit + groups[count - 1].bits } else { 0 }
}

// This counts the shield after each group too.
spec fn wires_before(groups: [Group], count: Int) -> Int {
  if 1 <= count <= groups.size {
    groups[count - 1].first_wire + groups[count - 1].wires + 1
  } else {
    0
  }
}

spec fn are_in_a_row(groups: [Group]) -> Bool {
  every at, group in groups {
    group.first_bit == bits_before(groups, at)
      and group.first_wire == wires_before(groups, at)
      and group.wires == group_wires(group.bits)
      and group.first_wire >= at
  }
}

// The column that laying out gives a group's wire, or 0 for any other wire. The group at i has i
// shields before it.
spec fn assigned_code_column(groups: [Group], wire: Int) -> u64 {
  opaque

  claim is_code(groups, wire) or result == 0

  at = groups.find_where(group => group.has_wire(wire)) else return 0
  column = hamming.nth_column(wire - at + 1)
  if 0 <= column <= u64.max_value() { u64(column) } else { 0 }
}

spec fn follows_columns(check: Check, index: Int, is_strict_check: Bool, groups: [Group]) -> Bool {
  every wire: Int {
    is_set(check.covers, wire)
      == (wire == check.wire
        or hamming.is_under(assigned_code_column(groups, wire), index, is_strict_check))
  }
}

// How many checks these groups have on a plain bus.
spec fn plain_checks_for(groups: [Group]) -> Int {
  hamming.fewest_checks(wires_before(groups, groups.size) - groups.size)
}

spec fn are_checks_for(checks: [Check], groups: [Group], wires: Int) -> Bool {
  span = wires_before(groups, groups.size)
  groups.size >= 1
    and are_in_a_row(groups)
    and plain_checks_for(groups) <= checks.size <= plain_checks_for(groups) + 1
    and 1 <= checks.size < 64
    and wires == span + 2 * checks.size - 1
    and every index, check in checks {
      check.wire == span + 2 * index
        and follows_columns(check, index, index == plain_checks_for(groups), groups)
    }
}

proof fn comes_before(groups: [Group], i: Int, j: Int) {
  require are_in_a_row(groups), 0 <= i < j <= groups.size
  claim groups[i].first_bit + groups[i].bits <= bits_before(groups, j)
  claim groups[i].first_wire + groups[i].wires + (j - i) <= wires_before(groups, j)

  if i + 1 < j { comes_before(groups, i, j - 1) }
}

proof fn groups_are_in_order(groups: [Group]) {
  require are_in_a_row(groups)
  claim every j in 0..groups.size {
    every i in 0..j {
      groups[i].first_wire + groups[i].wires < groups[j].first_wire
    }
  }

  claim every i, group in groups {
    group.first_wire + group.wires < wires_before(groups, groups.size)
  } by {
    comes_before(groups, i, groups.size)
  }
}

proof fn parts_lie_apart(groups: [Group], checks: [Check], wires: Int) {
  require are_checks_for(checks, groups, wires)
  claim lie_apart(groups, checks, wires)

  groups_are_in_order(groups)
}

proof fn column_in_group(groups: [Group], at: Int, wire: Int) {
  require are_in_a_row(groups), 0 <= at < groups.size, groups[at].has_wire(wire)

  spec column = hamming.nth_column(wire - at + 1)
  claim if 0 <= column <= u64.max_value() { assigned_code_column(groups, wire) == column }

  groups_are_in_order(groups)
}

// The column that laying out gives any wire, except that a code wire's has no bit for the strict
// check. The lemmas below tie it to column_of, which reads a column off the checks' masks.
spec fn assigned_column(groups: [Group], checks: [Check], wire: Int) -> u64 {
  opaque

  if checks.find_where(check => check.wire == wire) is some(index) and index < 64 {
    u64(1) << index
  } else {
    assigned_code_column(groups, wire)
  }
}

proof fn code_column_fits(groups: [Group], checks: [Check], wires: Int, at: Int, wire: Int) {
  require are_checks_for(checks, groups, wires), 0 <= at < groups.size, groups[at].has_wire(wire)
  claim wire - at + 1 >= 1
    and assigned_column(groups, checks, wire) == hamming.nth_column(wire - at + 1)
  claim 1 <= assigned_column(groups, checks, wire) < 1 << plain_checks_for(groups)
  claim assigned_column(groups, checks, wire) == assigned_code_column(groups, wire)
    and not is_check(checks, wire)

  comes_before(groups, at, groups.size)
  code_wires = wires_before(groups, groups.size) - groups.size
  if wire - at + 1 < code_wires { hamming.columns_rise(wire - at + 1, code_wires) }
  column_in_group(groups, at, wire)
}

proof fn checks_spell_column(groups: [Group], checks: [Check], wires: Int, wire: Int) {
  require are_checks_for(checks, groups, wires)
  claim assigned_column(groups, checks, wire) < 1 << checks.size
  claim (assigned_column(groups, checks, wire) != 0)
    == (is_code(groups, wire) or is_check(checks, wire))
  claim every index, check in checks {
    is_set(check.covers, wire) == hamming.is_under(
      assigned_column(groups, checks, wire),
      index,
      index == plain_checks_for(groups) and is_code(groups, wire),
    )
  }

  claim if is_code(groups, wire) {
    assigned_column(groups, checks, wire) < 1 << plain_checks_for(groups)
  }

  claim every index, check in checks {
    if check.wire == wire { assigned_column(groups, checks, wire) == u64(1) << index }
  }

  if groups.find_where(group => group.has_wire(wire)) is some(at) {
    code_column_fits(groups, checks, wires, at, wire)
  } else if checks.find_where(check => check.wire == wire) is some(index) {
    limbs.flips_one_bit(0, index)
  }
}

proof fn columns_differ(groups: [Group], checks: [Check], wires: Int, low: Int, high: Int) {
  require are_checks_for(checks, groups, wires), low < high
  require is_code(groups, low) or is_check(checks, low),
    is_code(groups, high) or is_check(checks, high)
  claim assigned_column(groups, checks, low) != assigned_column(groups, checks, high)

  groups_are_in_order(groups)
  if groups.find_where(group => group.has_wire(low)) is some(i) {
    code_column_fits(groups, checks, wires, i, low)
    if groups.find_where(group => group.has_wire(high)) is some(j) {
      if i < j { comes_before(groups, i, j) }
      hamming.columns_rise(low - i + 1, high - j + 1)
    } else if checks.find_where(check => check.wire == high) is some(index) {
      hamming.is_no_power(low - i + 1, index)
    }
  }
}

proof fn some_check_tells(groups: [Group], checks: [Check], wires: Int, wire: Int, other: Int) {
  require are_checks_for(checks, groups, wires), other != wire
  require is_code(groups, wire) or is_check(checks, wire)
  claim any check in checks { is_set(check.covers, wire) != is_set(check.covers, other) }

  checks_spell_column(groups, checks, wires, wire)
  checks_spell_column(groups, checks, wires, other)
  if is_code(groups, other) or is_check(checks, other) {
    columns_differ(groups, checks, wires, min(wire, other), max(wire, other))
  }

  // The strict check's own wire is under no other check, and every other guarded wire is.
  last = plain_checks_for(groups)
  if last < checks.size and (wire == checks[last].wire or other == checks[last].wire) {
    rival = if wire == checks[last].wire { other } else { wire }
    if is_code(groups, rival) {
      hamming.some_check_differs(assigned_column(groups, checks, rival), 0, last)
    }
  } else {
    hamming.some_check_differs(
      assigned_column(groups, checks, wire),
      assigned_column(groups, checks, other),
      last,
    )
  }
}

proof fn columns_tell_wires_apart(groups: [Group], checks: [Check], shields: [u64], wires: Size) {
  require are_checks_for(checks, groups, wires), are_the_other_wires(shields, groups, checks, wires)
  claim tell_wires_apart(checks, shields, wires)

  prove every wire in 0..wires {
    every other: Int {
      if other != wire and not is_set(shields, wire) {
        any check in checks { is_set(check.covers, wire) != is_set(check.covers, other) }
      }
    }
  } by {
    some_check_tells(groups, checks, wires, wire, other)
  }
}

proof fn column_is_odd(groups: [Group], checks: [Check], wires: Int, wire: Int) {
  require are_checks_for(checks, groups, wires), checks.size == plain_checks_for(groups) + 1
  require is_code(groups, wire) or is_check(checks, wire)
  claim limb_parity(column_of(checks, wire)) == 1

  checks_spell_column(groups, checks, wires, wire)
  own = assigned_column(groups, checks, wire)
  if is_code(groups, wire) {
    prove every index in checks.size..64 { not has_bit(own, index) }
    hamming.strict_column_is_odd(own, checks.size - 1, column_of(checks, wire))
  } else if checks.find_where(check => check.wire == wire) is some(index) {
    limbs.same_bits_are_equal(column_of(checks, wire), u64(1) << index)
  }
}

proof fn columns_are_odd(groups: [Group], checks: [Check], shields: [u64], wires: Size) {
  require are_checks_for(checks, groups, wires), are_the_other_wires(shields, groups, checks, wires)
  require checks.size == plain_checks_for(groups) + 1
  claim have_odd_columns(checks, shields, wires)

  prove every wire in 0..wires {
    if not is_set(shields, wire) { limb_parity(column_of(checks, wire)) == 1 }
  } by {
    column_is_odd(groups, checks, wires, wire)
  }
}

// The first entry is the last check's wire, and each of the others has the column of its place.
spec fn are_in_column_order(by_column: [u32], groups: [Group], checks: [Check]) -> Bool {
  by_column.size >= 1
    and checks.size >= 1
    and by_column[0] == checks[checks.size - 1].wire
    and every at in 1..by_column.size { assigned_column(groups, checks, by_column[at]) == at }
}

// The next column is this code wire's, unless it's a check's, and then the one after it is.
proof fn comes_next(groups: [Group], checks: [Check], wires: Int, at: Int, wire: Int, next: u64) {
  require are_checks_for(checks, groups, wires), 0 <= at < groups.size, groups[at].has_wire(wire)
  require next == hamming.nth_column(wire - at) + 1, next >= 2
  claim wire < wires and assigned_column(groups, checks, wire) == hamming.nth_column(wire - at + 1)
  claim assigned_column(groups, checks, wire) == next + Int(next.is_power_of_two())
  claim if next.is_power_of_two() {
    next.trailing_zeros() < checks.size
      and assigned_column(groups, checks, checks[next.trailing_zeros()].wire) == next
  }

  groups_are_in_order(groups)
  code_column_fits(groups, checks, wires, at, wire)
  hamming.column_steps(wire - at, next - 1)
}

// Leaving out the strict check, no wire's column is beyond the last code wire's.
proof fn hamming_column(groups: [Group], checks: [Check], wires: Int, wire: Int) {
  require are_checks_for(checks, groups, wires)

  spec count = plain_checks_for(groups)
  spec low = low_bits(column_of(checks, wire), count)
  claim low <= hamming.nth_column(wires_before(groups, groups.size) - groups.size) < 1 << count
  claim low
    == if assigned_column(groups, checks, wire) < 1 << count {
      assigned_column(groups, checks, wire)
    } else {
      0
    }

  claim if assigned_column(groups, checks, wire) != 0 {
    0 <= wire < wires and column_of(checks, wire) != 0
  }

  groups_are_in_order(groups)
  own = assigned_column(groups, checks, wire)
  limbs.same_bits_are_equal(low, low_bits(own, count))

  code_wires = wires_before(groups, groups.size) - groups.size
  hamming.lies_between_powers(code_wires)
  if groups.find_where(group => group.has_wire(wire)) is some(at) {
    code_column_fits(groups, checks, wires, at, wire)
    comes_before(groups, at, groups.size)
    if wire - at + 1 < code_wires { hamming.columns_rise(wire - at + 1, code_wires) }
  } else if checks.find_where(check => check.wire == wire) is some(index) {
    prove own == u64(1) << index and has_bit(column_of(checks, wire), index)
    prove low == if index < count { own } else { 0 }
  }
}

proof fn lists_every_wire(
  by_column: [u32],
  groups: [Group],
  checks: [Check],
  kind: Kind,
  wires: Int,
) {
  require are_checks_for(checks, groups, wires), are_in_column_order(by_column, groups, checks)
  require checks.size == plain_checks_for(groups) + kind.extra_checks
  require by_column.size == hamming.nth_column(wires_before(groups, groups.size) - groups.size) + 1
  claim lists_wires(by_column, checks, kind, wires)

  count = plain_checks_for(groups)
  prove every wire in 0..wires { low_bits(column_of(checks, wire), count) < by_column.size } by {
    hamming_column(groups, checks, wires, wire)
  }

  prove every at, wire in by_column {
    wire < wires
      and column_of(checks, wire) != 0
      and if at > 0 or kind is :strict { low_bits(column_of(checks, wire), count) == at }
  } by {
    hamming_column(groups, checks, wires, wire)
  }
}
