// Lays the groups, checks and shields out along the cable.

part of wiring

pub fn lay_out(sizes: [GroupBits], kind: Kind) -> Wiring {
  require not sizes.is_empty()
  proved require sizes.sum() <= grouping.max_data_bits
  claim result.groups.map(group => group.bits) == sizes and result.data_bits == sizes.sum()
  claim result.kind == kind and result.wires == grouping.wires_for(sizes) + kind.extra_wires
  claim not result.is_grounded and not result.floats_high
  claim if kind is :strict { have_ungrounded_levels(result.resting, result.checks) }
  claim never panics
  claim terminates

  var groups = List<Group>(), data_bits: Size = 0, span: Size = 0
  for at, bits in sizes {
    invariant span == grouping.span_of(sizes[..at]) and data_bits <= span <= 2 * data_bits
    invariant are_in_a_row(groups)
      and data_bits == bits_before(groups, at)
      and span == wires_before(groups, at)

    // This keeps the span in range, and makes the proof that nothing overflows a short one.
    prove data_bits + bits <= sizes.sum()
    groups.push(Group { first_bit: data_bits, bits, first_wire: span, wires: group_wires(bits) })
    data_bits += bits
    span += group_wires(bits) + 1
  }

  prove span <= 2 * grouping.max_data_bits
  plain_checks = hamming.check_count(span - sizes.size)
  proof hamming.no_fewer_are_enough(22, span - sizes.size)
  check_count = plain_checks + kind.extra_checks
  wires = span + 2 * check_count - 1
  checks = List.filled_by(check_count, index => {
    new_check(index, index == plain_checks, span + 2 * index, groups, wires)
  })

  shields = shield_mask(groups, checks, wires)
  proof {
    parts_lie_apart(groups, checks, wires)
    columns_tell_wires_apart(groups, checks, shields, wires)
  }

  var resting = levels.alternating(wires)
  if kind is :strict {
    proof {
      checks_stand_alone(groups, checks, wires)
      lays_out_strictly(groups, checks, shields, wires)
    }

    rest_ungrounded(edit resting, checks)
    proof {
      ungrounded_low_cable_is_far(resting, groups, checks, shields, wires)
      high_cable_is_far(resting, groups, checks, shields, wires)
    }
  }

  wires_by_column = list_by_column(groups, checks, kind, wires)
  Wiring {
    kind,
    is_grounded: false,
    floats_high: false,
    data_bits,
    wires,
    groups,
    checks,
    shields,
    resting,
    wires_by_column,
  }
}

fn new_check(
  index: Size,
  is_strict_check: Bool,
  own_wire: Size,
  groups: [Group],
  wires: Size,
) -> Check {
  proved require are_in_a_row(groups), own_wire >= wires_before(groups, groups.size)
  proved require index < 64, own_wire < wires
  claim never panics
  claim result.wire == own_wire and result.covers.size == limbs.count(wires)
  claim follows_columns(result, index, is_strict_check, groups)

  var covers = List.filled(limbs.count(wires), u64(0)), column = u64(1)
  proof groups_are_in_order(groups)
  limbs.flip_bit(edit covers, own_wire)
  for at, group in groups {
    invariant column == hamming.nth_column(wires_before(groups, at) - at)
    invariant every other: Int {
      is_set(covers, other)
        == (other == own_wire
          or (other < wires_before(groups, at)
            and hamming.is_under(assigned_code_column(groups, other), index, is_strict_check)))
    }

    for wire in group.first_wire..group.first_wire + group.wires {
      invariant column == hamming.nth_column(wire - at)
      invariant every other: Int {
        is_set(covers, other)
          == (other == own_wire
            or (other < wire
              and hamming.is_under(assigned_code_column(groups, other), index, is_strict_check)))
      }

      column = hamming.next_column(column)
      proof column_in_group(groups, at, wire)  // This is the wire's own column.
      if hamming.covers(column, index, is_strict_check) { limbs.flip_bit(edit covers, wire) }
    }
  }

  Check { wire: own_wire, covers }
}

// The checks' own wires have the powers of two, and the groups' wires have the other columns in
// order. The strict check's wire is under no Hamming check, so it comes first.
fn list_by_column(groups: [Group], checks: [Check], kind: Kind, wires: Size) -> List<u32> {
  proved require are_checks_for(checks, groups, wires), wires < 1 << 32
  proved require checks.size == plain_checks_for(groups) + kind.extra_checks
  claim lists_wires(result, checks, kind, wires)
  claim never panics

  var by_column: List<u32> = [u32(checks[checks.size - 1].wire), u32(checks[0].wire)]
  proof checks_spell_column(groups, checks, wires, checks[0].wire)
  for at, group in groups {
    invariant by_column.size == hamming.nth_column(wires_before(groups, at) - at) + 1
    invariant are_in_column_order(by_column, groups, checks)

    for wire in group.first_wire..group.first_wire + group.wires {
      invariant by_column.size == hamming.nth_column(wire - at) + 1

      next = u64(by_column.size)
      proof comes_next(groups, checks, wires, at, wire, next)
      if next.is_power_of_two() { by_column.push(u32(checks[next.trailing_zeros()].wire)) }
      by_column.push(u32(wire))
    }
  }

  proof lists_every_wire(by_column, groups, checks, kind, wires)
  by_column
}

// There's a shield just before every group and check but the first group.
fn shield_mask(groups: [Group], checks: [Check], wires: Size) -> List<u64> {
  proved require are_checks_for(checks, groups, wires)
  claim result.size == limbs.count(wires) and are_the_other_wires(result, groups, checks, wires)
  claim never panics

  var shields = List.filled(limbs.count(wires), u64(0))
  proof groups_are_in_order(groups)
  for at, group in groups[1..] {
    invariant every wire: Int {
      is_set(shields, wire)
        == (0 <= wire < wires_before(groups, at + 1) - 1 and not is_code(groups, wire))
    }

    limbs.flip_bit(edit shields, group.first_wire - 1)
  }

  spec span = wires_before(groups, groups.size)
  for at, check in checks {
    invariant every wire: Int {
      is_set(shields, wire)
        == (0 <= wire < span + 2 * at - 1
          and not is_code(groups, wire)
          and not is_check(checks, wire))
    }

    limbs.flip_bit(edit shields, check.wire - 1)
  }

  shields
}
