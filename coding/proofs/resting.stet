// Why the checks can rest at the levels that are chosen for them.

part of wiring

// Each check's wire is under that check alone, and the shield before it is under none.
spec fn stand_alone(checks: [Check], limb_count: Int) -> Bool {
  every j, own in checks {
    1 <= own.wire < 64 * limb_count and own.covers.size == limb_count and every i, check in checks {
      is_set(check.covers, own.wire) == (i == j)
        and not is_set(check.covers, own.wire - 1)
        and if i < j { check.wire + 1 < own.wire }
    }
  }
}

proof fn checks_stand_alone(groups: [Group], checks: [Check], wires: Size) {
  require are_checks_for(checks, groups, wires),
    every check in checks { check.covers.size == limbs.count(wires) }
  claim stand_alone(checks, limbs.count(wires))
  claim every check in checks {
    not is_code(groups, check.wire) and not is_code(groups, check.wire - 1)
  }

  groups_are_in_order(groups)
}

proof fn keeps_checks_apart(wiring: Wiring) {
  claim stand_alone(wiring.checks, wiring.shields.size)

  prove any group in wiring.groups { group.has_data_bit(0) }
}

// No other wire has this one's column.
proof fn even_wire_leaves_it_unmendable(wiring: Wiring, group: Group, wire: Int) {
  require wiring.groups.has(group), group.wires > 1, group.has_wire(wire), wire % 2 == 0
  claim wire < wiring.wires
  claim if wiring.kind is :strict {
    leaves_low_cable_unmendable(
      column_of(wiring.checks, wire),
      wiring.checks,
      wiring.groups,
      wiring.wires,
    )
  }

  prove is_code(wiring.groups, wire) and wire < wiring.wires and not is_set(wiring.shields, wire)
  prove every other in 0..wiring.wires {
    if other != wire {
      column_of(wiring.checks, other) != column_of(wiring.checks, wire)
    }
  } by {
    prove any check in wiring.checks { is_set(check.covers, wire) != is_set(check.covers, other) }
  }
}
