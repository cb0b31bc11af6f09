// Goes from a wire to the checks that it upsets, and back.
//
// A wire's column has a bit for each check that covers it. A syndrome has a bit for each check that
// disagrees with some marks. So if just one wire is wrong, the syndrome is that wire's column.

part of wiring

// A wire's column, as the checks' masks have it.
pub spec fn column_of(checks: [Check], wire: Int) -> u64 {
  opaque

  claim every k in 0..64 {
    has_bit(result, k) == (k < checks.size and is_set(checks[k].covers, wire))
  }

  var column = u64(0)
  for at in 0..64 {
    invariant every k in 0..64 {
      has_bit(column, k) == (k < at and k < checks.size and is_set(checks[k].covers, wire))
    }

    if at < checks.size and is_set(checks[at].covers, wire) { column |= u64(1) << at }
  }

  column
}

// This is column_of, for code to call.
pub fn column_in(checks: [Check], wire: Size) -> u64 {
  claim result == column_of(checks, wire) by {
    limbs.same_bits_are_equal(result, column_of(checks, wire))
  }

  var column = u64(0)
  for index, check in checks {
    if limbs.get_bit(check.covers, wire) { column |= u64(1) << index }
  }

  column
}

// Just the checks in the syndrome disagree with these marks.
pub spec fn has_syndrome(marks: [u64], checks: [Check], syndrome: u64) -> Bool {
  opaque

  every k in 0..64 {
    has_bit(syndrome, k) == (k < checks.size and is_odd(marks, checks[k].covers))
  }
}

// Returns a bit for each check that disagrees with these marks.
fn syndrome_of(wiring: Wiring, marks: [u64]) -> u64 {
  proved require marks.size == wiring.frame_limbs()
  claim has_syndrome(marks, wiring.checks, result) and result >> wiring.checks.size == 0
  claim never panics

  var syndrome = u64(0)
  for index, check in wiring.checks {
    if limbs.has_odd_parity(marks, check.covers) { syndrome |= u64(1) << index }
  }

  syndrome
}

// Returns the wire that's under just the checks in the syndrome, if there is one. A search here
// would make a strict bus too slow around a broken wire, which test/speed.sh would show.
pub inline fn wire_with_column(wiring: Wiring, syndrome: u64) -> Size? {
  require syndrome != 0, syndrome >> wiring.checks.size == 0
  claim if result is some(wire) {
    wire < wiring.wires and column_of(wiring.checks, wire) == syndrome
  } else {
    every wire in 0..wiring.wires { column_of(wiring.checks, wire) != syndrome }
  }

  prove every wire in 0..wiring.wires {
    column = column_of(wiring.checks, wire)
    wiring.kind is :plain or column == 0 or limb_parity(column) == 1
  } by {
    if wiring.kind is :strict { weighs_column(wiring, wire) }
  }

  // A strict bus's columns are all odd, so the other checks settle the last one's bit.
  if wiring.kind is :strict and limb_parity(syndrome) == 0 { return none }
  hamming_checks = wiring.checks.size - wiring.kind.extra_checks
  wire = try wiring.wires_by_column.get(Int(syndrome & ((u64(1) << hamming_checks) - 1)))
  proof low_bits_settle_column(wiring, Size(wire), syndrome)
  Size(wire)
}
