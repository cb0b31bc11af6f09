// Facts about the columns of a finished wiring.

part of wiring

// A shield is under no check. On a strict bus, any other wire is under an odd number.
pub proof fn weighs_column(wiring: Wiring, wire: Int) {
  require wiring.kind is :strict, wire < wiring.wires
  claim if wire < 0 or is_set(wiring.shields, wire) {
    column_of(wiring.checks, wire) == 0
  } else {
    limb_parity(column_of(wiring.checks, wire)) == 1
  }

  if wire < 0 or is_set(wiring.shields, wire) {
    prove every check in wiring.checks { not is_set(check.covers, wire) }
  }
}

// Two odd columns can't differ in the strict check's bit alone.
proof fn low_bits_settle_column(wiring: Wiring, wire: Size, syndrome: u64) {
  spec count = wiring.checks.size - wiring.kind.extra_checks
  spec own = column_of(wiring.checks, wire)

  require every k in wiring.checks.size..64 { not has_bit(syndrome, k) }
  require if wiring.kind is :strict { limb_parity(own) == 1 and limb_parity(syndrome) == 1 }

  claim if low_bits(own, count) == low_bits(syndrome, count) { own == syndrome }

  if low_bits(own, count) == low_bits(syndrome, count) {
    if has_bit(own, count) == has_bit(syndrome, count) {
      limbs.same_bits_are_equal(own, syndrome)
    } else {
      limbs.same_bits_are_equal(own, syndrome ^ (u64(1) << count))
      hamming.one_bit_is_odd(count)
    }
  }
}

// Inverting a wire changes the outcome of just the checks that cover it.
pub proof fn flips_checks(marks: [u64], checks: [Check], wire: Int) {
  require wire < 64 * marks.size
  claim every check in checks {
    is_odd(flipped(marks, wire), check.covers)
      == (is_odd(marks, check.covers) != is_set(check.covers, wire))
  } by {
    limbs.parity_follows_bit(marks, flipped(marks, wire), check.covers, wire)
  }
}

// So it adds its column to the syndrome.
pub proof fn flips_syndrome(marks: [u64], checks: [Check], syndrome: u64, wire: Int) {
  require wire < 64 * marks.size, has_syndrome(marks, checks, syndrome)
  claim has_syndrome(flipped(marks, wire), checks, syndrome ^ column_of(checks, wire))

  flips_checks(marks, checks, wire)
}
