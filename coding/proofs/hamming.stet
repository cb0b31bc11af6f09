// Why no two wires have the same column.

part of hamming

pub proof fn lies_between_powers(n: Int) {
  require n >= 1
  claim fewest_checks(n) >= 2
  claim 1 << (fewest_checks(n) - 1) < nth_column(n) < 1 << fewest_checks(n)

  if n > 1 { lies_between_powers(n - 1) }
}

// No code wire has the column of a check's own wire.
pub proof fn is_no_power(n: Int, check: Int) {
  require n >= 1, check >= 0
  claim nth_column(n) != 1 << check
}

pub proof fn column_steps(n: Int, column: u64) {
  require n >= 0
  claim if column == nth_column(n) and column < u64.max_value() {
    nth_column(n + 1) == column + if (column + 1).is_power_of_two() { 2 } else { 1 }
  }

  if n >= 1 and column == nth_column(n) and column < u64.max_value() {
    lies_between_powers(n)
    if are_enough(fewest_checks(n), n + 1) {
      prove nth_column(n + 1) == column + 1
      is_no_power(n + 1, (column + 1).trailing_zeros())
    } else {
      prove column + 1 == 1 << fewest_checks(n)
      prove fewest_checks(n) < 64
      prove (column + 1).is_power_of_two()
    }
  }
}

pub proof fn columns_rise(low: Int, high: Int) {
  require 0 <= low < high
  claim 1 <= nth_column(low) < nth_column(high) < 1 << fewest_checks(high)

  if low + 1 < high { columns_rise(low, high - 1) }
}

// Some check covers one of two different columns and not the other.
pub proof fn some_check_differs(a: u64, b: u64, checks: Int) {
  require a != b, 0 <= checks < 64, a < 1 << checks, b < 1 << checks
  claim any check in 0..checks { has_bit(a, check) != has_bit(b, check) }

  first = (a ^ b).trailing_zeros()
  prove first < checks and has_bit(a, first) != has_bit(b, first)
}

pub proof fn one_bit_is_odd(index: Int) {
  require 0 <= index < 64
  claim limbs.limb_parity(u64(1) << index) == 1 by bits
}

// The column of a code wire on a strict bus, whose last check is at this index.
pub proof fn strict_column_is_odd(column: u64, last: Int, whole: u64) {
  require 0 <= last < 64, 1 <= column < 1 << last
  require every index in 0..64 {
    has_bit(whole, index) == is_under(column, index, index == last)
  }

  claim limbs.limb_parity(whole) == 1

  if limbs.limb_parity(column) == 0 {
    limbs.same_bits_are_equal(whole, column ^ (u64(1) << last))
    limbs.parity_adds_up(column, u64(1) << last)
    one_bit_is_odd(last)
  } else {
    limbs.same_bits_are_equal(whole, column)
  }
}
