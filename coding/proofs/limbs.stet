// Facts about the bits of limbs and rows.

part of limbs

pub proof fn flips_one_bit(limb: u64, bit: Int) {
  require 0 <= bit < 64
  claim every k in 0..64 {
    has_bit(limb ^ (u64(1) << bit), k) == (has_bit(limb, k) != (k == bit))
  }
}

pub proof fn zeros_have_no_bits(row: [u64]) {
  require every limb in row { limb == 0 }
  claim every bit: Int { not is_set(row, bit) }
}

pub proof fn same_bits_are_equal(a: u64, b: u64) {
  require every k in 0..64 { has_bit(a, k) == has_bit(b, k) }
  claim a == b

  first = (a ^ b).trailing_zeros()
  prove a == b or (first < 64 and has_bit(a, first) != has_bit(b, first))
}

// Only a row's last limb can have bits beyond its width.
proof fn top_limb_decides(row: [u64], width: Size, spare: u64) {
  require width >= 1, row.size == count(width), spare == ~mask(width, row.size - 1)
  claim is_row(row, width) == (row[row.size - 1] & spare == 0)

  top = row[row.size - 1]
  prove every k in 0..64 {
    has_bit(top & spare, k) == (has_bit(top, k) and not has_bit(~spare, k))
  }

  prove every k in 0..64 { has_bit(top, k) == is_set(row, 64 * (row.size - 1) + k) }
  zero_has_no_bits()
  if is_row(row, width) { same_bits_are_equal(top & spare, 0) }
}
