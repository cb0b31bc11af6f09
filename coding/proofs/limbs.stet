// Facts about the bits of limbs and rows.

part of limbs

pub proof fn flips_one_bit(limb: u64, bit: Int) {
  require 0 <= bit < 64
  claim every k in 0..64 {
    has_bit(limb ^ (u64(1) << bit), k) == (has_bit(limb, k) != (k == bit))
  }
}

pub proof fn zeros_have_no_bits(row: [u64]) {
  require every limb in row { limb == 0 }
  claim every bit: Int { not is_set(row, bit) }
}
