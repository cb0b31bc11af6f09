// A word or a frame is a row of bits in one or more u64s, its limbs. The lowest limb comes first.

pub fn count(bits: Size) -> Size { bits.ceil_div(64) }

// The bits of a limb that lie within a row of this width.
pub fn mask(width: Size, limb: Size) -> u64 {
  require limb < count(width)

  u64.max_value() >> max(64 * (limb + 1) - width, 0)
}

pub fn get_bit(row: [u64], bit: Size) -> Bool { (row[bit / 64] >> (bit % 64)) & 1 == 1 }

pub fn flip_bit(edit row: [u64], bit: Size) { row[bit / 64] ^= u64(1) << (bit % 64) }
