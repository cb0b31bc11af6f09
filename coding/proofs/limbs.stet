// Facts about the bits of limbs and rows.

part of limbs

pub proof fn flips_one_bit(limb: u64, bit: Int) {
  require 0 <= bit < 64
  claim every k in 0..64 {
    has_bit(limb ^ (u64(1) << bit), k) == (has_bit(limb, k) != (k == bit))
  }
}

pub proof fn zeros_have_no_bits(row: [u64]) {
  require every limb in row { limb == 0 }
  claim every bit: Int { not is_set(row, bit) }
}

pub proof fn same_bits_are_equal(a: u64, b: u64) {
  require every k in 0..64 { has_bit(a, k) == has_bit(b, k) }
  claim a == b
}

// Only a row's last limb can have bits beyond its width.
proof fn top_limb_decides(row: [u64], width: Size, spare: u64) {
  require width >= 1, row.size == count(width), spare == ~mask(width, row.size - 1)
  claim is_row(row, width) == (row[row.size - 1] & spare == 0)
}

pub proof fn field_fits(row: [u64], first: Size, width: Size) {
  require width < 32
  claim field(row, first, width) < 1 << width

  value = field(row, first, width)
  low = value & ((u32(1) << width) - 1)
  same_bits_are_equal(value, low)
}

pub proof fn field_is(row: [u64], first: Size, width: Size, value: u32) {
  require width < 32, value < 1 << width
  require every bit in first..first + width { is_set(row, bit) == has_bit(value, bit - first) }
  claim field(row, first, width) == value
}

pub proof fn same_field(a: [u64], b: [u64], first: Size, width: Size) {
  require width < 32, every bit in first..first + width { is_set(a, bit) == is_set(b, bit) }
  claim field(a, first, width) == field(b, first, width)
}

// If two rows differ in at most one bit under a mask, their parities show whether they do.
pub proof fn parity_follows_bit(a: [u64], b: [u64], mask: [u64], bit: Int) {
  require every other in 0..64 * mask.size {
    if other != bit and is_set(mask, other) { is_set(a, other) == is_set(b, other) }
  }

  claim (is_odd(a, mask) != is_odd(b, mask))
    == (is_set(mask, bit) and is_set(a, bit) != is_set(b, bit))

  bits = range_list(0, 64 * mask.size)
  if is_set(mask, bit) {
    count_differs_at(
      bits,
      bit,
      k => is_set(a, k) and is_set(mask, k),
      k => is_set(b, k) and is_set(mask, k),
    )
  }
}

pub proof fn rows_of_piece(stream: [u64], step: Size, first: Size, rows: Size) {
  require (first + rows) * step <= stream.size

  spec piece = stream[first * step..(first + rows) * step]
  claim every row in 0..rows {
    row_at(piece, step, row) == row_at(stream, step, first + row)
  }
}

// Adding rows to a stream leaves its earlier ones alone.
pub proof fn rows_of_longer(before: [u64], after: [u64], step: Size, first: Size, rows: Size) {
  require before.size == first * step,
    after.size == before.size + rows * step,
    after[..before.size] == before
  claim every row in 0..first { row_at(after, step, row) == row_at(before, step, row) }
  claim every row in first..first + rows {
    row_at(after, step, row) == row_at(after[before.size..], step, row - first)
  }
}

pub proof fn same_rows_are_equal(a: [u64], b: [u64]) {
  require a.size == b.size, every bit in 0..64 * a.size { is_set(a, bit) == is_set(b, bit) }
  claim a == b

  prove every limb in 0..a.size { a[limb] == b[limb] } by { same_bits_are_equal(a[limb], b[limb]) }
}

pub proof fn flips_that_bit(row: [u64], bit: Int) {
  require bit < 64 * row.size
  claim every other in 0..64 * row.size {
    is_set(flipped(row, bit), other) == (is_set(row, other) != (other == bit))
  }
}

pub proof fn stays_a_row(row: [u64], width: Size, bit: Int) {
  require is_row(row, width), bit < width
  claim is_row(flipped(row, bit), width)
}

pub proof fn flips_back(row: [u64], bit: Int) {
  require bit < 64 * row.size
  claim flipped(flipped(row, bit), bit) == row

  same_rows_are_equal(flipped(flipped(row, bit), bit), row)
}

pub proof fn flips_commute(row: [u64], a: Int, b: Int) {
  require a < 64 * row.size, b < 64 * row.size
  claim flipped(flipped(row, a), b) == flipped(flipped(row, b), a)

  same_rows_are_equal(flipped(flipped(row, a), b), flipped(flipped(row, b), a))
}

// Where a limb's lowest two bits are, if it has them.
pub proof fn lowest_bits(limb: u64) {
  spec first = limb.trailing_zeros()
  spec second = (limb & (limb -% 1)).trailing_zeros()
  claim has_bit(limb, first) == (limb != 0)
  claim if limb == 0 or limb.is_power_of_two() {
    every k in 0..64 { k == first or not has_bit(limb, k) }
  } else {
    second != first and has_bit(limb, second)
  }
}

pub proof fn same_streams_are_equal(a: [u64], b: [u64], step: Size, rows: Int) {
  require a.size == rows * step, b.size == a.size
  require every row in 0..rows { row_at(a, step, row) == row_at(b, step, row) }
  claim a == b

  prove every at in 0..a.size { a[at] == b[at] } by {
    prove row_at(a, step, at / step)[at % step] == a[at]
      and row_at(b, step, at / step)[at % step] == b[at]
  }
}

// A limb without its bits from `count` up.
pub spec fn low_bits(limb: u64, count: Int) -> u64 {
  if 0 <= count < 64 { limb & ((u64(1) << count) - 1) } else { limb }
}

pub proof fn parity_adds_up(a: u64, b: u64) {
  claim limb_parity(a ^ b) == (limb_parity(a) + limb_parity(b)) % 2 by bits
}

proof fn one_more_bit(limb: u64, count: Int) {
  require 0 <= count < 64
  claim limb_parity(low_bits(limb, count + 1))
    == (limb_parity(low_bits(limb, count)) + Int(has_bit(limb, count))) % 2
}

pub spec fn covered(row: [u64], mask: [u64], bits: Int) -> Int {
  range_list(0, bits).count(bit => is_set(row, bit) and is_set(mask, bit))
}

pub proof fn counts_one_limb(row: [u64], mask: [u64], limb: Int, count: Int) {
  require 0 <= limb < row.size, limb < mask.size, 0 <= count <= 64
  claim covered(row, mask, 64 * limb + count) % 2
    == (covered(row, mask, 64 * limb) + limb_parity(low_bits(row[limb] & mask[limb], count))) % 2

  if count > 0 {
    counts_one_limb(row, mask, limb, count - 1)
    one_more_bit(row[limb] & mask[limb], count - 1)
    bit = 64 * limb + count - 1
    prove has_bit(row[limb] & mask[limb], count - 1) == (is_set(row, bit) and is_set(mask, bit))
  }
}

proof fn inverting_counts_the_rest(a: [u64], b: [u64], mask: [u64], bits: Int) {
  require bits >= 0,
    every bit in 0..bits {
      if is_set(mask, bit) { is_set(a, bit) != is_set(b, bit) }
    }

  claim covered(a, mask, bits) + covered(b, mask, bits) == covered(mask, mask, bits)

  if bits > 0 { inverting_counts_the_rest(a, b, mask, bits - 1) }
}

// Inverting every bit under a mask changes the parity just if there's an odd number of them.
pub proof fn parity_of_inverse(a: [u64], b: [u64], mask: [u64]) {
  require every bit in 0..64 * mask.size {
    if is_set(mask, bit) { is_set(a, bit) != is_set(b, bit) }
  }

  claim (is_odd(a, mask) != is_odd(b, mask)) == is_odd(mask, mask)

  inverting_counts_the_rest(a, b, mask, 64 * mask.size)
}
