// A word or a frame is a row of bits in one or more u64s, its limbs. The lowest limb comes first.

part proofs/limbs

pub fn count(bits: Size) -> Size { bits.ceil_div(64) }

// Whether a bit of a row is set. There are none outside the row.
pub spec fn is_set(row: [u64], bit: Int) -> Bool {
  opaque

  claim if result { 0 <= bit < 64 * row.size }

  0 <= bit < 64 * row.size and has_bit(row[bit / 64], bit % 64)
}

// The bits of a limb that lie within a row of this width.
pub fn mask(width: Size, limb: Size) -> u64 {
  require limb < count(width)

  u64.max_value() >> max(64 * (limb + 1) - width, 0)
}

pub fn get_bit(row: [u64], bit: Size) -> Bool { (row[bit / 64] >> (bit % 64)) & 1 == 1 }

pub fn flip_bit(edit row: [u64], bit: Size) {
  claim every other: Int {
    is_set(row, other) == (is_set(old row, other) != (other == bit))
  }

  row[bit / 64] ^= u64(1) << (bit % 64)
  proof flips_one_bit((old row)[bit / 64], bit % 64)
}

// Why some limbs aren't a stream of words or frames.
pub type BadStream =
  | incomplete      // The limbs run out partway through the last word or frame.
  | too_wide(Size)  // The word or frame at this index has a bit set beyond its width.

BadStream is Shown {
  fn text(self) -> Text {
    match self {
      :incomplete => "the stream ends partway through a word or frame"
      :too_wide(index) => "word or frame {index} has a bit set beyond its width"
    }
  }
}

// Returns how many rows of this width a stream has.
pub fn count_rows(stream: [u64], width: Size) -> Size fails BadStream {
  require width >= 1

  step = count(width)
  if stream.size % step != 0 { fail :incomplete }

  spare = ~mask(width, step - 1)
  rows = stream.size / step
  if spare == 0 { return rows }
  for row in 0..rows {
    if stream[row * step + step - 1] & spare != 0 { fail :too_wide(row) }
  }

  rows
}
