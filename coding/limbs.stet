// A word or a frame is a row of bits in one or more u64s, its limbs. The lowest limb comes first.

part proofs/limbs

pub fn count(bits: Size) -> Size {
  claim 64 * (result - 1) < bits <= 64 * result

  bits.ceil_div(64)
}

// Whether a bit of a row is set. There are none outside the row.
pub spec fn is_set(row: [u64], bit: Int) -> Bool {
  opaque

  claim if result { 0 <= bit < 64 * row.size }

  0 <= bit < 64 * row.size and has_bit(row[bit / 64], bit % 64)
}

// The row has the limbs for this width, and no bit set beyond it.
pub spec fn is_row(row: [u64], width: Size) -> Bool {
  opaque

  claim if result { row.size == count(width) }

  row.size == count(width) and every bit in width..64 * row.size { not is_set(row, bit) }
}

// The row with one bit inverted, or as it was if it has no such bit.
pub spec fn flipped(row: [u64], bit: Int) -> [u64] {
  opaque

  claim result.size == row.size

  if not (0 <= bit < 64 * row.size) { return row }
  row.with_item_at(bit / 64, row[bit / 64] ^ (u64(1) << (bit % 64)))
}

// A run of a row's bits, as a number.
pub spec fn field(row: [u64], first: Size, width: Int) -> u32 {
  opaque

  claim every k in 0..32 { has_bit(result, k) == (k < width and is_set(row, first + k)) }

  var value = u32(0)
  for at in 0..32 {
    invariant every k in 0..32 {
      has_bit(value, k) == (k < at and k < width and is_set(row, first + k))
    }

    if at < width and is_set(row, first + at) { value |= u32(1) << at }
  }

  value
}

// Whether a row has an odd number of bits set under a mask.
pub spec fn is_odd(row: [u64], mask: [u64]) -> Bool {
  opaque

  range_list(0, 64 * mask.size).count(bit => is_set(row, bit) and is_set(mask, bit)) % 2 == 1
}

// One word or frame of a stream, in which each takes `step` limbs.
pub spec fn row_at(stream: [u64], step: Size, index: Int) -> [u64] {
  opaque

  claim result.size == step

  range_list(0, step).map(limb => stream.get(index * step + limb) else 0)
}

// The stream is just this many rows of this width.
pub spec fn has_rows(stream: [u64], width: Size, rows: Int) -> Bool {
  stream.size == rows * count(width)
    and every index in 0..rows { is_row(row_at(stream, count(width), index), width) }
}

// The bits of a limb that lie within a row of this width.
pub fn mask(width: Size, limb: Size) -> u64 {
  require limb < count(width)
  claim every k in 0..64 { has_bit(result, k) == (64 * limb + k < width) }

  u64.max_value() >> max(64 * (limb + 1) - width, 0)
}

pub fn get_bit(row: [u64], bit: Size) -> Bool {
  claim result == is_set(row, bit)

  (row[bit / 64] >> (bit % 64)) & 1 == 1
}

pub fn flip_bit(edit row: [u64], bit: Size) {
  claim every other: Int {
    is_set(row, other) == (is_set(old row, other) != (other == bit))
  }

  row[bit / 64] ^= u64(1) << (bit % 64)
}

pub fn with_flipped(take row: List<u64>, bit: Size) -> List<u64> {
  claim result == flipped(old row, bit)

  flip_bit(edit row, bit)
  row
}

pub fn get_field(row: [u64], first: Size, width: Size) -> u32 {
  require width < 32
  claim result == field(row, first, width)

  var value = u32(0)
  for at in 0..width {
    invariant every k in 0..32 { has_bit(value, k) == (k < at and is_set(row, first + k)) }

    if get_bit(row, first + at) { value |= u32(1) << at }
  }

  value
}

// This is 1 if the limb has an odd number of bits set, and otherwise 0.
pub inline fn limb_parity(limb: u64) -> u32 {
  var bits = u32.wrap(limb ^ (limb >> 32))
  bits ^= bits >> 16
  bits ^= bits >> 8
  bits ^= bits >> 4
  (u32(0x6996) >> Int(bits & 15)) & 1  // Bit n of 0x6996 is the parity of n.
}

pub fn has_odd_parity(row: [u64], mask: [u64]) -> Bool {
  require row.size == mask.size
  claim result == is_odd(row, mask)

  var parity = u32(0)
  for limb in 0..mask.size {
    invariant parity == covered(row, mask, 64 * limb) % 2

    proof counts_one_limb(row, mask, limb, 64)
    parity ^= limb_parity(row[limb] & mask[limb])
  }

  parity == 1
}

// Why some limbs aren't a stream of words or frames.
pub type BadStream =
  | incomplete      // The limbs run out partway through the last word or frame.
  | too_wide(Size)  // The word or frame at this index has a bit set beyond its width.

BadStream is Shown {
  fn text(self) -> Text {
    match self {
      :incomplete => "the stream ends partway through a word or frame"
      :too_wide(index) => "word or frame {index} has a bit set beyond its width"
    }
  }
}

// Returns how many rows of this width a stream has.
pub fn count_rows(stream: [u64], width: Size) -> Size fails BadStream {
  require width >= 1
  claim succeeds == has_rows(stream, width, stream.size / count(width))
  claim if succeeds { result == stream.size / count(width) }

  step = count(width)
  if stream.size % step != 0 { fail :incomplete }

  spare = ~mask(width, step - 1)
  rows = stream.size / step
  prove every row in 0..rows {
    is_row(row_at(stream, step, row), width) == (row_at(stream, step, row)[step - 1] & spare == 0)
  } by {
    top_limb_decides(row_at(stream, step, row), width, spare)
  }

  if spare == 0 { return rows }
  for row in 0..rows {
    prove row_at(stream, step, row)[step - 1] == (stream.get(row * step + step - 1) else 0)
    if stream[row * step + step - 1] & spare != 0 { fail :too_wide(row) }
  }

  rows
}

// This is Stet's own limit on a list's size, and is two petabytes of limbs.
const max_stream_limbs = 1 << 48

// Returns a stream with room for this many rows. It panics if no list could hold them.
pub fn empty_stream(rows: Size, step: Size) -> List<u64> {
  proved require step >= 1
  claim result.is_empty() and rows * step <= max_stream_limbs

  if rows > max_stream_limbs / step { too_long_for_a_list() }
  var stream = List<u64>()
  stream.reserve(rows * step)
  stream
}

pub fn too_long_for_a_list() -> never { panic("the stream is too long for a list") }
