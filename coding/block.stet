// Words and frames are coded a block at a time, one in each vector lane. Every lane of a block
// needs the same shifts and masks, so one loop is fast for any layout.
//
// A block is a list of Limbs, in which block[i][lane] is limb i of that lane's word or frame.

pub const lanes = 64

pub type Limbs = [u64; lanes]
pub type Fields = [u32; lanes]

pub fn new(limb_count: Size) -> List<Limbs> { List.filled(limb_count, [u64(0); lanes]) }

// Fills the first lanes from a piece of a stream. The other lanes keep what they had.
pub inline fn load(edit block: [Limbs], piece: [u64], used: Size) {
  require used <= lanes, piece.size == used * block.size

  step = block.size
  if step == 1 {
    block[0][..used].copy_from(piece)
  } else {
    for limb in 0..step {
      edit row = block[limb]
      for lane in 0..used { row[lane] = piece[lane * step + limb] }
    }
  }
}

// Appends the first lanes to a stream.
pub inline fn store(block: [Limbs], used: Size, edit stream: List<u64>) {
  require used <= lanes

  step = block.size
  if step == 1 {
    stream.extend(block[0][..used])
  } else {
    start = stream.size
    stream.grow_by(used * step, 0)
    edit piece = stream[start..]
    for limb in 0..step {
      row = block[limb]
      for lane in 0..used { piece[lane * step + limb] = row[lane] }
    }
  }
}

// Reads the same run of bits from each lane.
pub inline fn read_field(block: [Limbs], first: Size, width: Size, edit fields: Fields) {
  require width < 32

  shift = first % 64
  mask = (u32(1) << width) - 1
  low = block[first / 64]
  if shift + width <= 64 {
    for lane in 0..lanes { fields[lane] = u32.wrap(low[lane] >> shift) & mask }
  } else {
    high = block[first / 64 + 1]
    for lane in 0..lanes {
      fields[lane] = u32.wrap(low[lane] >> shift | high[lane] <<% (64 - shift)) & mask
    }
  }
}

// Sets the same run of bits in each lane. The run has to be clear.
pub inline fn write_field(edit block: [Limbs], first: Size, width: Size, fields: Fields) {
  require width < 32

  shift = first % 64
  edit low = block[first / 64]
  for lane in 0..lanes { low[lane] |= u64(fields[lane]) <<% shift }
  if shift + width > 64 {
    edit high = block[first / 64 + 1]
    for lane in 0..lanes { high[lane] |= u64(fields[lane]) >> (64 - shift) }
  }
}

// Sets each lane's field to 1 if it has an odd number of bits under the mask, and otherwise to 0.
pub inline fn parity(block: [Limbs], mask: [u64], edit fields: Fields) {
  require mask.size == block.size

  var folded = [u64(0); lanes]
  for limb, row in block {
    covered = mask[limb]
    for lane in 0..lanes { folded[lane] ^= row[lane] & covered }
  }

  for lane in 0..lanes {
    var bits = u32.wrap(folded[lane] ^ (folded[lane] >> 32))
    bits ^= bits >> 16
    bits ^= bits >> 8
    bits ^= bits >> 4
    fields[lane] = (u32(0x6996) >> Int(bits & 15)) & 1  // Bit n of 0x6996 is the parity of n.
  }
}

// Returns a bit for each of the first lanes, which is set if its number isn't 0.
pub inline fn nonzero_lanes(numbers: Limbs, used: Size) -> u64 {
  require 1 <= used <= lanes

  var found = u64(0)
  for lane in 0..lanes {
    found |= if numbers[lane] != 0 { u64(1) << lane } else { 0 }
  }

  found & (u64.max_value() >> (lanes - used))
}

// Calls visit with each lane whose bit is set, in order.
pub inline fn each_lane(chosen: u64, visit: fn(Size)) {
  var rest = chosen
  while rest != 0 {
    visit(rest.trailing_zeros())
    rest &= rest - 1
  }
}
