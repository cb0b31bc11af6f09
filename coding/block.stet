// Words and frames are coded a block at a time, one in each vector lane. Every lane of a block
// needs the same shifts and masks, so one loop is fast for any layout.
//
// A block is a list of Limbs, in which block[i][lane] is limb i of that lane's word or frame.

part proofs/block

import ./limbs { field, flipped, is_odd, is_set, limb_parity, row_at }

pub const lanes = 64

pub type Limbs = [u64; lanes]
pub type Fields = [u32; lanes]

// One lane's word or frame.
pub spec fn in_lane(block: [Limbs], lane: Int) -> [u64] {
  opaque

  claim result.size == block.size

  block.map(row => row.get(lane) else 0)
}

pub fn new(limb_count: Size) -> List<Limbs> { List.filled(limb_count, [u64(0); lanes]) }

// Fills the first lanes from a piece of a stream. The other lanes keep what they had.
pub inline fn load(edit block: [Limbs], piece: [u64], used: Size) {
  require used <= lanes, piece.size == used * block.size
  claim every lane in 0..used { in_lane(block, lane) == row_at(piece, block.size, lane) }

  step = block.size
  if step == 1 {
    block[0][..used].copy_from(piece)
  } else {
    for limb in 0..step {
      invariant every done in 0..limb {
        every lane in 0..used { block[done][lane] == (piece.get(lane * step + done) else 0) }
      }

      edit row = block[limb]
      for lane in 0..used { row[lane] = piece[lane * step + limb] }
    }
  }
}

// Appends the first lanes to a stream.
pub inline fn store(block: [Limbs], used: Size, edit stream: List<u64>) {
  require used <= lanes
  claim stream.size == old stream.size + used * block.size
    and stream[..old stream.size] == old stream
  claim every lane in 0..used {
    row_at(stream[old stream.size..], block.size, lane) == in_lane(block, lane)
  }

  step = block.size
  if step == 1 {
    stream.extend(block[0][..used])
  } else {
    start = stream.size
    stream.grow_by(used * step, 0)
    edit piece = stream[start..]
    for limb in 0..step {
      row = block[limb]
      for lane in 0..used {
        invariant is_stored(piece, block, used, limb, lane)

        piece[lane * step + limb] = row[lane]
      }
    }
  }
}

// Reads the same run of bits from each lane.
pub inline fn read_field(block: [Limbs], first: Size, width: Size, edit fields: Fields) {
  require width < 32
  claim every lane in 0..lanes { fields[lane] == field(in_lane(block, lane), first, width) } by {
    reads_field(block, lane, first, width, fields[lane])
  }

  shift = first % 64
  mask = (u32(1) << width) - 1
  low = block[first / 64]
  if shift + width <= 64 {
    for lane in 0..lanes { fields[lane] = u32.wrap(low[lane] >> shift) & mask }
  } else {
    high = block[first / 64 + 1]
    for lane in 0..lanes {
      fields[lane] = u32.wrap(low[lane] >> shift | high[lane] <<% (64 - shift)) & mask
    }
  }
}

// The row gains the value's bits in this run, and is otherwise as it was.
pub spec fn adds_field(before: [u64], after: [u64], first: Size, width: Size, value: u32) -> Bool {
  opaque

  every bit: Int {
    is_set(after, bit)
      == (is_set(before, bit) or (first <= bit < first + width and has_bit(value, bit - first)))
  }
}

// Sets the same run of bits in each lane. The run has to be clear.
pub inline fn write_field(edit block: [Limbs], first: Size, width: Size, fields: Fields) {
  require width < 32
  claim every lane in 0..lanes {
    if fields[lane] < 1 << width {
      adds_field(in_lane(old block, lane), in_lane(block, lane), first, width, fields[lane])
    }
  } by {
    writes_field(old block, block, lane, first, width, fields[lane])
  }

  shift = first % 64
  edit low = block[first / 64]
  for lane in 0..lanes { low[lane] |= u64(fields[lane]) <<% shift }
  if shift + width > 64 {
    edit high = block[first / 64 + 1]
    for lane in 0..lanes { high[lane] |= u64(fields[lane]) >> (64 - shift) }
  }
}

pub inline fn flip_bit(edit block: [Limbs], lane: Size, bit: Size) {
  claim every k in 0..lanes {
    in_lane(block, k)
      == if k == lane { flipped(in_lane(old block, k), bit) } else { in_lane(old block, k) }
  }

  block[bit / 64][lane] ^= u64(1) << (bit % 64)
}

// Inverts the same bit of each lane whose field is 1. The other fields have to be 0.
pub inline fn flip_bit_where(edit block: [Limbs], bit: Size, chosen: Fields) {
  proved require every lane in 0..lanes { chosen[lane] <= 1 }
  claim every lane in 0..lanes {
    in_lane(block, lane)
      == if chosen[lane] == 1 {
        flipped(in_lane(old block, lane), bit)
      } else {
        in_lane(old block, lane)
      }
  }

  shift = bit % 64
  edit row = block[bit / 64]
  for lane in 0..lanes { row[lane] ^= u64(chosen[lane]) <<% shift }
}

// Sets each lane's field to 1 if it has an odd number of bits under the mask, and otherwise to 0.
pub inline fn parity(block: [Limbs], mask: [u64], edit fields: Fields) {
  require mask.size == block.size
  claim every lane in 0..lanes { fields[lane] == Int(is_odd(in_lane(block, lane), mask)) } by {
    folding_keeps_parity(block, mask, lane, block.size)
  }

  var folded = [u64(0); lanes]
  for limb, row in block {
    invariant every lane in 0..lanes { folded[lane] == folded_limbs(block, mask, lane, limb) }

    covered = mask[limb]
    for lane in 0..lanes { folded[lane] ^= row[lane] & covered }
  }

  for lane in 0..lanes { fields[lane] = limb_parity(folded[lane]) }
}

// Returns a bit for each of the first lanes, which is set if its number isn't 0.
pub inline fn nonzero_lanes(numbers: Limbs, used: Size) -> u64 {
  require 1 <= used <= lanes
  claim every lane in 0..lanes {
    has_bit(result, lane) == (lane < used and numbers[lane] != 0)
  }

  var found = u64(0)
  for lane in 0..lanes {
    invariant every k in 0..lanes { has_bit(found, k) == (k < lane and numbers[k] != 0) }

    found |= if numbers[lane] != 0 { u64(1) << lane } else { 0 }
  }

  found & (u64.max_value() >> (lanes - used))
}

// Calls visit with each lane whose bit is set, in order.
pub inline fn each_lane(chosen: u64, visit: fn(Int)) {
  var rest = chosen
  while rest != 0 {
    invariant every k in 0..lanes {
      has_bit(rest, k) == (has_bit(chosen, k) and k >= rest.trailing_zeros())
    }

    visit(rest.trailing_zeros())
    rest &= rest - 1
  }
}

// Sets every limb of the chosen lanes to 0.
pub inline fn clear_lanes(edit block: [Limbs], chosen: u64) {
  claim every k in 0..lanes {
    if has_bit(chosen, k) {
      every limb in in_lane(block, k) { limb == 0 }
    } else {
      in_lane(block, k) == in_lane(old block, k)
    }
  }

  each_lane(chosen, lane => {
    invariant every limb in 0..block.size {
      every k in 0..lanes {
        block[limb][k] == if k < lane and has_bit(chosen, k) { 0 } else { (old block)[limb][k] }
      }
    }

    for edit row in block { row[lane] = 0 }
  })
}
