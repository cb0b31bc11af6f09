// Why the loops over a block do to each lane what would be done to one row.

part of block

// The piece has every lane's first limbs, and the next limb of the first lanes.
spec fn is_stored(
  piece: [u64],
  block: [Limbs],
  used: Size,
  next_limb: Int,
  next_lane: Int,
) -> Bool {
  every limb in 0..block.size {
    every lane in 0..min(used, lanes) {
      if limb < next_limb or (limb == next_limb and lane < next_lane) {
        piece.get(lane * block.size + limb) == some(block[limb][lane])
      }
    }
  }
}

proof fn reads_bits(low: u64, high: u64, shift: Size, width: Size, value: u32) {
  require shift < 64, width < 32
  require value
    == u32.wrap(
      if shift + width <= 64 { low >> shift } else { low >> shift | high <<% (64 - shift) }
    ) & ((u32(1) << width) - 1)
  claim every k in 0..64 {
    has_bit(value, k)
      == (k < width
        and if shift + k < 64 { has_bit(low, shift + k) } else { has_bit(high, shift + k - 64) })
  }
}

proof fn reads_field(block: [Limbs], lane: Int, first: Size, width: Size, value: u32) {
  spec shift = first % 64

  require 0 <= lane < lanes, width < 32, first / 64 < block.size
  require shift + width <= 64 or first / 64 + 1 < block.size
  require value
    == u32.wrap(
      if shift + width <= 64 {
        block[first / 64][lane] >> shift
      } else {
        block[first / 64][lane] >> shift | block[first / 64 + 1][lane] <<% (64 - shift)
      }
    ) & ((u32(1) << width) - 1)

  claim value == field(in_lane(block, lane), first, width)

  row = in_lane(block, lane)
  reads_bits(block[first / 64][lane], row.get(first / 64 + 1) else 0, shift, width, value)
}

proof fn writes_bits(limb: u64, shift: Size, width: Size, value: u32) {
  require shift < 64, width < 32, value < 1 << width
  claim every k in 0..64 {
    has_bit(limb | u64(value) <<% shift, k) == (has_bit(limb, k) or has_bit(value, k - shift))
  }

  claim every k in 0..64 {
    shift == 0
      or has_bit(limb | u64(value) >> (64 - shift), k)
        == (has_bit(limb, k) or has_bit(value, k + 64 - shift))
  }

  claim every k in width..64 { not has_bit(value, k) }
}

proof fn writes_field(
  before: [Limbs],
  after: [Limbs],
  lane: Int,
  first: Size,
  width: Size,
  value: u32,
) {
  spec shift = first % 64

  require 0 <= lane < lanes, width < 32, value < 1 << width, after.size == before.size
  require first / 64 < before.size, shift + width <= 64 or first / 64 + 1 < before.size
  require every limb in 0..before.size {
    after[limb][lane]
      == if limb == first / 64 {
        before[limb][lane] | u64(value) <<% shift
      } else if limb == first / 64 + 1 and shift + width > 64 {
        before[limb][lane] | u64(value) >> (64 - shift)
      } else {
        before[limb][lane]
      }
  }

  claim adds_field(in_lane(before, lane), in_lane(after, lane), first, width, value)

  writes_bits(before[first / 64][lane], shift, width, value)
}

// The exclusive or of a lane's first limbs, under a mask.
spec fn folded_limbs(block: [Limbs], mask: [u64], lane: Int, count: Int) -> u64 {
  if not (1 <= count <= min(block.size, mask.size) and 0 <= lane < lanes) { return 0 }
  folded_limbs(block, mask, lane, count - 1) ^ (block[count - 1][lane] & mask[count - 1])
}

proof fn folding_keeps_parity(block: [Limbs], mask: [u64], lane: Int, count: Int) {
  require 0 <= count <= block.size, mask.size == block.size, 0 <= lane < lanes
  claim limb_parity(folded_limbs(block, mask, lane, count))
    == limbs.covered(in_lane(block, lane), mask, 64 * count) % 2

  if count > 0 {
    folding_keeps_parity(block, mask, lane, count - 1)
    limbs.counts_one_limb(in_lane(block, lane), mask, count - 1, 64)
    limbs.parity_adds_up(
      folded_limbs(block, mask, lane, count - 1),
      block[count - 1][lane] & mask[count - 1],
    )
  }
}
