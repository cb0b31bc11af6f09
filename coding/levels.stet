// Turns marks into the levels of wires, and back.
//
// An even wire rests low and an odd wire rests high, and a mark moves a wire off its resting level.
// Two neighbors could only switch in opposite directions by both gaining a mark or both losing one.
// Neighbors are never marked together, so that never happens.

import ./block { Limbs, in_lane, lanes }
import ./limbs { is_row, is_set }

const odd_wires: u64 = 0xaaaa_aaaa_aaaa_aaaa

// The row with each odd wire inverted, which turns marks into levels or levels into marks.
pub spec fn converted(row: [u64], wires: Size) -> [u64] {
  opaque

  claim result.size == row.size

  range_list(0, row.size).map(limb => row[limb] ^ resting_levels(wires, limb))
}

spec fn resting_levels(wires: Size, limb: Int) -> u64 {
  opaque

  claim every k in 0..64 {
    has_bit(result, k) == (k % 2 == 1 and 0 <= 64 * limb + k < wires)
  }

  if 0 <= limb < limbs.count(wires) { odd_wires & limbs.mask(wires, limb) } else { 0 }
}

pub proof fn inverts_odd_wires(row: [u64], wires: Size) {
  require row.size == limbs.count(wires)
  claim every wire: Int {
    is_set(converted(row, wires), wire)
      == (is_set(row, wire) != (0 <= wire < wires and wire % 2 == 1))
  }

  claim is_row(converted(row, wires), wires) == is_row(row, wires)
  claim converted(converted(row, wires), wires) == row
}

// Turns a block's marks into levels, or its levels into marks.
pub inline fn convert(edit frames: [Limbs], wires: Size) {
  claim every lane in 0..lanes {
    in_lane(frames, lane) == converted(in_lane(old frames, lane), wires)
  }

  for limb in 0..frames.size {
    invariant every at in 0..frames.size {
      every lane in 0..lanes {
        frames[at][lane]
          == if at < limb {
            (old frames)[at][lane] ^ resting_levels(wires, at)
          } else {
            (old frames)[at][lane]
          }
      }
    }

    resting = odd_wires & limbs.mask(wires, limb)
    edit row = frames[limb]
    for lane in 0..lanes { row[lane] ^= resting }
  }
}
