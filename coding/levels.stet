// Turns marks into the levels of wires, and back.
//
// An even wire rests low and an odd wire rests high, and a mark moves a wire off its resting level.
// Two neighbors could only switch in opposite directions by both gaining a mark or both losing one.
// Neighbors are never marked together, so that never happens.

import ./block { Limbs, lanes }
import ./limbs
import ./switching { opposes_next }

const odd_wires: u64 = 0xaaaa_aaaa_aaaa_aaaa

// Turns a block's marks into levels, or its levels into marks.
pub inline fn convert(edit frames: [Limbs], wires: Size) {
  for limb in 0..frames.size {
    resting = odd_wires & limbs.mask(wires, limb)
    edit row = frames[limb]
    for lane in 0..lanes { row[lane] ^= resting }
  }
}

// Any 64 wires in a row rest at one of these two patterns, so this covers pairs that cross limbs.
pub proof fn spaced_marks_are_quiet(before: u64, after: u64, resting: u64) {
  require before & (before >> 1) == 0, after & (after >> 1) == 0
  require resting == odd_wires or resting == ~odd_wires
  claim every wire in 0..63 { not opposes_next(before ^ resting, after ^ resting, wire) }
}
