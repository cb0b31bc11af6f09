// Turns marks into the levels of wires, and back.
//
// A mark moves a wire off its resting level. In a group, an even wire rests low and an odd wire
// rests high, so two neighbors could only switch in opposite directions by both gaining a mark or
// both losing one. Neighbors are never marked together, so that never happens.

import ./block { Limbs, in_lane, lanes }
import ./limbs { flipped, is_row, is_set }

const odd_wires: u64 = 0xaaaa_aaaa_aaaa_aaaa

// Returns the frame in which just the odd wires are high.
pub fn alternating(wires: Size) -> List<u64> {
  claim result.size == limbs.count(wires)
  claim every wire: Int {
    is_set(result, wire) == (0 <= wire < wires and wire % 2 == 1)
  }

  List.filled_by(limbs.count(wires), limb => odd_wires & limbs.mask(wires, limb))
}

// The row with each wire that rests high inverted, which turns marks into levels or levels into
// marks.
pub spec fn converted(row: [u64], resting: [u64]) -> [u64] {
  opaque

  claim result.size == row.size

  range_list(0, row.size).map(limb => row[limb] ^ (resting.get(limb) else 0))
}

pub proof fn inverts_high_wires(row: [u64], resting: [u64], wires: Size) {
  require row.size == limbs.count(wires), is_row(resting, wires)
  claim every wire: Int {
    is_set(converted(row, resting), wire) == (is_set(row, wire) != is_set(resting, wire))
  }

  claim is_row(converted(row, resting), wires) == is_row(row, wires)
  claim converted(converted(row, resting), resting) == row
}

// A wrong level is a wrong mark.
pub proof fn keeps_wrong_wire(row: [u64], resting: [u64], wires: Size, wire: Int) {
  require row.size == limbs.count(wires), is_row(resting, wires), wire < wires
  claim converted(flipped(row, wire), resting) == flipped(converted(row, resting), wire)

  inverts_high_wires(row, resting, wires)
  inverts_high_wires(flipped(row, wire), resting, wires)
  limbs.same_rows_are_equal(
    converted(flipped(row, wire), resting),
    flipped(converted(row, resting), wire),
  )
}

// Turns a block's marks into levels, or its levels into marks.
pub inline fn convert(edit frames: [Limbs], resting: [u64]) {
  proved require resting.size == frames.size
  claim every lane in 0..lanes {
    in_lane(frames, lane) == converted(in_lane(old frames, lane), resting)
  }

  for limb, high in resting {
    invariant every at in 0..frames.size {
      every lane in 0..lanes {
        frames[at][lane]
          == if at < limb { (old frames)[at][lane] ^ resting[at] } else { (old frames)[at][lane] }
      }
    }

    edit row = frames[limb]
    for lane in 0..lanes { row[lane] ^= high }
  }
}

// How a dead cable reads. A floating one is high but for its shields.
pub type Level = low | high | floating

pub spec fn is_high_at(level: Level, shields: [u64], wire: Int) -> Bool {
  level is :high or (level is :floating and not is_set(shields, wire))
}

// A dead cable marks each wire that it holds off its resting level.
pub spec fn dead_marks(level: Level, resting: [u64], shields: [u64], wires: Int) -> [u64] {
  opaque

  claim result.size == resting.size
  claim every wire in 0..64 * resting.size {
    is_set(result, wire)
      == (is_set(resting, wire) != (wire < wires and is_high_at(level, shields, wire)))
  }

  var marks = resting
  for next in 0..64 * resting.size {
    invariant marks.size == resting.size and every wire in 0..64 * resting.size {
      is_set(marks, wire)
        == (is_set(resting, wire)
          != (wire < next and wire < wires and is_high_at(level, shields, wire)))
    }

    if next < wires and is_high_at(level, shields, next) { marks = flipped(marks, next) }
  }

  marks
}
