// Counts what a cable's wires do as it goes from each word or frame to the next.

import ./limbs { BadStream, is_set }

pub data Switching {
  wires: Size,
  switches: Size,  // A wire changed its level.
  opposed: Size,   // Two neighbors switched in opposite directions.
  aligned: Size,   // Two neighbors switched in the same direction.
}

// The cable starts at the stream's first row, so it makes one step fewer than there are rows.
pub simd fn count(stream: [u64], wires: Size) -> Switching fails BadStream {
  require wires >= 1

  rows = limbs.count_rows(stream, wires)
  step = limbs.count(wires)
  var switches = 0, opposed = 0, pairs = 0
  if rows < 2 {
    return Switching { wires, switches: 0, opposed: 0, aligned: 0 }
  }

  before = stream[..stream.size - step]
  after = stream[step..]
  for at in 0..after.size {
    switched = before[at] ^ after[at]
    switches += switched.count_ones()
    pairs += (switched & (switched >> 1)).count_ones()
    opposed += opposed_pairs(before[at], after[at]).count_ones()
  }

  // The top wire of each limb is also next to the bottom wire of the row's next limb.
  for limb in 1..step {
    for at in limb..after.size by step {
      seam_before = seam(before[at - 1], before[at])
      seam_after = seam(after[at - 1], after[at])
      pairs += Int(seam_before ^ seam_after == 0b11)
      opposed += Int(opposed_pairs(seam_before, seam_after) != 0)
    }
  }

  Switching { wires, switches, opposed, aligned: pairs - opposed }
}

// This is 1 if the wire rises, -1 if it falls, and otherwise 0.
pub spec fn movement(before: u64, after: u64, wire: Int) -> Int {
  Int(has_bit(after, wire)) - Int(has_bit(before, wire))
}

pub spec fn opposes_next(before: u64, after: u64, wire: Int) -> Bool {
  (movement(before, after, wire), movement(before, after, wire + 1)) is (1, -1) | (-1, 1)
}

// No two neighbors switch in opposite directions as the cable goes from one row to the other.
pub spec fn is_quiet(before: [u64], after: [u64], wires: Size) -> Bool {
  opaque

  every wire in 0..wires - 1 {
    (row_movement(before, after, wire), row_movement(before, after, wire + 1)) is not (1, -1)
      | (-1, 1)
  }
}

// This is `movement`, for rows of any width.
spec fn row_movement(before: [u64], after: [u64], wire: Int) -> Int {
  Int(is_set(after, wire)) - Int(is_set(before, wire))
}

// Returns a bit for each wire that switches against the next one.
fn opposed_pairs(before: u64, after: u64) -> u64 {
  claim every wire in 0..63 { has_bit(result, wire) == opposes_next(before, after, wire) }
  claim not has_bit(result, 63)

  switched = before ^ after
  switched & (switched >> 1) & (after ^ (after >> 1))
}

fn seam(low: u64, high: u64) -> u64 { (low >> 63) | ((high & 1) << 1) }
