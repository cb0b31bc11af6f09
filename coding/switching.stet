// Counts what a cable's wires do as it goes from each word or frame to the next.

part proofs/switching

import ./limbs { BadStream, has_rows, is_row, is_set, row_at }

pub data Switching {
  wires: Size,
  switches: Size,  // A wire changed its level.
  opposed: Size,   // Two neighbors switched in opposite directions.
  aligned: Size,   // Two neighbors switched in the same direction.
}

pub type Event = switched | opposed | aligned

// Whether someone sees the event, who watches one wire move like this and the next like that.
spec fn Event.shows(self, own: Int, next: Int) -> Bool {
  match self {
    :switched => own != 0
    :opposed => (own, next) is (1, -1) | (-1, 1)
    :aligned => (own, next) is (1, 1) | (-1, -1)
  }
}

spec fn Event.happens(self, before: [u64], after: [u64], wire: Int) -> Bool {
  opaque

  @shows(row_movement(before, after, wire), row_movement(before, after, wire + 1))
}

// How often the event happens, on any wire, in the cable's first moves from a row to the next.
pub spec fn Event.times(self, stream: [u64], wires: Size, moves: Int) -> Int {
  opaque

  if moves <= 0 { return 0 }
  before = row_at(stream, limbs.count(wires), moves - 1)
  after = row_at(stream, limbs.count(wires), moves)
  @times(stream, wires, moves - 1)
    + range_list(0, wires).count(wire => @happens(before, after, wire))
}

// These are the counts that someone watching each wire would get.
pub spec fn Switching.describes(self, stream: [u64], wires: Size) -> Bool {
  require wires >= 1

  moves = stream.size / limbs.count(wires) - 1
  @wires == wires
    and @switches == Event.switched.times(stream, wires, moves)
    and @opposed == Event.opposed.times(stream, wires, moves)
    and @aligned == Event.aligned.times(stream, wires, moves)
}

// The cable starts at the stream's first row, so it makes one step fewer than there are rows.
pub simd fn count(stream: [u64], wires: Size) -> Switching fails BadStream {
  require wires >= 1
  claim succeeds == has_rows(stream, wires, stream.size / limbs.count(wires))
  claim if succeeds { result.describes(stream, wires) }
  claim terminates
  claim never panics

  rows = limbs.count_rows(stream, wires)
  step = limbs.count(wires)
  var switches = 0, opposed = 0, pairs = 0
  if rows < 2 {
    return Switching { wires, switches: 0, opposed: 0, aligned: 0 }
  }

  before = stream[..stream.size - step]
  after = stream[step..]
  for at in 0..after.size {
    invariant switches == within_limbs(:switched, stream, step, at)
    invariant opposed == within_limbs(:opposed, stream, step, at)
    invariant pairs - opposed == within_limbs(:aligned, stream, step, at)
    invariant 0 <= switches <= 64 * at and 0 <= opposed <= pairs <= 64 * at

    switched = before[at] ^ after[at]
    proof counts_one_limb(before[at], after[at])
    switches += switched.count_ones()
    pairs += (switched & (switched >> 1)).count_ones()
    opposed += opposed_pairs(before[at], after[at]).count_ones()
  }

  // The top wire of each limb is also next to the bottom wire of the row's next limb.
  spec inner_opposed = opposed
  spec inner_aligned = pairs - opposed
  for limb in 1..step {
    invariant opposed == inner_opposed + at_seams(:opposed, stream, step, limb, rows - 1)
    invariant pairs - opposed == inner_aligned + at_seams(:aligned, stream, step, limb, rows - 1)
    invariant 0 <= opposed <= pairs <= 64 * after.size + limb * rows

    spec earlier_opposed = opposed
    spec earlier_aligned = pairs - opposed
    spec var moves = 0
    for at in limb..after.size by step {
      invariant at == moves * step + limb and 0 <= moves < rows
      invariant opposed == earlier_opposed + at_seam(:opposed, stream, step, limb, moves)
      invariant pairs - opposed == earlier_aligned + at_seam(:aligned, stream, step, limb, moves)
      invariant 0 <= opposed <= pairs <= 64 * after.size + limb * rows + moves

      seam_before = seam(before[at - 1], before[at])
      seam_after = seam(after[at - 1], after[at])
      proof counts_one_seam(stream, step, limb, moves, seam_before, seam_after)
      pairs += Int(seam_before ^ seam_after == 0b11)
      opposed += Int(opposed_pairs(seam_before, seam_after) != 0)
      spec moves += 1
    }

    prove moves == rows - 1
  }

  // Between them, the limbs and the seams have shown each event just once.
  proof {
    adds_up(:switched, stream, wires, rows, rows - 1)
    adds_up(:opposed, stream, wires, rows, rows - 1)
    adds_up(:aligned, stream, wires, rows, rows - 1)
  }

  Switching { wires, switches, opposed, aligned: pairs - opposed }
}

// This is 1 if the wire rises, -1 if it falls, and otherwise 0.
pub spec fn movement(before: u64, after: u64, wire: Int) -> Int {
  Int(has_bit(after, wire)) - Int(has_bit(before, wire))
}

pub spec fn opposes_next(before: u64, after: u64, wire: Int) -> Bool {
  (movement(before, after, wire), movement(before, after, wire + 1)) is (1, -1) | (-1, 1)
}

// No two neighbors switch in opposite directions as the cable goes from one row to the other.
pub spec fn is_quiet(before: [u64], after: [u64], wires: Size) -> Bool {
  opaque

  every wire in 0..wires - 1 {
    (row_movement(before, after, wire), row_movement(before, after, wire + 1)) is not (1, -1)
      | (-1, 1)
  }
}

// This is `movement`, for rows of any width.
spec fn row_movement(before: [u64], after: [u64], wire: Int) -> Int {
  Int(is_set(after, wire)) - Int(is_set(before, wire))
}

// Returns a bit for each wire that switches against the next one.
fn opposed_pairs(before: u64, after: u64) -> u64 {
  claim every wire in 0..63 { has_bit(result, wire) == opposes_next(before, after, wire) }
  claim not has_bit(result, 63)

  switched = before ^ after
  switched & (switched >> 1) & (after ^ (after >> 1))
}

fn seam(low: u64, high: u64) -> u64 { (low >> 63) | ((high & 1) << 1) }
