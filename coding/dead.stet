// Tells when a frame that a strict bus has lost came from a dead cable.

part proofs/dead

import ./frames { explains, is_beyond_repair, is_beyond_repair_around }
import ./levels { Level, converted, dead_marks, is_high_at }
import ./limbs { flipped, is_row, is_set, row_at }
import ./wiring { Wiring, are_low, catches, is_far_from_words, is_no_word, no_wire }

// The bus catches a cable that's dead at this level, and that's how every wire reads, leaving out
// the broken one, which may be no_wire.
pub spec fn is_dead_at(wiring: Wiring, frame: [u64], broken: Int, level: Level) -> Bool {
  opaque

  catches(level, wiring.kind, wiring.floats_high) and every wire in 0..wiring.wires {
    wire == broken or is_set(frame, wire) == is_high_at(level, wiring.shields, wire)
  }
}

pub spec fn is_dead(wiring: Wiring, frame: [u64], broken: Int) -> Bool {
  is_dead_at(wiring, frame, broken, :low)
    or is_dead_at(wiring, frame, broken, :high)
    or is_dead_at(wiring, frame, broken, :floating)
}

// The mask has every wire but the broken one, which may be no_wire.
pub spec fn watches(mask: [u64], wiring: Wiring, broken: Int) -> Bool {
  mask.size == wiring.frame_limbs() and every wire: Int {
    is_set(mask, wire) == (0 <= wire < wiring.wires and wire != broken)
  }
}

pub fn watched_wires(wiring: Wiring, broken: Int) -> List<u64> {
  claim watches(result, wiring, broken)
  claim never panics

  var watched = List.filled_by(wiring.frame_limbs(), limb => limbs.mask(wiring.wires, limb))
  if 0 <= broken < wiring.wires { limbs.flip_bit(edit watched, broken) }
  watched
}

// If the frame at this index is dead, returns its level. The code only reads `watched`, which a
// caller works out once for a whole stream. The claim also needs the wire that it leaves out.
pub inline fn level_of(
  wiring: Wiring,
  stream: [u64],
  index: Size,
  watched: [u64],
  broken: ProofOnly<Int>,
) -> Level? {
  proved require (index + 1) * wiring.frame_limbs() <= stream.size, watches(watched, wiring, broken)

  spec frame = row_at(stream, wiring.frame_limbs(), index)
  claim every level: Level {
    (result == some(level)) == is_dead_at(wiring, frame, broken, level)
  }

  claim never panics

  if wiring.kind is :plain { return none }

  row = stream[index * watched.size..(index + 1) * watched.size]
  prove row == frame
  proof has_one_level(wiring, frame, broken)
  if reads_as(wiring, row, watched, :low) { return :low }
  if reads_as(wiring, row, watched, :high) { return :high }
  if wiring.floats_high and reads_as(wiring, row, watched, :floating) { :floating } else { none }
}

inline fn reads_as(wiring: Wiring, frame: [u64], watched: [u64], level: Level) -> Bool {
  proved require frame.size == watched.size, watched.size == wiring.frame_limbs()
  claim result == agrees(wiring, frame, watched, level, watched.size)

  for limb, wires in watched {
    invariant agrees(wiring, frame, watched, level, limb)

    expected = match level {
      :low => 0
      :high => u64.max_value()
      :floating => ~wiring.shields[limb]
    }

    proof compares_limb(wiring, frame, watched, level, limb, expected)
    if (frame[limb] ^ expected) & wires != 0 { return false }
  }

  true
}
