// Tells when a frame that a strict bus has lost came from a dead cable.

part proofs/dead

import ./frames { is_flat, is_floating }
import ./levels { Level, is_high_at }
import ./limbs { is_set, row_at }
import ./wiring { Wiring }

// A strict bus has every wire but the broken one at this level. A plain bus is never dead, and
// only one that floats high is ever floating.
pub spec fn is_dead_at(wiring: Wiring, frame: [u64], broken: Int, level: Level) -> Bool {
  match level {
    :low | :high => wiring.kind is :strict and is_flat(wiring, frame, broken, level is :high)
    :floating => wiring.floats_high and is_floating(wiring, frame, broken)
  }
}

pub spec fn is_dead(wiring: Wiring, frame: [u64], broken: Int) -> Bool {
  is_dead_at(wiring, frame, broken, :low)
    or is_dead_at(wiring, frame, broken, :high)
    or is_dead_at(wiring, frame, broken, :floating)
}

// The mask has every wire but the broken one, which may be no_wire.
pub spec fn watches(mask: [u64], wiring: Wiring, broken: Int) -> Bool {
  mask.size == wiring.frame_limbs() and every wire: Int {
    is_set(mask, wire) == (0 <= wire < wiring.wires and wire != broken)
  }
}

pub fn watched_wires(wiring: Wiring, broken: Int) -> List<u64> {
  claim watches(result, wiring, broken)
  claim never panics

  var watched = List.filled_by(wiring.frame_limbs(), limb => limbs.mask(wiring.wires, limb))
  if 0 <= broken < wiring.wires { limbs.flip_bit(edit watched, broken) }
  watched
}

// If the frame at this index is dead, returns the level of the watched wires.
pub inline fn level_of(
  wiring: Wiring,
  stream: [u64],
  index: Size,
  watched: [u64],
  _broken: Int,
) -> Level? {
  proved require (index + 1) * wiring.frame_limbs() <= stream.size,
    watches(watched, wiring, _broken)

  spec frame = row_at(stream, wiring.frame_limbs(), index)
  claim (result == some(Level.low)) == is_dead_at(wiring, frame, _broken, :low)
  claim (result == some(Level.high)) == is_dead_at(wiring, frame, _broken, :high)
  claim (result == some(Level.floating)) == is_dead_at(wiring, frame, _broken, :floating)
  claim never panics

  if wiring.kind is :plain { return none }

  row = stream[index * watched.size..(index + 1) * watched.size]
  prove row == frame
  proof has_one_level(wiring, frame, _broken)
  if reads_as(wiring, row, watched, :low) { return :low }
  if reads_as(wiring, row, watched, :high) { return :high }
  if wiring.floats_high and reads_as(wiring, row, watched, :floating) { :floating } else { none }
}

inline fn reads_as(wiring: Wiring, frame: [u64], watched: [u64], level: Level) -> Bool {
  proved require frame.size == watched.size, watched.size == wiring.frame_limbs()
  claim result == agrees(wiring, frame, watched, level, watched.size)

  for limb, wires in watched {
    invariant agrees(wiring, frame, watched, level, limb)

    expected = match level {
      :low => 0
      :high => u64.max_value()
      :floating => ~wiring.shields[limb]
    }

    proof compares_limb(wiring, frame, watched, level, limb, expected)
    if (frame[limb] ^ expected) & wires != 0 { return false }
  }

  true
}
