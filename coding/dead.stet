// Tells when a frame that a strict bus has lost came from a dead cable.

part proofs/dead

import ./frames { is_flat, is_floating }
import ./limbs { is_set, row_at }
import ./wiring { Wiring }

// A floating cable is high but for its shields.
pub type Level = low | high | floating

// A strict bus has every wire but the broken one at this level. A plain bus is never dead, and
// only one that floats high is ever floating.
pub spec fn is_dead_at(wiring: Wiring, frame: [u64], broken: Int, level: Level) -> Bool {
  match level {
    :low | :high => wiring.kind is :strict and is_flat(wiring, frame, broken, level is :high)
    :floating => wiring.floats_high and is_floating(wiring, frame, broken)
  }
}

pub spec fn is_dead(wiring: Wiring, frame: [u64], broken: Int) -> Bool {
  is_dead_at(wiring, frame, broken, :low)
    or is_dead_at(wiring, frame, broken, :high)
    or is_dead_at(wiring, frame, broken, :floating)
}

// If the frame at this index is dead, returns the level of every wire but the broken one, which may
// be no_wire.
pub fn level_of(wiring: Wiring, stream: [u64], index: Size, broken: Int) -> Level? {
  proved require (index + 1) * wiring.frame_limbs() <= stream.size

  spec frame = row_at(stream, wiring.frame_limbs(), index)
  claim (result == some(Level.low)) == is_dead_at(wiring, frame, broken, :low)
  claim (result == some(Level.high)) == is_dead_at(wiring, frame, broken, :high)
  claim (result == some(Level.floating)) == is_dead_at(wiring, frame, broken, :floating)
  claim never panics

  if wiring.kind is :plain { return none }

  step = wiring.frame_limbs()
  row = stream[index * step..(index + 1) * step]
  var has_low = false, has_high = false
  for limb, levels in row {
    invariant has_low == shows(wiring, frame, broken, false, limb)
    invariant has_high == shows(wiring, frame, broken, true, limb)
    invariant not (has_low and has_high)

    watched = watched_in(wiring, broken, limb)
    proof watches_limb(wiring, frame, broken, limb, levels, watched)
    has_low = has_low or watched & ~levels != 0
    has_high = has_high or watched & levels != 0
    if has_low and has_high {
      return if wiring.floats_high and floats(wiring, row, broken) { :floating } else { none }
    }
  }

  proof shows_a_level(wiring, frame, broken)
  if has_high { :high } else { :low }
}

fn floats(wiring: Wiring, frame: [u64], broken: Int) -> Bool {
  proved require frame.size == wiring.frame_limbs()
  claim result == is_floating(wiring, frame, broken)

  for limb, levels in frame {
    if watched_in(wiring, broken, limb) & ~(levels ^ wiring.shields[limb]) != 0 { return false }
  }

  true
}

// The bits of a limb that are wires, besides the broken one.
inline fn watched_in(wiring: Wiring, broken: Int, limb: Size) -> u64 {
  var watched = limbs.mask(wiring.wires, limb)
  if 64 * limb <= broken < 64 * limb + 64 { watched &= ~(u64(1) << (broken % 64)) }
  watched
}
