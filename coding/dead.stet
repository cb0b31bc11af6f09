// Tells when a frame that a strict bus has lost came from a dead cable.

import ./limbs
import ./wiring { Wiring }

pub type Level = low | high

// If the frame at this index is dead, returns the level of every wire but the broken one, which may
// be no_wire.
pub fn level(wiring: Wiring, frames: [u64], index: Size, broken: Int) -> Level? {
  if wiring.kind is :plain { return none }

  step = wiring.frame_limbs()
  var lows = u64(0), highs = u64(0)
  for limb, levels in frames[index * step..(index + 1) * step] {
    var watched = limbs.mask(wiring.wires, limb)
    if 64 * limb <= broken < 64 * limb + 64 { watched &= ~(u64(1) << (broken % 64)) }
    lows |= watched & ~levels
    highs |= watched & levels
    if lows != 0 and highs != 0 { return none }
  }

  if highs == 0 { :low } else { :high }
}
