// Tells when a frame that a strict bus has lost came from a dead cable.

import ./limbs
import ./wiring { Wiring }

pub type Level = low | high

// Returns the level of every wire of the frame at this index, if it's dead.
pub fn level(wiring: Wiring, frames: [u64], index: Size) -> Level? {
  if wiring.kind is :plain { return none }

  step = wiring.frame_limbs()
  var lows = u64(0), highs = u64(0)
  for limb, levels in frames[index * step..(index + 1) * step] {
    watched = limbs.mask(wiring.wires, limb)
    lows |= watched & ~levels
    highs |= watched & levels
    if lows != 0 and highs != 0 { return none }
  }

  if highs == 0 { :low } else { :high }
}
