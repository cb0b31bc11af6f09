// What grounded.stet and floating.stet both ask of their widest bus. It has no main, so it isn't a
// script itself.

import quietwires { Bus, Repair }

// A word of all zeros, and one of all ones.
pub fn extreme_words(bus: Bus) -> List<List<u64>> {
  [0, u64.max_value()].map(limb => List.filled(bus.wiring.word_limbs(), limb))
}

pub fn expect_last_wire_is_mended(bus: Bus) {
  wire = bus.wiring.wires - 1
  for word in extreme_words(bus) {
    var frame = bus.encode(word)
    bus.flip(edit frame, 0, wire)
    mended = bus.mend(frame)
    if mended.words != word or mended.repairs != [Repair { frame: 0, wire }] {
      panic("the last wire wasn't mended")
    }
  }
}
