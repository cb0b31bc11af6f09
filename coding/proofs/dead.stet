// Why looking at a limb at a time finds a dead frame.

part of dead

// In the first limbs, each watched wire is as it would be on this dead cable.
spec fn agrees(wiring: Wiring, frame: [u64], watched: [u64], level: Level, count: Int) -> Bool {
  opaque

  every wire in 0..64 * count {
    if is_set(watched, wire) {
      is_set(frame, wire) == is_high_at(level, wiring.shields, wire)
    }
  }
}

proof fn compares_limb(
  wiring: Wiring,
  frame: [u64],
  watched: [u64],
  level: Level,
  limb: Size,
  expected: u64,
) {
  require limb < frame.size, limb < watched.size
  require every k in 0..64 {
    has_bit(expected, k) == is_high_at(level, wiring.shields, 64 * limb + k)
  }

  spec wrong = (frame[limb] ^ expected) & watched[limb]
  claim agrees(wiring, frame, watched, level, limb + 1)
    == (agrees(wiring, frame, watched, level, limb) and wrong == 0)
}

// Some check and its shield are both unbroken, and no two dead cables agree on the pair.
proof fn has_one_level(wiring: Wiring, frame: [u64], broken: Int) {
  require wiring.kind is :strict
  claim not (is_flat(wiring, frame, broken, false) and is_flat(wiring, frame, broken, true))
  claim if is_floating(wiring, frame, broken) {
    not is_flat(wiring, frame, broken, false) and not is_flat(wiring, frame, broken, true)
  }

  prove any group in wiring.groups { group.has_data_bit(0) }

  wire = wiring.checks[if broken <= wiring.checks[0].wire { 1 } else { 0 }].wire
  prove is_set(wiring.shields, wire - 1) and not is_set(wiring.shields, wire)
}
