// Why looking at a limb at a time finds a dead frame.

part of dead

// In the first limbs, some wire besides the broken one is at this level.
spec fn shows(wiring: Wiring, frame: [u64], broken: Int, is_high: Bool, count: Int) -> Bool {
  opaque

  any wire in 0..min(wiring.wires, 64 * count) { wire != broken and is_set(frame, wire) == is_high }
}

proof fn watches_limb(
  wiring: Wiring,
  frame: [u64],
  broken: Int,
  limb: Size,
  levels: u64,
  watched: u64,
) {
  require limb < frame.size, levels == frame[limb]
  require every k in 0..64 {
    has_bit(watched, k) == (64 * limb + k < wiring.wires and 64 * limb + k != broken)
  }

  claim shows(wiring, frame, broken, false, limb + 1)
    == (shows(wiring, frame, broken, false, limb) or watched & ~levels != 0)
  claim shows(wiring, frame, broken, true, limb + 1)
    == (shows(wiring, frame, broken, true, limb) or watched & levels != 0)

  prove every wire in 64 * limb..64 * limb + 64 {
    has_bit(watched & levels, wire - 64 * limb)
      == (wire < wiring.wires and wire != broken and is_set(frame, wire))
  }
}

// Wires 0 and 1 can't both be the broken one, so no frame is dead at both levels.
proof fn shows_a_level(wiring: Wiring, frame: [u64], broken: Int) {
  require wiring.kind is :strict
  claim not (is_flat(wiring, frame, broken, false) and is_flat(wiring, frame, broken, true))

  wire = if broken == 0 { 1 } else { 0 }
  prove not is_flat(wiring, frame, broken, not is_set(frame, wire))
}
