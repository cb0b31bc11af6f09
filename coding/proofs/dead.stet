// Why no word explains a dead frame, and why looking at a limb at a time finds one.

part of dead

// A frame that's within one wire of a dead cable is still two from every word's frame.
proof fn nearly_dead_is_beyond_repair(wiring: Wiring, frame: [u64], but: Int, level: Level) {
  require is_row(frame, wiring.wires), no_wire <= but < wiring.wires
  require is_dead_at(wiring, frame, but, level)
  claim is_beyond_repair(wiring, frame)

  marks = converted(frame, wiring.resting)
  far = dead_marks(level, wiring.resting, wiring.shields, wiring.wires)
  moved = if is_set(marks, but) != is_set(far, but) { but } else { no_wire }
  levels.inverts_high_wires(frame, wiring.resting, wiring.wires)
  limbs.same_rows_are_equal(marks, flipped(far, moved))
  prove every wire in no_wire..wiring.wires {
    every word: List<u64> { not explains(wiring, frame, wire, word) }
  } by {
    mended = flipped(marks, wire)
    frames.explains_marks(wiring, frame, wire, word)
    frames.clears_symptoms(wiring, marks, wire)
    prove are_low(wiring.shields, mended)
    prove is_no_word(mended, wiring.checks, wiring.groups)
    frames.misspelled_marks_spell_nothing(wiring, mended, word)
  }
}

pub proof fn dead_is_beyond_repair_around(wiring: Wiring, frame: [u64], broken: Int) {
  require is_row(frame, wiring.wires), no_wire <= broken < wiring.wires
  require is_dead(wiring, frame, broken)
  claim is_beyond_repair_around(wiring, frame, broken)

  // At either level of the broken wire, the frame is at most one wire from dead.
  prove every level: Level {
    if is_dead_at(wiring, frame, broken, level) { is_beyond_repair_around(wiring, frame, broken) }
  } by {
    // One call is for the frame as it came, and one has that wire inverted.
    nearly_dead_is_beyond_repair(wiring, frame, broken, level)
    nearly_dead_is_beyond_repair(wiring, flipped(frame, broken), broken, level)
  }
}

// In the first limbs, each watched wire is as it would be on this dead cable.
spec fn agrees(wiring: Wiring, frame: [u64], watched: [u64], level: Level, count: Int) -> Bool {
  opaque

  every wire in 0..64 * count {
    if is_set(watched, wire) {
      is_set(frame, wire) == is_high_at(level, wiring.shields, wire)
    }
  }
}

proof fn compares_limb(
  wiring: Wiring,
  frame: [u64],
  watched: [u64],
  level: Level,
  limb: Size,
  expected: u64,
) {
  require limb < frame.size, limb < watched.size
  require every k in 0..64 {
    has_bit(expected, k) == is_high_at(level, wiring.shields, 64 * limb + k)
  }

  spec wrong = (frame[limb] ^ expected) & watched[limb]
  claim agrees(wiring, frame, watched, level, limb + 1)
    == (agrees(wiring, frame, watched, level, limb) and wrong == 0)
}

// Some check and its shield are both unbroken, and no two dead cables agree on the pair.
proof fn has_one_level(wiring: Wiring, frame: [u64], broken: Int) {
  require wiring.kind is :strict
  claim every level: Level {
    every other: Level {
      if is_dead_at(wiring, frame, broken, level) and is_dead_at(wiring, frame, broken, other) {
        level == other
      }
    }
  }

  prove any group in wiring.groups { group.has_data_bit(0) }

  wire = wiring.checks[if broken <= wiring.checks[0].wire { 1 } else { 0 }].wire
  prove is_set(wiring.shields, wire - 1) and not is_set(wiring.shields, wire)
}
