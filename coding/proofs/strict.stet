// Why a strict bus's frames are four wires from each other, and three from a dead cable.

part of frames

// The symptoms can't point to one wire, and then to a third once a second is inverted.
pub proof fn two_wires_never_look_like_one(wiring: Wiring, marks: [u64], a: Int, b: Int, c: Int) {
  require wiring.kind is :strict, marks.size == wiring.frame_limbs(), 0 <= b < wiring.wires
  require points_to(wiring, marks, a), points_to(wiring, flipped(marks, b), c)
  claim a == b or c == b

  flips_checks(marks, wiring.checks, b)
  if a == no_wire {
    points_to_one_wire(wiring, flipped(marks, b), b, c)
  } else if c == no_wire {
    points_to_one_wire(wiring, marks, a, b)
  } else if a != b and c != b {
    prove not is_set(wiring.shields, b)

    // The three columns would cancel out, but an odd number of them are odd.
    first = column_of(wiring.checks, a)
    second = column_of(wiring.checks, b)
    prove every check in wiring.checks {
      is_set(check.covers, c) == (is_set(check.covers, a) != is_set(check.covers, b))
    }

    limbs.same_bits_are_equal(column_of(wiring.checks, c), first ^ second)
    limbs.parity_adds_up(first, second)
    prove if is_set(wiring.shields, a) { a == c }

    // None is a shield, so all three are odd.
    weighs_column(wiring, a)
    weighs_column(wiring, b)
    weighs_column(wiring, c)
  }
}

// The same, for what's received.
pub proof fn explanations_meet(
  wiring: Wiring,
  received: [u64],
  broken: Int,
  wire: Int,
  word: [u64],
  other_wire: Int,
  other_word: [u64],
) {
  require wiring.kind is :strict, is_row(received, wiring.wires), 0 <= broken < wiring.wires
  require explains(wiring, received, wire, word)
  require explains(wiring, flipped(received, broken), other_wire, other_word)
  claim wire == broken or other_wire == broken

  explains_marks(wiring, received, wire, word)
  explains_marks(wiring, flipped(received, broken), other_wire, other_word)
  levels.keeps_wrong_wire(received, wiring.resting, wiring.wires, broken)
  two_wires_never_look_like_one(
    wiring,
    converted(received, wiring.resting),
    wire,
    broken,
    other_wire,
  )
}

// Leaving out one wire, nothing that can be received is within one wire of two words' frames.
pub proof fn has_one_explanation_around(
  wiring: Wiring,
  received: [u64],
  broken: Int,
  wire: Int,
  word: [u64],
  other_wire: Int,
  other_word: [u64],
) {
  require wiring.kind is :strict, is_row(received, wiring.wires), 0 <= broken < wiring.wires
  require explains_around(wiring, received, broken, wire, word)
  require explains_around(wiring, received, broken, other_wire, other_word)
  claim wire == other_wire and word == other_word

  if explains(wiring, received, wire, word) {
    if explains(wiring, received, other_wire, other_word) {
      has_one_explanation(wiring, received, wire, word, other_wire, other_word)
    } else {
      explanations_meet(wiring, received, broken, wire, word, other_wire, other_word)
    }
  } else if explains(wiring, received, other_wire, other_word) {
    explanations_meet(wiring, received, broken, other_wire, other_word, wire, word)
  } else {
    has_one_explanation(wiring, flipped(received, broken), wire, word, other_wire, other_word)
  }
}

pub proof fn two_wires_are_beyond_repair(wiring: Wiring, sent: [u64], word: [u64], a: Int, b: Int) {
  require wiring.kind is :strict, is_frame_for(wiring, sent, word)
  require 0 <= a < wiring.wires, 0 <= b < wiring.wires, a != b
  claim is_beyond_repair(wiring, flipped(flipped(sent, a), b))

  once = flipped(sent, a)
  twice = flipped(once, b)
  limbs.flips_back(sent, a)
  prove every wire in no_wire..wiring.wires {
    every rival: List<u64> { not explains(wiring, twice, wire, rival) }
  } by {
    if explains(wiring, twice, wire, rival) {
      explanations_meet(wiring, once, b, a, word, wire, rival)
      has_one_explanation(wiring, once, a, word, no_wire, rival)
    }
  }
}

// A frame that's within one wire of a dead cable is still two from every word's frame.
proof fn nearly_dead_is_beyond_repair(wiring: Wiring, frame: [u64], but: Int, level: Level) {
  require catches(level, wiring.kind, wiring.floats_high)
  require is_row(frame, wiring.wires), no_wire <= but < wiring.wires
  require every wire in 0..wiring.wires {
    wire == but or is_set(frame, wire) == is_high_at(level, wiring.shields, wire)
  }

  claim is_beyond_repair(wiring, frame)

  marks = converted(frame, wiring.resting)
  far = dead_marks(level, wiring.resting, wiring.shields, wiring.wires)
  moved = if is_set(marks, but) != is_set(far, but) { but } else { no_wire }
  levels.inverts_high_wires(frame, wiring.resting, wiring.wires)
  limbs.same_rows_are_equal(marks, flipped(far, moved))
  prove is_far_from_words(far, wiring.groups, wiring.checks, wiring.shields, wiring.wires)
  prove every wire in no_wire..wiring.wires {
    every word: List<u64> { not explains(wiring, frame, wire, word) }
  } by {
    mended = flipped(marks, wire)
    explains_marks(wiring, frame, wire, word)
    clears_symptoms(wiring, marks, wire)
    prove are_low(wiring.shields, mended)
    prove is_no_word(mended, wiring.checks, wiring.groups)
    misspelled_marks_spell_nothing(wiring, mended, word)
  }
}

pub proof fn floating_is_beyond_repair_around(wiring: Wiring, frame: [u64], broken: Int) {
  require wiring.floats_high, is_row(frame, wiring.wires), no_wire <= broken < wiring.wires
  require is_floating(wiring, frame, broken)
  claim is_beyond_repair_around(wiring, frame, broken)

  // At either level of the broken wire, the frame is at most one wire from floating.
  nearly_dead_is_beyond_repair(wiring, frame, broken, :floating)
  nearly_dead_is_beyond_repair(wiring, flipped(frame, broken), broken, :floating)
}

pub proof fn flat_is_beyond_repair_around(
  wiring: Wiring,
  frame: [u64],
  broken: Int,
  is_high: Bool,
) {
  require wiring.kind is :strict, is_row(frame, wiring.wires), no_wire <= broken < wiring.wires
  require is_flat(wiring, frame, broken, is_high)
  claim is_beyond_repair_around(wiring, frame, broken)

  // At either level of the broken wire, the frame is at most one wire from dead.
  nearly_dead_is_beyond_repair(wiring, frame, broken, if is_high { :high } else { :low })
  nearly_dead_is_beyond_repair(
    wiring,
    flipped(frame, broken),
    broken,
    if is_high { :high } else { :low },
  )
}
