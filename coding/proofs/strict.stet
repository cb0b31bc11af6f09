// Why a strict bus's frames are four wires from each other.

part of frames

// The symptoms can't point to one wire, and then to a third once a second is inverted.
pub proof fn two_wires_never_look_like_one(wiring: Wiring, marks: [u64], a: Int, b: Int, c: Int) {
  require wiring.kind is :strict, marks.size == wiring.frame_limbs(), 0 <= b < wiring.wires
  require points_to(wiring, marks, a), points_to(wiring, flipped(marks, b), c)
  claim a == b or c == b

  flips_checks(marks, wiring.checks, b)
  if a == no_wire {
    points_to_one_wire(wiring, flipped(marks, b), b, c)
  } else if c == no_wire {
    points_to_one_wire(wiring, marks, a, b)
  } else if a != b and c != b {
    prove not is_set(wiring.shields, b)

    // The three columns would cancel out, but an odd number of them are odd.
    first = column_of(wiring.checks, a)
    second = column_of(wiring.checks, b)
    prove every check in wiring.checks {
      is_set(check.covers, c) == (is_set(check.covers, a) != is_set(check.covers, b))
    }

    limbs.same_bits_are_equal(column_of(wiring.checks, c), first ^ second)
    limbs.parity_adds_up(first, second)
    prove if is_set(wiring.shields, a) { a == c }

    // None is a shield, so all three are odd.
    weighs_column(wiring, a)
    weighs_column(wiring, b)
    weighs_column(wiring, c)
  }
}

// The same, for what's received.
pub proof fn explanations_meet(
  wiring: Wiring,
  received: [u64],
  broken: Int,
  wire: Int,
  word: [u64],
  other_wire: Int,
  other_word: [u64],
) {
  require wiring.kind is :strict, is_row(received, wiring.wires), 0 <= broken < wiring.wires
  require explains(wiring, received, wire, word)
  require explains(wiring, flipped(received, broken), other_wire, other_word)
  claim wire == broken or other_wire == broken

  explains_marks(wiring, received, wire, word)
  explains_marks(wiring, flipped(received, broken), other_wire, other_word)
  levels.keeps_wrong_wire(received, wiring.resting, wiring.wires, broken)
  two_wires_never_look_like_one(
    wiring,
    converted(received, wiring.resting),
    wire,
    broken,
    other_wire,
  )
}

// Leaving out one wire, nothing that can be received is within one wire of two words' frames.
pub proof fn has_one_explanation_around(
  wiring: Wiring,
  received: [u64],
  broken: Int,
  wire: Int,
  word: [u64],
  other_wire: Int,
  other_word: [u64],
) {
  require wiring.kind is :strict, is_row(received, wiring.wires), 0 <= broken < wiring.wires
  require explains_around(wiring, received, broken, wire, word)
  require explains_around(wiring, received, broken, other_wire, other_word)
  claim wire == other_wire and word == other_word

  if explains(wiring, received, wire, word) {
    if explains(wiring, received, other_wire, other_word) {
      has_one_explanation(wiring, received, wire, word, other_wire, other_word)
    } else {
      explanations_meet(wiring, received, broken, wire, word, other_wire, other_word)
    }
  } else if explains(wiring, received, other_wire, other_word) {
    explanations_meet(wiring, received, broken, other_wire, other_word, wire, word)
  } else {
    has_one_explanation(wiring, flipped(received, broken), wire, word, other_wire, other_word)
  }
}

pub proof fn two_wires_are_beyond_repair(wiring: Wiring, sent: [u64], word: [u64], a: Int, b: Int) {
  require wiring.kind is :strict, is_frame_for(wiring, sent, word)
  require 0 <= a < wiring.wires, 0 <= b < wiring.wires, a != b
  claim is_beyond_repair(wiring, flipped(flipped(sent, a), b))

  once = flipped(sent, a)
  twice = flipped(once, b)
  limbs.flips_back(sent, a)
  prove every wire in no_wire..wiring.wires {
    every rival: List<u64> { not explains(wiring, twice, wire, rival) }
  } by {
    if explains(wiring, twice, wire, rival) {
      explanations_meet(wiring, once, b, a, word, wire, rival)
      has_one_explanation(wiring, once, a, word, no_wire, rival)
    }
  }
}
