// What it means for a frame to be a word's. The encoder and the mender are both proved against
// this.

part proofs/frames, proofs/strict

import ./codebook { spells }
import ./levels { converted }
import ./limbs { field, flipped, is_odd, is_row, is_set, limb_parity }
import ./switching { is_quiet }
import ./wiring {
  Wiring, are_low, column_of, flips_checks, is_check, is_code, is_misspelled, no_wire,
  weighs_column,
}

// The levels in the frame are those that send the word.
pub spec fn is_frame_for(wiring: Wiring, frame: [u64], word: [u64]) -> Bool {
  opaque

  claim if result {
    is_row(frame, wiring.wires) and is_row(word, wiring.data_bits)
  }

  marks = converted(frame, wiring.resting)
  is_row(frame, wiring.wires)
    and is_row(word, wiring.data_bits)
    and is_clean(wiring, marks)
    and spells_word(wiring, marks, word)
}

// No shield is marked, and every check covers an even number of marks.
pub spec fn is_clean(wiring: Wiring, marks: [u64]) -> Bool {
  opaque

  (every wire in 0..wiring.wires { not (is_set(wiring.shields, wire) and is_set(marks, wire)) })
    and every check in wiring.checks { not is_odd(marks, check.covers) }
}

// Each group's wires have the pattern for its bits of the word.
pub spec fn spells_word(wiring: Wiring, marks: [u64], word: [u64]) -> Bool {
  opaque

  every group in wiring.groups {
    spells(field(marks, group.first_wire, group.wires), field(word, group.first_bit, group.bits))
  }
}

// What was received is the word's frame, with just this wire wrong.
pub spec fn explains(wiring: Wiring, received: [u64], wire: Int, word: [u64]) -> Bool {
  opaque

  no_wire <= wire < wiring.wires and is_frame_for(wiring, flipped(received, wire), word)
}

// What was received isn't within one wire of any word's frame.
pub spec fn is_beyond_repair(wiring: Wiring, received: [u64]) -> Bool {
  opaque

  every wire in no_wire..wiring.wires {
    every word: List<u64> { not explains(wiring, received, wire, word) }
  }
}

// What was received is the word's frame, with just this wire wrong, whatever the broken one does.
// That may be no_wire, and then this is `explains`.
pub spec fn explains_around(
  wiring: Wiring,
  received: [u64],
  broken: Int,
  wire: Int,
  word: [u64],
) -> Bool {
  if broken == no_wire { return explains(wiring, received, wire, word) }
  wire != broken
    and (explains(wiring, received, wire, word)
      or explains(wiring, flipped(received, broken), wire, word))
}

// Whatever word was sent, two or more wires besides the broken one are wrong.
pub spec fn is_beyond_repair_around(wiring: Wiring, received: [u64], broken: Int) -> Bool {
  is_beyond_repair(wiring, received)
    and (broken == no_wire or is_beyond_repair(wiring, flipped(received, broken)))
}

// The checks and shields show just what this wrong wire would cause.
pub spec fn points_to(wiring: Wiring, marks: [u64], wire: Int) -> Bool {
  opaque

  no_wire <= wire < wiring.wires
    and (every shield in 0..wiring.wires {
      if is_set(wiring.shields, shield) { is_set(marks, shield) == (shield == wire) }
    })
    and every check in wiring.checks { is_odd(marks, check.covers) == is_set(check.covers, wire) }
}
