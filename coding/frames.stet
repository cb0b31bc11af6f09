// What it means for a frame to be a word's. The encoder and the mender are both proved against
// this.

part proofs/frames

import ./codebook { spells }
import ./levels { converted }
import ./limbs { field, is_odd, is_row, is_set }
import ./switching { is_quiet }
import ./wiring { Wiring, is_check, is_code }

// The levels in the frame are those that send the word.
pub spec fn is_frame_for(wiring: Wiring, frame: [u64], word: [u64]) -> Bool {
  opaque

  claim if result {
    is_row(frame, wiring.wires) and is_row(word, wiring.data_bits)
  }

  marks = converted(frame, wiring.wires)
  is_row(frame, wiring.wires)
    and is_row(word, wiring.data_bits)
    and is_clean(wiring, marks)
    and spells_word(wiring, marks, word)
}

// No shield is marked, and every check covers an even number of marks.
pub spec fn is_clean(wiring: Wiring, marks: [u64]) -> Bool {
  opaque

  (every wire in 0..wiring.wires { not (is_set(wiring.shields, wire) and is_set(marks, wire)) })
    and every check in wiring.checks { not is_odd(marks, check.covers) }
}

// Each group's wires have the pattern for its bits of the word.
pub spec fn spells_word(wiring: Wiring, marks: [u64], word: [u64]) -> Bool {
  opaque

  every group in wiring.groups {
    spells(field(marks, group.first_wire, group.wires), field(word, group.first_bit, group.bits))
  }
}
