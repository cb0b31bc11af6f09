// What follows from being a word's frame.

part of frames

// Only two wires of one group can be neighbors with no shield between them.
proof fn marks_are_spaced(wiring: Wiring, marks: [u64], word: [u64], wire: Int) {
  require is_clean(wiring, marks), spells_word(wiring, marks, word), 0 <= wire < wiring.wires - 1
  claim not (is_set(marks, wire) and is_set(marks, wire + 1))

  if is_set(marks, wire) and is_set(marks, wire + 1) {
    prove is_code(wiring.groups, wire) or is_check(wiring.checks, wire)
    prove is_code(wiring.groups, wire + 1) or is_check(wiring.checks, wire + 1)
    prove is_code(wiring.groups, wire)
    if wiring.groups.first_where(group => group.has_wire(wire)) is some(group) {
      pattern = field(marks, group.first_wire, group.wires)
      prove codebook.is_spaced(pattern)
    }
  }
}

// Neighbors rest at opposite levels, so they could only oppose each other by being marked together.
pub proof fn any_frames_are_quiet(
  wiring: Wiring,
  before: [u64],
  first: [u64],
  after: [u64],
  second: [u64],
) {
  about is_frame_for(wiring, before, first), is_frame_for(wiring, after, second)

  require is_frame_for(wiring, before, first), is_frame_for(wiring, after, second)

  claim is_quiet(before, after, wiring.wires)

  old_marks = converted(before, wiring.resting)
  new_marks = converted(after, wiring.resting)
  levels.inverts_high_wires(before, wiring.resting, wiring.wires)
  levels.inverts_high_wires(after, wiring.resting, wiring.wires)
  prove every wire in 0..wiring.wires - 1 {
    not (is_set(old_marks, wire) and is_set(old_marks, wire + 1))
  } by {
    marks_are_spaced(wiring, old_marks, first, wire)
  }

  // The same goes for the second frame.
  prove every wire in 0..wiring.wires - 1 {
    not (is_set(new_marks, wire) and is_set(new_marks, wire + 1))
  } by {
    marks_are_spaced(wiring, new_marks, second, wire)
  }
}

// A shield is never marked, so it stays where it rests.
pub proof fn grounded_shields_are_low(wiring: Wiring, frame: [u64], word: [u64]) {
  about is_frame_for(wiring, frame, word)

  require wiring.is_grounded, is_frame_for(wiring, frame, word)

  claim are_low(wiring.shields, frame)

  levels.inverts_high_wires(frame, wiring.resting, wiring.wires)
}

// Inverting a wire clears the symptoms just if they point to it.
pub proof fn clears_symptoms(wiring: Wiring, marks: [u64], wire: Int) {
  require marks.size == wiring.frame_limbs(), no_wire <= wire < wiring.wires
  claim is_clean(wiring, flipped(marks, wire)) == points_to(wiring, marks, wire)

  flips_checks(marks, wiring.checks, wire)
}

pub proof fn points_to_one_wire(wiring: Wiring, marks: [u64], a: Int, b: Int) {
  require points_to(wiring, marks, a), points_to(wiring, marks, b)
  claim a == b

  // A shield gives itself away, and any other wire has a column of its own.
  high = max(a, b)
  low = min(a, b)
  if low != high and not is_set(wiring.shields, high) {
    // Some check tells the two apart.
    prove any check in wiring.checks { is_set(check.covers, high) != is_set(check.covers, low) }
  }
}

// This is `explains`, in terms of the marks.
pub proof fn explains_marks(wiring: Wiring, received: [u64], wire: Int, word: [u64]) {
  require is_row(received, wiring.wires)

  spec marks = converted(received, wiring.resting)
  claim explains(wiring, received, wire, word)
    == (points_to(wiring, marks, wire)
      and is_row(word, wiring.data_bits)
      and spells_word(wiring, flipped(marks, wire), word))

  if no_wire <= wire < wiring.wires {
    clears_symptoms(wiring, marks, wire)
    limbs.flips_that_bit(received, wire)
    levels.keeps_wrong_wire(received, wiring.resting, wiring.wires, wire)
  }
}

pub proof fn misspelled_marks_spell_nothing(wiring: Wiring, marks: [u64], word: [u64]) {
  claim if any group in wiring.groups { is_misspelled(marks, group) } {
    not spells_word(wiring, marks, word)
  }

  if wiring.groups.first_where(group => is_misspelled(marks, group)) is some(group) {
    limbs.field_fits(word, group.first_bit, group.bits)
    codebook.spelling_is_read_back(
      field(marks, group.first_wire, group.wires),
      field(word, group.first_bit, group.bits),
    )
  }
}

proof fn spells_one_word(wiring: Wiring, marks: [u64], a: [u64], b: [u64]) {
  require is_row(a, wiring.data_bits), is_row(b, wiring.data_bits)
  require spells_word(wiring, marks, a), spells_word(wiring, marks, b)
  claim a == b

  limbs.same_rows_are_equal(a, b)
}

// Nothing that can be received is within one wire of two words' frames.
pub proof fn has_one_explanation(
  wiring: Wiring,
  received: [u64],
  wire: Int,
  word: [u64],
  other_wire: Int,
  other_word: [u64],
) {
  require is_row(received, wiring.wires)
  require explains(wiring, received, wire, word), explains(wiring, received, other_wire, other_word)
  claim wire == other_wire and word == other_word

  marks = converted(received, wiring.resting)
  explains_marks(wiring, received, wire, word)
  points_to_one_wire(wiring, marks, wire, other_wire)
  spells_one_word(wiring, flipped(marks, wire), word, other_word)
}

proof fn marks_follow_word(wiring: Wiring, a: [u64], b: [u64], word: [u64]) {
  require is_row(a, wiring.wires), is_clean(wiring, a), spells_word(wiring, a, word)
  require is_row(b, wiring.wires), is_clean(wiring, b), spells_word(wiring, b, word)
  claim a == b

  prove every wire in 0..wiring.wires {
    if is_code(wiring.groups, wire) { is_set(a, wire) == is_set(b, wire) }
  } by {
    if wiring.groups.first_where(group => group.has_wire(wire)) is some(group) {
      pattern = field(a, group.first_wire, group.wires)
      codebook.has_one_spelling(
        pattern,
        field(b, group.first_wire, group.wires),
        field(word, group.first_bit, group.bits),
      )
    }
  }

  prove every check in wiring.checks { is_set(a, check.wire) == is_set(b, check.wire) } by {
    limbs.parity_follows_bit(a, b, check.covers, check.wire)
  }

  limbs.same_rows_are_equal(a, b)
}

// So a word's frame is the one that the encoder gives it, and no other.
pub proof fn has_one_frame(wiring: Wiring, a: [u64], b: [u64], word: [u64]) {
  require is_frame_for(wiring, a, word), is_frame_for(wiring, b, word)
  claim a == b

  levels.inverts_high_wires(a, wiring.resting, wiring.wires)
  levels.inverts_high_wires(b, wiring.resting, wiring.wires)
  marks_follow_word(wiring, converted(a, wiring.resting), converted(b, wiring.resting), word)
}

// A word has the same marks on both wirings, and their groups rest at the same levels.
pub proof fn groups_keep_levels(wiring: Wiring, other: Wiring, a: [u64], b: [u64], word: [u64]) {
  require other.has_layout_of(wiring), is_frame_for(wiring, a, word), is_frame_for(other, b, word)
  claim every wire: Int {
    if is_code(wiring.groups, wire) { is_set(a, wire) == is_set(b, wire) }
  }

  levels.inverts_high_wires(a, wiring.resting, wiring.wires)
  levels.inverts_high_wires(b, other.resting, other.wires)
  marks_follow_word(wiring, converted(a, wiring.resting), converted(b, other.resting), word)
}
