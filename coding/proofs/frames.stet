// What follows from being a word's frame.

part of frames

// Only two wires of one group can be neighbors with no shield between them.
proof fn marks_are_spaced(wiring: Wiring, marks: [u64], word: [u64], wire: Int) {
  require is_clean(wiring, marks), spells_word(wiring, marks, word), 0 <= wire < wiring.wires - 1
  claim not (is_set(marks, wire) and is_set(marks, wire + 1))

  if is_set(marks, wire) and is_set(marks, wire + 1) {
    prove is_code(wiring.groups, wire) or is_check(wiring.checks, wire)
    prove is_code(wiring.groups, wire + 1) or is_check(wiring.checks, wire + 1)
    prove is_code(wiring.groups, wire)
    if wiring.groups.first_where(group => group.has_wire(wire)) is some(group) {
      prove group.has_wire(wire + 1)
      pattern = field(marks, group.first_wire, group.wires)
      prove codebook.is_spaced(pattern)
      prove not (has_bit(pattern, wire - group.first_wire)
        and has_bit(pattern, wire + 1 - group.first_wire))
    }
  }
}

// Neighbors rest at opposite levels, so they could only oppose each other by being marked together.
pub proof fn any_frames_are_quiet(
  wiring: Wiring,
  before: [u64],
  first: [u64],
  after: [u64],
  second: [u64],
) {
  about is_frame_for(wiring, before, first), is_frame_for(wiring, after, second)

  require is_frame_for(wiring, before, first), is_frame_for(wiring, after, second)

  claim is_quiet(before, after, wiring.wires)

  old_marks = converted(before, wiring.wires)
  new_marks = converted(after, wiring.wires)
  levels.inverts_odd_wires(before, wiring.wires)
  levels.inverts_odd_wires(after, wiring.wires)
  prove every wire in 0..wiring.wires - 1 {
    not (is_set(old_marks, wire) and is_set(old_marks, wire + 1))
  } by {
    marks_are_spaced(wiring, old_marks, first, wire)
  }

  prove every wire in 0..wiring.wires - 1 {
    not (is_set(new_marks, wire) and is_set(new_marks, wire + 1))
  } by {
    marks_are_spaced(wiring, new_marks, second, wire)
  }
}
