// Why a strict bus's frames are four wires from each other, and three from a dead cable.

part of frames

// The symptoms can't point to one wire, and then to a third once a second is inverted.
pub proof fn two_wires_never_look_like_one(wiring: Wiring, marks: [u64], a: Int, b: Int, c: Int) {
  require wiring.kind is :strict, marks.size == wiring.frame_limbs(), 0 <= b < wiring.wires
  require points_to(wiring, marks, a), points_to(wiring, flipped(marks, b), c)
  claim a == b or c == b

  flips_checks(marks, wiring.checks, b)
  if a == no_wire {
    points_to_one_wire(wiring, flipped(marks, b), b, c)
  } else if c == no_wire {
    points_to_one_wire(wiring, marks, a, b)
  } else if a != b and c != b {
    prove not is_set(wiring.shields, b)

    // The three columns would cancel out, but an odd number of them are odd.
    first = column_of(wiring.checks, a)
    second = column_of(wiring.checks, b)
    prove every check in wiring.checks {
      is_set(check.covers, c) == (is_set(check.covers, a) != is_set(check.covers, b))
    }

    limbs.same_bits_are_equal(column_of(wiring.checks, c), first ^ second)
    limbs.parity_adds_up(first, second)
    prove if is_set(wiring.shields, a) { a == c }

    // None is a shield, so all three are odd.
    weighs_column(wiring, a)
    weighs_column(wiring, b)
    weighs_column(wiring, c)
  }
}

// The same, for what's received.
pub proof fn explanations_meet(
  wiring: Wiring,
  received: [u64],
  broken: Int,
  wire: Int,
  word: [u64],
  other_wire: Int,
  other_word: [u64],
) {
  require wiring.kind is :strict, is_row(received, wiring.wires), 0 <= broken < wiring.wires
  require explains(wiring, received, wire, word)
  require explains(wiring, flipped(received, broken), other_wire, other_word)
  claim wire == broken or other_wire == broken

  explains_marks(wiring, received, wire, word)
  explains_marks(wiring, flipped(received, broken), other_wire, other_word)
  levels.keeps_wrong_wire(received, wiring.resting, wiring.wires, broken)
  two_wires_never_look_like_one(
    wiring,
    converted(received, wiring.resting),
    wire,
    broken,
    other_wire,
  )
}

// Leaving out one wire, nothing that can be received is within one wire of two words' frames.
pub proof fn has_one_explanation_around(
  wiring: Wiring,
  received: [u64],
  broken: Int,
  wire: Int,
  word: [u64],
  other_wire: Int,
  other_word: [u64],
) {
  require wiring.kind is :strict, is_row(received, wiring.wires), 0 <= broken < wiring.wires
  require explains_around(wiring, received, broken, wire, word)
  require explains_around(wiring, received, broken, other_wire, other_word)
  claim wire == other_wire and word == other_word

  if explains(wiring, received, wire, word) {
    if explains(wiring, received, other_wire, other_word) {
      has_one_explanation(wiring, received, wire, word, other_wire, other_word)
    } else {
      explanations_meet(wiring, received, broken, wire, word, other_wire, other_word)
    }
  } else if explains(wiring, received, other_wire, other_word) {
    explanations_meet(wiring, received, broken, other_wire, other_word, wire, word)
  } else {
    has_one_explanation(wiring, flipped(received, broken), wire, word, other_wire, other_word)
  }
}

pub proof fn two_wires_are_beyond_repair(wiring: Wiring, sent: [u64], word: [u64], a: Int, b: Int) {
  require wiring.kind is :strict, is_frame_for(wiring, sent, word)
  require 0 <= a < wiring.wires, 0 <= b < wiring.wires, a != b
  claim is_beyond_repair(wiring, flipped(flipped(sent, a), b))

  once = flipped(sent, a)
  twice = flipped(once, b)
  limbs.flips_back(sent, a)
  prove every wire in no_wire..wiring.wires {
    every rival: List<u64> { not explains(wiring, twice, wire, rival) }
  } by {
    if explains(wiring, twice, wire, rival) {
      explanations_meet(wiring, once, b, a, word, wire, rival)
      has_one_explanation(wiring, once, a, word, no_wire, rival)
    }
  }
}

// The first three checks have shields before them, of which just the second rests high. On a
// grounded bus, none does.
proof fn has_three_shields(wiring: Wiring) {
  require wiring.kind is :strict
  claim wiring.checks.size >= 3 and every index in 0..3 {
    shield = wiring.checks[index].wire - 1
    is_set(wiring.shields, shield)
      and is_set(wiring.resting, shield) == (index == 1 and not wiring.is_grounded)
      and every check in wiring.checks { not is_set(check.covers, shield) }
  }

  claim 0 < wiring.checks[0].wire < wiring.checks[1].wire < wiring.checks[2].wire < wiring.wires

  prove any group in wiring.groups { group.has_data_bit(0) }
}

// With every wire low, just two checks disagree, and no wire is under just two.
proof fn no_wire_explains_low_checks(wiring: Wiring, wire: Int) {
  require wiring.kind is :strict, not wiring.is_grounded, no_wire <= wire < wiring.wires
  claim any check in wiring.checks {
    is_set(check.covers, wire) != is_odd(wiring.resting, check.covers)
  }

  weighs_column(wiring, wire)
  if every check in wiring.checks {
    is_set(check.covers, wire) == is_odd(wiring.resting, check.covers)
  } {
    prove wiring.checks.size >= 3
    two: u64 = if is_odd(wiring.checks[1].covers, wiring.checks[1].covers) { 0b101 } else { 0b011 }
    limbs.same_bits_are_equal(column_of(wiring.checks, wire), two)
  }
}

proof fn low_cable_points_nowhere(wiring: Wiring, marks: [u64], but: Int, wire: Int) {
  require wiring.kind is :strict, not wiring.is_grounded, no_wire <= but < wiring.wires
  require every other: Int {
    other == but or is_set(marks, other) == is_set(wiring.resting, other)
  }

  claim not points_to(wiring, marks, wire)

  if points_to(wiring, marks, wire) {
    has_three_shields(wiring)
    shield = wiring.checks[1].wire - 1

    // One of the two is spent on that shield, and the other can't account for the checks.
    other = if wire != shield {
      wire
    } else if is_set(marks, but) != is_set(wiring.resting, but) {
      but
    } else {
      no_wire
    }

    prove every check in wiring.checks {
      is_set(check.covers, other) == is_odd(wiring.resting, check.covers)
    } by {
      limbs.parity_follows_bit(marks, wiring.resting, check.covers, but)
    }

    no_wire_explains_low_checks(wiring, other)
  }
}

// On a grounded bus with every wire low, an odd number of checks disagree. So two wires can't
// explain that, and the only one that could would have to be marked beside a marked neighbor.
proof fn grounded_low_cable_is_no_word(
  wiring: Wiring,
  marks: [u64],
  word: [u64],
  a: Int,
  b: Int,
  syndrome: u64,
) {
  require wiring.kind is :strict, no_wire <= a < wiring.wires, no_wire <= b < wiring.wires
  require has_syndrome(wiring.resting, wiring.checks, syndrome)
  require leaves_low_cable_unmendable(syndrome, wiring.checks, wiring.groups, wiring.wires)
  require marks == flipped(flipped(wiring.resting, a), b)
  claim not (is_clean(wiring, marks) and spells_word(wiring, marks, word))

  if is_clean(wiring, marks) and spells_word(wiring, marks, word) {
    flips_checks(wiring.resting, wiring.checks, a)
    flips_checks(flipped(wiring.resting, a), wiring.checks, b)
    first = column_of(wiring.checks, a)
    second = column_of(wiring.checks, b)
    prove every check in wiring.checks {
      is_odd(wiring.resting, check.covers) == (is_set(check.covers, a) != is_set(check.covers, b))
    }

    limbs.same_bits_are_equal(syndrome, first ^ second)
    limbs.parity_adds_up(first, second)
    weighs_column(wiring, a)
    weighs_column(wiring, b)

    // So just one of the two is under any check.
    (wire, other) = if first == 0 { (b, a) } else { (a, b) }
    prove limb_parity(0) == 0 and (first == 0) != (second == 0)
    prove wire >= 0 and column_of(wiring.checks, wire) == syndrome
    prove other == no_wire or is_set(wiring.shields, other)
    prove wire % 2 == 0 and any group in wiring.groups { group.has_wire(wire) and group.wires > 1 }
    if wiring.groups.first_where(group => group.has_wire(wire) and group.wires > 1) is some(group) {
      low = if group.has_wire(wire + 1) { wire } else { wire - 1 }
      prove is_code(wiring.groups, low) and is_code(wiring.groups, low + 1)
      prove 0 <= low < wiring.wires - 1
      prove is_set(marks, low) and is_set(marks, low + 1)
      marks_are_spaced(wiring, marks, word, low)
    }
  }
}

proof fn grounded_low_cable_is_unexplained(
  wiring: Wiring,
  frame: [u64],
  but: Int,
  wire: Int,
  word: [u64],
) {
  require wiring.kind is :strict, wiring.is_grounded, not wiring.floats_high
  require no_wire <= but < wiring.wires
  require is_row(frame, wiring.wires), is_flat(wiring, frame, but, false)
  claim not explains(wiring, frame, wire, word)

  if explains(wiring, frame, wire, word) {
    marks = converted(frame, wiring.resting)
    levels.inverts_high_wires(frame, wiring.resting, wiring.wires)
    explains_marks(wiring, frame, wire, word)
    clears_symptoms(wiring, marks, wire)

    high = if is_set(frame, but) { but } else { no_wire }
    limbs.flips_that_bit(wiring.resting, high)
    limbs.same_rows_are_equal(marks, flipped(wiring.resting, high))
    prove every syndrome: u64 {
      not (has_syndrome(wiring.resting, wiring.checks, syndrome)
        and leaves_low_cable_unmendable(syndrome, wiring.checks, wiring.groups, wiring.wires))
    } by {
      if has_syndrome(wiring.resting, wiring.checks, syndrome)
          and leaves_low_cable_unmendable(syndrome, wiring.checks, wiring.groups, wiring.wires) {
        grounded_low_cable_is_no_word(wiring, flipped(marks, wire), word, high, wire, syndrome)
      }
    }
  }
}

// A frame that's within one wire of marks that are three from every word's is still two from them.
proof fn near_far_marks_is_unexplained(
  wiring: Wiring,
  frame: [u64],
  far: [u64],
  but: Int,
  wire: Int,
  word: [u64],
) {
  spec marks = converted(frame, wiring.resting)

  require is_row(frame, wiring.wires), no_wire <= but < wiring.wires, far.size == frame.size
  require is_far_from_words(far, wiring.checks, wiring.groups, wiring.wires)
  require every other: Int { other == but or is_set(marks, other) == is_set(far, other) }

  claim not explains(wiring, frame, wire, word)

  if explains(wiring, frame, wire, word) {
    explains_marks(wiring, frame, wire, word)

    moved = if is_set(marks, but) != is_set(far, but) { but } else { no_wire }
    limbs.same_rows_are_equal(marks, flipped(far, moved))
    misspelled_marks_spell_nothing(wiring, flipped(marks, wire), word)
  }
}

// No single wrong wire explains a floating cable, or a frame that's one wire from it.
proof fn floating_is_beyond_repair(wiring: Wiring, frame: [u64], but: Int) {
  require wiring.floats_high, is_row(frame, wiring.wires), no_wire <= but < wiring.wires
  require is_floating(wiring, frame, but)
  claim is_beyond_repair(wiring, frame)

  levels.inverts_high_wires(frame, wiring.resting, wiring.wires)
  prove every wire in no_wire..wiring.wires {
    every word: List<u64> { not explains(wiring, frame, wire, word) }
  } by {
    prove every far: List<u64> {
      if are_floating_marks(far, wiring.resting, wiring.shields, wiring.wires)
          and is_far_from_words(far, wiring.checks, wiring.groups, wiring.wires) {
        not explains(wiring, frame, wire, word)
      }
    } by {
      near_far_marks_is_unexplained(wiring, frame, far, but, wire, word)
    }
  }
}

pub proof fn floating_is_beyond_repair_around(wiring: Wiring, frame: [u64], broken: Int) {
  require wiring.floats_high, is_row(frame, wiring.wires), no_wire <= broken < wiring.wires
  require is_floating(wiring, frame, broken)
  claim is_beyond_repair_around(wiring, frame, broken)

  // At either level of the broken wire, the frame is at most one wire from floating.
  floating_is_beyond_repair(wiring, frame, broken)
  floating_is_beyond_repair(wiring, flipped(frame, broken), broken)
}

proof fn high_cable_points_nowhere(wiring: Wiring, marks: [u64], but: Int, wire: Int) {
  require wiring.kind is :strict
  require every other in 0..wiring.wires {
    other == but or is_set(marks, other) != is_set(wiring.resting, other)
  }

  claim not points_to(wiring, marks, wire)

  if points_to(wiring, marks, wire) {
    has_three_shields(wiring)

    first = wiring.checks[0].wire - 1
    third = wiring.checks[2].wire - 1

    // Both are spent on two shields that rest low, and a grounded bus has a third.
    prove (but == first and wire == third) or (but == third and wire == first)

    // Check 1 still disagrees.
    covers = wiring.checks[1].covers
    limbs.parity_of_inverse(marks, wiring.resting, covers)
  }
}

// No single wrong wire explains a dead cable, or a frame that's one wire from dead.
pub proof fn flat_is_beyond_repair(wiring: Wiring, frame: [u64], but: Int, is_high: Bool) {
  require wiring.kind is :strict, is_row(frame, wiring.wires), no_wire <= but < wiring.wires
  require is_flat(wiring, frame, but, is_high)
  claim is_beyond_repair(wiring, frame)

  marks = converted(frame, wiring.resting)
  levels.inverts_high_wires(frame, wiring.resting, wiring.wires)
  prove every wire in no_wire..wiring.wires {
    every word: List<u64> { not explains(wiring, frame, wire, word) }
  } by {
    explains_marks(wiring, frame, wire, word)
    if is_high {
      high_cable_points_nowhere(wiring, marks, but, wire)
    } else if wiring.floats_high {
      near_far_marks_is_unexplained(wiring, frame, wiring.resting, but, wire, word)
    } else if wiring.is_grounded {
      grounded_low_cable_is_unexplained(wiring, frame, but, wire, word)
    } else {
      low_cable_points_nowhere(wiring, marks, but, wire)
    }
  }
}

pub proof fn flat_is_beyond_repair_around(
  wiring: Wiring,
  frame: [u64],
  broken: Int,
  is_high: Bool,
) {
  require wiring.kind is :strict, is_row(frame, wiring.wires), no_wire <= broken < wiring.wires
  require is_flat(wiring, frame, broken, is_high)
  claim is_beyond_repair_around(wiring, frame, broken)

  // At either level of the broken wire, the frame is at most one wire from dead.
  flat_is_beyond_repair(wiring, frame, broken, is_high)
  flat_is_beyond_repair(wiring, flipped(frame, broken), broken, is_high)
}
