// Why the mender loses nothing to a broken wire.

part of mender

// The broken wire has been inverted or left, and at its other level no other wire would explain the
// symptoms.
spec fn is_restored(wiring: Wiring, before: [u64], after: [u64], broken: Int) -> Bool {
  opaque

  if broken == no_wire { return after == before }
  (after == before or after == flipped(before, broken)) and every wire in no_wire..wiring.wires {
    wire == broken or not points_to(wiring, flipped(after, broken), wire)
  }
}

proof fn syndrome_is_column(wiring: Wiring, marks: [u64], syndrome: u64, wire: Int) {
  require has_syndrome(marks, wiring.checks, syndrome)
  claim if points_to(wiring, marks, wire) { syndrome == column_of(wiring.checks, wire) }
}

// Once the broken wire is clear of blame, inverting it leaves symptoms that point to no other.
proof fn clears_of_blame(wiring: Wiring, marks: [u64], broken: Size, syndrome: u64, wire: Int) {
  require wiring.kind is :strict, marks.size == wiring.frame_limbs(), broken < wiring.wires
  require has_syndrome(marks, wiring.checks, syndrome), wire != broken

  spec column = column_of(wiring.checks, broken)

  require if column == 0 { not is_set(marks, broken) } else { not is_to_blame(column, syndrome) }

  claim not points_to(wiring, flipped(marks, broken), wire)

  if points_to(wiring, flipped(marks, broken), wire) {
    weighs_column(wiring, broken)
    weighs_column(wiring, wire)
    flips_syndrome(marks, wiring.checks, syndrome, broken)
    prove not is_set(wiring.shields, broken)
    syndrome_is_column(wiring, flipped(marks, broken), syndrome ^ column, wire)
    limbs.parity_adds_up(syndrome, column)
    prove syndrome == 0
    prove any check in wiring.checks { is_set(check.covers, broken) != is_set(check.covers, wire) }
  }
}

proof fn blame_is_spent(column: u64, syndrome: u64) {
  require limb_parity(column) == 1, is_to_blame(column, syndrome)
  claim not is_to_blame(column, syndrome ^ column) by bits
}

proof fn restores_wire(
  wiring: Wiring,
  before: [u64],
  after: [u64],
  broken: Size,
  earlier: u64,
  syndrome: u64,
) {
  require wiring.kind is :strict, before.size == wiring.frame_limbs(), broken < wiring.wires
  require has_syndrome(before, wiring.checks, earlier)

  spec column = column_of(wiring.checks, broken)
  spec is_wrong = if column == 0 { is_set(before, broken) } else { is_to_blame(column, earlier) }

  require if is_wrong {
    after == flipped(before, broken) and syndrome == earlier ^ column
  } else {
    after == before and syndrome == earlier
  }

  claim has_syndrome(after, wiring.checks, syndrome)
  claim is_restored(wiring, before, after, broken)

  flips_syndrome(before, wiring.checks, earlier, broken)
  weighs_column(wiring, broken)
  if column != 0 and is_wrong { blame_is_spent(column, earlier) }
  prove if column == 0 { not is_set(after, broken) } else { not is_to_blame(column, syndrome) }
  prove every wire in no_wire..wiring.wires {
    if wire != broken { not points_to(wiring, flipped(after, broken), wire) }
  } by {
    clears_of_blame(wiring, after, broken, syndrome, wire)
  }
}

// The verdict on the frame with its broken wire restored is the verdict on the other wires.
proof fn reaches_verdict_around(
  wiring: Wiring,
  received: [u64],
  broken: Int,
  restored: [u64],
  marks: [u64],
  word: [u64],
  is_unexplained: Bool,
  is_faulty: Bool,
  wire: Int,
) {
  require can_ignore(wiring, broken),
    is_row(received, wiring.wires),
    word.size == wiring.word_limbs()
  require is_restored(wiring, converted(received, wiring.resting), restored, broken)
  require is_repaired(wiring, restored, marks, is_unexplained, wire)
  require is_read(wiring, marks, word, is_faulty, wiring.groups.size)
  claim if is_unexplained or is_faulty {
    is_beyond_repair_around(wiring, received, broken)
  } else {
    explains_around(wiring, received, broken, wire, word)
  }

  if broken == no_wire {
    reaches_verdict(wiring, received, marks, word, is_unexplained, is_faulty, wire)
  } else {
    limbs.flips_back(received, broken)
    levels.keeps_wrong_wire(received, wiring.resting, wiring.wires, broken)
    kept = if restored == converted(received, wiring.resting) {
      received
    } else {
      flipped(received, broken)
    }

    reaches_verdict(wiring, kept, marks, word, is_unexplained, is_faulty, wire)
    verdict_covers_both_levels(wiring, kept, broken, wire, word)
  }
}

proof fn verdict_covers_both_levels(
  wiring: Wiring,
  kept: [u64],
  broken: Size,
  wire: Int,
  word: [u64],
) {
  spec marks = converted(kept, wiring.resting)

  require is_row(kept, wiring.wires), broken < wiring.wires
  require every other in no_wire..wiring.wires {
    other == broken or not points_to(wiring, flipped(marks, broken), other)
  }

  claim if is_beyond_repair(wiring, kept) { is_beyond_repair(wiring, flipped(kept, broken)) }
  claim if explains(wiring, kept, wire, word) { wire != broken }

  dropped = flipped(kept, broken)
  limbs.flips_back(kept, broken)
  levels.keeps_wrong_wire(kept, wiring.resting, wiring.wires, broken)
  prove every other in no_wire..wiring.wires {
    every rival: List<u64> {
      if explains(wiring, dropped, other, rival) {
        other == broken and explains(wiring, kept, no_wire, rival)
      }
    }
  } by {
    explains_marks(wiring, dropped, other, rival)
  }

  if explains(wiring, kept, broken, word) { prove explains(wiring, dropped, no_wire, word) }
}

pub proof fn loses_just_those_beyond_repair(
  salvaged: Salvaged,
  wiring: Wiring,
  stream: [u64],
  broken: Int,
  count: Int,
) {
  require salvaged.accounts_for(wiring, stream, broken, count)
  claim every index in 0..count {
    is_listed(salvaged.lost, index)
      == is_beyond_repair_around(wiring, row_at(stream, wiring.frame_limbs(), index), broken)
  } by {
    frame = row_at(stream, wiring.frame_limbs(), index)
    word = row_at(salvaged.words, wiring.word_limbs(), index)
    wire = wire_for(salvaged.repairs, index)
    prove is_verdict(wiring, frame, broken, word, wire, is_listed(salvaged.lost, index))
  }
}
