// Why the mender finds the wrong wire whenever there's just one, and lists every dead frame.

part of mender

spec fn is_marked_shield(wiring: Wiring, marks: [u64], wire: Int) -> Bool {
  is_set(wiring.shields, wire) and is_set(marks, wire)
}

spec fn is_only_marked_shield(wiring: Wiring, marks: [u64], wire: Int) -> Bool {
  0 <= wire < wiring.wires and every other in 0..64 * marks.size {
    is_marked_shield(wiring, marks, other) == (other == wire)
  }
}

// No shield is marked in the first limbs.
spec fn has_clear_shields(wiring: Wiring, marks: [u64], count: Int) -> Bool {
  opaque

  if not (1 <= count <= min(marks.size, wiring.shields.size)) { return true }
  has_clear_shields(wiring, marks, count - 1) and marks[count - 1] & wiring.shields[count - 1] == 0
}

spec fn Symptoms.describe(self, wiring: Wiring, marks: [u64], lane: Int) -> Bool {
  0 <= lane < lanes
    and has_syndrome(marks, wiring.checks, @syndromes[lane])
    and (@marked_shields[lane] == 0) == has_clear_shields(wiring, marks, marks.size)
}

spec fn named_wire(repaired: u64, wrong_wires: [Size; lanes], lane: Int) -> Int {
  if has_bit(repaired, lane) { wrong_wires[lane] } else { no_wire }
}

// The wire that the symptoms point to has been inverted, unless they point to none.
spec fn is_repaired(
  wiring: Wiring,
  before: [u64],
  after: [u64],
  is_unexplained: Bool,
  wire: Int,
) -> Bool {
  opaque

  if is_unexplained {
    every other in no_wire..wiring.wires { not points_to(wiring, before, other) }
  } else {
    points_to(wiring, before, wire) and after == flipped(before, wire)
  }
}

proof fn counts_marked_shields(wiring: Wiring, marks: [u64], limb: Size, marked: u64) {
  require marks.size == wiring.frame_limbs(),
    limb < marks.size,
    marked == marks[limb] & wiring.shields[limb]

  spec first = 64 * limb + marked.trailing_zeros()
  spec second = 64 * limb + (marked & (marked -% 1)).trailing_zeros()
  claim if marked != 0 {
    first < 64 * limb + 64 and first < wiring.wires and is_marked_shield(wiring, marks, first)
  }

  claim if marked == 0 or marked.is_power_of_two() {
    every wire in 64 * limb..64 * limb + 64 {
      wire == first or not is_marked_shield(wiring, marks, wire)
    }
  } else {
    second != first and is_marked_shield(wiring, marks, second)
  }

  prove every wire in 64 * limb..64 * limb + 64 {
    is_marked_shield(wiring, marks, wire) == has_bit(marked, wire - 64 * limb)
  }
}

proof fn clear_shields_are_unmarked(wiring: Wiring, marks: [u64], count: Size) {
  require marks.size == wiring.frame_limbs(), count <= marks.size
  claim has_clear_shields(wiring, marks, count)
    == every wire in 0..64 * count { not is_marked_shield(wiring, marks, wire) }

  if count > 0 {
    clear_shields_are_unmarked(wiring, marks, count - 1)
    counts_marked_shields(wiring, marks, count - 1, marks[count - 1] & wiring.shields[count - 1])
  }
}

// A shield is under no check, and every other wire is under some.
proof fn reads_symptoms(wiring: Wiring, marks: [u64], syndrome: u64, wire: Int) {
  require marks.size == wiring.frame_limbs(), no_wire <= wire < wiring.wires
  require has_syndrome(marks, wiring.checks, syndrome)

  spec is_clear = has_clear_shields(wiring, marks, marks.size)
  claim points_to(wiring, marks, wire)
    == if wire == no_wire {
      syndrome == 0 and is_clear
    } else if syndrome == 0 {
      is_only_marked_shield(wiring, marks, wire)
    } else {
      is_clear and column_of(wiring.checks, wire) == syndrome
    }

  clear_shields_are_unmarked(wiring, marks, marks.size)
  syndrome_is_column(wiring, marks, syndrome, wire)

  if wire == no_wire or is_set(wiring.shields, wire) {
    prove every check in wiring.checks { not is_set(check.covers, wire) }
  } else {
    prove any check in wiring.checks { is_set(check.covers, wire) != is_set(check.covers, no_wire) }
  }
}

proof fn notes_fault(faults: u32, pattern: u32, value: u32, bits: GroupBits) {
  require value == value_of(pattern)
  claim (faults | ((pattern & (pattern >> 1)) | (value >> bits)) == 0)
    == (faults == 0 and is_in_codebook(pattern, bits))
}

// Either one of the first groups has no value's pattern, or the word has just their values.
spec fn is_read(wiring: Wiring, marks: [u64], word: [u64], is_faulty: Bool, count: Int) -> Bool {
  opaque

  if not (0 <= count <= wiring.groups.size) { return false }
  if is_faulty {
    return any at in 0..count { is_misspelled(marks, wiring.groups[at]) }
  }

  (every bit: Int {
    if is_set(word, bit) {
      any at in 0..count { wiring.groups[at].has_data_bit(bit) }
    }
  })
    and every at in 0..count {
      group = wiring.groups[at]
      spells(field(marks, group.first_wire, group.wires), field(word, group.first_bit, group.bits))
    }
}

proof fn reads_group(
  wiring: Wiring,
  marks: [u64],
  before: [u64],
  after: [u64],
  was_faulty: Bool,
  is_faulty: Bool,
  at: Size,
  value: u32,
) {
  require at < wiring.groups.size, is_read(wiring, marks, before, was_faulty, at)

  spec group = wiring.groups[at]
  spec pattern = field(marks, group.first_wire, group.wires)

  require value == value_of(pattern),
    is_faulty == (was_faulty or not is_in_codebook(pattern, group.bits))
  require if value < 1 << group.bits {
    adds_field(before, after, group.first_bit, group.bits, value)
  }

  claim is_read(wiring, marks, after, is_faulty, at + 1)

  if not is_faulty {
    limbs.field_fits(marks, group.first_wire, group.wires)
    codebook.spelling_is_read_back(pattern, value)
    prove every earlier in 0..at {
      wiring.groups[earlier].first_bit + wiring.groups[earlier].bits <= group.first_bit
    }

    limbs.field_is(after, group.first_bit, group.bits, value)
    prove every earlier in 0..at {
      field(after, wiring.groups[earlier].first_bit, wiring.groups[earlier].bits)
        == field(before, wiring.groups[earlier].first_bit, wiring.groups[earlier].bits)
    } by {
      limbs.same_field(after, before, wiring.groups[earlier].first_bit, wiring.groups[earlier].bits)
    }
  }
}

// Only the wire that the symptoms point to could explain a frame, so if it doesn't, none does.
proof fn reaches_verdict(
  wiring: Wiring,
  received: [u64],
  marks: [u64],
  word: [u64],
  is_unexplained: Bool,
  is_faulty: Bool,
  wire: Int,
) {
  require is_row(received, wiring.wires), word.size == wiring.word_limbs()
  require is_repaired(wiring, converted(received, wiring.resting), marks, is_unexplained, wire)
  require is_read(wiring, marks, word, is_faulty, wiring.groups.size)
  claim if is_unexplained or is_faulty {
    is_beyond_repair(wiring, received)
  } else {
    explains(wiring, received, wire, word)
  }

  if is_unexplained or is_faulty {
    prove every other in no_wire..wiring.wires {
      every rival: List<u64> { not explains(wiring, received, other, rival) }
    } by {
      explains_marks(wiring, received, other, rival)
      if not is_unexplained {
        points_to_one_wire(wiring, converted(received, wiring.resting), wire, other)
        frames.misspelled_marks_spell_nothing(wiring, marks, rival)
      }
    }
  }
}

// The list has gained a frame for each chosen lane before the next one.
spec fn adds_frames(before: [Size], after: [Size], chosen: u64, first: Size, next: Int) -> Bool {
  rise_below(after, first + next) and every frame in 0..first + lanes {
    is_listed(after, frame)
      == if frame < first {
        is_listed(before, frame)
      } else {
        frame < first + next and has_bit(chosen, frame - first)
      }
  }
}

// The list has gained a repair for each chosen lane before the next one.
spec fn adds_repairs(
  before: [Repair],
  after: [Repair],
  chosen: u64,
  wrong_wires: [Size; lanes],
  first: Size,
  next: Int,
) -> Bool {
  rise_below(after.map(repair => repair.frame), first + next) and every frame in 0..first + lanes {
    wire_for(after, frame)
      == if frame < first {
        wire_for(before, frame)
      } else if frame < first + next {
        named_wire(chosen, wrong_wires, frame - first)
      } else {
        no_wire
      }
  }
}

proof fn names_one_more(before: [Repair], after: [Repair], frame: Size, wire: Size) {
  require rise_below(before.map(repair => repair.frame), frame),
    after == before + [Repair { frame, wire }]
  claim rise_below(after.map(repair => repair.frame), frame + 1)
  claim every other: Int {
    wire_for(after, other) == if other == frame { wire } else { wire_for(before, other) }
  }
}

proof fn adds_verdicts(
  wiring: Wiring,
  frames: [u64],
  broken: Int,
  before: Salvaged,
  after: Salvaged,
  data: [Limbs],
  verdicts: Verdicts,
  wrong_wires: [Size; lanes],
  first: Size,
  used: Size,
) {
  spec step = wiring.word_limbs()

  require before.accounts_for(wiring, frames, broken, first), used <= lanes
  require after.words.size == before.words.size + used * step,
    after.words[..before.words.size] == before.words
  require every lane in 0..used {
    row_at(after.words[before.words.size..], step, lane) == in_lane(data, lane)
  }

  require adds_frames(before.lost, after.lost, verdicts.lost, first, lanes)
  require adds_repairs(before.repairs, after.repairs, verdicts.repaired, wrong_wires, first, lanes)
  require every lane in 0..used {
    is_verdict(
      wiring,
      row_at(frames, wiring.frame_limbs(), first + lane),
      broken,
      in_lane(data, lane),
      named_wire(verdicts.repaired, wrong_wires, lane),
      has_bit(verdicts.lost, lane),
    )
  }

  require every lane in used..lanes {
    not has_bit(verdicts.repaired, lane) and not has_bit(verdicts.lost, lane)
  }

  claim after.accounts_for(wiring, frames, broken, first + used)

  limbs.rows_of_longer(before.words, after.words, step, first, used)
  prove every frame in after.lost { is_listed(after.lost, frame) and frame < first + used }
  prove every repair in after.repairs { wire_for(after.repairs, repair.frame) != no_wire }
}

// These are the lost frames before the limit that are dead.
spec fn are_dead_among(
  found: [Size],
  wiring: Wiring,
  stream: [u64],
  broken: Int,
  lost: [Size],
  limit: Int,
) -> Bool {
  rise_below(found, limit) and every index in 0..limit {
    is_listed(found, index)
      == (is_listed(lost, index)
        and is_dead(wiring, row_at(stream, wiring.frame_limbs(), index), broken))
  }
}

// No word explains a dead frame, so looking among the lost ones misses none.
proof fn dead_frames_are_lost(
  wiring: Wiring,
  stream: [u64],
  broken: Int,
  before: Salvaged,
  after: Salvaged,
  count: Size,
) {
  require can_ignore(wiring, broken), has_rows(stream, wiring.wires, count)
  require before.accounts_for(wiring, stream, broken, count)
  require after.words == before.words, after.repairs == before.repairs, after.lost == before.lost
  require are_dead_among(after.dead, wiring, stream, broken, before.lost, count)
  claim after.accounts_for(wiring, stream, broken, count)
  claim after.names_the_dead(wiring, stream, broken, count)

  step = wiring.frame_limbs()
  prove every index in 0..count {
    if is_dead(wiring, row_at(stream, step, index), broken) { is_listed(before.lost, index) }
  } by {
    frame = row_at(stream, step, index)
    dead.dead_is_beyond_repair_around(wiring, frame, broken)
    prove not explains_around(
      wiring,
      frame,
      broken,
      wire_for(before.repairs, index),
      row_at(before.words, wiring.word_limbs(), index),
    )
  }
}
