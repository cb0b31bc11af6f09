// Why marking the groups and then the checks makes a word's frame.

part of encoder

// The first groups have their patterns, and nothing else is marked.
spec fn has_groups(wiring: Wiring, marks: [u64], word: [u64], count: Int) -> Bool {
  opaque

  0 <= count <= wiring.groups.size
    and (every wire: Int {
      if is_set(marks, wire) {
        any at in 0..count { wiring.groups[at].has_wire(wire) }
      }
    })
    and every at in 0..count {
      group = wiring.groups[at]
      spells(field(marks, group.first_wire, group.wires), field(word, group.first_bit, group.bits))
    }
}

// Every group has its pattern, the first checks are even, and nothing else is marked.
spec fn has_checks(wiring: Wiring, marks: [u64], word: [u64], count: Int) -> Bool {
  opaque

  0 <= count <= wiring.checks.size
    and (every wire: Int {
      if is_set(marks, wire) {
        is_code(wiring.groups, wire) or any at in 0..count { wiring.checks[at].wire == wire }
      }
    })
    and spells_word(wiring, marks, word)
    and every at in 0..count { not is_odd(marks, wiring.checks[at].covers) }
}

proof fn adds_group(
  wiring: Wiring,
  before: [u64],
  after: [u64],
  word: [u64],
  at: Int,
  pattern: u32,
) {
  require 0 <= at < wiring.groups.size, has_groups(wiring, before, word, at)

  spec group = wiring.groups[at]

  require spells(pattern, field(word, group.first_bit, group.bits))
  require if pattern < 1 << group.wires {
    adds_field(before, after, group.first_wire, group.wires, pattern)
  }

  claim has_groups(wiring, after, word, at + 1)

  fits_its_group(pattern, field(word, group.first_bit, group.bits), group.bits)

  limbs.field_is(after, group.first_wire, group.wires, pattern)
  prove every earlier in 0..at {
    field(after, wiring.groups[earlier].first_wire, wiring.groups[earlier].wires)
      == field(before, wiring.groups[earlier].first_wire, wiring.groups[earlier].wires)
  } by {
    limbs.same_field(after, before, wiring.groups[earlier].first_wire, wiring.groups[earlier].wires)
  }
}

proof fn adds_check(
  wiring: Wiring,
  before: [u64],
  after: [u64],
  word: [u64],
  at: Int,
  parity: u32,
) {
  require 0 <= at < wiring.checks.size, has_checks(wiring, before, word, at)

  spec check = wiring.checks[at]

  require parity == Int(is_odd(before, check.covers)),
    adds_field(before, after, check.wire, 1, parity)

  claim has_checks(wiring, after, word, at + 1)

  prove not is_code(wiring.groups, check.wire)

  prove every group in wiring.groups {
    field(after, group.first_wire, group.wires) == field(before, group.first_wire, group.wires)
  }

  prove every done in 0..at + 1 { not is_odd(after, wiring.checks[done].covers) } by {
    limbs.parity_follows_bit(before, after, wiring.checks[done].covers, check.wire)
  }
}

proof fn marks_make_frame(wiring: Wiring, marks: [u64], word: [u64]) {
  require has_checks(wiring, marks, word, wiring.checks.size)
  require marks.size == wiring.frame_limbs(), is_row(word, wiring.data_bits)
  claim is_frame_for(wiring, converted(marks, wiring.resting), word)

  levels.inverts_high_wires(marks, wiring.resting, wiring.wires)
}

proof fn adds_frames(
  wiring: Wiring,
  before: [u64],
  after: [u64],
  words: [u64],
  added: [Limbs],
  first: Size,
  used: Size,
) {
  spec step = wiring.frame_limbs()

  require before.size == first * step,
    after.size == before.size + used * step,
    after[..before.size] == before
  require are_frames_for(wiring, before, words, first)
  require every lane in 0..used {
    row_at(after[before.size..], step, lane) == in_lane(added, lane)
  }

  require every lane in 0..used {
    is_frame_for(wiring, in_lane(added, lane), row_at(words, wiring.word_limbs(), first + lane))
  }

  claim are_frames_for(wiring, after, words, first + used)

  limbs.rows_of_longer(before, after, step, first, used)
}
