// Why the mender finds the wrong wire whenever there's just one.

part of mender

// The syndrome has a bit for each of the first checks that's odd.
spec fn is_syndrome(wiring: Wiring, marks: [u64], syndrome: u64, count: Int) -> Bool {
  opaque

  0 <= count <= wiring.checks.size and every index in 0..64 {
    has_bit(syndrome, index) == (index < count and is_odd(marks, wiring.checks[index].covers))
  }
}

spec fn is_marked_shield(wiring: Wiring, marks: [u64], wire: Int) -> Bool {
  is_set(wiring.shields, wire) and is_set(marks, wire)
}

spec fn is_only_marked_shield(wiring: Wiring, marks: [u64], wire: Int) -> Bool {
  0 <= wire < wiring.wires and every other in 0..64 * marks.size {
    is_marked_shield(wiring, marks, other) == (other == wire)
  }
}

// No shield is marked in the first limbs.
spec fn has_clear_shields(wiring: Wiring, marks: [u64], count: Int) -> Bool {
  opaque

  if not (1 <= count <= min(marks.size, wiring.shields.size)) { return true }
  has_clear_shields(wiring, marks, count - 1) and marks[count - 1] & wiring.shields[count - 1] == 0
}

spec fn Symptoms.describe(self, wiring: Wiring, marks: [u64], lane: Int) -> Bool {
  0 <= lane < lanes
    and is_syndrome(wiring, marks, @syndromes[lane], wiring.checks.size)
    and (@marked_shields[lane] == 0) == has_clear_shields(wiring, marks, marks.size)
}

// The first checks cover the wire just where the syndrome has a bit.
spec fn has_column(wiring: Wiring, wire: Int, syndrome: u64, count: Int) -> Bool {
  opaque

  every index in 0..min(count, wiring.checks.size) {
    is_set(wiring.checks[index].covers, wire) == has_bit(syndrome, index)
  }
}

spec fn are_matches(wiring: Wiring, limb: Size, syndrome: u64, count: Int, matching: u64) -> Bool {
  opaque

  every k in 0..64 {
    has_bit(matching, k) == has_column(wiring, 64 * limb + k, syndrome, count)
  }
}

spec fn named_wire(repaired: u64, wrong_wires: [Size; lanes], lane: Int) -> Int {
  if has_bit(repaired, lane) { wrong_wires[lane] } else { no_wire }
}

// The wire that the symptoms point to has been inverted, unless they point to none.
spec fn is_repaired(
  wiring: Wiring,
  before: [u64],
  after: [u64],
  is_unexplained: Bool,
  wire: Int,
) -> Bool {
  opaque

  if is_unexplained {
    every other in no_wire..wiring.wires { not points_to(wiring, before, other) }
  } else {
    points_to(wiring, before, wire) and after == flipped(before, wire)
  }
}

proof fn adds_parity(wiring: Wiring, marks: [u64], syndrome: u64, index: Size, parity: u32) {
  require index < wiring.checks.size, is_syndrome(wiring, marks, syndrome, index)
  require parity == Int(is_odd(marks, wiring.checks[index].covers))
  claim is_syndrome(wiring, marks, syndrome | u64(parity) <<% index, index + 1)

  set_bit_if(syndrome, index, parity == 1)
}

proof fn counts_marked_shields(wiring: Wiring, marks: [u64], limb: Size, marked: u64) {
  require marks.size == wiring.frame_limbs(),
    limb < marks.size,
    marked == marks[limb] & wiring.shields[limb]

  spec first = 64 * limb + marked.trailing_zeros()
  spec second = 64 * limb + (marked & (marked -% 1)).trailing_zeros()
  claim if marked != 0 {
    first < 64 * limb + 64 and first < wiring.wires and is_marked_shield(wiring, marks, first)
  }

  claim if marked == 0 or marked.is_power_of_two() {
    every wire in 64 * limb..64 * limb + 64 {
      wire == first or not is_marked_shield(wiring, marks, wire)
    }
  } else {
    second != first and is_marked_shield(wiring, marks, second)
  }

  prove every wire in 64 * limb..64 * limb + 64 {
    is_marked_shield(wiring, marks, wire) == has_bit(marked, wire - 64 * limb)
  }

  limbs.lowest_bits(marked)
}

proof fn clear_shields_are_unmarked(wiring: Wiring, marks: [u64], count: Size) {
  require marks.size == wiring.frame_limbs(), count <= marks.size
  claim has_clear_shields(wiring, marks, count)
    == every wire in 0..64 * count { not is_marked_shield(wiring, marks, wire) }

  if count > 0 {
    clear_shields_are_unmarked(wiring, marks, count - 1)
    counts_marked_shields(wiring, marks, count - 1, marks[count - 1] & wiring.shields[count - 1])
  }
}

// A shield is under no check, and every other wire is under some.
proof fn reads_symptoms(wiring: Wiring, marks: [u64], syndrome: u64, wire: Int) {
  require marks.size == wiring.frame_limbs(), no_wire <= wire < wiring.wires
  require is_syndrome(wiring, marks, syndrome, wiring.checks.size)

  spec is_clear = has_clear_shields(wiring, marks, marks.size)
  claim points_to(wiring, marks, wire)
    == if wire == no_wire {
      syndrome == 0 and is_clear
    } else if syndrome == 0 {
      is_only_marked_shield(wiring, marks, wire)
    } else {
      is_clear and has_column(wiring, wire, syndrome, wiring.checks.size)
    }

  clear_shields_are_unmarked(wiring, marks, marks.size)
  limbs.lowest_bits(syndrome)
  prove (every check in wiring.checks { is_odd(marks, check.covers) == is_set(check.covers, wire) })
    == has_column(wiring, wire, syndrome, wiring.checks.size)
  prove every shield: Int {
    if is_set(wiring.shields, shield) { 0 <= shield < wiring.wires }
  }

  if wire == no_wire or is_set(wiring.shields, wire) {
    prove every check in wiring.checks { not is_set(check.covers, wire) }
    prove has_column(wiring, wire, syndrome, wiring.checks.size) == (syndrome == 0)
  } else {
    prove any check in wiring.checks { is_set(check.covers, wire) != is_set(check.covers, no_wire) }
    prove if syndrome == 0 { not has_column(wiring, wire, syndrome, wiring.checks.size) }
  }
}

proof fn narrows_matches(wiring: Wiring, limb: Size, syndrome: u64, index: Size, matching: u64) {
  require limb < wiring.frame_limbs(),
    index < wiring.checks.size,
    are_matches(wiring, limb, syndrome, index, matching)

  spec covers = wiring.checks[index].covers
  spec narrowed = matching & (covers[limb] ^ (((syndrome >> index) & 1) -% 1))
  claim are_matches(wiring, limb, syndrome, index + 1, narrowed)

  prove every k in 0..64 {
    has_bit(narrowed, k)
      == (has_bit(matching, k) and has_bit(covers[limb], k) == has_bit(syndrome, index))
  }

  prove every k in 0..64 { has_bit(covers[limb], k) == is_set(covers, 64 * limb + k) }
}

proof fn finds_match(wiring: Wiring, marks: [u64], limb: Size, syndrome: u64, matching: u64) {
  require syndrome != 0, is_syndrome(wiring, marks, syndrome, wiring.checks.size)
  require are_matches(wiring, limb, syndrome, wiring.checks.size, matching)

  spec first = 64 * limb + matching.trailing_zeros()
  claim if matching == 0 {
    every wire in 64 * limb..64 * limb + 64 {
      not has_column(wiring, wire, syndrome, wiring.checks.size)
    }
  } else {
    first < wiring.wires and has_column(wiring, first, syndrome, wiring.checks.size)
  }

  limbs.lowest_bits(matching)
  limbs.lowest_bits(syndrome)
  prove every wire in 64 * limb..64 * limb + 64 {
    has_column(wiring, wire, syndrome, wiring.checks.size) == has_bit(matching, wire - 64 * limb)
  }

  if matching != 0 {
    prove is_set(wiring.checks[syndrome.trailing_zeros()].covers, first)
  }
}
