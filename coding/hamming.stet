// The arithmetic of a Hamming code over the groups' wires.
//
// Each guarded wire has its own nonzero column, with a bit for each check that covers it. So when
// one wire is wrong, the checks that disagree spell out its column. A check's own wire has the
// column with just its bit, and the groups' wires have the other numbers in order: 3, 5, 6, 7, 9…
//
// A strict bus has one more check, which covers its own wire and each code wire that's under an
// even number of the others. Then every guarded wire is under an odd number of checks. So two wrong
// wires make an even number disagree, and can't be taken for one.

part proofs/hamming

import ./limbs

// Whether the checks have an outcome for each code wire, for each check, and for "nothing is
// wrong".
pub spec fn are_enough(checks: Int, code_wires: Int) -> Bool {
  checks >= 0 and 1 << checks >= code_wires + checks + 1
}

// Takes the wires one at a time, and adds a check whenever there are too few.
pub spec fn fewest_checks(code_wires: Int) -> Int {
  claim are_enough(result, code_wires)

  if code_wires <= 0 { return 0 }
  if code_wires == 1 { return 2 }
  before = fewest_checks(code_wires - 1)
  if are_enough(before, code_wires) { before } else { before + 1 }
}

pub proof fn no_fewer_are_enough(checks: Int, code_wires: Int) {
  require are_enough(checks, code_wires)
  claim fewest_checks(code_wires) <= checks

  if code_wires > 0 { no_fewer_are_enough(checks, code_wires - 1) }
}

pub fn check_count(code_wires: Size) -> Size {
  claim result == fewest_checks(code_wires)
  claim never panics
  claim terminates

  var checks = 0
  while (1 << checks) - 1 < code_wires + checks { checks += 1 }

  checks
}

// The column of the nth code wire, counting from 1. It skips a power of two for each check so far.
pub spec fn nth_column(n: Int) -> Int {
  opaque

  if n <= 0 { 1 } else { n + fewest_checks(n) }
}

// The column of the code wire that follows the one with this column. Start from 1.
pub fn next_column(column: u64) -> u64 {
  require column >= 1
  claim every n: Size {
    if column == nth_column(n) { result == nth_column(n + 1) }
  } by {
    column_steps(n, column)
  }

  if (column + 1).is_power_of_two() { column + 2 } else { column + 1 }
}

// Whether a check covers the code wire with this column. The strict check has no bit in it.
pub spec fn is_under(column: u64, index: Int, is_strict_check: Bool) -> Bool {
  if is_strict_check {
    column != 0 and limbs.limb_parity(column) == 0
  } else {
    has_bit(column, index)
  }
}

pub inline fn covers(column: u64, index: Size, is_strict_check: Bool) -> Bool {
  require index < 64
  claim if column != 0 { result == is_under(column, index, is_strict_check) }

  if is_strict_check { limbs.limb_parity(column) == 0 } else { (column >> index) & 1 == 1 }
}
