// The arithmetic of a Hamming code over the groups' wires.
//
// Each guarded wire has its own nonzero column, with a bit for each check that covers it. So when
// one wire is wrong, the checks that disagree spell out its column. A check's own wire has the
// column with just its bit, and the groups' wires have the other numbers in order: 3, 5, 6, 7, 9…

// The fewest checks that have a column for each of these wires, and for each check.
pub fn check_count(code_wires: Size) -> Size {
  var checks = 0
  while (1 << checks) - 1 < code_wires + checks { checks += 1 }
  checks
}

// The column of the code wire that follows the one with this column. Start from 1.
pub fn next_column(column: u64) -> u64 {
  require column >= 1

  if (column + 1).is_power_of_two() { column + 2 } else { column + 1 }
}
