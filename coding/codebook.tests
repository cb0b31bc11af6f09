// Every pattern on this many wires that has no two marks side by side, in increasing order.
fn spaced_patterns(wires: Int) -> List<u32> {
  if wires <= 0 { return [0] }
  top = u32(1) << (wires - 1)
  spaced_patterns(wires - 1) + spaced_patterns(wires - 2).map(rest => top | rest)
}

test "a table of three bits, worked by hand" {
  expect Codebook(3).table == [0b0000, 0b0001, 0b0010, 0b0100, 0b0101, 0b1000, 0b1001, 0b1010]
}

test "a group has enough wires, and none to spare" {
  bits = each(1..=max_group_bits)
  expect spaced_patterns(group_wires(bits)).size >= 1 << bits
  expect spaced_patterns(group_wires(bits) - 1).size < 1 << bits
}

test "every entry of every table is spaced, fits its group and reads back" {
  bits = each(1..=max_group_bits)
  codebook = Codebook(bits)
  expect codebook.table.size == table_bytes(bits)
  for value, pattern in spaced_patterns(group_wires(bits))[..1 << bits] {
    expect codebook.pattern(u32(value)) == pattern
    expect value_of(pattern) == value
  }
}

test "a spaced pattern that no group uses reads as too large a value" {
  for value, pattern in spaced_patterns(max_group_wires) { expect value_of(pattern) == value }
}
