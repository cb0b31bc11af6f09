// Why each value has just one pattern, and why the table holds it.

part of codebook

// The decoder's shortcut gives the plain sum.
pub proof fn spelling_is_read_back(pattern: u32, value: u32) {
  claim spells(pattern, value)
    == (is_spaced(pattern) and pattern < 1 << max_group_wires and value_of(pattern) == value)

  prove if is_spaced(pattern) and pattern < 1 << max_group_wires {
    worth(pattern) == value_of(pattern)
  } by bits
}

pub proof fn fits_its_group(pattern: u32, value: u32, bits: GroupBits) {
  require spells(pattern, value), value < 1 << bits
  claim pattern < 1 << group_wires(bits)

  cases bits
}

// Takes the heaviest wire that fits, again and again.
spec fn greedy(value: u32) -> u32 {
  var pattern = u32(0), rest = value
  for wire in reverse 0..max_group_wires {
    if rest >= weights[wire] {
      rest -%= weights[wire]
      pattern |= u32(1) <<% wire
    }
  }

  pattern
}

proof fn spelling_is_greedy(pattern: u32) {
  require is_spaced(pattern), pattern < 1 << max_group_wires
  claim pattern == greedy(value_of(pattern)) by bits
}

pub proof fn has_one_spelling(a: u32, b: u32, value: u32) {
  require spells(a, value), spells(b, value)
  claim a == b

  spelling_is_read_back(a, value)
  spelling_is_read_back(b, value)
  spelling_is_greedy(a)
  spelling_is_greedy(b)
}

proof fn appends_entry(table: [u8], size: Int, count: Int, pattern: u32) {
  require 1 <= size <= 3, table.size == count * size, pattern < 1 << (8 * size)

  spec longer = table + pattern.le_bytes()[..size]
  claim entry(longer, size, count) == pattern
  claim every done in 0..count { entry(longer, size, done) == entry(table, size, done) }
}
