// The codebook for one group of wires.
//
// A value's pattern is its Zeckendorf form: a mark for each Fibonacci number in the greedy sum that
// makes the value. No two marks are ever side by side, which is what keeps the cable quiet. A
// value has the same pattern in a group of any size, so one table serves all of a layout's groups.

part proofs/codebook

pub const max_group_bits = 16
pub const max_group_wires = 23

pub type GroupBits = Int where 1 <= it <= max_group_bits
pub type GroupWires = Int where 1 <= it <= max_group_wires

// What a mark on each of a group's wires is worth.
pub const weights: [u32; max_group_wires] = [
  1, 2, 3, 5, 8, 13, 21, 34, 55, 89, 144, 233, 377, 610, 987, 1597, 2584, 4181, 6765, 10_946,
  17_711, 28_657, 46_368,
]

// The fewest wires that have a pattern for every value of this many bits.
pub table group_wires(bits: GroupBits) -> GroupWires {
  1  => 1
  2  => 3
  3  => 4
  4  => 6
  5  => 7
  6  => 9
  7  => 10
  8  => 12
  9  => 13
  10 => 15
  11 => 16
  12 => 17
  13 => 19
  14 => 20
  15 => 22
  16 => 23
}

// The bytes of lookup table that groups of up to this many bits need.
pub fn table_bytes(bits: GroupBits) -> Size { entry_bytes(bits) * (1 << bits) }

fn entry_bytes(bits: GroupBits) -> Size { group_wires(bits).ceil_div(8) }

pub spec fn is_spaced(pattern: u32) -> Bool { pattern & (pattern >> 1) == 0 }

// The weights of a pattern's marks, added up.
spec fn worth(pattern: u32) -> Int {
  var sum = 0
  for wire in 0..max_group_wires {
    if has_bit(pattern, wire) { sum += weights[wire] }
  }

  sum
}

// The pattern has no marks side by side, and its marks add up to the value.
pub spec fn spells(pattern: u32, value: u32) -> Bool {
  opaque

  is_spaced(pattern) and pattern < 1 << max_group_wires and worth(pattern) == value
}

pub spec fn is_in_codebook(pattern: u32, bits: GroupBits) -> Bool {
  opaque

  is_spaced(pattern) and value_of(pattern) < 1 << bits
}

// Whether this is the pattern of some value of this many bits.
pub fn has_pattern(pattern: u32, bits: GroupBits) -> Bool {
  claim result == is_in_codebook(pattern, bits)

  pattern & (pattern >> 1) == 0 and value_of(pattern) < 1 << bits
}

// The table has the pattern of each value in turn, in entry_bytes bytes with the lowest first.
pub type Codebook {
  pub readonly bits: GroupBits,
  pub readonly entry_bytes: Size,
  pub readonly table: List<u8>,
}
  claim 1 <= @entry_bytes <= 3 and @table.size == @entry_bytes * (1 << @bits)
  claim every value in 0..1 << @bits { spells(entry(@table, @entry_bytes, value), u32(value)) }

spec fn entry(table: [u8], size: Int, value: Int) -> u32 {
  opaque

  match size {
    1 => byte_at(table, value)
    2 => byte_at(table, 2 * value) + 256 * byte_at(table, 2 * value + 1)
    else => byte_at(table, 3 * value)
      + 256 * byte_at(table, 3 * value + 1)
      + 65_536 * byte_at(table, 3 * value + 2)
  }
}

spec fn byte_at(table: [u8], at: Int) -> u32 { table.get(at) else 0 }

pub fn Codebook.new(bits: GroupBits) -> Codebook {
  claim result.bits == bits and result.table.size == table_bytes(bits)

  size = entry_bytes(bits)
  var table = List<u8>()
  for value in 0..1 << bits {
    invariant every done in 0..value { spells(entry(table, size, done), u32(done)) }

    pattern = pattern_of(u16(value))
    proof fits_its_group(pattern, u32(value), bits)
    proof appends_entry(table, size, value, pattern)
    table.extend(pattern.le_bytes()[..size])
  }

  Codebook { bits, entry_bytes: size, table }
}

// Looks up the marks for a value, with the group's first wire in the lowest bit.
pub inline fn Codebook.pattern(self, value: u32) -> u32 {
  claim if value < 1 << @bits { spells(result, value) }

  at = Int(value)
  prove if value < 1 << @bits { spells(entry(@table, @entry_bytes, at), value) }
  match @entry_bytes {
    1 => @table[at]
    2 => @table.load_le16(2 * at)
    else => u32(@table.load_le16(3 * at)) | u32(@table[3 * at + 2]) << 16
  }
}

fn pattern_of(value: u16) -> u32 {
  claim spells(result, value) by bits
  claim result & (result >> 1) == 0 by bits
  claim every bits in 1..17 {
    if value < 1 << bits { result >> group_wires(bits) == 0 }
  } by bits

  claim value_of(result) == value by bits

  var pattern = u32(0), rest = u32(value)
  for wire in reverse 0..max_group_wires {
    if rest >= weights[wire] {
      rest -= weights[wire]
      pattern |= u32(1) << wire
    }
  }

  pattern
}

// Adds up the weights of a pattern's marks. It takes no table, so it can run in vector lanes.
//
// Each nibble is added up as if it were the first, and then each byte. A part that really starts n
// wires up is worth F(n + 1) times that sum, plus F(n) times the sum that it has with each weight
// moved back a place (1, 1, 2, 3…), where F(n) is the nth Fibonacci number. No field overflows into
// the next, and the wrapping operators only spare the lanes their guards.
pub inline fn value_of(pattern: u32) -> u32 {
  second = (pattern >> 1) & 0x11_1111
  third = (pattern >> 2) & 0x11_1111
  fourth = (pattern >> 3) & 0x11_1111
  nibbles = pattern -% third -% fourth *% 3
  nibbles_back = nibbles -% second -% third -% fourth *% 2

  high = (nibbles >> 4) & 0x0f_0f0f
  high_back = (nibbles_back >> 4) & 0x0f_0f0f
  bytes = (nibbles & 0x0f_0f0f) +% high *% 5 +% high_back *% 3
  bytes_back = (nibbles_back & 0x0f_0f0f) +% high *% 3 +% high_back *% 2

  middle = ((bytes >> 8) & 0xff) *% 34 +% ((bytes_back >> 8) & 0xff) *% 21
  top = (bytes >> 16) *% 1597 +% (bytes_back >> 16) *% 987
  (bytes & 0xff) +% middle +% top
}
