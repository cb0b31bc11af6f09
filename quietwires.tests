test "a plan for 32 bits, with a kilobyte of table" {
  bus = plan(32, wire_budget: 64, table_budget: 1024)
  expect bus.wiring.diagram() == "ddddddd|ddddddddddddd|ddddddddddddd|ddddddddddddd|C|C|C|C|C|C"
  expect bus.wiring.wires == 61 and bus.codebook.table.size == 1024
}

test "a larger table buys a narrower cable" {
  (table_budget, wires) = each((2, 141), (8, 120), (32, 116), (256, 114), (12_288, 110))
  expect plan(64, wire_budget: 200, table_budget).wiring.wires == wires
}

test "a refusal says which budget is short" {
  expect plan(each(0, -1, Int.min_value()), 64, 1024) fails :no_data_bits
  expect plan(each(65, Int.max_value()), 64, 1024) fails :more_bits_than_wires
  expect plan(32, 64, each(1, 0, -1)) fails :needs_table_bytes(2)
  expect plan(32, 60, 1024) fails :needs_wires(61)
}

test "the smallest table may still need too many wires" {
  expect plan(32, 64, 1) fails :needs_table_bytes(2)
  expect plan(32, 64, 2) fails :needs_wires(75)
  expect plan(32, 64, 31) fails :needs_wires(65)
  expect plan(32, 64, 32).wiring.wires == 63
}

test "a width that no machine could plan is refused, even with no limit on wires" {
  data_bits = each(1 << 48, (1 << 56) + 1, Int.max_value())
  expect plan(data_bits, Int.max_value(), each(0, 1024)) fails :too_many_bits
}

test "a word of more than 1,048,576 bits is refused, whatever its budgets" {
  expect plan(1_048_577, 1_048_577, 0) fails :too_many_bits
  expect plan(1_048_577, Int.max_value(), 196_608) fails :too_many_bits
  expect plan(4_294_967_295, 4_294_967_295, 196_608) fails :too_many_bits
  expect plan(1_048_577, 1_048_576, 1024) fails :more_bits_than_wires
  expect plan(1_048_576, 1_048_576, 0) fails :needs_table_bytes(2)
}

fn refusal(data_bits: Int, wire_budget: Int, table_budget: Int) -> Text {
  _ = plan(data_bits, wire_budget, table_budget) catch e { return "{e}" }
  "planned"
}

test refusal {
  0, 64, 1024         => "a word needs at least one bit"
  65, 64, 1024        => "the wire budget is too small even for an uncoded cable"
  64, 64, 1024        => "with this table budget, the best layout needs 113 wires"
  32, 70, 1           => "the smallest table needs a budget of 2 bytes"
  1 << 48, 1 << 50, 2 => "a word can't have more than 1048576 bits"
  1, 5, 2             => "planned"
}

test "a failure's text says what's wrong with a stream, and where" {
  expect "{BadStream.incomplete}" == "the stream ends partway through a word or frame"
  expect "{BadStream.too_wide(3)}" == "word or frame 3 has a bit set beyond its width"
  expect "{BeyondRepair { frame: 70 }}" == "frame 70 has more than one wrong wire"
}

test "a plan keeps to both budgets, and needs every wire that it takes" (bits: u8, bytes: u16) {
  data_bits = Int(bits) + 1
  table_budget = Int(bytes) + 2
  bus = plan(data_bits, Int.max_value(), table_budget)
  wires = bus.wiring.wires
  expect bus.wiring.data_bits == data_bits and bus.codebook.table.size <= table_budget
  expect plan(data_bits, wires, bus.codebook.table.size) == bus
  expect plan(data_bits, wires - 1, table_budget) fails :needs_wires(needed) and needed == wires
}
