test "a plan for 32 bits, with a kilobyte of table" {
  bus = plan(32, wire_budget: 64, table_budget: 1024)
  expect bus.wiring.diagram() == "ddddddd|ddddddddddddd|ddddddddddddd|ddddddddddddd|C|C|C|C|C|C"
  expect bus.wiring.wires == 61 and bus.codebook.table.size == 1024
}

test "a larger table buys a narrower cable" {
  (table_budget, wires) = each((2, 141), (8, 120), (32, 116), (256, 114), (12_288, 110))
  expect plan(64, wire_budget: 200, table_budget).wiring.wires == wires
}

test "a refusal says which budget is short" {
  expect plan(each(0, -1, Int.min_value()), 64, 1024) fails :no_data_bits
  expect plan(each(65, Int.max_value()), 64, 1024) fails :more_bits_than_wires
  expect plan(32, 64, each(1, 0, -1, Int.min_value())) fails :needs_table_bytes(2, some(32))
  expect plan(32, 60, 1024) fails :needs_wires(61, some(12_288))
}

test "the smallest table may still need too many wires" {
  expect plan(32, 64, 1) fails :needs_table_bytes(2, some(32))
  expect plan(32, 64, 2) fails :needs_wires(75, some(32))
  expect plan(32, 64, 31) fails :needs_wires(65, some(32))
  expect plan(32, 64, 32).wiring.wires == 63
}

test "a refusal names the least table budget that would do, or that none would" {
  expect plan(32, 75, 1) fails :needs_table_bytes(2, some(2))
  expect plan(64, 110, 1024) fails :needs_wires(113, some(12_288))
  expect plan(64, 109, 12_288) fails :needs_wires(110, some(49_152))
  expect plan(32, 59, 1024) fails :needs_wires(61, some(196_608))
  expect plan(64, 108, 1024) fails :needs_wires(113, none)
  expect plan(64, 108, Int.max_value()) fails :needs_wires(109, none)
  expect plan(32, 58, 1) fails :needs_table_bytes(2, none)
}

test "a width that no machine could plan is refused, even with no limit on wires" {
  data_bits = each(1 << 48, (1 << 56) + 1, Int.max_value())
  expect plan(data_bits, Int.max_value(), each(0, 1024)) fails :too_many_bits
}

test "a word of more than 1,048,576 bits is refused, whatever its budgets" {
  expect plan(1_048_577, 1_048_577, 0) fails :too_many_bits
  expect plan(1_048_577, Int.max_value(), 196_608) fails :too_many_bits
  expect plan(4_294_967_295, 4_294_967_295, 196_608) fails :too_many_bits
  expect plan(1_048_577, 1_048_576, 1024) fails :more_bits_than_wires
  expect plan(1_048_576, Int.max_value(), 0) fails :needs_table_bytes(2, some(2))
}

fn refusal(data_bits: Int, wire_budget: Int, table_budget: Int, kind: Kind = :plain) -> Text {
  _ = plan(data_bits, wire_budget, table_budget, kind) catch e { return "{e}" }
  "planned"
}

test refusal {
  0, 64, 1024         => "a word needs at least one bit"
  65, 64, 1024        => "the wire budget is too small even for an uncoded cable"
  1 << 48, 1 << 50, 2 => "a word can't have more than 1048576 bits"
  1, 5, 2             => "planned"
}

test "a refusal's text ends with the table budget that would do" {
  expect refusal(32, 64, 1)
    == "the smallest table needs a budget of 2 bytes; a table budget of 32 bytes would be enough"
  expect refusal(32, 70, 1)
    == "the smallest table needs a budget of 2 bytes; a table budget of 8 bytes would be enough"
  expect refusal(32, 58, 1)
    == "the smallest table needs a budget of 2 bytes; no table budget would be enough"
  expect refusal(32, 64, 2)
    == "with this table budget, the best layout needs 75 wires; "
      + "a table budget of 32 bytes would be enough"
  expect refusal(64, each(64, 108), 1024)
    == "with this table budget, the best layout needs 113 wires; no table budget would be enough"
}

test "a failure's text says what's wrong with a stream, and where" {
  expect "{BadStream.incomplete}" == "the stream ends partway through a word or frame"
  expect "{BadStream.too_wide(3)}" == "word or frame 3 has a bit set beyond its width"
  expect "{BeyondRepair { frame: 70 }}" == "frame 70 has more than one wrong wire"
  expect "{DeadFrame { frame: 3, level: :low }}" == "frame 3 is dead: every wire is low"
  expect "{DeadFrame { frame: 0, level: :high }}" == "frame 0 is dead: every wire is high"
  expect "{BadWire.not_strict}" == "only a strict bus can mend around a broken wire"
  expect "{BadWire.no_such_wire(63)}" == "the cable has no wire 63"
}

test "a plan keeps to both budgets, and needs every wire that it takes" (bits: u8, bytes: u16) {
  kind = each(Kind.all)
  data_bits = Int(bits) + 1
  table_budget = Int(bytes) + 2
  bus = plan(data_bits, Int.max_value(), table_budget, kind)
  wires = bus.wiring.wires
  expect bus.wiring.data_bits == data_bits and bus.codebook.table.size <= table_budget
  expect plan(data_bits, wires, bus.codebook.table.size, kind) == bus
  expect plan(data_bits, wires - 1, table_budget, kind) fails :needs_wires(needed, _)
    and needed == wires
}

test "planning again bears out a refusal's table budget" (bits: u8, spare: u8, bytes: u16) {
  kind = each(Kind.all)
  data_bits = Int(bits) + 1

  // The wire budget runs from one that no table meets to one that every table does.
  fewest = plan(data_bits, Int.max_value(), Int.max_value(), kind).wiring.wires
  most = plan(data_bits, Int.max_value(), 2, kind).wiring.wires
  wire_budget = fewest - 1 + Int(spare) % (most - fewest + 2)

  _ = plan(data_bits, wire_budget, each(0, 2, Int(bytes)), kind) catch e {
    match e {
      :needs_table_bytes(_, some(enough)) | :needs_wires(_, some(enough)) => {
        expect plan(data_bits, wire_budget, enough, kind) succeeds
        expect plan(data_bits, wire_budget, enough - 1, kind) fails
      }
      :needs_table_bytes(_, none) | :needs_wires(_, none) => expect wire_budget < fewest
      else => panic("only a budget can be short")
    }

    return
  }
}

test "strict plans" {
  bus = plan(32, 64, 1024, :strict)
  expect bus.wiring.diagram() == "ddddddd|ddddddddddddd|ddddddddddddd|ddddddddddddd|C|C|C|C|C|C|C"
  expect bus.wiring.wires == 63 and bus.codebook.table.size == 1024
  expect bus.wiring.kind is :strict and plan(32, 64, 1024).wiring.kind is :plain
  expect plan(1, 7, 2, :strict).wiring.wires == 7
  expect plan(8, 22, 256, :strict).wiring.wires == 22
  expect plan(64, 112, 12_288, :strict).wiring.wires == 112
}

test "a strict plan's refusal counts its two extra wires" {
  expect plan(32, 64, 32).wiring.wires == 63 and plan(32, 64, 256, :strict).wiring.wires == 64
  expect refusal(32, 64, 32, :strict)
    == "with this table budget, the best layout needs 65 wires; "
      + "a table budget of 256 bytes would be enough"
  expect refusal(32, 64, 1, :strict)
    == "the smallest table needs a budget of 2 bytes; a table budget of 256 bytes would be enough"
  expect refusal(32, 60, 1024, :strict)
    == "with this table budget, the best layout needs 63 wires; no table budget would be enough"
}

test "a strict plan's refusals come in the same order" {
  expect plan(0, Int.min_value(), 0, :strict) fails :no_data_bits
  expect plan(1_048_577, each(Int.min_value(), 1_048_576), 0, :strict) fails :more_bits_than_wires
  expect plan(1_048_577, 1_048_577, 0, :strict) fails :too_many_bits
  expect plan(1, 1, 1, :strict) fails :needs_table_bytes(2, none)
  expect plan(1, each(1, 6), 2, :strict) fails :needs_wires(7, none)
}
