// The checks that cover a wire, as the bits of a number.
fn Wiring.column(self, wire: Size) -> Int {
  var column = 0
  for index, check in @checks { column += Int(limbs.get_bit(check.covers, wire)) << index }
  column
}

test "a cable of two groups, worked by hand" {
  wiring = lay_out([2, 1], :plain)
  expect wiring.diagram() == "ddd|d|C|C|C"
  expect wiring.groups[1] == Group { first_bit: 2, bits: 1, first_wire: 4, wires: 1 }
  expect List.filled_by(11, wire => wiring.column(wire)) == [3, 5, 6, 0, 7, 0, 1, 0, 2, 0, 4]
}

test "the same cable with a strict check, worked by hand" {
  wiring = lay_out([2, 1], :strict)
  expect wiring.diagram() == "ddd|d|C|C|C|C"
  expect List.filled_by(13, wire => wiring.column(wire))
    == [11, 13, 14, 0, 7, 0, 1, 0, 2, 0, 4, 0, 8]
}

test "the cable is as wide as the planner counted, with a shield between every two parts" (
  first: GroupBits,
  others: List<GroupBits>,
) {
  sizes = others + [first]
  (kind, extra_wires) = each((Kind.plain, 0), (Kind.strict, 2))
  wiring = lay_out(sizes, kind)
  expect wiring.wires == grouping.cable_wires(sizes) + extra_wires
    and wiring.data_bits == sizes.sum()

  parts = sizes.map(bits => "d".repeat(group_wires(bits))) + wiring.checks.map(_ => "C".repeat(1))
  expect wiring.diagram() == parts.join("|")
}

test "every wire but a shield has a column of its own" (first: GroupBits, others: List<GroupBits>) {
  wiring = lay_out(others + [first], each(Kind.all))
  var seen = Set.of([0])
  for wire in 0..wiring.wires {
    column = wiring.column(wire)
    if wiring.role(wire) is :shield { expect column == 0 } else { expect not seen.has(column) }
    seen.add(column)
  }
}

test "a column is traced to its wire, and any other syndrome to none" (
  first: GroupBits,
  others: List<GroupBits>,
) {
  wiring = lay_out(others + [first], each(Kind.all))
  owners = Map.of_pairs(List.filled_by(wiring.wires, wire => (wiring.column(wire), wire)))
  for syndrome in 1..1 << wiring.checks.size {
    expect wire_with_column(wiring, u64(syndrome)) == owners.get(syndrome)
  }
}
