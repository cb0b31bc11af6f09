// Grounds the widest bus, and the strict ones that are at the edge of what can be grounded.

import quietwires { CantGround }
import ./last_wire { expect_last_wire_is_mended, extreme_words }

fn main() {
  ground_widest()
  ground_full_layouts()
}

fn ground_widest() {
  bus = quietwires.plan(1_048_576, 1_572_905, 49_152).grounded()
  wires = bus.wiring.wires
  shields = List.filled_by(wires, wire => wire).filter(wire => bus.wiring.role(wire) is :shield)
  if wires != 1_572_905 or shields.size != 87_401 { panic("the widest layout has changed") }

  for word in extreme_words(bus) {
    frame = bus.encode(word)
    if shields.any(wire => (frame[wire / 64] >> (wire % 64)) & 1 == 1) { panic("a shield is high") }
  }

  expect_last_wire_is_mended(bus)
}

// Tries every width that README.md says a strict bus can't be grounded at, and its neighbors.
fn ground_full_layouts() {
  for checks in 4..=20 {
    full = 2.pow(checks) - checks - 1
    if can_ground(full, 2) or can_ground(full, 7) { panic("{full} bits should be refused") }
    if not (can_ground(full, 8) and can_ground(full - 1, 2) and can_ground(full + 1, 2)) {
      panic("a bus of about {full} bits should be grounded")
    }
  }
}

fn can_ground(data_bits: Int, table_budget: Int) -> Bool {
  bus = quietwires.plan(data_bits, Int.max_value(), table_budget, :strict)
  _ = bus.grounded() catch CantGround {} { return false }
  true
}
