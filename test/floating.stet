// Lets the widest bus float high, and wide ones with each size of table.

import quietwires { Bus }
import ./last_wire { expect_last_wire_is_mended }

fn main() {
  widest = quietwires.plan(1_048_576, 1_572_907, 49_152, :strict).grounded_floating_high()
  expect_unplugged_is_dead(widest)
  expect_last_wire_is_mended(widest)

  // Every remainder of the width by a group's size comes up, for each of these tables.
  for table_budget in [32, 256, 1024, 4096, 12_288, 49_152, 196_608] {
    for data_bits in 5000..5016 {
      bus = quietwires.plan(data_bits, Int.max_value(), table_budget, :strict)
      expect_unplugged_is_dead(bus.grounded_floating_high())
    }
  }
}

fn expect_unplugged_is_dead(bus: Bus) {
  var frame = List.filled(bus.wiring.frame_limbs(), u64(0))
  for wire in 0..bus.wiring.wires {
    if bus.wiring.role(wire) is not :shield { bus.flip(edit frame, 0, wire) }
  }

  if bus.mend_lossy(frame).dead != [0] { panic("a floating cable wasn't called dead") }
}
