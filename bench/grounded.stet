// Times a grounded bus against the one that isn't, on the same words and faults. It should take no
// longer.

import quietwires { Kind }
import ./timing { time_both }

fn main() {
  for (data_bits, table_budget) in [(8, 256), (32, 1024), (64, 2), (512, 12_288), (8192, 2)] {
    for kind in Kind.all {
      Console.print("{data_bits} bits, {kind.name}".pad_end(28) + "  before   after   ratio")
      bus = quietwires.plan(data_bits, Int.max_value(), table_budget, kind)
      time_both(bus, bus.grounded())
      if kind is :strict and table_budget > 8 {
        Console.print("{data_bits} bits, floating high")
        time_both(bus, bus.grounded_floating_high())
      }
    }
  }
}
