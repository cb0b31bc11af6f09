// Times a strict bus against a plain one, on the same words and faults. It should take at most
// about twice as long.

import quietwires
import ./timing { time_both }

fn main() {
  for (data_bits, table_budget) in [(8, 256), (32, 1024), (64, 32), (512, 12_288), (8192, 12_288)] {
    plain = quietwires.plan(data_bits, Int.max_value(), table_budget)
    strict = quietwires.plan(data_bits, Int.max_value(), table_budget, :strict)
    Console.print("{data_bits} bits".pad_end(28) + "   plain  strict   ratio   (ns a word)")
    time_both(plain, strict)
  }
}
