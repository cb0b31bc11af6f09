// Times a grounded bus against the one that isn't, on the same words and faults. It should take no
// longer.

import quietwires { Bus, Kind }
import ./timing { best_time, faults_for, random_words, show, time_dead, time_mending }

fn main() {
  for (data_bits, table_budget) in [(8, 256), (32, 1024), (64, 2), (512, 12_288), (8192, 2)] {
    for kind in Kind.all {
      Console.print("{data_bits} bits, {kind.name}".pad_end(28) + "  before   after   ratio")
      bus = quietwires.plan(data_bits, Int.max_value(), table_budget, kind)
      time_both(bus, bus.grounded())
      if kind is :strict and table_budget > 8 {
        Console.print("{data_bits} bits, floating high")
        time_both(bus, bus.grounded_floating_high())
      }
    }
  }
}

fn time_both(bus: Bus, grounded: Bus) {
  words = random_words(bus)
  count = words.size / bus.wiring.word_limbs()

  show(
    "encode",
    best_time(count, () => bus.encode(words).size > 0),
    best_time(count, () => grounded.encode(words).size > 0),
  )
  show(
    "count",
    best_time(count, () => bus.compare(words).coded.opposed == 0),
    best_time(count, () => grounded.compare(words).coded.opposed == 0),
  )
  for faults in faults_for(bus) {
    show(faults.name, time_mending(bus, words, faults), time_mending(grounded, words, faults))
  }

  show("dead", time_dead(bus, count), time_dead(grounded, count))
}
