// Times planning, encoding, mending and counting, on random words of several widths.

import quietwires { Bus }
import random
import ./timing { best_time, random_words }

fn main() {
  Console.print(" bits  table  wires    plan  encode    mend  all hit   count   (ns a word)")
  for (data_bits, table_budget) in [(8, 256), (32, 1024), (64, 32), (64, 12_288), (512, 12_288)] {
    start = Clock.monotonic()
    bus = quietwires.plan(data_bits, Int.max_value(), table_budget)
    planning = Clock.monotonic() - start

    var line = "{data_bits}".pad_start(5) + "{table_budget}".pad_start(7)
    line.add("{bus.wiring.wires}".pad_start(7) + "{planning.micros()}us".pad_start(8))
    for time in time_streams(bus) { line.add(time.to_fixed(1).pad_start(8)) }
    Console.print(line)
  }
}

fn time_streams(bus: Bus) -> [F64; 4] {
  var rng = random.new(2)
  words = random_words(bus)
  count = words.size / bus.wiring.word_limbs()
  frames = bus.encode(words)
  var damaged = copy frames
  for frame in 0..count { bus.flip(edit damaged, frame, rng.below(bus.wiring.wires)) }

  [
    best_time(count, () => bus.encode(words).size == frames.size),
    best_time(count, () => bus.mend(frames).repairs.is_empty()),
    best_time(count, () => bus.mend(damaged).repairs.size == count),
    best_time(count, () => bus.compare(words).coded.opposed == 0),
  ]
}
