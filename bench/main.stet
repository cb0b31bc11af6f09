// Times planning, encoding, mending and counting, on random words of several widths.

import quietwires { Bus }
import random

// A stream of this many bits fits in the cache, so the times are those of the code and not of
// memory.
const stream_bits = 1 << 19
const rounds = 200

fn main() {
  Console.print(" bits  table  wires    plan  encode    mend  all hit   count   (ns a word)")
  for (data_bits, table_budget) in [(8, 256), (32, 1024), (64, 32), (64, 12_288), (512, 12_288)] {
    start = Clock.monotonic()
    bus = quietwires.plan(data_bits, Int.max_value(), table_budget)
    planning = Clock.monotonic() - start

    var line = "{data_bits}".pad_start(5) + "{table_budget}".pad_start(7)
    line.add("{bus.wiring.wires}".pad_start(7) + "{planning.micros()}us".pad_start(8))
    for time in time_streams(bus) { line.add(time.to_fixed(1).pad_start(8)) }
    Console.print(line)
  }
}

fn time_streams(bus: Bus) -> [F64; 4] {
  var rng = random.new(1)
  count = stream_bits / (64 * bus.wiring.word_limbs())
  spare = 64 * bus.wiring.word_limbs() - bus.wiring.data_bits
  words = List.filled_by(count * bus.wiring.word_limbs(), _ => rng.next() >> spare)
  frames = bus.encode(words)
  var damaged = copy frames
  for frame in 0..count { bus.flip(edit damaged, frame, rng.below(bus.wiring.wires)) }

  [
    best_time(count, () => bus.encode(words).size == frames.size),
    best_time(count, () => bus.mend(frames).repairs.is_empty()),
    best_time(count, () => bus.mend(damaged).repairs.size == count),
    best_time(count, () => bus.compare(words).coded.opposed == 0),
  ]
}

// The work says whether its answer was right, so that it can't be optimized away.
fn best_time<E>(count: Size, work: fn() -> Bool fails E) -> F64 fails E {
  var best = F64.infinity()
  for _ in 0..rounds {
    start = Clock.monotonic()
    if not work() { panic("a timed call gave a wrong answer") }
    best = min(best, (Clock.monotonic() - start).float_seconds())
  }

  best * 1e9 / F64(count)
}
