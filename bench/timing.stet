// What the benchmarks share.

import quietwires { Bus }
import random

// A stream of this many bits fits in the cache, so the times are those of the code and not of
// memory.
const stream_bits = 1 << 19
const rounds = 200

pub fn random_words(bus: Bus) -> List<u64> {
  var rng = random.new(1)
  count = stream_bits / (64 * bus.wiring.word_limbs())
  spare = 64 * bus.wiring.word_limbs() - bus.wiring.data_bits
  List.filled_by(count * bus.wiring.word_limbs(), _ => rng.next() >> spare)
}

// The work says whether its answer was right, so that it can't be optimized away.
pub fn best_time<E>(count: Size, work: fn() -> Bool fails E) -> F64 fails E {
  var best = F64.infinity()
  for _ in 0..rounds {
    start = Clock.monotonic()
    if not work() { panic("a timed call gave a wrong answer") }
    best = min(best, (Clock.monotonic() - start).float_seconds())
  }

  best * 1e9 / F64(count)
}
