// What the benchmarks share with each other.

import quietwires { Bus }
import random

// A stream of this many bits fits in the cache, so the times are those of the code and not of
// memory.
const stream_bits = 1 << 19
const rounds = 200

pub fn random_words(bus: Bus) -> List<u64> {
  var rng = random.new(1)
  count = stream_bits / (64 * bus.wiring.word_limbs())
  spare = 64 * bus.wiring.word_limbs() - bus.wiring.data_bits
  List.filled_by(count * bus.wiring.word_limbs(), _ => rng.next() >> spare)
}

// The work says whether its answer was right, so that it can't be optimized away.
pub fn best_time<E>(count: Size, work: fn() -> Bool fails E) -> F64 fails E {
  var best = F64.infinity()
  for _ in 0..rounds {
    start = Clock.monotonic()
    if not work() { panic("a timed call gave a wrong answer") }
    best = min(best, (Clock.monotonic() - start).float_seconds())
  }

  best * 1e9 / F64(count)
}

// The wires that are wrong in every frame. A strict bus is told of the broken one.
pub data Faults { name: Text, wrong: List<Size> = [], broken: Size? = none }

// These try both ends of the groups, a shield and a check.
fn faults_for(bus: Bus) -> List<Faults> {
  last = bus.wiring.checks[0].wire - 2
  shield = last + 1
  [
    Faults { name: "no faults" },
    Faults { name: "one wrong", wrong: [last] },
    Faults { name: "two wrong, first", wrong: [0, 2] },
    Faults { name: "two wrong, last", wrong: [last - 2, last] },
    Faults { name: "broken but right", broken: 0 },
    Faults { name: "broken", wrong: [0], broken: 0 },
    Faults { name: "broken and one wrong", wrong: [last - 2, last], broken: last },
    Faults { name: "broken shield, one wrong", wrong: [shield, last], broken: shield },
    Faults { name: "broken shield, bad check", wrong: [shield, shield + 1], broken: shield },
  ]
}

pub fn damaged_frames(bus: Bus, words: [u64], faults: Faults) -> List<u64> {
  var frames = bus.encode(words)
  for frame in 0..words.size / bus.wiring.word_limbs() {
    for wire in faults.wrong { bus.flip(edit frames, frame, wire) }
  }

  frames
}

pub fn time_mending(bus: Bus, words: [u64], faults: Faults) -> F64 {
  count = words.size / bus.wiring.word_limbs()
  frames = damaged_frames(bus, words, faults)
  if bus.wiring.kind is :strict and faults.broken is some(wire) {
    best_time(count, () => bus.mend_lossy_around(frames, wire).lost.is_empty())
  } else {
    best_time(count, () => bus.mend_lossy(frames).words.size == words.size)
  }
}

fn time_dead(bus: Bus, count: Size) -> F64 {
  frames = List.filled(count * bus.wiring.frame_limbs(), u64(0))
  best_time(count, () => bus.mend_lossy(frames).words.size > 0)
}

// Shows what each call takes on two buses of one width, given the same words and faults.
pub fn time_both(first: Bus, second: Bus) {
  words = random_words(first)
  count = words.size / first.wiring.word_limbs()

  show(
    "encode",
    best_time(count, () => first.encode(words).size > 0),
    best_time(count, () => second.encode(words).size > 0),
  )
  show(
    "count",
    best_time(count, () => first.compare(words).coded.opposed == 0),
    best_time(count, () => second.compare(words).coded.opposed == 0),
  )
  for faults in faults_for(first) {
    show(faults.name, time_mending(first, words, faults), time_mending(second, words, faults))
  }

  show("dead", time_dead(first, count), time_dead(second, count))
}

pub fn show(name: Str, first: F64, second: F64) {
  cells = [first, second, second / first].map(number => number.to_fixed(1).pad_start(8))
  Console.print("  {name.pad_end(26)}{cells.join("")}")
}
