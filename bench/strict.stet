// Times a strict bus against a plain one, on the same words and faults. It should take at most
// about twice as long.

import quietwires { Bus }
import ./timing { best_time, random_words }

// The wires that are wrong in every frame. A strict bus is told of the broken one.
data Faults { name: Text, wrong: List<Size> = [], broken: Size? = none }

fn main() {
  for (data_bits, table_budget) in [(8, 256), (32, 1024), (64, 32), (512, 12_288), (8192, 12_288)] {
    plain = quietwires.plan(data_bits, Int.max_value(), table_budget)
    strict = quietwires.plan(data_bits, Int.max_value(), table_budget, :strict)
    words = random_words(plain)
    count = words.size / plain.wiring.word_limbs()

    Console.print("{data_bits} bits".pad_end(28) + "   plain  strict   ratio   (ns a word)")
    show(
      "encode",
      best_time(count, () => plain.encode(words).size > 0),
      best_time(count, () => strict.encode(words).size > 0),
    )
    for faults in faults_for(plain) {
      show(faults.name, time_mending(plain, words, faults), time_mending(strict, words, faults))
    }

    show("dead", time_dead(plain, count), time_dead(strict, count))
  }
}

// The search for a wrong wire starts at wire 0, so these try both ends of the groups.
fn faults_for(bus: Bus) -> List<Faults> {
  last = bus.wiring.checks[0].wire - 2
  shield = last + 1
  [
    Faults { name: "no faults" },
    Faults { name: "one wrong", wrong: [last] },
    Faults { name: "two wrong, first", wrong: [0, 2] },
    Faults { name: "two wrong, last", wrong: [last - 2, last] },
    Faults { name: "broken but right", broken: 0 },
    Faults { name: "broken", wrong: [0], broken: 0 },
    Faults { name: "broken and one wrong", wrong: [last - 2, last], broken: last },
    Faults { name: "broken shield, one wrong", wrong: [shield, last], broken: shield },
  ]
}

fn time_mending(bus: Bus, words: [u64], faults: Faults) -> F64 {
  count = words.size / bus.wiring.word_limbs()
  var frames = bus.encode(words)
  for frame in 0..count {
    for wire in faults.wrong { bus.flip(edit frames, frame, wire) }
  }

  if bus.wiring.kind is :strict and faults.broken is some(wire) {
    best_time(count, () => bus.mend_lossy_around(frames, wire).lost.is_empty())
  } else {
    best_time(count, () => bus.mend_lossy(frames).words.size == words.size)
  }
}

fn time_dead(bus: Bus, count: Size) -> F64 {
  frames = List.filled(count * bus.wiring.frame_limbs(), u64(0))
  best_time(count, () => bus.mend_lossy(frames).words.size > 0)
}

fn show(name: Str, plain: F64, strict: F64) {
  cells = [plain, strict, strict / plain].map(number => number.to_fixed(1).pad_start(8))
  Console.print("  {name.pad_end(26)}{cells.join("")}")
}
