// Times a strict bus against a plain one, on the same words and faults. It should take at most
// about twice as long.

import quietwires
import ./timing { best_time, faults_for, random_words, show, time_dead, time_mending }

fn main() {
  for (data_bits, table_budget) in [(8, 256), (32, 1024), (64, 32), (512, 12_288), (8192, 12_288)] {
    plain = quietwires.plan(data_bits, Int.max_value(), table_budget)
    strict = quietwires.plan(data_bits, Int.max_value(), table_budget, :strict)
    words = random_words(plain)
    count = words.size / plain.wiring.word_limbs()

    Console.print("{data_bits} bits".pad_end(28) + "   plain  strict   ratio   (ns a word)")
    show(
      "encode",
      best_time(count, () => plain.encode(words).size > 0),
      best_time(count, () => strict.encode(words).size > 0),
    )
    for faults in faults_for(plain) {
      show(faults.name, time_mending(plain, words, faults), time_mending(strict, words, faults))
    }

    show("dead", time_dead(plain, count), time_dead(strict, count))
  }
}
