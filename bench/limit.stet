// Fails unless a strict bus takes at most about twice as long as a plain one, with the same wires
// wrong. test/speed.sh runs this.

import quietwires { Bus, Repair }
import ./timing { Faults, random_words, time_mending }

const max_ratio = 2.2

fn main() {
  for (data_bits, wire_budget) in [(512, 790), (2048, 9999)] {
    plain = quietwires.plan(data_bits, wire_budget, 12_288)
    strict = quietwires.plan(data_bits, wire_budget, 12_288, :strict)
    check = strict.wiring.checks[0].wire
    compare(plain, strict, broken: check - 1, other: check)
    compare(plain, strict, broken: check, other: check + 2)
  }
}

fn compare(plain: Bus, strict: Bus, broken: Size, other: Size) {
  name = "{strict.wiring.data_bits} bits, with wire {broken} broken and wire {other} wrong"
  faults = Faults { name, wrong: [broken, other], broken }
  words = random_words(plain)
  count = words.size / plain.wiring.word_limbs()

  mended = strict.mend_around(timing.damaged_frames(strict, words, faults), broken)
  repairs = List.filled_by(count, frame => Repair { frame, wire: other })
  if mended.words != words or mended.repairs != repairs { panic("{name}: the answer is wrong") }

  // The two take turns, and each keeps its best time, so that a busy machine favors neither.
  var plain_time = F64.infinity(), strict_time = F64.infinity()
  for _ in 0..5 {
    plain_time = min(plain_time, time_mending(plain, words, faults))
    strict_time = min(strict_time, time_mending(strict, words, faults))
  }

  ratio = strict_time / plain_time
  if ratio > max_ratio {
    Log.line("{name}: strict takes {ratio.to_fixed(1)} times as long as plain")
    panic("a strict bus is too slow")
  }
}
