// Fails unless a strict bus takes at most about twice as long as a plain one, whichever two wires
// are wrong. test/speed.sh runs this.

import quietwires { Bus, Repair }
import ./timing { Faults, random_words, time_mending }

const max_ratio = 2.2
const max_turns = 20

fn main() -> u8 {
  var slow = 0
  for data_bits in [64, 512, 2048] {
    plain = quietwires.plan(data_bits, 9999, 12_288)
    strict = quietwires.plan(data_bits, 9999, 12_288, :strict)
    for broken in landmarks(plain) {
      for other in landmarks(plain) {
        if other != broken and not is_fast_enough(plain, strict, broken, other) { slow += 1 }
      }
    }
  }

  if slow == 0 { 0 } else { 1 }
}

// The first and last wire of each role, and the second check.
fn landmarks(bus: Bus) -> List<Size> {
  check = bus.wiring.checks[0].wire
  last = bus.wiring.wires - 1
  [0, bus.wiring.groups[0].wires, check - 2, check - 1, check, check + 2, last - 1, last]
}

fn is_fast_enough(plain: Bus, strict: Bus, broken: Size, other: Size) -> Bool {
  name = "{strict.wiring.data_bits} bits, with wire {broken} broken and wire {other} wrong"
  faults = Faults { name, wrong: [broken, other], broken }
  words = random_words(plain)
  count = words.size / plain.wiring.word_limbs()

  mended = strict.mend_around(timing.damaged_frames(strict, words, faults), broken)
  repairs = List.filled_by(count, frame => Repair { frame, wire: other })
  if mended.words != words or mended.repairs != repairs { panic("a frame wasn't mended") }

  // A busy machine only ever adds time, so the two take turns and each keeps its best.
  var plain_time = F64.infinity(), strict_time = F64.infinity()
  for _ in 0..max_turns {
    plain_time = min(plain_time, time_mending(plain, words, faults))
    strict_time = min(strict_time, time_mending(strict, words, faults))
    if strict_time <= max_ratio * plain_time { return true }
  }

  timing.show(name, plain_time, strict_time)
  false
}
