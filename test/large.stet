// Runs a long stream and a very wide bus through the package, with a wrong wire in every frame.

import quietwires
import random

fn main() {
  round_trip(data_bits: 64, table_budget: 12_288, count: 2_000_000)
  round_trip(data_bits: 64 * 2048, table_budget: 196_608, count: 100)
}

fn round_trip(data_bits: Size, table_budget: Size, count: Size) {
  start = Clock.monotonic()
  bus = quietwires.plan(data_bits, Int.max_value(), table_budget)
  var rng = random.new(1)
  words = List.filled_by(count * bus.wiring.word_limbs(), _ => rng.next())
  wrong_wires = List.filled_by(count, _ => rng.below(bus.wiring.wires))

  var frames = bus.encode(words)
  for frame, wire in wrong_wires { bus.flip(edit frames, frame, wire) }
  mended = bus.mend(frames)
  if mended.words != words { panic("the words didn't come back") }
  if mended.repairs.map(repair => repair.wire) != wrong_wires { panic("the repairs were wrong") }

  comparison = bus.compare(words)
  if comparison.coded.opposed != 0 { panic("two neighbors switched in opposite directions") }
  if comparison.uncoded.opposed == 0 { panic("random words should oppose each other") }
  Console.print("{count} words on {bus.wiring.wires} wires took {Clock.monotonic() - start}")
}
