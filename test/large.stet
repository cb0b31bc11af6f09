// Runs a long stream and a very wide bus through the package, with a wrong wire in every frame,
// and plans the widest word that's allowed.

import quietwires
import random

fn main() {
  round_trip(data_bits: 64, table_budget: 12_288, count: 2_000_000)
  round_trip(data_bits: 64 * 2048, table_budget: 196_608, count: 100)
  round_trip(data_bits: 1_048_576, table_budget: 196_608, count: 10)

  expect_widest(1_572_905, 49_152, "a bus of 1572905 wires")
  expect_widest(
    1_572_905,
    49_151,
    "with this table budget, the best layout needs 1572906 wires; "
      + "a table budget of 49152 bytes would be enough",
  )
  expect_widest(
    1_572_904,
    0,
    "the smallest table needs a budget of 2 bytes; no table budget would be enough",
  )
}

fn expect_widest(wire_budget: Int, table_budget: Int, expected: Str) {
  start = Clock.monotonic()
  answer = plan_widest(wire_budget, table_budget)
  if answer != expected { panic("the widest word got the wrong answer: {answer}") }
  Console.print("\"{answer}\" took {Clock.monotonic() - start}")
}

fn plan_widest(wire_budget: Int, table_budget: Int) -> Text {
  bus = quietwires.plan(1_048_576, wire_budget, table_budget) catch e { return "{e}" }
  "a bus of {bus.wiring.wires} wires"
}

fn round_trip(data_bits: Size, table_budget: Size, count: Size) {
  start = Clock.monotonic()
  bus = quietwires.plan(data_bits, Int.max_value(), table_budget)
  var rng = random.new(1)
  words = List.filled_by(count * bus.wiring.word_limbs(), _ => rng.next())
  wrong_wires = List.filled_by(count, _ => rng.below(bus.wiring.wires))

  var frames = bus.encode(words)
  for frame, wire in wrong_wires { bus.flip(edit frames, frame, wire) }
  mended = bus.mend(frames)
  if mended.words != words { panic("the words didn't come back") }
  if mended.repairs.map(repair => repair.wire) != wrong_wires { panic("the repairs were wrong") }

  comparison = bus.compare(words)
  if comparison.coded.opposed != 0 { panic("two neighbors switched in opposite directions") }
  if comparison.uncoded.opposed == 0 { panic("random words should oppose each other") }
  Console.print("{count} words on {bus.wiring.wires} wires took {Clock.monotonic() - start}")
}
