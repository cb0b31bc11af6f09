// Runs a long stream and a very wide bus through the package, with a wrong wire in every frame,
// and plans the widest word that's allowed. A strict bus gets a broken wire too. Each bus is
// also tried grounded, and floating high if it can be.

import quietwires { Bus, Kind }
import random

fn main() {
  for kind in Kind.all {
    round_trip(data_bits: 64, table_budget: 12_288, count: 2_000_000, kind)
    round_trip(data_bits: 64 * 2048, table_budget: 196_608, count: 100, kind)
    round_trip(data_bits: 1_048_576, table_budget: 196_608, count: 10, kind)
  }

  round_trip(data_bits: 1_048_576, table_budget: 2, count: 10, kind: :strict)

  expect_widest(1_572_907, 49_152, "a bus of 1572907 wires", :strict)
  expect_widest(1_572_905, 49_152, "a bus of 1572905 wires")
  expect_widest(
    1_572_905,
    49_151,
    "with this table budget, the best layout needs 1572906 wires; "
      + "a table budget of 49152 bytes would be enough",
  )
  expect_widest(
    1_572_904,
    0,
    "the smallest table needs a budget of 2 bytes; no table budget would be enough",
  )
}

fn expect_widest(wire_budget: Int, table_budget: Int, expected: Str, kind: Kind = :plain) {
  start = Clock.monotonic()
  answer = plan_widest(wire_budget, table_budget, kind)
  if answer != expected { panic("the widest word got the wrong answer: {answer}") }
  Console.print("\"{answer}\" took {Clock.monotonic() - start}")
}

fn plan_widest(wire_budget: Int, table_budget: Int, kind: Kind) -> Text {
  bus = quietwires.plan(1_048_576, wire_budget, table_budget, kind) catch e { return "{e}" }
  "a bus of {bus.wiring.wires} wires"
}

fn round_trip(data_bits: Size, table_budget: Size, count: Size, kind: Kind) {
  bus = quietwires.plan(data_bits, Int.max_value(), table_budget, kind)
  send_words(bus, count)
  send_words(bus.grounded(), count)
  if kind is :strict and table_budget > 8 { send_words(bus.grounded_floating_high(), count) }
}

fn send_words(bus: Bus, count: Size) {
  start = Clock.monotonic()
  var rng = random.new(1)
  words = List.filled_by(count * bus.wiring.word_limbs(), _ => rng.next())
  wrong_wires = List.filled_by(count, _ => rng.below(bus.wiring.wires))

  var frames = bus.encode(words)
  for frame, wire in wrong_wires { bus.flip(edit frames, frame, wire) }
  mended = bus.mend(frames)
  if mended.words != words { panic("the words didn't come back") }
  if mended.repairs.map(repair => repair.wire) != wrong_wires { panic("the repairs were wrong") }
  if bus.wiring.kind is :strict {
    break_a_wire(bus, words, frames, wrong_wires, rng.below(bus.wiring.wires))
  }

  comparison = bus.compare(words)
  if comparison.coded.opposed != 0 { panic("two neighbors switched in opposite directions") }
  if comparison.uncoded.opposed == 0 { panic("random words should oppose each other") }
  Console.print("{count} words on {bus.wiring.wires} wires took {Clock.monotonic() - start}")
}

// Each frame has one wrong wire already. This inverts the broken one too, and adds a dead frame.
fn break_a_wire(bus: Bus, words: [u64], take frames: List<u64>, wrong_wires: [Int], broken: Size) {
  count = wrong_wires.size
  for frame in 0..count { bus.flip(edit frames, frame, broken) }
  frames.grow_by(bus.wiring.frame_limbs(), 0)

  others = wrong_wires.filter(wire => wire != broken)
  unnamed = bus.mend_lossy(frames)
  if unnamed.lost.size != others.size + 1 { panic("two wrong wires were read as a word") }

  named = bus.mend_lossy_around(frames, broken)
  if named.words[..words.size] != words { panic("the words didn't come back past a broken wire") }
  if named.repairs.map(repair => repair.wire) != others { panic("the other repairs were wrong") }
  if named.lost != [count] or named.dead != [count] or unnamed.dead != [count] {
    panic("just the last frame is dead")
  }
}
