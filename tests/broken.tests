// Mending around a wire that's named as broken.

import quietwires { BeyondRepair, Bus, DeadFrame, Mended, Repair, Salvaged }
import random
import ./helpers { BudgetIndex, Width, bus_for, each_bus, pack, random_words, unpack }
import ./model

// Sends one word once for each wire, with that wire wrong, and then holds the broken wire at one
// level. So the frame with the broken wire's own number has nothing else wrong.
fn expect_mended_around(bus: Bus, word: [Bool], broken: Size, is_high: Bool) {
  wires = bus.wiring.wires
  words = pack(List.filled(wires, copy word))
  var frames = bus.encode(words)
  for wire in 0..wires {
    bus.flip(edit frames, wire, wire)
    limb = frames[wire * bus.wiring.frame_limbs() + broken / 64]
    if ((limb >> (broken % 64)) & 1 == 1) != is_high { bus.flip(edit frames, wire, broken) }
  }

  repairs = List
    .filled_by(wires, wire => Repair { frame: wire, wire })
    .filter(repair => repair.wire != broken)
  expect bus.mend_around(frames, broken) == Mended { words, repairs }
}

test "every 8-bit word comes back with any wire stuck, and any other wrong" {
  set_time_limit(120s)
  planned = quietwires.plan(8, 22, 256, :strict)
  bus = each(planned, planned.grounded(), planned.grounded_floating_high())
  broken = each(0..22)
  for word in unpack(List.filled_by(256, n => u64(n)), 8) {
    for is_high in [false, true] { expect_mended_around(bus, word, broken, is_high) }
  }
}

test "on any bus, a word comes back with one wire stuck and another wrong" (
  width: Width,
  budget: BudgetIndex,
  seed: u32,
) {
  bus = each_bus(width, budget, :strict)
  var rng = random.new(seed)
  word = random_words(width, 1, seed)[0]
  expect_mended_around(bus, word, rng.below(bus.wiring.wires), each(false, true))
}

test "on a narrow bus, a frame is lost just when two of the other wires must be wrong" {
  set_time_limit(120s)
  (width, budget) = each((1, 0), (2, 0), (3, 0), (3, 2), (4, 0))
  bus = each_bus(width, budget, :strict)
  broken = each(0..bus.wiring.wires)
  received = List.filled_by(1 << bus.wiring.wires, n => u64(n))
  expected = model.salvage(bus, received, broken)
  expect bus.mend_lossy_around(received, broken) == expected
  expect expected.dead.all(frame => expected.lost.has(frame))
}

test "the same holds on the narrowest bus that floats high, around each role of wire" {
  set_time_limit(120s)
  bus = bus_for(5, 4, :strict).grounded_floating_high()
  expect bus.wiring.diagram() == "ddddddd|C|C|C|C|C"
  broken = each(0, 7, 8)
  received = List.filled_by(1 << bus.wiring.wires, n => u64(n))
  expect bus.mend_lossy_around(received, broken) == model.salvage(bus, received, broken)
}

test "mending around a wire stops at the first lost frame, even if a later one is dead" {
  bus = bus_for(64, 11, :strict)
  var frames = bus.encode([7, 8, 9]) + [0, 0]
  for shield in [1, 6] { bus.flip(edit frames, 1, shield) }
  expect bus.mend_around(frames, 100) fails BeyondRepair { frame: 1 }
  expect bus.mend_around(frames, each(1, 6)) fails DeadFrame { frame: 3, level: :low }
}

test "a broken wire is judged before the stream is" {
  bus = quietwires.plan(32, 64, 1024, :strict)
  frames: List<u64> = each([], [1 << 63])
  wire = each(63, -1, Int.min_value(), Int.max_value())
  expect bus.mend_around(frames, wire) fails :no_such_wire(named) and named == wire
  expect bus.mend_lossy_around(frames, wire) fails :no_such_wire(named) and named == wire

  expect bus.mend_around([], 62) == Mended { words: [], repairs: [] }
  expect bus.mend_around([0, 1 << 63], 62) fails :too_wide(1)
  expect bus_for(64, 11, :strict).mend_lossy_around([0], 0) fails :incomplete
}

test "only a strict bus can mend around a wire" {
  bus = quietwires.plan(32, 64, 1024)
  frames: List<u64> = each([], [1 << 63])
  wire = each(0, 63, -1)
  expect bus.mend_around(frames, wire) fails :not_strict
  expect bus.mend_lossy_around(frames, wire) fails :not_strict
}

test "repeated repairs give away a stuck wire, and naming it saves the frame that was lost" {
  bus = quietwires.plan(32, 64, 1024, :strict)
  words = List.filled_by(100, n => u64(n) * 0x0101_0101)
  var frames = bus.encode(words)
  for edit frame in frames { frame |= 1 << 18 }
  bus.flip(edit frames, 0, 40)

  first_try = bus.mend_lossy(frames)
  expect first_try.lost == [0]
    and first_try.repairs.map(repair => repair.wire) == List.filled(76, 18)
  expect bus.mend_around(frames, 18) == Mended { words, repairs: [Repair { frame: 0, wire: 40 }] }
}

test "with a broken wire named, a frame one wire from dead can be read as a word" {
  bus = quietwires.plan(32, 64, 1024, :strict).grounded()
  expect bus.mend([0x8]) fails BeyondRepair { frame: 0 }
  expect bus.mend_around([0x8], broken_wire: 1).words == [0xbc5e_2f0d]
}

test "two wrong wires can be read as another word, if a third is wrong or is named as broken" {
  bus = quietwires.plan(8, 22, 32, :strict)
  var frames = bus.encode([163])
  expect frames == [0xe_efee]
  for wire in [0, 2] { bus.flip(edit frames, 0, wire) }
  expect bus.mend_lossy(frames).lost == [0]

  misread = Mended { words: [166], repairs: [Repair { frame: 0, wire: 15 }] }
  expect bus.mend_around(frames, broken_wire: 3) == misread
  bus.flip(edit frames, 0, 3)
  expect bus.mend(frames) == misread
}
