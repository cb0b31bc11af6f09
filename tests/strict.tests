// What only a strict bus does. The other files try both kinds on the rules that they share.

import quietwires { BeyondRepair, Bus, DeadFrame, Level, Mended, Repair, Salvaged }
import ./helpers {
  BudgetIndex, Width, bus_for, each_bus, expect_dead, is_full, pack, random_words, table_budgets,
}

test "a strict bus has the plain one's groups and table, and one more check and shield" (
  width: Width,
  budget: BudgetIndex,
) {
  plain_bus = bus_for(width, budget)
  bus = bus_for(width, budget, :strict)
  expect bus.wiring.groups == plain_bus.wiring.groups and bus.codebook == plain_bus.codebook
  expect bus.wiring.diagram() == plain_bus.wiring.diagram() + "|C"
}

// Sends one word once for each pair of wires, with that pair wrong.
fn expect_every_pair_is_lost(bus: Bus, word: [u64]) {
  frame = bus.encode(word)
  var frames = List<u64>(), count = 0
  for second in 0..bus.wiring.wires {
    for first in 0..second {
      frames.extend(frame)
      for wire in [first, second] { bus.flip(edit frames, count, wire) }
      count += 1
    }
  }

  salvaged = bus.mend_lossy(frames)
  expect salvaged.lost.size == count and salvaged.repairs.is_empty()
  expect salvaged.words.all(limb => limb == 0)
}

test "for every 8-bit word, one wrong wire is corrected and named, and two are lost" {
  planned = quietwires.plan(8, 22, 256, :strict)
  bus = each(planned, planned.grounded_floating_high())
  word = u64(each(0..256))
  for wire in 0..22 {
    var frames = bus.encode([word])
    bus.flip(edit frames, 0, wire)
    expect bus.mend(frames) == Mended { words: [word], repairs: [Repair { frame: 0, wire }] }
  }

  expect_every_pair_is_lost(bus, [word])
}

test "two wrong wires are lost, wherever they are" (bits: u8, budget: BudgetIndex, seed: u32) {
  width = Int(bits) % 130 + 1
  word = pack(random_words(width, 1, seed))
  expect_every_pair_is_lost(each_bus(width, budget, :strict), word)
}

test "at any width, a dead cable is called dead, and a frame one wire from dead is lost" {
  set_time_limit(120s)
  budget = each(0..table_budgets.size)
  for width in 1..=130 {
    bus = bus_for(width, budget, :strict)

    // A larger budget often gives the same bus, which has then been tried already.
    if budget > 0 and bus == bus_for(width, budget - 1, :strict) { continue }
    for level in [Level.low, Level.high] {
      dead = pack([List.filled(bus.wiring.wires, level is :high)])
      expect_dead(bus, dead, level)
      if not is_full(width, budget) { expect_dead(bus.grounded(), dead, level) }
    }
  }
}

test "a plain bus still reads a dead cable as a word" {
  bus = quietwires.plan(8, 64, 256)
  expect bus.wiring.wires == 20 and bus.encode([0]) == [699_050]
  expect bus.mend([0]) == Mended { words: [207], repairs: [Repair { frame: 0, wire: 9 }] }
  expect quietwires.plan(3, 10, 8).mend([0]).words == [5]
  expect quietwires.plan(9, 23, 8).mend([(1 << 23) - 1]).words == [487]
}

test "a plain bus never calls a lost frame dead" {
  bus = bus_for(64, 11)
  frames = pack([List.filled(bus.wiring.wires, each(false, true))])
  expect bus.mend(frames) fails BeyondRepair { frame: 0 }
  expect bus.mend_lossy(frames) == Salvaged { words: [0], repairs: [], lost: [0], dead: [] }
}

// Frames 0 and 2 have one wrong wire, frame 1 has two, and frame 3 is dead.
fn failing_frames(bus: Bus) -> List<u64> {
  var frames = bus.encode([0x5555_5555, 0xaaaa_aaaa, 0xcafe_f00d, 7])
  for (frame, wire) in [(0, 17), (1, 17), (1, 40), (2, 62)] { bus.flip(edit frames, frame, wire) }
  frames[3] = 0
  frames
}

test "a failing cable, with no broken wire named" {
  bus = quietwires.plan(32, 64, 1024, :strict)
  frames = failing_frames(bus)
  expect bus.mend(frames) fails BeyondRepair { frame: 1 }
  expect bus.mend_lossy(frames) == Salvaged {
    words: [0x5555_5555, 0, 0xcafe_f00d, 0],
    repairs: [Repair { frame: 0, wire: 17 }, Repair { frame: 2, wire: 62 }],
    lost: [1, 3],
    dead: [3],
  }
}

test "the same cable, with its broken wire named" {
  bus = quietwires.plan(32, 64, 1024, :strict)
  frames = failing_frames(bus)
  expect bus.mend_around(frames, broken_wire: 17) fails DeadFrame { frame: 3, level: :low }
  expect bus.mend_lossy_around(frames, broken_wire: 17) == Salvaged {
    words: [0x5555_5555, 0xaaaa_aaaa, 0xcafe_f00d, 0],
    repairs: [Repair { frame: 1, wire: 40 }, Repair { frame: 2, wire: 62 }],
    lost: [3],
    dead: [3],
  }
}

test "a cable that dies partway through a long stream" {
  bus = bus_for(64, 11, :strict)
  first = each(1, 63, 64, 199)
  frames = bus.encode(List.filled(first, u64(7)))
    + pack(List.filled_by(200 - first, at => List.filled(112, at % 2 == 0)))

  expect bus.mend(frames) fails DeadFrame { frame, level: :high } and frame == first
  salvaged = bus.mend_lossy(frames)
  expect salvaged.dead == List.filled_by(200 - first, at => first + at)
    and salvaged.lost == salvaged.dead
  expect salvaged.words == List.filled_by(200, at => if at < first { u64(7) } else { 0 })
}
