// What only a strict bus does. The other files try both kinds on the rules that they share.

import quietwires { BeyondRepair, Bus, Mended, Repair }
import ./plain { BudgetIndex, Width, bus_for }

test "a strict bus has the plain one's groups and table, and one more check and shield" (
  width: Width,
  budget: BudgetIndex,
) {
  plain_bus = bus_for(width, budget)
  bus = bus_for(width, budget, :strict)
  expect bus.wiring.groups == plain_bus.wiring.groups and bus.codebook == plain_bus.codebook
  expect bus.wiring.diagram() == plain_bus.wiring.diagram() + "|C"
}

// Sends one word once for each pair of wires, with that pair wrong.
fn expect_every_pair_is_lost(bus: Bus, word: [u64]) {
  frame = bus.encode(word)
  var frames = List<u64>(), count = 0
  for second in 0..bus.wiring.wires {
    for first in 0..second {
      frames.extend(frame)
      for wire in [first, second] { bus.flip(edit frames, count, wire) }
      count += 1
    }
  }

  salvaged = bus.mend_lossy(frames)
  expect salvaged.lost.size == count and salvaged.repairs.is_empty()
  expect salvaged.words.all(limb => limb == 0)
}

test "for every 8-bit word, one wrong wire is corrected and named, and two are lost" {
  bus = quietwires.plan(8, 22, 256, :strict)
  word = u64(each(0..256))
  for wire in 0..22 {
    var frames = bus.encode([word])
    bus.flip(edit frames, 0, wire)
    expect bus.mend(frames) == Mended { words: [word], repairs: [Repair { frame: 0, wire }] }
  }

  expect_every_pair_is_lost(bus, [word])
}

test "two wrong wires are lost, wherever they are" (bits: u8, budget: BudgetIndex, seed: u32) {
  width = Int(bits) % 130 + 1
  word = plain.pack(plain.random_words(width, 1, seed))
  expect_every_pair_is_lost(bus_for(width, budget, :strict), word)
}

test "at any width, a dead cable is lost, and so is a frame one wire from dead" {
  budget = each(0..plain.table_budgets.size)
  for width in 1..=130 {
    bus = bus_for(width, budget, :strict)
    for is_high in [false, true] {
      dead = plain.pack([List.filled(bus.wiring.wires, is_high)])
      expect bus.mend(dead) fails BeyondRepair { frame: 0 }
      for wire in 0..bus.wiring.wires {
        var frame = copy dead
        bus.flip(edit frame, 0, wire)
        expect bus.mend(frame) fails BeyondRepair { frame: 0 }
      }
    }
  }
}

test "a plain bus still reads a dead cable as a word" {
  bus = quietwires.plan(8, 64, 256)
  expect bus.wiring.wires == 20 and bus.encode([0]) == [699_050]
  expect bus.mend([0]) == Mended { words: [207], repairs: [Repair { frame: 0, wire: 9 }] }
}
