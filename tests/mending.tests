import quietwires { BeyondRepair, Bus, Kind, Repair, Salvaged }
import random
import ./helpers {
  BudgetIndex, Width, bus_for, each_bus, pack, random_words, table_budgets, unpack,
}
import ./model

// Sends one word once for each wire, with that wire wrong.
fn expect_every_wire_is_mended(bus: Bus, word: [Bool]) {
  wires = bus.wiring.wires
  words = pack(List.filled(wires, copy word))
  var frames = bus.encode(words)
  for wire in 0..wires { bus.flip(edit frames, wire, wire) }

  mended = bus.mend(frames)
  expect mended.words == words
  expect mended.repairs == List.filled_by(wires, wire => Repair { frame: wire, wire })
}

test "a clean stream needs no repairs" (width: Width, budget: BudgetIndex, count: u8, seed: u32) {
  bus = each_bus(width, budget, each(Kind.all))
  words = pack(random_words(width, count, seed))
  mended = bus.mend(bus.encode(words))
  expect mended.words == words and mended.repairs.is_empty()
}

test "any one wrong wire is corrected and named" (width: Width, budget: BudgetIndex, seed: u32) {
  expect_every_wire_is_mended(
    each_bus(width, budget, each(Kind.all)),
    random_words(width, 1, seed)[0],
  )
}

test "every wire of every layout of up to 70 bits can be mended" {
  set_time_limit(120s)
  budget = each(0..table_budgets.size)
  kind = each(Kind.all)
  for width in 1..=70 {
    bus = bus_for(width, budget, kind)
    for word in random_words(width, 2, u32(width)) { expect_every_wire_is_mended(bus, word) }
  }
}

test "on a narrow bus, just the frames within one wire of a word's frame are accepted" {
  (width, budget) = each((1, 0), (2, 0), (3, 0), (3, 2), (4, 0), (5, 1), (5, 2), (5, 4))
  bus = each_bus(width, budget, each(Kind.all))
  received = List.filled_by(1 << bus.wiring.wires, n => u64(n))
  expect bus.mend_lossy(received) == model.salvage(bus, received)
}

test "under heavy noise, a word is only given if its frame is within one wire of what came" (
  width: Width,
  budget: BudgetIndex,
  seed: u32,
) {
  bus = each_bus(width, budget, each(Kind.all))
  wires = bus.wiring.wires
  words = random_words(width, 100, seed)
  var rng = random.new(seed), frames = bus.encode(pack(words))
  flips = List.filled_by(words.size, _ => rng.below(5))
  for frame, count in flips {
    for _ in 0..count { bus.flip(edit frames, frame, rng.below(wires)) }
  }

  salvaged = bus.mend_lossy(frames)
  given = unpack(salvaged.words, width)
  expect pack(given) == salvaged.words
  for frame, received in unpack(frames, wires) {
    named = salvaged.repairs.filter(repair => repair.frame == frame).map(repair => repair.wire)
    if salvaged.lost.has(frame) {
      expect flips[frame] > 1 and named.is_empty() and not given[frame].has(true)
    } else {
      var repaired = copy received
      for wire in named { repaired[wire] = not repaired[wire] }
      expect named.size <= 1 and repaired == model.frame(bus, given[frame])
      if flips[frame] <= 1 { expect given[frame] == words[frame] }
    }
  }
}

test "two wrong shields are refused, even at the same place in two limbs" {
  bus = bus_for(64, 0)
  var frames = bus.encode([7, 8, 9])
  for wire in [1, each(3, 65, 129)] { bus.flip(edit frames, 1, wire) }
  expect bus.mend(frames) fails BeyondRepair { frame: 1 }
  expect bus.mend_lossy(frames) == Salvaged { words: [7, 0, 9], repairs: [], lost: [1] }
}

test "of several frames that are beyond repair, mend names the first" {
  bus = bus_for(64, 0)
  var frames = bus.encode(List.filled(200, u64(7)))
  bus.flip(edit frames, 0, 0)
  lost: List<Size> = each([1, 2], [63, 64], [70, 71, 199])
  for frame in lost {
    for wire in [1, 3] { bus.flip(edit frames, frame, wire) }
  }

  expect bus.mend(frames) fails BeyondRepair { frame } and frame == lost[0]
  expect bus.mend_lossy(frames).lost == lost
}

test "limbs that aren't frames are refused" {
  expect bus_for(8, 4).mend([0, 1 << 20]) fails :too_wide(1)
  expect bus_for(64, 4).mend([0, 0, 0]) fails :incomplete
  expect bus_for(8, 4).mend([]).words == []
}
