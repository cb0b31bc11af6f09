// What only a grounded bus does.

import quietwires { BeyondRepair, Bus, Mended, Repair, Switching }
import ./plain { BudgetIndex, Width, bus_for }

const three_words: List<u64> = [0x5555_5555, 0xaaaa_aaaa, 0xcafe_f00d]

fn expect_shields_low(bus: Bus, shields: [Size], words: [u64]) {
  expect plain.shields(bus) == shields
  for frame in plain.unpack(bus.encode(words) + bus.wiring.resting, bus.wiring.wires) {
    expect not shields.any(wire => frame[wire])
  }
}

test "a grounded bus of 32 bits" {
  bus = quietwires.plan(32, 64, 1024).grounded()
  expect bus.wiring.is_grounded and bus.wiring.wires == 61 and bus.codebook.table.size == 1024
  expect bus.wiring.diagram() == "ddddddd|ddddddddddddd|ddddddddddddd|ddddddddddddd|C|C|C|C|C|C"
  expect_shields_low(bus, [7, 21, 35, 49, 51, 53, 55, 57, 59], three_words + [0, 0xffff_ffff])
  expect bus.encode([0, 0xcafe_f00d]).map(frame => frame % (1 << 50))
    == [0xaaa2_aa8a_aa2a, 0x1_ae06_081a_a00a]
}

test "a bus is only grounded if that's asked for" {
  bus = quietwires.plan(32, 64, 1024)
  expect bus.grounded() != bus
  expect not bus.wiring.is_grounded and bus.encode([0]) == [0xaaa_aaaa_aaaa_aaaa]
}

test "a shield that arrives high is a wrong wire like any other" {
  bus = quietwires.plan(32, 64, 1024).grounded()
  var frames = bus.encode(three_words)
  frames[0] |= 1 << 21
  bus.flip(edit frames, 2, 17)
  expect bus.mend(frames) == Mended {
    words: three_words,
    repairs: [Repair { frame: 0, wire: 21 }, Repair { frame: 2, wire: 17 }],
  }

  frames[1] |= 1 << 21
  bus.flip(edit frames, 1, 40)
  expect bus.mend(frames) fails BeyondRepair(e) and "{e}" == "frame 1 has more than one wrong wire"
}

test "grounding changes no counts" {
  bus = quietwires.plan(32, 64, 1024)
  expect bus.compare(three_words).coded
    == Switching { wires: 61, switches: 47, opposed: 0, aligned: 17 }
  expect bus.grounded().compare(three_words) == bus.compare(three_words)
}

fn refusal(data_bits: Int, wire_budget: Int, table_budget: Int) -> Text {
  _ = quietwires.plan(data_bits, wire_budget, table_budget).grounded() catch e { return "{e}" }
  "grounded"
}

test "the budgets are judged as before" {
  expect refusal(32, 61, 1024) == "grounded"
  expect refusal(32, 60, 1024)
    == "with this table budget, the best layout needs 61 wires; "
      + "a table budget of 12288 bytes would be enough"
}

test "grounding makes the shields low, and keeps the layout and the groups' levels" (
  width: Width,
  budget: BudgetIndex,
  seed: u32,
) {
  before = bus_for(width, budget)
  bus = before.grounded()
  expect bus.wiring.is_grounded and bus.grounded() == bus
  expect bus.wiring.groups == before.wiring.groups and bus.codebook == before.codebook
  expect bus.wiring.kind == before.wiring.kind and bus.wiring.diagram() == before.wiring.diagram()

  words = plain.random_words(width, 10, seed)
  expect_shields_low(bus, plain.shields(before), plain.pack(words))
  for at, frame in plain.unpack(bus.encode(plain.pack(words)), bus.wiring.wires) {
    expect frame == plain.frame(bus, words[at])
    for wire, level in plain.frame(before, words[at]) {
      if bus.wiring.role(wire) is :code { expect frame[wire] == level }
    }
  }
}
