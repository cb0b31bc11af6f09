// What only a grounded bus does. The other files try it too, on the rules that all buses share.

import quietwires { BeyondRepair, Bus, CantGround, Kind, Mended, Repair, Salvaged, Switching }
import random
import ./helpers { BudgetIndex, Width, bus_for, is_full, pack, random_words, table_budgets, unpack }
import ./model

const three_words: List<u64> = [0x5555_5555, 0xaaaa_aaaa, 0xcafe_f00d]

fn expect_shields_low(bus: Bus, shields: [Size], words: [u64]) {
  expect model.shields(bus) == shields
  for frame in unpack(bus.encode(words) + bus.wiring.resting, bus.wiring.wires) {
    expect not shields.any(wire => frame[wire])
  }
}

test "a grounded bus of 32 bits" {
  bus = quietwires.plan(32, 64, 1024).grounded()
  expect bus.wiring.is_grounded and bus.wiring.wires == 61 and bus.codebook.table.size == 1024
  expect bus.wiring.diagram() == "ddddddd|ddddddddddddd|ddddddddddddd|ddddddddddddd|C|C|C|C|C|C"
  expect_shields_low(bus, [7, 21, 35, 49, 51, 53, 55, 57, 59], three_words + [0, 0xffff_ffff])
  expect bus.encode([0, 0xcafe_f00d]).map(frame => frame % (1 << 50))
    == [0xaaa2_aa8a_aa2a, 0x1_ae06_081a_a00a]
}

test "a bus is only grounded if that's asked for" {
  bus = quietwires.plan(32, 64, 1024)
  expect bus.grounded() != bus
  expect not bus.wiring.is_grounded and bus.encode([0]) == [0xaaa_aaaa_aaaa_aaaa]
}

test "a shield that arrives high is a wrong wire like any other" {
  bus = quietwires.plan(32, 64, 1024).grounded()
  var frames = bus.encode(three_words)
  frames[0] |= 1 << 21
  bus.flip(edit frames, 2, 17)
  expect bus.mend(frames) == Mended {
    words: three_words,
    repairs: [Repair { frame: 0, wire: 21 }, Repair { frame: 2, wire: 17 }],
  }

  frames[1] |= 1 << 21
  bus.flip(edit frames, 1, 40)
  expect bus.mend(frames) fails BeyondRepair(e) and "{e}" == "frame 1 has more than one wrong wire"
}

test "grounding changes no counts" {
  bus = quietwires.plan(32, 64, 1024)
  expect bus.compare(three_words).coded
    == Switching { wires: 61, switches: 47, opposed: 0, aligned: 17 }
  expect bus.grounded().compare(three_words) == bus.compare(three_words)
}

test "a grounded strict bus, with a shield stuck high" {
  bus = quietwires.plan(32, 64, 256, :strict).grounded()
  expect bus.wiring.wires == 64
  expect_shields_low(bus, [1, 6, 17, 28, 39, 50, 52, 54, 56, 58, 60, 62], three_words)

  var frames = bus.encode(three_words)
  for edit frame in frames { frame |= 1 << 17 }
  bus.flip(edit frames, 1, 40)
  expect bus.mend_around(frames, broken_wire: 17)
    == Mended { words: three_words, repairs: [Repair { frame: 1, wire: 40 }] }
  expect bus.mend_lossy(frames) == Salvaged {
    words: [0x5555_5555, 0, 0xcafe_f00d],
    repairs: [Repair { frame: 0, wire: 17 }, Repair { frame: 2, wire: 17 }],
    lost: [1],
  }
}

fn refusal(data_bits: Int, wire_budget: Int, table_budget: Int, kind: Kind = :plain) -> Text {
  _ = quietwires.plan(data_bits, wire_budget, table_budget, kind).grounded() catch e {
    return "{e}"
  }

  "grounded"
}

test "the budgets are judged as before" {
  expect refusal(32, 61, 1024) == "grounded"
  expect refusal(32, 60, 1024)
    == "with this table budget, the best layout needs 61 wires; "
      + "a table budget of 12288 bytes would be enough"
}

test "grounding makes the shields low, and keeps the layout and the groups' levels" (
  width: Width,
  budget: BudgetIndex,
  seed: u32,
) {
  before = bus_for(width, budget, each(Kind.all))
  if before.wiring.kind is :strict and is_full(width, budget) {
    expect before.grounded() fails CantGround {}
    return
  }

  bus = before.grounded()
  expect bus.wiring.is_grounded and bus.grounded() == bus
  expect bus.wiring.groups == before.wiring.groups and bus.codebook == before.codebook
  expect bus.wiring.kind == before.wiring.kind and bus.wiring.diagram() == before.wiring.diagram()

  words = random_words(width, 10, seed)
  expect_shields_low(bus, model.shields(before), pack(words))
  for at, frame in unpack(bus.encode(pack(words)), bus.wiring.wires) {
    expect frame == model.frame(bus, words[at])
    for wire, level in model.frame(before, words[at]) {
      if bus.wiring.role(wire) is :code { expect frame[wire] == level }
    }
  }
}

test "just the full layouts can't be grounded if strict, and read a low cable as a word if plain" {
  set_time_limit(120s)
  budget = each(0..table_budgets.size)
  for width in List.filled_by(130, at => at + 1) + [246, 247, 248] {
    is_full_layout = is_full(width, budget)
    expect (bus_for(width, budget, :strict).grounded() fails CantGround {}) == is_full_layout

    bus = bus_for(width, budget).grounded()
    expect bus.mend_lossy(List.filled(bus.wiring.frame_limbs(), u64(0))).lost.is_empty()
      == is_full_layout
  }
}

test "a bus that can't be grounded says why" {
  expect refusal(4, 15, 1024, :strict)
    == "this strict bus can't be grounded, since a dead cable could then be read as a word"
  expect refusal(11, 64, 8, :strict) == "grounded"
}

// So the refusal is needed. A resting level only inverts its wire in every frame.
test "on a full strict layout, no levels of the checks keep a low cable three wires away" {
  width = each(1, 4, 11)
  bus = bus_for(width, 0, :strict)
  frames = bus.encode(List.filled_by(1 << width, n => u64(n)))
  for choice in 0..1 << bus.wiring.checks.size {
    var inverted = u64(0)
    for index, check in bus.wiring.checks { inverted |= u64((choice >> index) & 1) << check.wire }
    expect frames.any(frame => ((frame ^ inverted) & ~bus.wiring.shields[0]).count_ones() <= 2)
  }
}

test "grounded strict frames for two bits, worked by hand" {
  bus = bus_for(2, 0, :strict).grounded()
  expect bus.wiring.diagram() == "d|d|C|C|C|C"

  // The first three checks rest high. The two bits are under checks 0, 1 and 3, and 0, 2 and 3.
  expect bus.encode([0, 1, 2, 3])
    == [0b001_0101_0000, 0b101_0000_0001, 0b100_0100_0100, 0b000_0001_0101]
}

// Of 5,000 random words, how many come back as another word when wires 0 to 7 read low.
fn misread_if_half_out(bus: Bus) -> Int {
  var rng = random.new(1)
  words = List.filled_by(5000, _ => rng.next() >> 32)
  salvaged = bus.mend_lossy(bus.encode(words).map(frame => frame & ~0xff))
  lost = Set.of(salvaged.lost)
  var misread = 0
  for at, word in words {
    misread += Int(not lost.has(at) and salvaged.words[at] != word)
  }

  misread
}

test "grounding lets a plug that's half out give other words, as README.md warns" {
  bus = quietwires.plan(32, 64, 1024, :strict)
  expect misread_if_half_out(bus) == 0
  expect misread_if_half_out(bus.grounded()) == 1738
  expect misread_if_half_out(bus.grounded_floating_high()) == 1738
}

test "grounding just one end of a cable can give another word" {
  bus = quietwires.plan(8, 20, 32)
  expect bus.encode([44]) == [0x2_8baf]
  expect bus.grounded().mend([0x2_8baf])
    == Mended { words: [148], repairs: [Repair { frame: 0, wire: 10 }] }
}

test "a refusal may name a table budget whose bus can't be grounded" {
  expect refusal(11, 31, 1, :strict)
    == "the smallest table needs a budget of 2 bytes; a table budget of 2 bytes would be enough"
  bus = quietwires.plan(11, 31, 2, :strict)
  expect bus.wiring.wires == 31
  expect bus.grounded() fails CantGround {}
  expect bus.grounded_floating_high() fails quietwires.CantFloatHigh {}
}
