import quietwires { Bus, Kind }
import ./helpers { BudgetIndex, Width, bus_for, each_bus, pack, random_words, unpack }
import ./model

test "frames for two bits, worked by hand" {
  bus = bus_for(2, 0)
  expect bus.wiring.diagram() == "d|d|C|C|C"

  // Wire 0 is on the right here. The two bits have the columns 3 and 5, and each shield rests high.
  expect bus.encode([0, 1, 2, 3]) == [0b0_1010_1010, 0b0_1111_1011, 0b1_1011_1110, 0b1_1110_1111]
}

test "strict frames for one bit, worked by hand" {
  bus = bus_for(1, 0, :strict)
  expect bus.wiring.diagram() == "d|C|C|C"

  // Checks 0 and 1 rest high, as does the shield between them. A 1 marks all but the shields.
  expect bus.encode([0, 1]) == [0b001_1100, 0b100_1001]
}

test "frames match the model" (width: Width, budget: BudgetIndex, count: u8, seed: u32) {
  bus = each_bus(width, budget, each(Kind.all))
  words = random_words(width, count, seed)
  expect bus.encode(pack(words)) == pack(words.map(word => model.frame(bus, word)))
}

// This follows README.md, and uses only what a bus publishes.
fn frame_built_elsewhere(bus: Bus, word: [Bool]) -> List<Bool> {
  wires = bus.wiring.wires
  size = bus.codebook.entry_bytes
  var marks = List.filled(wires, false)
  for group in bus.wiring.groups {
    value = Int(pack([copy word[group.first_bit..group.first_bit + group.bits]])[0])
    for at in 0..group.wires {
      marks[group.first_wire + at] =
        (bus.codebook.table[value * size + at / 8] >> (at % 8)) & 1 == 1
    }
  }

  for check in bus.wiring.checks {
    for wire, is_covered in unpack(check.covers, wires)[0] {
      if is_covered and wire != check.wire and marks[wire] {
        marks[check.wire] = not marks[check.wire]
      }
    }
  }

  resting = unpack(bus.wiring.resting, wires)[0]
  List.filled_by(wires, wire => resting[wire] != marks[wire])
}

test "the published wiring and table are enough to build the frames" (
  width: Width,
  budget: BudgetIndex,
  seed: u32,
) {
  bus = each_bus(width, budget, each(Kind.all))
  for word in random_words(width, 5, seed) {
    expect bus.encode(pack([word])) == pack([frame_built_elsewhere(bus, word)])
  }
}

test "on a narrow bus, no word can follow another with neighbors opposed" {
  width = each(1..=6)
  bus = each_bus(width, each(0..6), each(Kind.all))
  frames = unpack(bus.encode(List.filled_by(1 << width, n => u64(n))), bus.wiring.wires)
  for before in frames {
    for after in frames {
      for wire in 0..before.size - 1 { expect not model.opposes(before, after, wire) }
    }
  }
}

// Two of these frames oppose each other exactly when one has a pair of neighbors at 01, and the
// other has that pair at 10. So this covers every order that the words could be sent in.
test "on any bus, no pair of neighbors is seen both ways round" (
  width: Width,
  budget: BudgetIndex,
  seed: u32,
) {
  bus = each_bus(width, budget, each(Kind.all))
  words = pack(random_words(width, 100, seed))
  frames = unpack(bus.encode(words), bus.wiring.wires)
  for wire in 0..bus.wiring.wires - 1 {
    steps_up = frames.any(frame => not frame[wire] and frame[wire + 1])
    steps_down = frames.any(frame => frame[wire] and not frame[wire + 1])
    expect not (steps_up and steps_down)
  }
}

test "a word that doesn't fit is refused" {
  expect bus_for(8, 4).encode([255, 256]) fails :too_wide(1)
  expect bus_for(65, 4).encode([u64.max_value(), 1, 0, 2]) fails :too_wide(1)
  expect bus_for(65, 4).encode([0, 0, 0]) fails :incomplete
  expect bus_for(64, 4).encode([u64.max_value()]).size == 2
  expect bus_for(8, 4).encode([]) == []
}

test "every call names the first row that's too wide" (
  width: Width,
  budget: BudgetIndex,
  first: u8,
  spare: u8,
) {
  bus = each_bus(width, budget, each(Kind.all))
  wires = bus.wiring.wires
  if too_wide_from(first, width, spare) is some(words) {
    expect bus.encode(words) fails :too_wide(at) and at == first
    expect bus.compare(words) fails :too_wide(at) and at == first
  }

  if too_wide_from(first, wires, spare) is some(frames) {
    expect bus.mend(frames) fails :too_wide(at) and at == first
    expect bus.mend_lossy(frames) fails :too_wide(at) and at == first
    expect quietwires.count_switching(frames, wires) fails :too_wide(at) and at == first
  }
}

// Some rows of all ones, and then two with a bit beyond the width, if their limbs have room for
// one.
fn too_wide_from(first: Size, width: Size, spare: Size) -> List<u64>? {
  room = width.round_up(64) - width
  if room == 0 { return none }
  good = List.filled(width, true)
  bad = good + List.filled(spare % room, false) + [true]
  pack(List.filled(first, good) + [bad, bad])
}
