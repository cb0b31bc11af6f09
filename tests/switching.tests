import quietwires { Kind, Switching, count_switching }
import ./helpers { BudgetIndex, Width, each_bus, pack, random_words }
import ./model

// Watches each wire, and each pair of neighbors, at each step.
fn watch(rows: [List<Bool>], wires: Size) -> Switching {
  var seen = Switching { wires, switches: 0, opposed: 0, aligned: 0 }
  for step in 1..rows.size {
    moves = List.filled_by(wires, wire => Int(rows[step][wire]) - Int(rows[step - 1][wire]))
    seen.switches += moves.count(move => move != 0)
    for wire in 1..wires {
      if moves[wire - 1] * moves[wire] == -1 { seen.opposed += 1 }
      if moves[wire - 1] * moves[wire] == 1 { seen.aligned += 1 }
    }
  }

  seen
}

test "counts worked by hand" {
  // First all four wires switch against their neighbors, then two rise apart, then two fall
  // together.
  counts = count_switching([0b0101, 0b1010, 0b1111, 0b1100], 4)
  expect counts == Switching { wires: 4, switches: 8, opposed: 3, aligned: 1 }
}

test "wires 63 and 64 are neighbors, but one word's last wire and the next word's first aren't" {
  top = u64(1) << 63
  expect count_switching([top, 0, 0, 1], 65).opposed == 1
  expect count_switching([0, 0, top, 1], 65).aligned == 1
  expect count_switching([0, top, 1, 0, 0, 0], 128).opposed == 0
  expect count_switching([0, top, 1, 0, 0, 0], 128).aligned == 0
}

test "nothing switches until there's a second word" {
  expect count_switching([], 8).switches == 0 and count_switching([255], 8).switches == 0
  expect count_switching([0, 256], 8) fails :too_wide(1)
}

test "a comparison is what watching both cables shows" (
  width: Width,
  budget: BudgetIndex,
  count: u8,
  seed: u32,
) {
  bus = each_bus(width, budget, each(Kind.all))
  words = random_words(width, count, seed)
  comparison = bus.compare(pack(words))
  expect comparison.uncoded == watch(words, width)
  expect comparison.coded == watch(words.map(word => model.frame(bus, word)), bus.wiring.wires)
  expect comparison.coded.opposed == 0
}

// The switches, opposed pairs and aligned pairs of an 8-bit bus, uncoded and then coded.
fn counts_for(words: [u64]) -> List<(Size, Size, Size)> {
  comparison = quietwires.plan(8, 20, 32).compare(words)
  [comparison.uncoded, comparison.coded].map(seen => (seen.switches, seen.opposed, seen.aligned))
}

test "a stream can be counted in pieces that share a word" {
  expect counts_for([0, 255, 85, 170, 163]) == [(22, 7, 7), (25, 0, 2)]
  expect counts_for([0, 255, 85]) == [(12, 0, 7), (11, 0, 0)]
  expect counts_for([85, 170, 163]) == [(10, 7, 0), (14, 0, 2)]
}
