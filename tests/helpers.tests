// What the tests share, apart from the model: the buses and words that they try, ways to turn rows
// of bits into a stream and back, and what they expect of a dead cable.

import quietwires { BeyondRepair, Bus, DeadFrame, Kind, Level }
import random

// Between them, these budgets allow each size of group as the largest.
pub const table_budgets = [
  2, 4, 8, 16, 32, 128, 256, 512, 1024, 2048, 4096, 12_288, 24_576, 49_152, 98_304, 196_608,
]

pub type Width = Int where 1 <= it <= 300
pub type BudgetIndex = Int where 0 <= it < 16

pub fn bus_for(data_bits: Int, budget: BudgetIndex, kind: Kind = :plain) -> Bus {
  quietwires.plan(data_bits, Int.max_value(), table_budgets[budget], kind)
}

// The test runs with the bus as it's planned, and then grounded and floating high, if it can be.
pub fn each_bus(data_bits: Int, budget: BudgetIndex, kind: Kind) -> Bus {
  bus = bus_for(data_bits, budget, kind)
  if kind is :strict and is_full(data_bits, budget) { return bus }
  if each(true, false) { return bus }
  if can_float(bus) and each(false, true) { bus.grounded_floating_high() } else { bus.grounded() }
}

pub fn can_float(bus: Bus) -> Bool { bus.wiring.kind is :strict and bus.codebook.table.size > 8 }

// Returns none if this bus can't float high.
pub fn floating_bus_for(data_bits: Int, budget: BudgetIndex) -> Bus? {
  bus = bus_for(data_bits, budget, :strict)
  if can_float(bus) { bus.grounded_floating_high() } else { none }
}

// Whether the layout has only groups of one bit, and as many as its checks can guard. README.md
// lists these.
pub fn is_full(data_bits: Int, budget: BudgetIndex) -> Bool {
  data_bits is 1 | 4 or (data_bits is 11 | 26 | 57 | 120 | 247 and table_budgets[budget] < 8)
}

pub fn pack(rows: [List<Bool>]) -> List<u64> {
  var stream = List<u64>()
  for row in rows {
    for at, bit in row {
      if at % 64 == 0 { stream.push(0) }
      if bit { stream[stream.size - 1] += u64(1) << (at % 64) }
    }
  }

  stream
}

pub fn unpack(stream: [u64], width: Size) -> List<List<Bool>> {
  stream.chunks(width.ceil_div(64)).map(limbs => {
    List.filled_by(width, at => (limbs[at / 64] >> (at % 64)) % 2 == 1)
  })
}

// Some of these words are nearly all zeros and some nearly all ones.
pub fn random_words(width: Size, count: Size, seed: u32) -> List<List<Bool>> {
  var rng = random.new(seed)
  List.filled_by(count, _ => {
    density = rng.below(9)
    List.filled_by(width, _ => rng.below(8) < density)
  })
}

// The frame is called dead, and with any one wire inverted it's lost. If that wire is named as
// broken, both are called dead.
pub fn expect_dead(bus: Bus, dead: List<u64>, level: Level) {
  expect bus.mend(dead) fails DeadFrame { frame: 0, level: seen } and seen == level
  for wire in 0..bus.wiring.wires {
    var nearly_dead = copy dead
    bus.flip(edit nearly_dead, 0, wire)
    expect bus.mend(nearly_dead) fails BeyondRepair { frame: 0 }
    expect bus.mend_lossy_around(dead + nearly_dead, wire).dead == [0, 1]
    for frame in [dead, nearly_dead] {
      expect bus.mend_around(frame, wire) fails DeadFrame { frame: 0, level: seen }
        and seen == level
    }
  }
}
