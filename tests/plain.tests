// A slow model of the cable that works a wire at a time, and helpers for the tests that use it. It
// takes only the kind, the grounding and the groups' sizes from the package, and layout.tests works
// those sizes out for itself. If the bus floats high, it takes the checks' resting levels too, and
// floating.tests judges those.

import quietwires { Bus, Kind }
import random

// Between them, these budgets allow each size of group as the largest.
pub const table_budgets = [
  2, 4, 8, 16, 32, 128, 256, 512, 1024, 2048, 4096, 12_288, 24_576, 49_152, 98_304, 196_608,
]

pub type Width = Int where 1 <= it <= 300
pub type BudgetIndex = Int where 0 <= it < 16

pub fn bus_for(data_bits: Int, budget: BudgetIndex, kind: Kind = :plain) -> Bus {
  quietwires.plan(data_bits, Int.max_value(), table_budgets[budget], kind)
}

// The test runs with the bus as it's planned, and then grounded and floating high, if it can be.
pub fn each_bus(data_bits: Int, budget: BudgetIndex, kind: Kind) -> Bus {
  bus = bus_for(data_bits, budget, kind)
  if kind is :strict and is_full(data_bits, budget) { return bus }
  if each(true, false) { return bus }
  can_float = kind is :strict and bus.codebook.table.size > 8
  if can_float and each(false, true) { bus.grounded_floating_high() } else { bus.grounded() }
}

// Whether the layout has only groups of one bit, and as many as its checks can guard. README.md
// lists these.
pub fn is_full(data_bits: Int, budget: BudgetIndex) -> Bool {
  data_bits is 1 | 4 or (data_bits is 11 | 26 | 57 | 120 | 247 and table_budgets[budget] < 8)
}

pub fn pack(rows: [List<Bool>]) -> List<u64> {
  var stream = List<u64>()
  for row in rows {
    for at, bit in row {
      if at % 64 == 0 { stream.push(0) }
      if bit { stream[stream.size - 1] += u64(1) << (at % 64) }
    }
  }

  stream
}

pub fn unpack(stream: [u64], width: Size) -> List<List<Bool>> {
  stream.chunks(width.ceil_div(64)).map(limbs => {
    List.filled_by(width, at => (limbs[at / 64] >> (at % 64)) % 2 == 1)
  })
}

// Some of these words are nearly all zeros and some nearly all ones.
pub fn random_words(width: Size, count: Size, seed: u32) -> List<List<Bool>> {
  var rng = random.new(seed)
  List.filled_by(count, _ => {
    density = rng.below(9)
    List.filled_by(width, _ => rng.below(8) < density)
  })
}

pub fn frame(bus: Bus, word: [Bool]) -> List<Bool> {
  var marks = List<Bool>(), code_marks = List<Bool>(), at = 0
  for group in bus.wiring.groups {
    pattern = zeckendorf(word[at..at + group.bits])
    at += group.bits
    code_marks.extend(pattern)
    marks.extend(pattern)
    marks.push(false)
  }

  if bus.wiring.kind is :plain {
    for check in hamming_checks(code_marks) { marks.extend([check, false]) }
  }

  var levels = List.filled_by(marks.size - 1, wire => marks[wire] != (wire % 2 == 1))
  if bus.wiring.kind is :strict {
    resting = strict_resting(bus)
    for index, mark in strict_checks(code_marks) {
      levels.extend([index % 2 == 1, mark != resting[index]])
    }
  }

  if bus.wiring.is_grounded {
    for wire in shields(bus) { levels[wire] = false }
    resting = if bus.wiring.floats_high { published_resting(bus) } else { grounded_resting(bus) }
    for index, mark in checks_on(bus, code_marks) {
      levels[levels.size + 1 - 2 * (resting.size - index)] = mark != resting[index]
    }
  }

  levels
}

fn checks_on(bus: Bus, marks: [Bool]) -> List<Bool> {
  if bus.wiring.kind is :strict { strict_checks(marks) } else { hamming_checks(marks) }
}

// The level that each check of a grounded bus rests at. With every wire low, the checks blame the
// first even wire of a group that has more than one. If there's no such group, all the plain checks
// disagree, and an odd number do on a strict bus.
fn grounded_resting(bus: Bus) -> List<Bool> {
  var marks = List<Bool>(), first = 0, is_blamed = false
  for group in bus.wiring.groups {
    wires = weights(group.bits).size
    for wire in first..first + wires {
      blames = wires > 1 and wire % 2 == 0 and not is_blamed
      marks.push(wire % 2 == 1 or blames)
      is_blamed = is_blamed or blames
    }

    first += wires + 1
  }

  if is_blamed { return checks_on(bus, marks) }
  all = hamming_checks(marks).map(_ => true)
  if bus.wiring.kind is :strict { all + [all.size % 2 == 0] } else { all }
}

fn published_resting(bus: Bus) -> List<Bool> {
  levels = unpack(bus.wiring.resting, bus.wiring.wires)[0]
  bus.wiring.checks.map(check => levels[check.wire])
}

// A shield follows each group, and each check but the last.
pub fn shields(bus: Bus) -> List<Size> {
  var found = List<Size>(), wire: Size = 0
  for group in bus.wiring.groups {
    wire += weights(group.bits).size
    found.push(wire)
    wire += 1
  }

  for shield in wire + 1..bus.wiring.wires by 2 { found.push(shield) }
  found
}

// What an unplugged cable can read: all low, all high, and high but for its shields.
pub fn unplugged(bus: Bus) -> List<List<Bool>> {
  high = List.filled(bus.wiring.wires, true)
  var floating = copy high
  for wire in shields(bus) { floating[wire] = false }
  [List.filled(bus.wiring.wires, false), high, floating]
}

// The last check makes the marks of the whole frame even.
fn strict_checks(marks: [Bool]) -> List<Bool> {
  checks = hamming_checks(marks)
  checks + [(marks.count(mark => mark) + checks.count(mark => mark)) % 2 == 1]
}

// The level that each check of a strict bus rests at. With every wire high, check 1 disagrees. With
// every wire low, check 0 does, and so does one of checks 1 and 2, and no other.
fn strict_resting(bus: Bus) -> List<Bool> {
  var rests_high = List<Bool>(), first = 0
  for group in bus.wiring.groups {
    wires = weights(group.bits).size
    for wire in first..first + wires { rests_high.push(wire % 2 == 1) }
    first += wires + 1
  }

  agrees_if_low = strict_checks(rests_high)
  var resting = copy agrees_if_low
  resting[0] = not resting[0]
  resting[1] = strict_checks(rests_high.map(is_high => not is_high))[1]
  if resting[1] == agrees_if_low[1] { resting[2] = not resting[2] }
  resting
}

// What each wire is worth, in a group of this many bits.
pub fn weights(bits: Int) -> List<Int> {
  var found = List<Int>(), weight = 1, next = 2
  while weight < 2.pow(bits) {
    found.push(weight)
    (weight, next) = (next, weight + next)
  }

  found
}

fn zeckendorf(bits: [Bool]) -> List<Bool> {
  var value = 0
  for bit in reverse bits { value = 2 * value + Int(bit) }

  worth = weights(bits.size)
  var marks = List.filled(worth.size, false)
  for wire in reverse 0..worth.size {
    marks[wire] = value >= worth[wire]
    if marks[wire] { value -= worth[wire] }
  }

  marks
}

// The textbook code: positions count from 1, and those that are powers of two hold the checks.
fn hamming_checks(marks: [Bool]) -> List<Bool> {
  var position = 0, checks = 0, sum = 0
  for mark in marks {
    position += 1
    while position == 2.pow(checks) { (position, checks) = (position + 1, checks + 1) }
    if mark { sum ^= position }
  }

  List.filled_by(checks, check => (sum >> check) % 2 == 1)
}

// Whether a wire and the next one switch in opposite directions.
pub fn opposes(before: [Bool], after: [Bool], wire: Size) -> Bool {
  moves = Int(after[wire]) - Int(before[wire])
  next_moves = Int(after[wire + 1]) - Int(before[wire + 1])
  moves * next_moves == -1
}
