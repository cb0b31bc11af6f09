// A slow model of every kind of bus, which works a wire at a time. It takes only the kind, the
// grounding and the groups' sizes from the package, and layout.tests works those sizes out for
// itself. If the bus floats high, it takes the checks' resting levels too, and floating.tests
// judges those.

import quietwires { Bus }
import ./helpers { unpack }

pub fn frame(bus: Bus, word: [Bool]) -> List<Bool> {
  var marks = List<Bool>(), code_marks = List<Bool>(), at = 0
  for group in bus.wiring.groups {
    pattern = zeckendorf(word[at..at + group.bits])
    at += group.bits
    code_marks.extend(pattern)
    marks.extend(pattern)
    marks.push(false)
  }

  if bus.wiring.kind is :plain {
    for check in hamming_checks(code_marks) { marks.extend([check, false]) }
  }

  var levels = List.filled_by(marks.size - 1, wire => marks[wire] != (wire % 2 == 1))
  if bus.wiring.kind is :strict {
    resting = strict_resting(bus)
    for index, mark in strict_checks(code_marks) {
      levels.extend([index % 2 == 1, mark != resting[index]])
    }
  }

  if bus.wiring.is_grounded {
    for wire in shields(bus) { levels[wire] = false }
    resting = if bus.wiring.floats_high { published_resting(bus) } else { grounded_resting(bus) }
    for index, mark in checks_on(bus, code_marks) {
      levels[levels.size + 1 - 2 * (resting.size - index)] = mark != resting[index]
    }
  }

  levels
}

fn checks_on(bus: Bus, marks: [Bool]) -> List<Bool> {
  if bus.wiring.kind is :strict { strict_checks(marks) } else { hamming_checks(marks) }
}

// The level that each check of a grounded bus rests at. With every wire low, the checks blame the
// first even wire of a group that has more than one. If there's no such group, all the plain checks
// disagree, and an odd number do on a strict bus.
fn grounded_resting(bus: Bus) -> List<Bool> {
  var marks = List<Bool>(), first = 0, is_blamed = false
  for group in bus.wiring.groups {
    wires = weights(group.bits).size
    for wire in first..first + wires {
      blames = wires > 1 and wire % 2 == 0 and not is_blamed
      marks.push(wire % 2 == 1 or blames)
      is_blamed = is_blamed or blames
    }

    first += wires + 1
  }

  if is_blamed { return checks_on(bus, marks) }
  all = hamming_checks(marks).map(_ => true)
  if bus.wiring.kind is :strict { all + [all.size % 2 == 0] } else { all }
}

fn published_resting(bus: Bus) -> List<Bool> {
  levels = unpack(bus.wiring.resting, bus.wiring.wires)[0]
  bus.wiring.checks.map(check => levels[check.wire])
}

// A shield follows each group, and each check but the last.
pub fn shields(bus: Bus) -> List<Size> {
  var found = List<Size>(), wire: Size = 0
  for group in bus.wiring.groups {
    wire += weights(group.bits).size
    found.push(wire)
    wire += 1
  }

  for shield in wire + 1..bus.wiring.wires by 2 { found.push(shield) }
  found
}

// What an unplugged cable can read: all low, all high, and high but for its shields.
pub fn unplugged(bus: Bus) -> List<List<Bool>> {
  high = List.filled(bus.wiring.wires, true)
  var floating = copy high
  for wire in shields(bus) { floating[wire] = false }
  [List.filled(bus.wiring.wires, false), high, floating]
}

// The last check makes the marks of the whole frame even.
fn strict_checks(marks: [Bool]) -> List<Bool> {
  checks = hamming_checks(marks)
  checks + [(marks.count(mark => mark) + checks.count(mark => mark)) % 2 == 1]
}

// The level that each check of a strict bus rests at. With every wire high, check 1 disagrees. With
// every wire low, check 0 does, and so does one of checks 1 and 2, and no other.
fn strict_resting(bus: Bus) -> List<Bool> {
  var rests_high = List<Bool>(), first = 0
  for group in bus.wiring.groups {
    wires = weights(group.bits).size
    for wire in first..first + wires { rests_high.push(wire % 2 == 1) }
    first += wires + 1
  }

  agrees_if_low = strict_checks(rests_high)
  var resting = copy agrees_if_low
  resting[0] = not resting[0]
  resting[1] = strict_checks(rests_high.map(is_high => not is_high))[1]
  if resting[1] == agrees_if_low[1] { resting[2] = not resting[2] }
  resting
}

// What each wire is worth, in a group of this many bits.
pub fn weights(bits: Int) -> List<Int> {
  var found = List<Int>(), weight = 1, next = 2
  while weight < 2.pow(bits) {
    found.push(weight)
    (weight, next) = (next, weight + next)
  }

  found
}

fn zeckendorf(bits: [Bool]) -> List<Bool> {
  var value = 0
  for bit in reverse bits { value = 2 * value + Int(bit) }

  worth = weights(bits.size)
  var marks = List.filled(worth.size, false)
  for wire in reverse 0..worth.size {
    marks[wire] = value >= worth[wire]
    if marks[wire] { value -= worth[wire] }
  }

  marks
}

// The textbook code: positions count from 1, and those that are powers of two hold the checks.
fn hamming_checks(marks: [Bool]) -> List<Bool> {
  var position = 0, checks = 0, sum = 0
  for mark in marks {
    position += 1
    while position == 2.pow(checks) { (position, checks) = (position + 1, checks + 1) }
    if mark { sum ^= position }
  }

  List.filled_by(checks, check => (sum >> check) % 2 == 1)
}

// Whether a wire and the next one switch in opposite directions.
pub fn opposes(before: [Bool], after: [Bool], wire: Size) -> Bool {
  moves = Int(after[wire]) - Int(before[wire])
  next_moves = Int(after[wire + 1]) - Int(before[wire + 1])
  moves * next_moves == -1
}
