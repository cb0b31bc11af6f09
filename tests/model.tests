// A slow model of every kind of bus, which works a wire at a time. It takes only the kind, the
// grounding and the groups' sizes from the package, and layout.tests works those sizes out for
// itself. If the bus floats high, it takes the checks' resting levels too, and floating.tests
// judges those.

import quietwires { Bus, Level, Repair, Salvaged }
import ./helpers { pack, unpack }

// What a wire is for. The groups' wires are numbered from 0 along the cable, and so are the checks.
type Wire = code(Size) | check(Size) | shield

// This takes the steps that README.md gives for building a frame.
pub fn frame(bus: Bus, word: [Bool]) -> List<Bool> {
  code_marks = code_marks_for(bus, word)
  cable = cable_for(bus)
  check_marks = checks_on(bus, code_marks)
  marks = cable.map(wire => match wire {
    :code(index) => code_marks[index]
    :check(index) => check_marks[index]
    :shield => false
  })

  resting = resting_levels(bus, cable)
  List.filled_by(cable.size, at => resting[at] != marks[at])
}

// Each group's bits of the word, as a sum of Fibonacci numbers.
fn code_marks_for(bus: Bus, word: [Bool]) -> List<Bool> {
  var marks = List<Bool>(), at = 0
  for group in bus.wiring.groups {
    marks.extend(zeckendorf(word[at..at + group.bits]))
    at += group.bits
  }

  marks
}

fn zeckendorf(bits: [Bool]) -> List<Bool> {
  var value = 0
  for bit in reverse bits { value = 2 * value + Int(bit) }

  worth = weights(bits.size)
  var marks = List.filled(worth.size, false)
  for wire in reverse 0..worth.size {
    marks[wire] = value >= worth[wire]
    if marks[wire] { value -= worth[wire] }
  }

  marks
}

// What each wire is worth, in a group of this many bits.
pub fn weights(bits: Int) -> List<Int> {
  var found = List<Int>(), weight = 1, next = 2
  while weight < 2.pow(bits) {
    found.push(weight)
    (weight, next) = (next, weight + next)
  }

  found
}

// The groups and then the checks, with a shield between every two.
fn cable_for(bus: Bus) -> List<Wire> {
  var parts = List<List<Wire>>(), code_wires: Size = 0
  for group in bus.wiring.groups {
    wires = weights(group.bits).size
    parts.push(List.filled_by(wires, at => Wire.code(code_wires + at)))
    code_wires += wires
  }

  for index in 0..checks_on(bus, List.filled(code_wires, false)).size {
    parts.push([:check(index)])
  }

  parts.join([Wire.shield])
}

fn checks_on(bus: Bus, marks: [Bool]) -> List<Bool> {
  if bus.wiring.kind is :strict { strict_checks(marks) } else { hamming_checks(marks) }
}

// The textbook code: positions count from 1, and those that are powers of two hold the checks.
fn hamming_checks(marks: [Bool]) -> List<Bool> {
  var position = 0, checks = 0, sum = 0
  for mark in marks {
    position += 1
    while position == 2.pow(checks) { (position, checks) = (position + 1, checks + 1) }
    if mark { sum ^= position }
  }

  List.filled_by(checks, check => (sum >> check) % 2 == 1)
}

// The last check makes the marks of the whole frame even.
fn strict_checks(marks: [Bool]) -> List<Bool> {
  checks = hamming_checks(marks)
  checks + [(marks.count(mark => mark) + checks.count(mark => mark)) % 2 == 1]
}

fn resting_levels(bus: Bus, cable: [Wire]) -> List<Bool> {
  checks = resting_checks(bus, cable)
  List.filled_by(cable.size, at => match cable[at] {
    :code(_) => at % 2 == 1
    :check(index) => checks[index]
    :shield => resting_shield(bus, cable, at)
  })
}

// On a strict bus that isn't grounded, the shields before the checks rest low and high by turns.
fn resting_shield(bus: Bus, cable: [Wire], at: Size) -> Bool {
  if bus.wiring.is_grounded { return false }
  if bus.wiring.kind is :strict and cable[at + 1] is :check(index) { return index % 2 == 1 }
  at % 2 == 1
}

fn resting_checks(bus: Bus, cable: [Wire]) -> List<Bool> {
  checks = places_where(cable, wire => wire is :check(_))
  code = places_where(cable, wire => wire is :code(_))
  if bus.wiring.floats_high {
    published = unpack(bus.wiring.resting, cable.size)[0]
    checks.map(at => published[at])
  } else if bus.wiring.is_grounded {
    grounded_resting(bus, cable, code)
  } else if bus.wiring.kind is :strict {
    strict_resting(code)
  } else {
    checks.map(at => at % 2 == 1)
  }
}

// The level that each check of a strict bus rests at, given where the groups' wires are. With every
// wire high, check 1 disagrees. With every wire low, check 0 does, and so does one of checks 1 and
// 2, and no other.
fn strict_resting(code: [Size]) -> List<Bool> {
  agrees_if_low = strict_checks(code.map(at => at % 2 == 1))
  var resting = copy agrees_if_low
  resting[0] = not resting[0]
  resting[1] = strict_checks(code.map(at => at % 2 == 0))[1]
  if resting[1] == agrees_if_low[1] { resting[2] = not resting[2] }
  resting
}

// The same for a grounded bus. With every wire low, the checks blame the first even wire of a group
// that has more than one. If there's no such group, all the Hamming checks disagree, and an odd
// number of checks do on a strict bus.
fn grounded_resting(bus: Bus, cable: [Wire], code: [Size]) -> List<Bool> {
  if code.first_where(at => at % 2 == 0 and has_code_neighbor(cable, at)) is some(blamed) {
    return checks_on(bus, code.map(at => at % 2 == 1 or at == blamed))
  }

  all = hamming_checks(code.map(_ => false)).map(_ => true)
  if bus.wiring.kind is :strict { all + [all.size % 2 == 0] } else { all }
}

fn has_code_neighbor(cable: [Wire], at: Size) -> Bool {
  cable.get(at - 1) is some(:code(_)) or cable.get(at + 1) is some(:code(_))
}

fn places_where(cable: [Wire], is_wanted: fn(Wire) -> Bool) -> List<Size> {
  var places = List<Size>()
  for at, wire in cable {
    if is_wanted(wire) { places.push(at) }
  }

  places
}

pub fn shields(bus: Bus) -> List<Size> { places_where(cable_for(bus), wire => wire is :shield) }

// The levels at which this bus should call a cable dead.
fn dead_levels(bus: Bus) -> List<Level> {
  if bus.wiring.kind is :plain { return [] }
  if bus.wiring.floats_high { [:low, :high, :floating] } else { [:low, :high] }
}

// What an unplugged cable reads, if it's dead at this level.
pub fn unplugged(bus: Bus, level: Level) -> List<Bool> {
  cable_for(bus).map(wire => match level {
    :low => false
    :high => true
    :floating => wire is not :shield
  })
}

// What mending should make of these frames, on a bus so narrow that every word can be tried. A
// frame is a word's if at most one wire differs, leaving out a broken one.
pub fn salvage(bus: Bus, received: [u64], broken: Size? = none) -> Salvaged {
  width = bus.wiring.data_bits
  sent = pack(unpack(List.filled_by(1 << width, n => u64(n)), width).map(word => frame(bus, word)))
  watched = pack([List.filled_by(bus.wiring.wires, wire => broken != some(wire))])[0]
  dead = pack(dead_levels(bus).map(level => unplugged(bus, level)))

  var expected = Salvaged { words: [], repairs: [], lost: [] }
  for index, levels in received {
    nearest = sent.find_where(good => ((good ^ levels) & watched).count_ones() <= 1)
    expected.words.push(u64(nearest else 0))
    if nearest is some(word) {
      wrong = (sent[word] ^ levels) & watched
      if wrong != 0 {
        expected.repairs.push(Repair { frame: index, wire: wrong.trailing_zeros() })
      }
    } else {
      expected.lost.push(index)
    }

    if dead.any(cable => (cable ^ levels) & watched == 0) { expected.dead.push(index) }
  }

  expected
}

// Whether a wire and the next one switch in opposite directions.
pub fn opposes(before: [Bool], after: [Bool], wire: Size) -> Bool {
  moves = Int(after[wire]) - Int(before[wire])
  next_moves = Int(after[wire + 1]) - Int(before[wire + 1])
  moves * next_moves == -1
}
