// Turns frames back into words, and corrects one wrong wire in each.

import ./block { Fields, Limbs, lanes }
import ./codebook
import ./levels
import ./limbs { BadStream }
import ./wiring { Wiring }

pub data Repair { frame: Size, wire: Size }

// There's a word for every frame. `lost` lists the frames that were beyond repair, whose words
// are 0.
pub data Salvaged { words: List<u64>, repairs: List<Repair>, lost: List<Size> }

// What one block's checks and shields show. A lane is clean if both of its numbers are 0.
type Symptoms { syndromes: Limbs, marked_shields: Limbs }

pub simd fn mend(wiring: Wiring, frames: [u64]) -> Salvaged fails BadStream {
  count = limbs.count_rows(frames, wiring.wires)
  step = wiring.frame_limbs()
  var out = Salvaged { words: [], repairs: [], lost: [] }
  out.words.reserve(count * wiring.word_limbs())

  var marks = block.new(step), data = block.new(wiring.word_limbs())
  var wrong_wires: [Size; lanes] = [0; lanes]
  for first in 0..count by lanes {
    used = min(lanes, count - first)
    block.load(edit marks, frames[first * step..(first + used) * step], used)
    levels.convert(edit marks, wiring.wires)

    // Both lost and suspects have a bit for each lane.
    var lost = u64(0)
    symptoms = examine(wiring, marks)
    suspects = block.nonzero_lanes(symptoms.syndromes, used)
      | block.nonzero_lanes(symptoms.marked_shields, used)
    block.each_lane(suspects, lane => {
      if wrong_wire(wiring, marks, lane, symptoms) is some(wire) {
        marks[wire / 64][lane] ^= u64(1) << (wire % 64)
        wrong_wires[lane] = wire
      } else {
        lost |= u64(1) << lane
      }
    })

    lost |= block.nonzero_lanes(read_words(wiring, marks, edit data), used)
    block.each_lane(suspects & ~lost, lane => {
      out.repairs.push(Repair { frame: first + lane, wire: wrong_wires[lane] })
    })

    block.each_lane(lost, lane => {
      for edit row in data { row[lane] = 0 }
      out.lost.push(first + lane)
    })

    block.store(data, used, edit out.words)
  }

  out
}

inline fn examine(wiring: Wiring, marks: [Limbs]) -> Symptoms {
  var syndromes: Limbs = [0; lanes], marked_shields: Limbs = [0; lanes]
  var parities: Fields = [0; lanes]
  for index, check in wiring.checks {
    block.parity(marks, check.covers, edit parities)
    for lane in 0..lanes { syndromes[lane] |= u64(parities[lane]) <<% index }
  }

  for limb, row in marks {
    shields = wiring.shields[limb]
    for lane in 0..lanes { marked_shields[lane] |= row[lane] & shields }
  }

  Symptoms { syndromes, marked_shields }
}

// Returns the one wire that would explain a lane's symptoms, if there is one.
inline fn wrong_wire(wiring: Wiring, marks: [Limbs], lane: Size, symptoms: Symptoms) -> Size? {
  syndrome = symptoms.syndromes[lane]
  if syndrome == 0 { return only_marked_shield(wiring, marks, lane) }
  if symptoms.marked_shields[lane] != 0 { return none }

  // The wire is under each check that disagrees, and under none of the others.
  for limb in 0..marks.size {
    var matching = u64.max_value()
    for index, check in wiring.checks {
      matching &= check.covers[limb] ^ (((syndrome >> index) & 1) -% 1)
    }

    if matching != 0 { return 64 * limb + matching.trailing_zeros() }
  }

  none
}

inline fn only_marked_shield(wiring: Wiring, marks: [Limbs], lane: Size) -> Size? {
  var found: Size? = none
  for limb, row in marks {
    marked = row[lane] & wiring.shields[limb]
    if marked == 0 { continue }
    if found is not none or not marked.is_power_of_two() { return none }
    found = 64 * limb + marked.trailing_zeros()
  }

  found
}

// Decodes each lane's groups. The result is nonzero for a lane with a pattern that isn't in the
// codebook, which is how many frames with two wrong wires show up after a false repair.
inline fn read_words(wiring: Wiring, marks: [Limbs], edit data: [Limbs]) -> Limbs {
  data.fill([0; lanes])

  var fields: Fields = [0; lanes], faults: Fields = [0; lanes]
  for group in wiring.groups {
    block.read_field(marks, group.first_wire, group.wires, edit fields)
    bits = group.bits
    for lane in 0..lanes {
      pattern = fields[lane]
      value = codebook.value_of(pattern)
      faults[lane] |= (pattern & (pattern >> 1)) | (value >> bits)
      fields[lane] = value
    }

    block.write_field(edit data, group.first_bit, group.bits, fields)
  }

  var wide: Limbs = [0; lanes]
  for lane in 0..lanes { wide[lane] = faults[lane] }
  wide
}
