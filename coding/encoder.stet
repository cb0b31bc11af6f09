// Turns words into frames.

import ./block { Fields, Limbs, lanes }
import ./codebook { Codebook }
import ./levels
import ./limbs { BadStream }
import ./wiring { Wiring }

pub simd fn encode(wiring: Wiring, codebook: Codebook, words: [u64]) -> List<u64> fails BadStream {
  count = limbs.count_rows(words, wiring.data_bits)
  step = wiring.word_limbs()
  var frames = List<u64>()
  frames.reserve(count * wiring.frame_limbs())

  var data = block.new(step), marks = block.new(wiring.frame_limbs())
  for first in 0..count by lanes {
    used = min(lanes, count - first)
    block.load(edit data, words[first * step..(first + used) * step], used)
    mark(wiring, codebook, data, edit marks)
    levels.convert(edit marks, wiring.wires)
    block.store(marks, used, edit frames)
  }

  frames
}

inline fn mark(wiring: Wiring, codebook: Codebook, data: [Limbs], edit marks: [Limbs]) {
  marks.fill([0; lanes])

  var fields: Fields = [0; lanes]
  for group in wiring.groups {
    block.read_field(data, group.first_bit, group.bits, edit fields)
    for lane in 0..lanes { fields[lane] = codebook.pattern(fields[lane]) }
    block.write_field(edit marks, group.first_wire, group.wires, fields)
  }

  for check in wiring.checks {
    block.parity(marks, check.covers, edit fields)
    block.write_field(edit marks, check.wire, 1, fields)
  }
}
