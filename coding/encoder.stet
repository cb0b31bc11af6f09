// Turns words into frames.

part proofs/encoder

import ./block { Fields, Limbs, adds_field, in_lane, lanes }
import ./codebook { Codebook, fits_its_group, spells }
import ./frames { is_clean, is_frame_for, spells_word }
import ./levels { converted }
import ./limbs { BadStream, field, has_rows, is_odd, is_row, is_set, row_at }
import ./wiring { Wiring, is_code }

// The table has a pattern for every value of every group.
pub spec fn serves(codebook: Codebook, wiring: Wiring) -> Bool {
  every group in wiring.groups { group.bits <= codebook.bits }
}

// The first frames of one stream are those for the first words of the other.
pub spec fn are_frames_for(wiring: Wiring, frames: [u64], words: [u64], count: Int) -> Bool {
  opaque

  every index in 0..count {
    is_frame_for(
      wiring,
      row_at(frames, wiring.frame_limbs(), index),
      row_at(words, wiring.word_limbs(), index),
    )
  }
}

pub simd fn encode(wiring: Wiring, codebook: Codebook, words: [u64]) -> List<u64> fails BadStream {
  proved require serves(codebook, wiring)

  spec rows = words.size / wiring.word_limbs()
  claim never panics except [limbs.too_long_for_a_list]
  claim before limbs.too_long_for_a_list() { rows * wiring.frame_limbs() > 1 << 48 }
  claim terminates
  claim succeeds == has_rows(words, wiring.data_bits, rows)
  claim if succeeds {
    result.size == rows * wiring.frame_limbs() and are_frames_for(wiring, result, words, rows)
  }

  count = limbs.count_rows(words, wiring.data_bits)
  step = wiring.word_limbs()
  var stream = limbs.empty_stream(count, wiring.frame_limbs())

  var data = block.new(step), marks = block.new(wiring.frame_limbs())
  for first in 0..count by lanes {
    // The stream has the frames of the words before this block.
    invariant stream.size == first * wiring.frame_limbs()
      and are_frames_for(wiring, stream, words, first)

    used = min(lanes, count - first)
    block.load(edit data, words[first * step..(first + used) * step], used)
    proof limbs.rows_of_piece(words, step, first, used)

    mark(wiring, codebook, data, edit marks)
    spec marked = marks
    levels.convert(edit marks, wiring.resting)
    prove every lane in 0..used {
      is_frame_for(wiring, in_lane(marks, lane), row_at(words, step, first + lane))
    } by {
      marks_make_frame(wiring, in_lane(marked, lane), in_lane(data, lane))
    }

    spec before = stream
    block.store(marks, used, edit stream)
    proof adds_frames(wiring, before, stream, words, marks, first, used)
  }

  stream
}

inline fn mark(wiring: Wiring, codebook: Codebook, data: [Limbs], edit marks: [Limbs]) {
  proved require serves(codebook, wiring)
  proved require data.size == wiring.word_limbs(), marks.size == wiring.frame_limbs()
  claim never panics
  claim every lane in 0..lanes {
    has_checks(wiring, in_lane(marks, lane), in_lane(data, lane), wiring.checks.size)
  }

  marks.fill([0; lanes])
  prove every lane in 0..lanes {
    has_groups(wiring, in_lane(marks, lane), in_lane(data, lane), 0)
  } by {
    limbs.zeros_have_no_bits(in_lane(marks, lane))
  }

  var fields: Fields = [0; lanes]
  for at, group in wiring.groups {
    invariant every lane in 0..lanes {
      has_groups(wiring, in_lane(marks, lane), in_lane(data, lane), at)
    }

    block.read_field(data, group.first_bit, group.bits, edit fields)
    spec values = fields
    prove every lane in 0..lanes {
      values[lane] < 1 << group.bits and values[lane] < 1 << codebook.bits
    } by {
      limbs.field_fits(in_lane(data, lane), group.first_bit, group.bits)
    }

    for lane in 0..lanes {
      invariant every done in 0..lane { spells(fields[done], values[done]) }
      invariant every later in lane..lanes { fields[later] == values[later] }

      fields[lane] = codebook.pattern(fields[lane])
    }

    spec before = marks
    block.write_field(edit marks, group.first_wire, group.wires, fields)
    prove every lane in 0..lanes {
      has_groups(wiring, in_lane(marks, lane), in_lane(data, lane), at + 1)
    } by {
      adds_group(
        wiring,
        in_lane(before, lane),
        in_lane(marks, lane),
        in_lane(data, lane),
        at,
        fields[lane],
      )
    }
  }

  prove every lane in 0..lanes {
    has_checks(wiring, in_lane(marks, lane), in_lane(data, lane), 0)
  }

  for at, check in wiring.checks {
    invariant every lane in 0..lanes {
      has_checks(wiring, in_lane(marks, lane), in_lane(data, lane), at)
    }

    block.parity(marks, check.covers, edit fields)
    spec before = marks
    block.write_field(edit marks, check.wire, 1, fields)
    prove every lane in 0..lanes {
      has_checks(wiring, in_lane(marks, lane), in_lane(data, lane), at + 1)
    } by {
      adds_check(
        wiring,
        in_lane(before, lane),
        in_lane(marks, lane),
        in_lane(data, lane),
        at,
        fields[lane],
      )
    }
  }
}
