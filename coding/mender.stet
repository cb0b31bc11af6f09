// Turns frames back into words, and corrects one wrong wire in each. On a strict bus, it can also
// ignore a wire that's known to be broken. Wherever it takes one, no_wire means that none is.

part proofs/mender, proofs/broken

import ./block { Fields, Limbs, adds_field, in_lane, lanes }
import ./codebook { GroupBits, is_in_codebook, spells, value_of }
import ./dead { is_dead }
import ./frames {
  explains, explains_around, explains_marks, is_beyond_repair, is_beyond_repair_around, points_to,
  points_to_one_wire, spells_word,
}
import ./levels { converted }
import ./limbs { BadStream, field, flipped, has_rows, is_odd, is_row, is_set, limb_parity, row_at }
import ./wiring {
  Wiring, column_in, column_of, flips_syndrome, has_syndrome, is_misspelled, no_wire, weighs_column,
  wire_with_column,
}

pub data Repair { frame: Size, wire: Size }

// There's a word for every frame. `lost` lists the frames that were beyond repair, whose words
// are 0. `dead` lists those of them that were dead, which only a strict bus tells.
pub data Salvaged {
  words: List<u64>,
  repairs: List<Repair>,
  lost: List<Size>,
  dead: List<Size> = [],
}

// What one block's checks and shields show. A lane is clean if both of its numbers are 0.
type Symptoms { syndromes: Limbs, marked_shields: Limbs }

// Each has a bit for each lane. A suspect has symptoms, and may have no one wire that explains
// them.
type Findings { suspects: u64, unexplained: u64 }

// Each has a bit for each lane.
type Verdicts { repaired: u64, lost: u64 }

// The wire that the repairs name for a frame.
pub spec fn wire_for(repairs: [Repair], frame: Int) -> Int {
  opaque

  if repairs.first_where(repair => repair.frame == frame) is some(repair) {
    repair.wire
  } else {
    no_wire
  }
}

pub spec fn is_listed(frames: [Size], frame: Int) -> Bool {
  any listed in frames { listed == frame }
}

// The frames are listed once each and in order, and all come before the limit.
pub spec fn rise_below(frames: [Size], limit: Int) -> Bool {
  opaque

  every j in 0..frames.size {
    frames[j] < limit and every i in 0..j { frames[i] < frames[j] }
  }
}

// A frame is lost only if it's beyond repair. Otherwise it's the word's, but for the named wire.
pub spec fn is_verdict(
  wiring: Wiring,
  received: [u64],
  broken: Int,
  word: [u64],
  wire: Int,
  is_lost: Bool,
) -> Bool {
  opaque

  if is_lost {
    is_beyond_repair_around(wiring, received, broken)
      and wire == no_wire
      and every limb in word { limb == 0 }
  } else {
    explains_around(wiring, received, broken, wire, word)
  }
}

pub spec fn can_ignore(wiring: Wiring, broken: Int) -> Bool {
  broken == no_wire or (wiring.kind is :strict and 0 <= broken < wiring.wires)
}

// There's a true verdict on each of the stream's first frames, and on no others.
pub spec fn Salvaged.accounts_for(
  self,
  wiring: Wiring,
  frames: [u64],
  broken: Int,
  count: Int,
) -> Bool {
  opaque

  @words.size == count * wiring.word_limbs()
    and rise_below(@lost, count)
    and rise_below(@repairs.map(repair => repair.frame), count)
    and every index in 0..count {
      is_verdict(
        wiring,
        row_at(frames, wiring.frame_limbs(), index),
        broken,
        row_at(@words, wiring.word_limbs(), index),
        wire_for(@repairs, index),
        is_listed(@lost, index),
      )
    }
}

// Just the dead frames are listed as dead, once each and in order, and they're all lost.
pub spec fn Salvaged.names_the_dead(
  self,
  wiring: Wiring,
  frames: [u64],
  broken: Int,
  count: Int,
) -> Bool {
  opaque

  rise_below(@dead, count) and every index in 0..count {
    is_listed(@dead, index) == is_dead(wiring, row_at(frames, wiring.frame_limbs(), index), broken)
      and if is_listed(@dead, index) { is_listed(@lost, index) }
  }
}

pub simd fn mend(wiring: Wiring, frames: [u64], broken: Int) -> Salvaged fails BadStream {
  proved require can_ignore(wiring, broken)

  spec rows = frames.size / wiring.frame_limbs()
  claim succeeds == has_rows(frames, wiring.wires, rows)
  claim if succeeds { result.accounts_for(wiring, frames, broken, rows) }
  claim if succeeds { result.names_the_dead(wiring, frames, broken, rows) }
  claim never panics
  claim terminates

  count = limbs.count_rows(frames, wiring.wires)
  step = wiring.frame_limbs()
  var out = Salvaged { words: [], repairs: [], lost: [] }
  out.words.reserve(count * wiring.word_limbs())

  var marks = block.new(step), data = block.new(wiring.word_limbs())
  var wrong_wires: [Size; lanes] = [0; lanes]
  for first in 0..count by lanes {
    // Every frame before this block has its verdict.
    invariant out.accounts_for(wiring, frames, broken, first) and out.dead.is_empty()

    used = min(lanes, count - first)
    block.load(edit marks, frames[first * step..(first + used) * step], used)
    proof limbs.rows_of_piece(frames, step, first, used)

    Verdicts { repaired, lost } =
      mend_block(wiring, broken, edit marks, used, edit data, edit wrong_wires)

    spec before = out
    list_repairs(repaired, wrong_wires, first, edit out.repairs)
    list_lost(lost, first, edit out.lost)
    block.store(data, used, edit out.words)
    proof adds_verdicts(
      wiring,
      frames,
      broken,
      before,
      out,
      data,
      Verdicts { repaired, lost },
      wrong_wires,
      first,
      used,
    )
  }

  spec mended = out
  if wiring.kind is :strict and not out.lost.is_empty() {
    out.dead = dead_among(wiring, frames, broken, out.lost)
  }

  proof dead_frames_are_lost(wiring, frames, broken, mended, out, count)

  out
}

fn dead_among(wiring: Wiring, frames: [u64], broken: Int, lost: [Size]) -> List<Size> {
  spec count = frames.size / wiring.frame_limbs()
  proved require rise_below(lost, count)
  claim are_dead_among(result, wiring, frames, broken, lost, count)
  claim never panics

  watched = dead.watched_wires(wiring, broken)
  var found = List<Size>()
  for at, frame in lost {
    invariant are_dead_among(
      found,
      wiring,
      frames,
      broken,
      lost,
      if at < lost.size { lost[at] } else { count },
    )

    if dead.level_of(wiring, frames, frame, watched, proof_only(broken)) is not none {
      found.push(frame)
    }
  }

  found
}

// Works out each lane's word from its levels. That leaves its marks in place of them.
inline fn mend_block(
  wiring: Wiring,
  broken: Int,
  edit marks: [Limbs],
  used: Size,
  edit data: [Limbs],
  edit wrong_wires: [Size; lanes],
) -> Verdicts {
  require 1 <= used <= lanes
  proved require can_ignore(wiring, broken)
  proved require marks.size == wiring.frame_limbs(), data.size == wiring.word_limbs()
  proved require every lane in 0..used { is_row(in_lane(marks, lane), wiring.wires) }
  claim every lane in used..lanes {
    not has_bit(result.repaired, lane) and not has_bit(result.lost, lane)
  }

  claim every lane in 0..used {
    is_verdict(
      wiring,
      in_lane(old marks, lane),
      broken,
      in_lane(data, lane),
      named_wire(result.repaired, wrong_wires, lane),
      has_bit(result.lost, lane),
    )
  }

  levels.convert(edit marks, wiring.resting)
  var syndromes = find_syndromes(wiring, marks)
  if broken != no_wire { restore(wiring, broken, edit marks, edit syndromes) }
  spec restored = marks

  symptoms = Symptoms { syndromes, marked_shields: find_marked_shields(wiring, marks) }
  Findings { suspects, unexplained } = repair(wiring, symptoms, edit marks, used, edit wrong_wires)
  faults = read_words(wiring, marks, edit data)
  misspelled = block.nonzero_lanes(faults, used)
  lost = unexplained | misspelled
  repaired = suspects & ~lost
  prove every lane in 0..used {
    if has_bit(lost, lane) {
      is_beyond_repair_around(wiring, in_lane(old marks, lane), broken)
    } else {
      explains_around(
        wiring,
        in_lane(old marks, lane),
        broken,
        named_wire(suspects, wrong_wires, lane),
        in_lane(data, lane),
      )
    }
  } by {
    reaches_verdict_around(
      wiring,
      in_lane(old marks, lane),
      broken,
      in_lane(restored, lane),
      in_lane(marks, lane),
      in_lane(data, lane),
      has_bit(unexplained, lane),
      faults[lane] != 0,
      named_wire(suspects, wrong_wires, lane),
    )
  }

  block.clear_lanes(edit data, lost)
  Verdicts { repaired, lost }
}

inline fn list_repairs(
  repaired: u64,
  wrong_wires: [Size; lanes],
  first: Size,
  edit repairs: List<Repair>,
) {
  proved require rise_below(repairs.map(repair => repair.frame), first)
  proved require repairs.size <= first,
    every lane in 0..lanes {
      if has_bit(repaired, lane) { first + lane < 1 << 48 }
    }

  claim repairs.size <= first + lanes
  claim never panics
  claim adds_repairs(old repairs, repairs, repaired, wrong_wires, first, lanes)

  block.each_lane(repaired, lane => {
    invariant repairs.size <= first + lane
    invariant adds_repairs(old repairs, repairs, repaired, wrong_wires, first, lane)

    spec before = repairs
    repairs.push(Repair { frame: first + lane, wire: wrong_wires[lane] })
    proof names_one_more(before, repairs, first + lane, wrong_wires[lane])
  })
}

inline fn list_lost(lost: u64, first: Size, edit frames: List<Size>) {
  proved require rise_below(frames, first)
  proved require frames.size <= first,
    every lane in 0..lanes {
      if has_bit(lost, lane) { first + lane < 1 << 48 }
    }

  claim frames.size <= first + lanes
  claim never panics
  claim adds_frames(old frames, frames, lost, first, lanes)

  block.each_lane(lost, lane => {
    invariant frames.size <= first + lane
    invariant adds_frames(old frames, frames, lost, first, lane)

    frames.push(first + lane)
  })
}

// Puts the broken wire right in each lane that has at most one other wrong wire.
inline fn restore(wiring: Wiring, broken: Size, edit marks: [Limbs], edit syndromes: Limbs) {
  proved require wiring.kind is :strict, broken < wiring.wires, marks.size == wiring.frame_limbs()
  proved require every lane in 0..lanes {
    has_syndrome(in_lane(marks, lane), wiring.checks, syndromes[lane])
  }

  claim every lane in 0..lanes {
    has_syndrome(in_lane(marks, lane), wiring.checks, syndromes[lane])
      and is_restored(wiring, in_lane(old marks, lane), in_lane(marks, lane), broken)
  } by {
    restores_wire(
      wiring,
      in_lane(old marks, lane),
      in_lane(marks, lane),
      broken,
      (old syndromes)[lane],
      syndromes[lane],
    )
  }

  column = column_in(wiring.checks, broken)
  var wrong: Fields = [0; lanes]
  if column == 0 {
    // No check covers a shield, which is wrong just if it's marked.
    block.read_field(marks, broken, 1, edit wrong)
    prove every lane in 0..lanes { wrong[lane] == Int(is_set(in_lane(marks, lane), broken)) } by {
      limbs.field_fits(in_lane(marks, lane), broken, 1)
    }
  } else {
    for lane in 0..lanes {
      invariant every k in 0..lane {
        if is_to_blame(column, (old syndromes)[k]) {
          wrong[k] == 1 and syndromes[k] == (old syndromes)[k] ^ column
        } else {
          wrong[k] == 0 and syndromes[k] == (old syndromes)[k]
        }
      }

      is_wrong = is_to_blame(column, syndromes[lane])
      wrong[lane] = if is_wrong { 1 } else { 0 }
      if is_wrong { syndromes[lane] ^= column }
    }
  }

  block.flip_bit_where(edit marks, broken, wrong)
}

// Whether the broken wire with this column is wrong. Either it explains the syndrome alone, or an
// even number of checks disagree, which takes two wires, and it has to be one of them.
inline fn is_to_blame(column: u64, syndrome: u64) -> Bool {
  syndrome == column or (syndrome != 0 and limb_parity(syndrome) == 0)
}

// Inverts the wire that each lane's symptoms point to, and notes which it was.
inline fn repair(
  wiring: Wiring,
  symptoms: Symptoms,
  edit marks: [Limbs],
  used: Size,
  edit wrong_wires: [Size; lanes],
) -> Findings {
  require 1 <= used <= lanes
  proved require marks.size == wiring.frame_limbs()
  proved require every lane in 0..lanes { symptoms.describe(wiring, in_lane(marks, lane), lane) }
  claim every lane in used..lanes {
    not has_bit(result.suspects, lane) and not has_bit(result.unexplained, lane)
  }

  claim every lane in 0..used {
    is_repaired(
      wiring,
      in_lane(old marks, lane),
      in_lane(marks, lane),
      has_bit(result.unexplained, lane),
      named_wire(result.suspects, wrong_wires, lane),
    )
  }

  suspects = block.nonzero_lanes(symptoms.syndromes, used)
    | block.nonzero_lanes(symptoms.marked_shields, used)
  spec received = marks
  prove every lane in 0..lanes {
    has_bit(suspects, lane)
      == (lane < used and not points_to(wiring, in_lane(received, lane), no_wire))
  } by {
    reads_symptoms(wiring, in_lane(received, lane), symptoms.syndromes[lane], no_wire)
  }

  var unexplained = u64(0)
  block.each_lane(suspects, lane => {
    invariant marks.size == received.size
    invariant every k in 0..lanes {
      if k < lane and has_bit(suspects, k) {
        is_repaired(
          wiring,
          in_lane(received, k),
          in_lane(marks, k),
          has_bit(unexplained, k),
          wrong_wires[k],
        )
      } else {
        in_lane(marks, k) == in_lane(received, k) and not has_bit(unexplained, k)
      }
    }

    prove lane < lanes
      and has_bit(suspects, lane)
      and in_lane(marks, lane) == in_lane(received, lane)
    if wrong_wire(wiring, marks, lane, symptoms) is some(wire) {
      block.flip_bit(edit marks, lane, wire)
      wrong_wires[lane] = wire
    } else {
      proof set_bit_if(unexplained, lane, true)
      unexplained |= u64(1) << lane
    }
  })

  Findings { suspects, unexplained }
}

inline fn find_syndromes(wiring: Wiring, marks: [Limbs]) -> Limbs {
  proved require marks.size == wiring.frame_limbs()
  claim every lane in 0..lanes {
    has_syndrome(in_lane(marks, lane), wiring.checks, result[lane])
  }

  var syndromes: Limbs = [0; lanes]
  var parities: Fields = [0; lanes]
  for index, check in wiring.checks {
    invariant every lane in 0..lanes {
      has_syndrome(in_lane(marks, lane), wiring.checks[..index], syndromes[lane])
    }

    block.parity(marks, check.covers, edit parities)
    for lane in 0..lanes { syndromes[lane] |= u64(parities[lane]) <<% index }
  }

  syndromes
}

inline fn find_marked_shields(wiring: Wiring, marks: [Limbs]) -> Limbs {
  proved require marks.size == wiring.frame_limbs()
  claim every lane in 0..lanes {
    (result[lane] == 0) == has_clear_shields(wiring, in_lane(marks, lane), marks.size)
  }

  var marked_shields: Limbs = [0; lanes]
  for limb, row in marks {
    invariant every lane in 0..lanes {
      (marked_shields[lane] == 0) == has_clear_shields(wiring, in_lane(marks, lane), limb)
    }

    shields = wiring.shields[limb]
    for lane in 0..lanes { marked_shields[lane] |= row[lane] & shields }
  }

  marked_shields
}

// Returns the one wire that would explain a lane's symptoms, if there is one.
inline fn wrong_wire(wiring: Wiring, marks: [Limbs], lane: Size, symptoms: Symptoms) -> Size? {
  spec row = in_lane(marks, lane)
  proved require lane < lanes,
    marks.size == wiring.frame_limbs(),
    symptoms.describe(wiring, row, lane)
  claim if result is some(wire) {
    points_to(wiring, row, wire)
  } else {
    every wire in 0..wiring.wires { not points_to(wiring, row, wire) }
  }

  syndrome = symptoms.syndromes[lane]
  prove every wire in 0..wiring.wires {
    points_to(wiring, row, wire)
      == if syndrome == 0 {
        is_only_marked_shield(wiring, row, wire)
      } else {
        symptoms.marked_shields[lane] == 0 and column_of(wiring.checks, wire) == syndrome
      }
  } by {
    reads_symptoms(wiring, row, syndrome, wire)
  }

  if syndrome == 0 { return only_marked_shield(wiring, marks, lane) }
  if symptoms.marked_shields[lane] != 0 { return none }
  wire_with_column(wiring, syndrome)
}

inline fn only_marked_shield(wiring: Wiring, marks: [Limbs], lane: Size) -> Size? {
  spec own = in_lane(marks, lane)
  proved require lane < lanes, marks.size == wiring.frame_limbs()
  claim if result is some(wire) {
    is_only_marked_shield(wiring, own, wire)
  } else {
    every wire in 0..wiring.wires { not is_only_marked_shield(wiring, own, wire) }
  }

  var found: Size? = none
  for limb, row in marks {
    invariant if found is some(wire) { wire < 64 * limb and is_marked_shield(wiring, own, wire) }
    invariant every wire in 0..64 * limb {
      if is_marked_shield(wiring, own, wire) { found == some(wire) }
    }

    marked = row[lane] & wiring.shields[limb]
    proof counts_marked_shields(wiring, own, limb, marked)
    if marked == 0 { continue }
    if found is not none or not marked.is_power_of_two() { return none }
    found = 64 * limb + marked.trailing_zeros()
  }

  found
}

// Decodes each lane's groups. The result is nonzero for a lane with a pattern that isn't in the
// codebook, which is how many frames with two wrong wires show up after a false repair.
inline fn read_words(wiring: Wiring, marks: [Limbs], edit data: [Limbs]) -> Limbs {
  claim every lane in 0..lanes {
    is_read(
      wiring,
      in_lane(marks, lane),
      in_lane(data, lane),
      result[lane] != 0,
      wiring.groups.size,
    )
  }

  data.fill([0; lanes])

  var fields: Fields = [0; lanes], faults: Fields = [0; lanes]
  for at, group in wiring.groups {
    invariant every lane in 0..lanes {
      is_read(wiring, in_lane(marks, lane), in_lane(data, lane), faults[lane] != 0, at)
    }

    block.read_field(marks, group.first_wire, group.wires, edit fields)
    spec earlier = faults
    decode(edit fields, group.bits, edit faults)
    spec before = data
    block.write_field(edit data, group.first_bit, group.bits, fields)
    prove every lane in 0..lanes {
      is_read(wiring, in_lane(marks, lane), in_lane(data, lane), faults[lane] != 0, at + 1)
    } by {
      reads_group(
        wiring,
        in_lane(marks, lane),
        in_lane(before, lane),
        in_lane(data, lane),
        earlier[lane] != 0,
        faults[lane] != 0,
        at,
        fields[lane],
      )
    }
  }

  var wide: Limbs = [0; lanes]
  for lane in 0..lanes { wide[lane] = faults[lane] }
  wide
}

// Replaces each lane's pattern with its value, and notes a fault if the group has no such pattern.
inline fn decode(edit fields: Fields, bits: GroupBits, edit faults: Fields) {
  claim every lane in 0..lanes {
    fields[lane] == value_of((old fields)[lane])
      and (faults[lane] == 0)
        == ((old faults)[lane] == 0 and is_in_codebook((old fields)[lane], bits))
  }

  for lane in 0..lanes {
    pattern = fields[lane]
    value = value_of(pattern)
    proof notes_fault(faults[lane], pattern, value, bits)
    faults[lane] |= (pattern & (pattern >> 1)) | (value >> bits)
    fields[lane] = value
  }
}
