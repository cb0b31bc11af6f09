// Why counting inside each limb, and then along each seam between limbs, counts every wire once.

part of switching

// The event happens at this bit, as far as one limb shows.
spec fn happens_in_limb(event: Event, before: u64, after: u64, bit: Int) -> Bool {
  event.shows(movement(before, after, bit), movement(before, after, bit + 1))
}

spec fn in_limb(event: Event, before: u64, after: u64, bits: Int) -> Int {
  opaque

  if bits <= 0 { return 0 }
  in_limb(event, before, after, bits - 1) + Int(happens_in_limb(event, before, after, bits - 1))
}

// What the stream's first limbs show, each against the same limb of the next row.
spec fn within_limbs(event: Event, stream: [u64], step: Size, count: Int) -> Int {
  if count <= 0 { return 0 }
  within_limbs(event, stream, step, count - 1)
    + in_limb(event, stream.get(count - 1) else 0, stream.get(count - 1 + step) else 0, 64)
}

// The event happens to the two wires on either side of this limb's start.
spec fn crosses(event: Event, stream: [u64], step: Size, limb: Int, move: Int) -> Bool {
  opaque

  event is not :switched
    and event.happens(row_at(stream, step, move), row_at(stream, step, move + 1), 64 * limb - 1)
}

spec fn at_seam(event: Event, stream: [u64], step: Size, limb: Int, moves: Int) -> Int {
  if moves <= 0 { return 0 }
  at_seam(event, stream, step, limb, moves - 1) + Int(crosses(event, stream, step, limb, moves - 1))
}

// What the seams between the first limbs show.
spec fn at_seams(event: Event, stream: [u64], step: Size, limb_count: Int, moves: Int) -> Int {
  claim if moves <= 0 or event is :switched { result == 0 }

  if limb_count <= 1 { return 0 }
  at_seams(event, stream, step, limb_count - 1, moves)
    + at_seam(event, stream, step, limb_count - 1, moves)
}

spec fn low_bits(limb: u64, count: Int) -> u64 {
  if 0 <= count < 64 { limb & ((u64(1) << count) - 1) } else { limb }
}

proof fn one_more_bit(limb: u64, count: Int) {
  require 0 <= count < 64
  claim low_bits(limb, count + 1).count_ones()
    == low_bits(limb, count).count_ones() + Int(has_bit(limb, count)) by bits
}

proof fn counts_ones(event: Event, before: u64, after: u64, found: u64, bits: Int) {
  require 0 <= bits <= 64,
    every bit in 0..64 {
      has_bit(found, bit) == happens_in_limb(event, before, after, bit)
    }

  claim low_bits(found, bits).count_ones() == in_limb(event, before, after, bits)

  if bits > 0 {
    counts_ones(event, before, after, found, bits - 1)
    one_more_bit(found, bits - 1)
  }
}

proof fn splits_ones(all: u64, part: u64) {
  require all & part == part
  claim all.count_ones() == part.count_ones() + (all ^ part).count_ones() by bits
}

proof fn counts_one_limb(before: u64, after: u64) {
  spec switched = before ^ after
  spec pairs = switched & (switched >> 1)
  spec opposed = opposed_pairs(before, after)
  claim switched.count_ones() == in_limb(:switched, before, after, 64)
  claim opposed.count_ones() == in_limb(:opposed, before, after, 64)
  claim pairs.count_ones() - opposed.count_ones() == in_limb(:aligned, before, after, 64)

  counts_ones(:switched, before, after, switched, 64)
  counts_ones(:opposed, before, after, opposed, 64)
  counts_ones(:aligned, before, after, pairs ^ opposed, 64)
  splits_ones(pairs, opposed)
}

proof fn counts_one_seam(stream: [u64], step: Size, limb: Int, move: Int, before: u64, after: u64) {
  spec at = move * step + limb

  require 1 <= limb < step, move >= 0, at + step < stream.size
  require before == seam(stream[at - 1], stream[at]),
    after == seam(stream[at + step - 1], stream[at + step])

  claim crosses(:opposed, stream, step, limb, move) == (opposed_pairs(before, after) != 0)
  claim Int(crosses(:aligned, stream, step, limb, move))
    == Int(before ^ after == 0b11) - Int(opposed_pairs(before, after) != 0)
}

spec fn in_row(event: Event, before: [u64], after: [u64], wires: Int) -> Int {
  range_list(0, wires).count(wire => event.happens(before, after, wire))
}

// A limb shows all that happens on its wires, except to the pair that its last wire begins.
proof fn limb_misses_seam(event: Event, before: [u64], after: [u64], limb: Int, bits: Int) {
  require 0 <= limb < before.size, after.size == before.size, 0 <= bits <= 64
  claim in_row(event, before, after, 64 * limb + bits)
    == in_row(event, before, after, 64 * limb)
      + in_limb(event, before[limb], after[limb], bits)
      + Int(bits == 64 and event is not :switched and event.happens(before, after, 64 * limb + 63))

  if bits > 0 { limb_misses_seam(event, before, after, limb, bits - 1) }
}

proof fn row_adds_up(event: Event, stream: [u64], step: Size, move: Size, limb_count: Int) {
  require 0 <= limb_count <= step
  claim in_row(event, row_at(stream, step, move), row_at(stream, step, move + 1), 64 * limb_count)
    == within_limbs(event, stream, step, move * step + limb_count)
      - within_limbs(event, stream, step, move * step)
      + at_seams(event, stream, step, limb_count + 1, move + 1)
      - at_seams(event, stream, step, limb_count + 1, move)

  if limb_count > 0 {
    row_adds_up(event, stream, step, move, limb_count - 1)
    before = row_at(stream, step, move)
    after = row_at(stream, step, move + 1)
    limb_misses_seam(event, before, after, limb_count - 1, 64)
    prove before[limb_count - 1] == (stream.get(move * step + limb_count - 1) else 0)
    prove after[limb_count - 1] == (stream.get(move * step + limb_count - 1 + step) else 0)
  }
}

proof fn adds_up(event: Event, stream: [u64], wires: Size, rows: Size, moves: Int) {
  spec step = limbs.count(wires)

  require wires >= 1, has_rows(stream, wires, rows), 0 <= moves < rows

  claim event.times(stream, wires, moves)
    == within_limbs(event, stream, step, moves * step) + at_seams(event, stream, step, step, moves)

  if moves > 0 {
    adds_up(event, stream, wires, rows, moves - 1)
    row_adds_up(event, stream, step, moves - 1, step)
    before = row_at(stream, step, moves - 1)
    after = row_at(stream, step, moves)
    prove every wire in wires..64 * step { not event.happens(before, after, wire) }
    prove in_row(event, before, after, 64 * step) == in_row(event, before, after, wires)
    prove not crosses(event, stream, step, step, moves - 1)
  }
}
