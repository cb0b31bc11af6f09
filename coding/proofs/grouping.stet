// Why the search finds the fewest wires, and how often it's run.

part of grouping

// How many sizes of table fit the budget.
spec fn tables_within(table_budget: Int) -> Int {
  claim 0 <= result <= max_group_bits
  claim every bits: GroupBits { (table_bytes(bits) <= table_budget) == (bits <= result) }

  var count = 0
  for bits in 1..max_group_bits + 1 {
    if table_bytes(bits) <= table_budget { count = bits }
  }

  count
}

spec fn Way.wires(self) -> Int { @span + 2 * fewest_checks(@code_wires) - 1 }

// The way adds one group to a way that was found for fewer bits.
spec fn is_extension(found: [Ways], bits: Int, largest: Int, way: Way) -> Bool {
  if not (way.last <= largest and way.last <= bits <= found.size) { return false }
  rest = found[bits - way.last].pick(way.extends_loose)
  way.code_wires == rest.code_wires + group_wires(way.last)
    and way.span == rest.span + group_wires(way.last) + 1
}

// Adding the last group to the rest gives no shorter span, nor the same span with fewer code wires.
spec fn is_as_tight(way: Way, rest: Way, last: GroupBits) -> Bool {
  span = rest.span + group_wires(last) + 1
  way.span < span or (way.span == span and way.code_wires <= rest.code_wires + group_wires(last))
}

// Adding the last group to either of the rest goes past the span, or gives no fewer code wires.
spec fn is_as_lean(way: Way, span: Int, rest: Ways, last: GroupBits) -> Bool {
  wires = group_wires(last)
  (rest.tight.span + wires >= span or way.code_wires <= rest.tight.code_wires + wires)
    and (rest.loose.span + wires >= span or way.code_wires <= rest.loose.code_wires + wires)
}

// These are the two best extensions of the ways for fewer bits.
spec fn are_best(found: [Ways], bits: Int, largest: GroupBits, ways: Ways) -> Bool {
  is_extension(found, bits, largest, ways.tight)
    and is_extension(found, bits, largest, ways.loose)
    and ways.loose.span <= ways.tight.span + 1
    and every last in 1..min(largest, bits) + 1 {
      is_as_tight(ways.tight, found[bits - last].tight, last)
        and is_as_lean(ways.loose, ways.tight.span + 1, found[bits - last], last)
    }
}

// No way takes more than two wires a bit, so its totals are far from overflowing.
spec fn are_short(found: [Ways]) -> Bool {
  every bits, ways in found {
    ways.tight.code_wires <= ways.tight.span <= 2 * bits
      and ways.loose.code_wires <= ways.loose.span <= 2 * bits
  }
}

spec fn Way.is_empty(self) -> Bool { @span == 0 and @code_wires == 0 }

spec fn is_solved(found: [Ways], largest: GroupBits) -> Bool {
  found.size >= 1
    and found[0].tight.is_empty()
    and found[0].loose.is_empty()
    and every bits in 1..found.size { are_best(found, bits, largest, found[bits]) }
}

proof fn stays_solved(found: [Ways], ways: Ways, largest: GroupBits) {
  require is_solved(found, largest), are_best(found, found.size, largest, ways)
  claim is_solved(found + [ways], largest)
}

// No grouping is shorter than the tight way, and none that's as short as either way has fewer code
// wires.
proof fn nothing_is_missed(found: [Ways], largest: GroupBits, bits: Int, other: [GroupBits]) {
  require is_solved(found, largest), 0 <= bits < found.size, is_grouping(other, bits, largest)

  spec ways = found[bits]
  claim span_of(other) >= ways.tight.span
  claim if span_of(other) == ways.tight.span { code_wires_of(other) >= ways.tight.code_wires }
  claim if span_of(other) == ways.tight.span + 1 { code_wires_of(other) >= ways.loose.code_wires }

  decreases other.size

  if other.last() is some(last) {
    rest = other[..other.size - 1]
    nothing_is_missed(found, largest, bits - last, rest)
  }
}

proof fn at_most_two_wires_a_bit(found: [Ways], largest: GroupBits, bits: Int) {
  require is_solved(found, largest), 0 <= bits < found.size
  claim found[bits].tight.code_wires <= 2 * bits and found[bits].loose.code_wires <= 2 * bits
  decreases bits

  if bits > 0 {
    at_most_two_wires_a_bit(found, largest, bits - found[bits].tight.last)
    at_most_two_wires_a_bit(found, largest, bits - found[bits].loose.last)
  }
}

// A grouping that's two wires longer than the tight way saves at most one check, which is two
// wires.
proof fn two_ways_are_enough(found: [Ways], largest: GroupBits, other: [GroupBits]) {
  require is_solved(found, largest), is_grouping(other, found.size - 1, largest)

  spec ways = found[found.size - 1]
  claim min(ways.tight.wires(), ways.loose.wires()) <= wires_for(other)

  nothing_is_missed(found, largest, found.size - 1, other)
  checks = fewest_checks(code_wires_of(other))
  if span_of(other) == ways.tight.span {
    hamming.no_fewer_are_enough(checks, ways.tight.code_wires)
  } else if span_of(other) == ways.tight.span + 1 {
    hamming.no_fewer_are_enough(checks, ways.loose.code_wires)
  } else {
    at_most_two_wires_a_bit(found, largest, found.size - 1)
    hamming.no_fewer_are_enough(checks + 1, ways.tight.code_wires)
  }
}
