// Chooses the sizes of the groups, so that the cable has the fewest wires.
//
// A grouping's span is its code wires plus a shield after each group. The cable adds two wires for
// each check, so the shortest span doesn't always win: a grouping that spans one wire more may have
// so few code wires that it saves a check. It can never save two, since no grouping has twice the
// code wires of another. So for each number of bits, the search keeps just two groupings.

part proofs/grouping

import ./codebook { GroupBits, group_wires, max_group_bits, table_bytes }
import ./hamming { check_count, fewest_checks }

// A search takes time and memory for each bit, and this is far more bits than any cable has.
pub const max_data_bits = 1 << 20

pub type DataBits = Int where 1 <= it <= max_data_bits

// A grouping, as its totals, its last group, and which grouping of the other bits it extends.
type Way { span: Size, code_wires: Size, last: GroupBits, extends_loose: Bool }

// Each has the fewest code wires that it can: tight at the shortest span, and loose within one wire
// of that.
type Ways { tight: Way, loose: Way }

pub spec fn code_wires_of(groups: [GroupBits]) -> Int { groups.sum(bits => group_wires(bits)) }

pub spec fn span_of(groups: [GroupBits]) -> Int { code_wires_of(groups) + groups.size }

// The groups and the checks, with a shield between every two.
pub spec fn wires_for(groups: [GroupBits]) -> Int {
  checks = fewest_checks(code_wires_of(groups))
  shields = groups.size + checks - 1
  code_wires_of(groups) + checks + shields
}

pub spec fn is_grouping(groups: [GroupBits], data_bits: Int, largest: Int) -> Bool {
  groups.sum() == data_bits and every bits in groups { bits <= largest }
}

pub spec fn fits(groups: [GroupBits], data_bits: Int, table_budget: Int) -> Bool {
  groups.sum() == data_bits and every bits in groups { table_bytes(bits) <= table_budget }
}

// Some grouping keeps to both budgets.
pub spec fn can_plan(data_bits: Int, wire_budget: Int, table_budget: Int) -> Bool {
  any groups: List<GroupBits> {
    fits(groups, data_bits, table_budget) and wires_for(groups) <= wire_budget
  }
}

// How many searches the call has made.
pub spec fn searches() -> Int { fewest_wires.calls.size }

// Returns the grouping with the fewest wires among those whose table fits, and of several such, one
// with the smallest table. Returns none if no table fits.
pub fn choose(data_bits: DataBits, table_budget: Int) -> List<GroupBits>? {
  claim (result is none) == (table_budget < 2)
  claim if result is some(chosen) { fits(chosen, data_bits, table_budget) }
  claim if result is some(chosen) {
    every other: List<GroupBits> {
      if fits(other, data_bits, table_budget) { wires_for(chosen) <= wires_for(other) }
    }
  }

  claim searches() <= tables_within(table_budget)

  if table_bytes(1) > table_budget { return none }
  var best = fewest_wires(data_bits, 1)
  for largest in 2..max_group_bits + 1 {
    invariant every other: List<GroupBits> {
      if is_grouping(other, data_bits, largest - 1) { wires_for(best) <= wires_for(other) }
    }

    invariant searches() == largest - 1 <= tables_within(table_budget)

    if table_bytes(largest) > table_budget { break }
    groups = fewest_wires(data_bits, largest)
    if cable_wires(groups) < cable_wires(best) { best = groups }
  }

  best
}

// Returns the size of the smallest table over the budget that lets a grouping keep to the wire
// budget, if any does. It skips the tables that choose tries, so the two search each one only once.
pub fn larger_table_for(data_bits: DataBits, wire_budget: Int, table_budget: Int) -> Size? {
  proved require not can_plan(data_bits, wire_budget, table_budget)
  claim every budget: Int {
    can_plan(data_bits, wire_budget, budget) == (result is some(least) and budget >= least)
  }

  claim searches() <= max_group_bits - tables_within(table_budget)

  for largest in 1..max_group_bits + 1 {
    // No smaller table would do, so the first that does is the least.
    invariant every other: List<GroupBits> {
      if is_grouping(other, data_bits, largest - 1) { wires_for(other) > wire_budget }
    }

    invariant searches() <= max(largest - 1 - tables_within(table_budget), 0)

    if table_bytes(largest) <= table_budget { continue }
    if cable_wires(fewest_wires(data_bits, largest)) <= wire_budget { return table_bytes(largest) }
  }

  none
}

// The wires of the whole cable, with these groups and their shields and checks.
pub fn cable_wires(groups: [GroupBits]) -> Int {
  claim result == wires_for(groups)

  code_wires = groups.sum(bits => group_wires(bits))
  with_checks(code_wires + groups.size, code_wires)
}

// Each check has a shield after it too, except for the last, which is at the cable's edge.
fn with_checks(span: Size, code_wires: Size) -> Int { span + 2 * check_count(code_wires) - 1 }

// Returns the grouping with the fewest wires that has no group of more than `largest` bits.
fn fewest_wires(data_bits: DataBits, largest: GroupBits) -> List<GroupBits> {
  claim is_grouping(result, data_bits, largest)
  claim every other: List<GroupBits> {
    if is_grouping(other, data_bits, largest) { wires_for(result) <= wires_for(other) }
  }

  empty = Way { span: 0, code_wires: 0, last: 1, extends_loose: false }
  var found: List<Ways> = [Ways { tight: empty, loose: empty }]
  for done in 0..data_bits {
    invariant found.size == done + 1 and is_solved(found, largest) and are_short(found)

    tight = tightest(found, largest)
    ways = Ways { tight, loose: loosest(found, largest, tight) }
    proof stays_solved(found, ways, largest)
    found.push(ways)
  }

  ways = found[data_bits]
  is_loose = ways.loose.cable_wires() < ways.tight.cable_wires()
  prove every other: List<GroupBits> {
    if is_grouping(other, data_bits, largest) {
      min(ways.tight.wires(), ways.loose.wires()) <= wires_for(other)
    }
  } by {
    two_ways_are_enough(found, largest, other)
  }

  trace_back(found, is_loose, largest)
}

// In this and loosest, found[n] has the ways to group n bits, and the result is for the next n.
fn tightest(found: [Ways], largest: GroupBits) -> Way {
  require found.size >= 1
  proved require are_short(found)
  claim never panics
  claim is_extension(found, found.size, largest, result)
  claim every last in 1..min(largest, found.size) + 1 {
    is_as_tight(result, found[found.size - last].tight, last)
  }

  var best = extended(found, 1, false)
  for last in 2..min(largest, found.size) + 1 {
    way = extended(found, last, false)
    if (way.span, way.code_wires) < (best.span, best.code_wires) { best = way }
  }

  best
}

fn loosest(found: [Ways], largest: GroupBits, tight: Way) -> Way {
  proved require are_short(found), is_extension(found, found.size, largest, tight)
  claim never panics
  claim is_extension(found, found.size, largest, result) and result.span <= tight.span + 1
  claim every last in 1..min(largest, found.size) + 1 {
    is_as_lean(result, tight.span + 1, found[found.size - last], last)
  }

  var best = tight
  for last in 1..min(largest, found.size) + 1 {
    invariant is_extension(found, found.size, largest, best) and best.span <= tight.span + 1

    for way in [extended(found, last, false), extended(found, last, true)] {
      if way.span <= tight.span + 1 and way.code_wires < best.code_wires { best = way }
    }
  }

  best
}

fn extended(found: [Ways], last: GroupBits, extends_loose: Bool) -> Way {
  rest = found[found.size - last].pick(extends_loose)
  wires = group_wires(last)
  Way { span: rest.span + wires + 1, code_wires: rest.code_wires + wires, last, extends_loose }
}

// Lists the groups of one of the last two ways that were found.
fn trace_back(found: [Ways], is_loose: Bool, largest: GroupBits) -> List<GroupBits> {
  proved require is_solved(found, largest)
  spec whole = found[found.size - 1].pick(is_loose)
  claim is_grouping(result, found.size - 1, largest)
  claim code_wires_of(result) == whole.code_wires and span_of(result) == whole.span

  var groups = List<GroupBits>(), bits = found.size - 1, follows_loose = is_loose
  while bits > 0 {
    invariant 0 <= bits < found.size and is_grouping(groups, found.size - 1 - bits, largest)
    invariant code_wires_of(groups) + found[bits].pick(follows_loose).code_wires == whole.code_wires
    invariant span_of(groups) + found[bits].pick(follows_loose).span == whole.span

    way = found[bits].pick(follows_loose)
    groups.push(way.last)
    bits -= way.last
    follows_loose = way.extends_loose
  }

  groups
}

fn Ways.pick(self, is_loose: Bool) -> Way {
  if is_loose { @loose } else { @tight }
}

fn Way.cable_wires(self) -> Int { with_checks(@span, @code_wires) }
