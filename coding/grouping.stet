// Chooses the sizes of the groups, so that the cable has the fewest wires.
//
// A grouping's span is its code wires plus a shield after each group. The cable adds two wires for
// each check, so the shortest span doesn't always win: a grouping that spans one wire more may have
// so few code wires that it saves a check. It can never save two, since no grouping has twice the
// code wires of another. So for each number of bits, the search keeps just two groupings.

import ./codebook { GroupBits, group_wires, max_group_bits, table_bytes }
import ./hamming { check_count }

// A grouping, as its totals, its last group, and which grouping of the other bits it extends.
type Way { span: Size, code_wires: Size, last: GroupBits, extends_loose: Bool }

// Each has the fewest code wires that it can: tight at the shortest span, and loose within one wire
// of that.
type Ways { tight: Way, loose: Way }

// Returns the grouping with the fewest wires among those whose table fits, and of several such, one
// with the smallest table. Returns none if no table fits.
pub fn choose(data_bits: Size, table_budget: Int) -> List<GroupBits>? {
  require data_bits >= 1

  if table_bytes(1) > table_budget { return none }
  var best = fewest_wires(data_bits, 1)
  for largest in 2..=max_group_bits {
    if table_bytes(largest) > table_budget { break }
    groups = fewest_wires(data_bits, largest)
    if cable_wires(groups) < cable_wires(best) { best = groups }
  }

  best
}

// The wires of the whole cable, with these groups and their shields and checks.
pub fn cable_wires(groups: [GroupBits]) -> Int {
  code_wires = groups.sum(bits => group_wires(bits))
  with_checks(code_wires + groups.size, code_wires)
}

// Each check has a shield after it too, except for the last, which is at the cable's edge.
fn with_checks(span: Size, code_wires: Size) -> Int { span + 2 * check_count(code_wires) - 1 }

// Returns the grouping with the fewest wires that has no group of more than `largest` bits.
fn fewest_wires(data_bits: Size, largest: GroupBits) -> List<GroupBits> {
  empty = Way { span: 0, code_wires: 0, last: 1, extends_loose: false }
  var found: List<Ways> = [Ways { tight: empty, loose: empty }]
  for _ in 0..data_bits {
    tight = tightest(found, largest)
    found.push(Ways { tight, loose: loosest(found, largest, tight) })
  }

  ways = found[data_bits]
  trace_back(found, is_loose: ways.loose.cable_wires() < ways.tight.cable_wires())
}

// In this and loosest, found[n] has the ways to group n bits, and the result is for the next n.
fn tightest(found: [Ways], largest: GroupBits) -> Way {
  var best = extended(found, 1, false)
  for last in 2..min(largest, found.size) + 1 {
    way = extended(found, last, false)
    if (way.span, way.code_wires) < (best.span, best.code_wires) { best = way }
  }

  best
}

fn loosest(found: [Ways], largest: GroupBits, tight: Way) -> Way {
  var best = tight
  for last in 1..min(largest, found.size) + 1 {
    for way in [extended(found, last, false), extended(found, last, true)] {
      if way.span <= tight.span + 1 and way.code_wires < best.code_wires { best = way }
    }
  }

  best
}

fn extended(found: [Ways], last: GroupBits, extends_loose: Bool) -> Way {
  rest = found[found.size - last].pick(extends_loose)
  wires = group_wires(last)
  Way { span: rest.span + wires + 1, code_wires: rest.code_wires + wires, last, extends_loose }
}

// Lists the groups of one of the last two ways that were found.
fn trace_back(found: [Ways], is_loose: Bool) -> List<GroupBits> {
  var groups = List<GroupBits>(), bits = found.size - 1, follows_loose = is_loose
  while bits > 0 {
    way = found[bits].pick(follows_loose)
    groups.push(way.last)
    bits -= way.last
    follows_loose = way.extends_loose
  }

  groups
}

fn Ways.pick(self, is_loose: Bool) -> Way {
  if is_loose { @loose } else { @tight }
}

fn Way.cable_wires(self) -> Int { with_checks(@span, @code_wires) }
