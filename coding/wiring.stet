// Says what each wire of the cable is for. The groups come first and then the checks, with a shield
// between every two:
//
//   group 0   shield   group 1   shield   check 0   shield   check 1   shield   check 2
//
// A shield is never marked, so the marks of a whole frame are as spaced as those of one group. The
// checks leave the shields out, since a wrong one gives itself away. That can save a check.

part floating, proofs/floating, proofs/wiring

import ./codebook { GroupBits, GroupWires, group_wires, is_in_codebook }
import ./grouping
import ./hamming
import ./levels
import ./limbs { field, flipped, is_odd, is_row, is_set, limb_parity, low_bits }

// The bits of a word that a group carries, and the wires that it carries them on.
pub data Group { first_bit: Size, bits: GroupBits, first_wire: Size, wires: GroupWires }

// `covers` is a mask of a frame, and includes the check's own wire. Every frame that's sent has an
// even number of marks under it.
pub data Check { wire: Size, covers: List<u64> }

pub type Role = code | check | shield

// A strict bus has one more check, and its shield.
pub table Kind | extra_checks: Size | extra_wires: Size {
  plain        | 0                  | 0
  strict       | 1                  | 2
}

pub type Wiring {
  pub readonly kind: Kind,
  pub readonly is_grounded: Bool,
  pub readonly floats_high: Bool,
  pub readonly data_bits: Size,
  pub readonly wires: Size,
  pub readonly groups: List<Group>,
  pub readonly checks: List<Check>,
  pub readonly shields: List<u64>,          // This is a mask of a frame.
  pub readonly resting: List<u64>,          // This is the frame with no marks.
  pub readonly wires_by_column: List<u32>,  // A column's bit for the strict check is left out.
}
  claim 1 <= @data_bits <= @wires and 1 <= @checks.size < 64
  claim @shields.size == limbs.count(@wires)
  claim every check in @checks { check.covers.size == @shields.size }
  claim share_out_bits(@groups, @data_bits)
  claim lie_apart(@groups, @checks, @wires)
  claim are_the_other_wires(@shields, @groups, @checks, @wires)
  claim cover_no_others(@checks, @groups)
  claim tell_wires_apart(@checks, @shields, @wires)
  claim lists_wires(@wires_by_column, @checks, @kind, @wires)
  claim is_row(@resting, @wires) and alternates_in_groups(@resting, @groups)
  claim if @is_grounded { are_low(@shields, @resting) }
  claim if @floats_high { @is_grounded and @kind is :strict }
  claim if @kind is :strict {
    @checks.size >= 3
      and have_odd_columns(@checks, @shields, @wires)
      and if @floats_high {
        is_far_from_words(@resting, @checks, @groups, @wires) and any marks: List<u64> {
          are_floating_marks(marks, @resting, @shields, @wires)
            and is_far_from_words(marks, @checks, @groups, @wires)
        }
      } else if @is_grounded {
        any syndrome: u64 {
          has_syndrome(@resting, @checks, syndrome)
            and is_hopeless(syndrome, @checks, @groups, @wires)
        }
      } else {
        rests_far_from_dead(@resting, @checks)
      }
  }

pub spec fn Group.has_data_bit(self, bit: Int) -> Bool { @first_bit <= bit < @first_bit + @bits }

pub spec fn Group.has_wire(self, wire: Int) -> Bool { @first_wire <= wire < @first_wire + @wires }

pub spec fn is_code(groups: [Group], wire: Int) -> Bool {
  any group in groups { group.has_wire(wire) }
}

pub spec fn is_check(checks: [Check], wire: Int) -> Bool {
  any check in checks { check.wire == wire }
}

// Each bit of a word is in just one group, which has the wires for that many bits.
pub spec fn share_out_bits(groups: [Group], data_bits: Int) -> Bool {
  opaque

  (every group in groups {
    group.first_bit + group.bits <= data_bits and group.wires == group_wires(group.bits)
  })
    and (every j in 0..groups.size {
      every i in 0..j { groups[i].first_bit + groups[i].bits <= groups[j].first_bit }
    })
    and every bit in 0..data_bits {
      any group in groups { group.has_data_bit(bit) }
    }
}

// The groups and then the checks lie along the cable, and no two of them touch.
pub spec fn lie_apart(groups: [Group], checks: [Check], wires: Int) -> Bool {
  opaque

  (every j in 0..groups.size {
    every i in 0..j {
      groups[i].first_wire + groups[i].wires < groups[j].first_wire
    }
  })
    and (every group in groups {
      group.first_wire + group.wires < wires
        and every check in checks { group.first_wire + group.wires < check.wire }
    })
    and every j in 0..checks.size {
      checks[j].wire < wires and every i in 0..j { checks[i].wire + 1 < checks[j].wire }
    }
}

// The shields are just the wires that belong to no group or check.
pub spec fn are_the_other_wires(
  shields: [u64],
  groups: [Group],
  checks: [Check],
  wires: Int,
) -> Bool {
  opaque

  every wire: Int {
    is_set(shields, wire)
      == (0 <= wire < wires and not is_code(groups, wire) and not is_check(checks, wire))
  }
}

// A check covers its own wire, and otherwise only the groups' wires.
pub spec fn cover_no_others(checks: [Check], groups: [Group]) -> Bool {
  opaque

  every check in checks {
    is_set(check.covers, check.wire) and every wire: Int {
      if is_set(check.covers, wire) { wire == check.wire or is_code(groups, wire) }
    }
  }
}

// Each wire but a shield has a column of its own. The other number may be off the cable, where no
// check covers it, so this also says that the column isn't empty.
pub spec fn tell_wires_apart(checks: [Check], shields: [u64], wires: Int) -> Bool {
  opaque

  every wire in 0..wires {
    every other: Int {
      if other != wire and not is_set(shields, wire) {
        any check in checks { is_set(check.covers, wire) != is_set(check.covers, other) }
      }
    }
  }
}

// Of the groups' wires, just the odd ones rest high.
pub spec fn alternates_in_groups(resting: [u64], groups: [Group]) -> Bool {
  opaque

  every wire: Int {
    if is_code(groups, wire) { is_set(resting, wire) == (wire % 2 == 1) }
  }
}

// No shield is high in this frame.
pub spec fn are_low(shields: [u64], frame: [u64]) -> Bool {
  opaque

  every wire: Int { not (is_set(shields, wire) and is_set(frame, wire)) }
}

// This has a bit for each check that covers the wire.
pub spec fn column_of(checks: [Check], wire: Int) -> u64 {
  opaque

  claim every k in 0..64 {
    has_bit(result, k) == (k < checks.size and is_set(checks[k].covers, wire))
  }

  var column = u64(0)
  for at in 0..64 {
    invariant every k in 0..64 {
      has_bit(column, k) == (k < at and k < checks.size and is_set(checks[k].covers, wire))
    }

    if at < checks.size and is_set(checks[at].covers, wire) { column |= u64(1) << at }
  }

  column
}

// The list has an entry for each wire's column, and each entry is a wire with that column. The
// first entry is only for the strict check's wire, and a plain bus never reads it.
pub spec fn lists_wires(by_column: [u32], checks: [Check], kind: Kind, wires: Int) -> Bool {
  opaque

  hamming_checks = checks.size - kind.extra_checks
  (every wire in 0..wires {
    low_bits(column_of(checks, wire), hamming_checks) < by_column.size
  })
    and every at, wire in by_column {
      wire < wires
        and column_of(checks, wire) != 0
        and if at > 0 or kind is :strict { low_bits(column_of(checks, wire), hamming_checks) == at }
    }
}

// Each wire but a shield is under an odd number of checks.
pub spec fn have_odd_columns(checks: [Check], shields: [u64], wires: Int) -> Bool {
  opaque

  every wire in 0..wires {
    is_set(shields, wire) or limb_parity(column_of(checks, wire)) == 1
  }
}

// Every check rests as rest_far_from_dead sets it.
pub spec fn rests_far_from_dead(resting: [u64], checks: [Check]) -> Bool {
  opaque

  checks.size >= 3 and every index in 0..checks.size { is_at_rest(resting, checks, index) }
}

pub spec fn is_at_rest(resting: [u64], checks: [Check], index: Int) -> Bool {
  if not (checks.size >= 3 and 0 <= index < checks.size) { return false }
  second = if is_odd(checks[1].covers, checks[1].covers) { 2 } else { 1 }
  is_set(resting, checks[index].wire - 1) == (index % 2 == 1)
    and is_odd(resting, checks[index].covers) == (index == 0 or index == second)
}

// Just the checks in the syndrome disagree with these marks.
pub spec fn has_syndrome(marks: [u64], checks: [Check], syndrome: u64) -> Bool {
  opaque

  every k in 0..64 {
    has_bit(syndrome, k) == (k < checks.size and is_odd(marks, checks[k].covers))
  }
}

// An odd number of checks disagree. If they blame a wire, it's an even one in a group of several.
pub spec fn is_hopeless(syndrome: u64, checks: [Check], groups: [Group], wires: Int) -> Bool {
  opaque

  limb_parity(syndrome) == 1 and every wire in 0..wires {
    if column_of(checks, wire) == syndrome {
      wire % 2 == 0 and any group in groups { group.has_wire(wire) and group.wires > 1 }
    }
  }
}

pub fn lay_out(sizes: [GroupBits], kind: Kind) -> Wiring {
  require not sizes.is_empty()
  proved require sizes.sum() <= grouping.max_data_bits
  claim result.groups.map(group => group.bits) == sizes and result.data_bits == sizes.sum()
  claim result.kind == kind and result.wires == grouping.wires_for(sizes) + kind.extra_wires
  claim not result.is_grounded and not result.floats_high
  claim never panics
  claim terminates

  var groups = List<Group>(), data_bits: Size = 0, span: Size = 0
  for at, bits in sizes {
    invariant span == grouping.span_of(sizes[..at]) and data_bits <= span <= 2 * data_bits
    invariant are_in_a_row(groups)
      and data_bits == bits_before(groups, at)
      and span == wires_before(groups, at)

    // This keeps the span in range, and makes the proof that nothing overflows a short one.
    prove data_bits + bits <= sizes.sum()
    groups.push(Group { first_bit: data_bits, bits, first_wire: span, wires: group_wires(bits) })
    data_bits += bits
    span += group_wires(bits) + 1
  }

  prove span <= 2 * grouping.max_data_bits
  plain_checks = hamming.check_count(span - sizes.size)
  proof hamming.no_fewer_are_enough(22, span - sizes.size)
  check_count = plain_checks + kind.extra_checks
  wires = span + 2 * check_count - 1
  checks = List.filled_by(check_count, index => {
    new_check(index, index == plain_checks, span + 2 * index, groups, wires)
  })

  shields = shield_mask(groups, checks, wires)
  proof {
    parts_lie_apart(groups, checks, wires)
    columns_tell_wires_apart(groups, checks, shields, wires)
  }

  var resting = levels.alternating(wires)
  if kind is :strict {
    proof {
      checks_stand_alone(groups, checks, wires)
      columns_are_odd(groups, checks, shields, wires)
    }

    rest_far_from_dead(edit resting, checks)
  }

  wires_by_column = list_by_column(groups, checks, kind, wires)
  Wiring {
    kind,
    is_grounded: false,
    floats_high: false,
    data_bits,
    wires,
    groups,
    checks,
    shields,
    resting,
    wires_by_column,
  }
}

fn new_check(
  index: Size,
  is_strict_check: Bool,
  own_wire: Size,
  groups: [Group],
  wires: Size,
) -> Check {
  proved require are_in_a_row(groups), own_wire >= wires_before(groups, groups.size)
  proved require index < 64, own_wire < wires
  claim never panics
  claim result.wire == own_wire and result.covers.size == limbs.count(wires)
  claim follows_columns(result, index, is_strict_check, groups)

  var covers = List.filled(limbs.count(wires), u64(0)), column = u64(1)
  proof groups_are_in_order(groups)
  limbs.flip_bit(edit covers, own_wire)
  for at, group in groups {
    invariant column == hamming.column_of(wires_before(groups, at) - at)
    invariant every other: Int {
      is_set(covers, other)
        == (other == own_wire
          or (other < wires_before(groups, at)
            and hamming.is_under(code_column(groups, other), index, is_strict_check)))
    }

    for wire in group.first_wire..group.first_wire + group.wires {
      invariant column == hamming.column_of(wire - at)
      invariant every other: Int {
        is_set(covers, other)
          == (other == own_wire
            or (other < wire
              and hamming.is_under(code_column(groups, other), index, is_strict_check)))
      }

      column = hamming.next_column(column)
      proof column_in_group(groups, at, wire)  // This is the wire's own column.
      if hamming.covers(column, index, is_strict_check) { limbs.flip_bit(edit covers, wire) }
    }
  }

  Check { wire: own_wire, covers }
}

// The checks' own wires have the powers of two, and the groups' wires have the other columns in
// order. The strict check's wire is under no Hamming check, so it comes first.
fn list_by_column(groups: [Group], checks: [Check], kind: Kind, wires: Size) -> List<u32> {
  proved require are_checks_for(checks, groups, wires), wires < 1 << 32
  proved require checks.size == plain_checks_for(groups) + kind.extra_checks
  claim lists_wires(result, checks, kind, wires)
  claim never panics

  var by_column: List<u32> = [u32(checks[checks.size - 1].wire), u32(checks[0].wire)]
  proof checks_spell_column(groups, checks, wires, checks[0].wire)
  for at, group in groups {
    invariant by_column.size == hamming.column_of(wires_before(groups, at) - at) + 1
    invariant are_in_column_order(by_column, groups, checks)

    for wire in group.first_wire..group.first_wire + group.wires {
      invariant by_column.size == hamming.column_of(wire - at) + 1

      next = u64(by_column.size)
      proof comes_next(groups, checks, wires, at, wire, next)
      if next.is_power_of_two() { by_column.push(u32(checks[next.trailing_zeros()].wire)) }
      by_column.push(u32(wire))
    }
  }

  proof lists_every_wire(by_column, groups, checks, kind, wires)
  by_column
}

// There's a shield just before every group and check but the first group.
fn shield_mask(groups: [Group], checks: [Check], wires: Size) -> List<u64> {
  proved require are_checks_for(checks, groups, wires)
  claim result.size == limbs.count(wires) and are_the_other_wires(result, groups, checks, wires)
  claim never panics

  var shields = List.filled(limbs.count(wires), u64(0))
  proof groups_are_in_order(groups)
  for at, group in groups[1..] {
    invariant every wire: Int {
      is_set(shields, wire)
        == (0 <= wire < wires_before(groups, at + 1) - 1 and not is_code(groups, wire))
    }

    limbs.flip_bit(edit shields, group.first_wire - 1)
  }

  spec span = wires_before(groups, groups.size)
  for at, check in checks {
    invariant every wire: Int {
      is_set(shields, wire)
        == (0 <= wire < span + 2 * at - 1
          and not is_code(groups, wire)
          and not is_check(checks, wire))
    }

    limbs.flip_bit(edit shields, check.wire - 1)
  }

  shields
}

// Sets the resting levels of the checks and their shields, so that a dead cable is at least three
// wires from every frame. Any levels are quiet there, since a shield never switches. The narrowest
// bus has only three checks and three shields, so this can't count on more:
//
// - With every wire low, a shield is wrong and just two checks disagree, which takes two more
//   wires.
// - With every wire high, two shields are wrong and check 1 disagrees.
fn rest_far_from_dead(edit resting: [u64], checks: [Check]) {
  proved require checks.size >= 3, stand_alone(checks, resting.size)
  claim rests_far_from_dead(resting, checks)
  claim every wire: Int {
    if is_set(resting, wire) != is_set(old resting, wire) {
      is_check(checks, wire) or is_check(checks, wire + 1)
    }
  }

  claim never panics

  // Inverting every wire changes a check's outcome just if it covers an odd number of them.
  second = if limbs.has_odd_parity(checks[1].covers, checks[1].covers) { 2 } else { 1 }
  for index, check in checks {
    invariant every done in 0..index { is_at_rest(resting, checks, done) }

    shield = check.wire - 1
    if limbs.get_bit(resting, shield) != (index % 2 == 1) { limbs.flip_bit(edit resting, shield) }

    // With every wire low, the marks are on the wires that rest high.
    spec between = resting
    disagrees = limbs.has_odd_parity(resting, check.covers)
    if disagrees != (index == 0 or index == second) { limbs.flip_bit(edit resting, check.wire) }
    prove every done in 0..index + 1 { is_at_rest(resting, checks, done) } by {
      limbs.parity_follows_bit(between, resting, checks[done].covers, check.wire)
    }
  }
}

// The two differ only in where their shields and checks rest.
pub spec fn Wiring.has_layout_of(self, other: Wiring) -> Bool {
  @kind == other.kind
    and @data_bits == other.data_bits
    and @wires == other.wires
    and @groups == other.groups
    and @checks == other.checks
    and @shields == other.shields
}

// Returns the same wiring with every shield resting low. No shield then gives away a cable that's
// all low, so the checks rest at levels that do. It returns none for a strict bus if no levels put
// such a cable three wires from every frame.
pub fn ground(take wiring: Wiring) -> Wiring? {
  claim if result is some(grounded) { grounded.is_grounded and grounded.has_layout_of(wiring) }
  claim if result is some(grounded) { grounded.floats_high == wiring.floats_high }
  claim if wiring.is_grounded { result == some(wiring) }
  claim if result is none {
    wiring.kind is :strict and every group in wiring.groups { group.bits == 1 }
  }

  claim never panics
  claim terminates

  if wiring.is_grounded { return wiring }

  // With every wire low, a group's odd wires are marked. If the checks blame an even one beside
  // them, that repair leaves two marks side by side, which no word has.
  syndrome = if wiring.groups.first_where(group => group.wires > 1) is some(group) {
    wire = group.first_wire + group.first_wire % 2
    proof even_wire_is_hopeless(wiring, group, wire)
    column_in(wiring.checks, wire)
  } else {
    // Any marks spell a word here, so the checks have to blame no wire at all. If a wire has even
    // the last column, none is spare, and every frame is within two wires of a word's.
    last = last_column(wiring.checks.size, wiring.kind)
    if wiring.kind is :strict and is_a_column(wiring.checks, wiring.wires, last) { return none }
    last
  }

  var resting = with_shields_low(wiring)
  proof keeps_checks_apart(wiring)
  rest_checks(edit resting, wiring.checks, syndrome)
  Wiring { ..wiring, is_grounded: true, resting }
}

fn with_shields_low(wiring: Wiring) -> List<u64> {
  claim result.size == wiring.resting.size and every wire: Int {
    is_set(result, wire) == (is_set(wiring.resting, wire) and not is_set(wiring.shields, wire))
  }

  List.filled_by(wiring.resting.size, at => wiring.resting[at] & ~wiring.shields[at])
}

// The last column that a code wire could be given, which is under every check that a plain bus has.
fn last_column(checks: Size, kind: Kind) -> u64 {
  proved require 1 <= checks < 64
  claim every k in checks..64 { not has_bit(result, k) }
  claim if kind is :strict { limb_parity(result) == 1 } by bits

  all = (u64(1) << checks) - 1
  if kind is :strict and limb_parity(all) == 0 { all >> 1 } else { all }
}

fn is_a_column(checks: [Check], wires: Size, column: u64) -> Bool {
  proved require checks.size < 64, every check in checks { check.covers.size == limbs.count(wires) }
  claim result == any wire in 0..wires { column_of(checks, wire) == column }
  claim never panics

  for wire in 0..wires {
    if column_in(checks, wire) == column { return true }
  }

  false
}

// Sets the checks' resting levels so that, with every wire low, just those in the syndrome
// disagree.
fn rest_checks(edit resting: [u64], checks: [Check], syndrome: u64) {
  proved require checks.size < 64, stand_alone(checks, resting.size)
  proved require every k in checks.size..64 { not has_bit(syndrome, k) }
  claim has_syndrome(resting, checks, syndrome)
  claim every wire: Int {
    if is_set(resting, wire) != is_set(old resting, wire) { is_check(checks, wire) }
  }

  claim never panics

  for index, check in checks {
    // A check's wire is under no other check, so setting it leaves the earlier ones as they were.
    invariant every done in 0..index {
      is_odd(resting, checks[done].covers) == has_bit(syndrome, done)
    }

    spec before = resting
    disagrees = limbs.has_odd_parity(resting, check.covers)
    if disagrees != ((syndrome >> index) & 1 == 1) { limbs.flip_bit(edit resting, check.wire) }
    prove every done in 0..index + 1 {
      is_odd(resting, checks[done].covers) == has_bit(syndrome, done)
    } by {
      limbs.parity_follows_bit(before, resting, checks[done].covers, check.wire)
    }
  }
}

// How many u64s a word takes in a stream.
pub fn Wiring.word_limbs(self) -> Size { limbs.count(@data_bits) }

// How many u64s a frame takes in a stream.
pub fn Wiring.frame_limbs(self) -> Size { limbs.count(@wires) }

// Returns a bit for each check that covers the wire.
pub fn column_in(checks: [Check], wire: Size) -> u64 {
  claim result == column_of(checks, wire) by {
    limbs.same_bits_are_equal(result, column_of(checks, wire))
  }

  var column = u64(0)
  for index, check in checks {
    if limbs.get_bit(check.covers, wire) { column |= u64(1) << index }
  }

  column
}

// Returns the wire that's under just the checks in the syndrome, if there is one. A search here
// would make a strict bus too slow around a broken wire, which test/speed.sh would show.
pub inline fn wire_with_column(wiring: Wiring, syndrome: u64) -> Size? {
  require syndrome != 0, syndrome >> wiring.checks.size == 0
  claim if result is some(wire) {
    wire < wiring.wires and column_of(wiring.checks, wire) == syndrome
  } else {
    every wire in 0..wiring.wires { column_of(wiring.checks, wire) != syndrome }
  }

  prove every wire in 0..wiring.wires {
    column = column_of(wiring.checks, wire)
    wiring.kind is :plain or column == 0 or limb_parity(column) == 1
  } by {
    if wiring.kind is :strict { weighs_column(wiring, wire) }
  }

  // A strict bus's columns are all odd, so the other checks settle the last one's bit.
  if wiring.kind is :strict and limb_parity(syndrome) == 0 { return none }
  hamming_checks = wiring.checks.size - wiring.kind.extra_checks
  wire = try wiring.wires_by_column.get(Int(syndrome & ((u64(1) << hamming_checks) - 1)))
  proof low_bits_settle_column(wiring, Size(wire), syndrome)
  Size(wire)
}

pub fn Wiring.role(self, wire: Size) -> Role {
  require wire < @wires

  if limbs.get_bit(@shields, wire) {
    :shield
  } else if wire < @checks[0].wire {
    :code
  } else {
    :check
  }
}

// Draws the cable from its first wire on, with d for a group's wire, C for a check and | for a
// shield.
pub fn Wiring.diagram(self) -> Text {
  var text = ""
  for wire in 0..@wires {
    text.push(match @role(wire) {
      :code => 'd'
      :check => 'C'
      :shield => '|'
    })
  }

  text
}
