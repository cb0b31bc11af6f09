// Chooses the levels that the checks and shields rest at. Any levels are quiet there, since a
// shield never switches. So on a strict bus they're chosen with one aim, which is Wiring's last
// claim: a dead cable is at least three wires from every frame. Then it's never read as a word,
// even if one wire is named as broken and another is repaired.
//
// Each way to get there picks the checks that are to disagree with a cable that's all low, and has
// rest_checks make it so:
//
//   The bus         Made by            The checks that disagree
//   not grounded    rest_ungrounded    check 0, and either check 1 or check 2
//   grounded        ground             those that blame a wire whose repair can't help, or no wire
//   floating high   float_high         the first that would do, in floating.stet's search
//
// A cable that's all high is easier, since each shield that rests low is then wrong.

part of wiring

// Sets the checks' resting levels so that, with every wire low, just those in the syndrome
// disagree.
fn rest_checks(edit resting: [u64], checks: [Check], syndrome: u64) {
  proved require checks.size < 64, stand_alone(checks, resting.size)
  proved require every k in checks.size..64 { not has_bit(syndrome, k) }
  claim has_syndrome(resting, checks, syndrome)
  claim every wire: Int {
    if is_set(resting, wire) != is_set(old resting, wire) { is_check(checks, wire) }
  }

  claim never panics

  for index, check in checks {
    // A check's wire is under no other check, so setting it leaves the earlier ones as they were.
    invariant every done in 0..index {
      is_odd(resting, checks[done].covers) == has_bit(syndrome, done)
    }

    spec before = resting
    disagrees = limbs.has_odd_parity(resting, check.covers)
    if disagrees != ((syndrome >> index) & 1 == 1) { limbs.flip_bit(edit resting, check.wire) }
    prove every done in 0..index + 1 {
      is_odd(resting, checks[done].covers) == has_bit(syndrome, done)
    } by {
      limbs.parity_follows_bit(before, resting, checks[done].covers, check.wire)
    }
  }
}

// Sets the resting levels of the checks and their shields, on a strict bus that isn't grounded. The
// narrowest has only three checks and three shields, so this can't count on more:
//
// - With every wire low, a shield is wrong and just two checks disagree, which takes two more
//   wires.
// - With every wire high, two shields are wrong and check 1 disagrees.
fn rest_ungrounded(edit resting: [u64], checks: [Check]) {
  proved require 3 <= checks.size < 64, stand_alone(checks, resting.size)
  claim have_ungrounded_levels(resting, checks)
  claim every wire: Int {
    if is_set(resting, wire) != is_set(old resting, wire) {
      is_check(checks, wire) or is_check(checks, wire + 1)
    }
  }

  claim never panics

  for index, check in checks {
    invariant every done in 0..index { is_set(resting, checks[done].wire - 1) == (done % 2 == 1) }

    shield = check.wire - 1
    if limbs.get_bit(resting, shield) != (index % 2 == 1) { limbs.flip_bit(edit resting, shield) }
  }

  // Inverting every wire changes a check's outcome just if it covers an odd number of them.
  is_changed = limbs.has_odd_parity(checks[1].covers, checks[1].covers)
  rest_checks(edit resting, checks, if is_changed { 0b101 } else { 0b011 })
}

// The shields before the checks rest low and high by turns. With every wire low, check 0 disagrees,
// and so does one of checks 1 and 2.
pub spec fn have_ungrounded_levels(resting: [u64], checks: [Check]) -> Bool {
  opaque

  if checks.size < 3 { return false }
  second = if is_odd(checks[1].covers, checks[1].covers) { 2 } else { 1 }
  every index, check in checks {
    is_set(resting, check.wire - 1) == (index % 2 == 1)
      and is_odd(resting, check.covers) == (index == 0 or index == second)
  }
}

// Returns the same wiring with every shield resting low. No shield then gives away a cable that's
// all low, so the checks rest at levels that do. It returns none for a strict bus if no levels put
// such a cable three wires from every frame.
pub fn ground(take wiring: Wiring) -> Wiring? {
  claim if result is some(grounded) { grounded.is_grounded and grounded.has_layout_of(wiring) }
  claim if result is some(grounded) { grounded.floats_high == wiring.floats_high }
  claim if wiring.is_grounded { result == some(wiring) }
  claim if wiring.kind is :strict and not wiring.is_grounded and result is some(grounded) {
    any syndrome: u64 {
      has_syndrome(grounded.resting, wiring.checks, syndrome)
        and leaves_low_cable_unmendable(syndrome, wiring.checks, wiring.groups, wiring.wires)
    }
  }

  claim if result is none {
    wiring.kind is :strict and every group in wiring.groups { group.bits == 1 }
  }

  claim never panics
  claim terminates

  if wiring.is_grounded { return wiring }

  // With every wire low, a group's odd wires are marked. If the checks blame an even one beside
  // them, that repair leaves two marks side by side, which no word has.
  syndrome = if wiring.groups.first_where(group => group.wires > 1) is some(group) {
    wire = group.first_wire + group.first_wire % 2
    proof even_wire_leaves_it_unmendable(wiring, group, wire)
    column_in(wiring.checks, wire)
  } else {
    // Any marks spell a word here, so the checks have to blame no wire at all. If a wire has even
    // the last column, none is spare, and every frame is within two wires of a word's.
    last = last_column(wiring.checks.size, wiring.kind)
    if wiring.kind is :strict and wire_with_column(wiring, last) is not none { return none }
    last
  }

  var resting = with_shields_low(wiring)
  proof keeps_checks_apart(wiring)
  rest_checks(edit resting, wiring.checks, syndrome)
  proof if wiring.kind is :strict {
    grounded_low_cable_is_far(wiring, resting, syndrome)
    grounded_high_cable_is_far(wiring, resting)
  }

  Wiring { ..wiring, is_grounded: true, resting }
}

// If this is the syndrome of a cable that's all low, no two wires mend that cable. An odd number of
// checks disagree, so just one of the two could be under any check. If the checks do blame a wire,
// it's an even one in a group of several, whose repair would leave two marks side by side.
pub spec fn leaves_low_cable_unmendable(
  syndrome: u64,
  checks: [Check],
  groups: [Group],
  wires: Int,
) -> Bool {
  opaque

  limb_parity(syndrome) == 1 and every wire in 0..wires {
    if column_of(checks, wire) == syndrome {
      wire % 2 == 0 and any group in groups { group.has_wire(wire) and group.wires > 1 }
    }
  }
}

fn with_shields_low(wiring: Wiring) -> List<u64> {
  claim result.size == wiring.resting.size and every wire: Int {
    is_set(result, wire) == (is_set(wiring.resting, wire) and not is_set(wiring.shields, wire))
  }

  List.filled_by(wiring.resting.size, at => wiring.resting[at] & ~wiring.shields[at])
}

// The last column that a code wire could be given, which is under every check that a plain bus has.
fn last_column(checks: Size, kind: Kind) -> u64 {
  proved require 1 <= checks < 64
  claim every k in checks..64 { not has_bit(result, k) }
  claim if kind is :strict { limb_parity(result) == 1 } by bits

  all = (u64(1) << checks) - 1
  if kind is :strict and limb_parity(all) == 0 { all >> 1 } else { all }
}
