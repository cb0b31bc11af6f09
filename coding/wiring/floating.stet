// Rests the checks of a grounded strict bus whose other wires float high when the cable is out.
//
// A cable that's all low marks the odd wires of each group, and one that floats high marks the even
// ones. Both have to be three wires from every word's frame, and the checks' levels settle the
// syndrome of both at once. So this tries one syndrome after another.
//
// The search is short. In a group of 4 bits or more, one of those two patterns adds up to more than
// any value. Three such patterns in one frame take three wires to mend, whatever the checks say. So
// on all but a narrow bus, only the other frame needs their help.

part of wiring

// Returns the same wiring, grounded, with a cable that's all low and one that floats high both
// three wires from every word's frame. It returns none if it finds no such levels for the checks.
pub fn float_high(take wiring: Wiring) -> Wiring? {
  proved require wiring.kind is :strict
  claim if result is some(floating) { floating.floats_high and floating.has_layout_of(wiring) }
  claim never panics
  claim terminates

  var resting = with_shields_low(wiring)
  proof keeps_checks_apart(wiring)
  for low_syndrome in 0..u64(1) << wiring.checks.size {
    invariant is_row(resting, wiring.wires)
      and alternates_in_groups(resting, wiring.groups)
      and are_low(wiring.shields, resting)

    rest_checks(edit resting, wiring.checks, low_syndrome)
    if takes_three_wires(wiring, resting)
        and takes_three_wires(wiring, floating_marks(wiring, resting)) {
      proof {
        low_cable_marks_what_rests_high(resting, wiring.shields, wiring.wires)
        grounded_high_cable_is_far(wiring, resting)
      }

      return Wiring { ..wiring, is_grounded: true, floats_high: true, resting }
    }
  }

  none
}

// A cable that's high but for its grounded shields marks the other wires that rest low.
fn floating_marks(wiring: Wiring, resting: [u64]) -> List<u64> {
  proved require is_row(resting, wiring.wires), are_low(wiring.shields, resting)
  claim result == dead_marks(:floating, resting, wiring.shields, wiring.wires) by {
    limbs.same_rows_are_equal(result, dead_marks(:floating, resting, wiring.shields, wiring.wires))
  }

  List.filled_by(
    resting.size,
    at => limbs.mask(wiring.wires, at) & ~(wiring.shields[at] | resting[at]),
  )
}

// If this is true, no two wires make these marks a word's.
fn takes_three_wires(wiring: Wiring, marks: [u64]) -> Bool {
  proved require wiring.kind is :strict, marks.size == wiring.frame_limbs()
  claim if result {
    is_far_from_words(marks, wiring.groups, wiring.checks, wiring.shields, wiring.wires)
  }

  claim never panics

  // With no misspelled group to narrow down the pairs, this leaves it to the checks. If an odd
  // number of them disagree, it takes an odd number of wires to put them right.
  group = first_misspelled(wiring, marks) else {
    syndrome = syndrome_of(wiring, marks)
    proof odd_syndrome_is_far(wiring, marks, syndrome)
    return limb_parity(syndrome) == 1 and takes_two_wires(wiring, marks)
  }

  // One of the two wires would have to be in that group.
  for wire in group.first_wire..group.first_wire + group.wires {
    if not takes_two_wires(wiring, limbs.with_flipped(copy marks, wire)) { return false }
  }

  proof misspelled_group_is_far(wiring, marks, group)
  true
}

// If this is true, no one wire makes these marks a word's.
fn takes_two_wires(wiring: Wiring, marks: [u64]) -> Bool {
  proved require wiring.kind is :strict, marks.size == wiring.frame_limbs()
  claim if result { needs_two_wires(wiring, marks) }
  claim never panics

  syndrome = syndrome_of(wiring, marks)
  if syndrome == 0 {
    proof only_blamed_wire_mends(wiring, marks, syndrome, no_wire)
    return first_misspelled(wiring, marks) is not none
  }

  wire = wire_with_column(wiring, syndrome) else {
    prove every other in no_wire..wiring.wires {
      is_no_word(flipped(marks, other), wiring.checks, wiring.groups)
    } by {
      checks_still_disagree(wiring, marks, syndrome, other)
    }

    return true
  }

  // No other wire would put the checks right.
  proof only_blamed_wire_mends(wiring, marks, syndrome, wire)
  first_misspelled(wiring, limbs.with_flipped(marks, wire)) is not none
}

fn first_misspelled(wiring: Wiring, marks: [u64]) -> Group? {
  proved require marks.size == wiring.frame_limbs()
  claim if result is some(group) { wiring.groups.has(group) and is_misspelled(marks, group) }
  claim never panics

  for group in wiring.groups {
    pattern = limbs.get_field(marks, group.first_wire, group.wires)
    if not codebook.has_pattern(pattern, group.bits) { return group }
  }

  none
}
