// The rules that take more than one call to state. This file has no "pub module" line, so the
// package's users can't import it.

import ./coding/dead
import ./coding/frames {
  explains, explains_around, has_one_explanation, has_one_explanation_around, has_one_frame,
  is_beyond_repair, is_beyond_repair_around,
}
import ./coding/limbs { flipped, has_rows, is_set }
import ./coding/mender { Repair, is_listed, wire_for }
import ./coding/switching { is_quiet }
import ./coding/wiring { is_code, no_wire }
import ./quietwires { Bus, Kind, Level, plan }

// Planning again succeeds with the table budget that a refusal names, or a larger one, and with no
// other. If it names none, no table budget is accepted.
pub proof fn a_refusal_names_the_least_table_budget(
  data_bits: Int,
  wire_budget: Int,
  refused: Int,
  tried: Int,
  kind: Kind,
) {
  claim if plan(data_bits, wire_budget, refused, kind) fails :needs_table_bytes(_, enough)
      | :needs_wires(_, enough) {
    (plan(data_bits, wire_budget, tried, kind) succeeds)
      == (enough is some(least) and tried >= least)
  }
}

// No two neighbors switch in opposite directions, even between the frames of two calls.
pub proof fn any_frame_may_follow_any_other(
  bus: Bus,
  earlier: [u64],
  later: [u64],
  i: Size,
  j: Size,
) {
  require i < earlier.size / bus.wiring.word_limbs(), j < later.size / bus.wiring.word_limbs()
  claim if bus.encode(earlier) returns before and bus.encode(later) returns after {
    is_quiet(bus.frame_at(before, i), bus.frame_at(after, j), bus.wiring.wires)
  }
}

// What was received is what was sent, but for the listed wire of each frame, which may be no_wire.
pub spec fn is_sent_with(bus: Bus, received: [u64], sent: [u64], wrong_wires: [Int]) -> Bool {
  received.size == sent.size
    and sent.size == wrong_wires.size * bus.wiring.frame_limbs()
    and every i, wire in wrong_wires {
      no_wire <= wire < bus.wiring.wires
        and bus.frame_at(received, i) == flipped(bus.frame_at(sent, i), wire)
    }
}

// I get back the words that I sent, even if any one wire of each frame was wrong, and I'm told
// which wire it was.
pub proof fn any_one_wrong_wire_is_corrected(
  bus: Bus,
  words: [u64],
  received: [u64],
  wrong_wires: [Int],
) {
  claim if bus.encode(words) returns sent and is_sent_with(bus, received, sent, wrong_wires) {
    bus.mend(received) returns mended
      and mended.words == words
      and every i, wire in wrong_wires { wire_for(mended.repairs, i) == wire }
  }

  if bus.encode(words) returns sent and is_sent_with(bus, received, sent, wrong_wires) {
    count = wrong_wires.size
    prove every i, wire in wrong_wires {
      explains(bus.wiring, bus.frame_at(received, i), wire, bus.word_at(words, i))
    } by {
      limbs.flips_back(bus.frame_at(sent, i), wire)
    }

    prove every i, wire in wrong_wires {
      limbs.is_row(bus.frame_at(received, i), bus.wiring.wires)
    } by {
      limbs.flips_that_bit(bus.frame_at(sent, i), wire)
    }

    prove every i in 0..count { not is_beyond_repair(bus.wiring, bus.frame_at(received, i)) }
    if bus.mend(received) returns mended {
      prove every i, wire in wrong_wires {
        wire_for(mended.repairs, i) == wire
          and bus.word_at(mended.words, i) == bus.word_at(words, i)
      } by {
        has_one_explanation(
          bus.wiring,
          bus.frame_at(received, i),
          wire,
          bus.word_at(words, i),
          wire_for(mended.repairs, i),
          bus.word_at(mended.words, i),
        )
      }

      limbs.same_streams_are_equal(mended.words, words, bus.wiring.word_limbs(), count)
    }
  }
}

// A word is only given if encoding it again makes what was received, but for the wire that's named.
// The claims on mend_lossy and encode show that encode never refuses those words.
pub proof fn no_frame_is_passed_off(bus: Bus, received: [u64], i: Size) {
  require i < received.size / bus.wiring.frame_limbs()
  claim if bus.mend_lossy(received) returns salvaged
      and not is_listed(salvaged.lost, i)
      and bus.encode(salvaged.words) returns sent {
    bus.frame_at(received, i) == flipped(bus.frame_at(sent, i), wire_for(salvaged.repairs, i))
  }

  if bus.mend_lossy(received) returns salvaged
      and not is_listed(salvaged.lost, i)
      and bus.encode(salvaged.words) returns sent {
    wire = wire_for(salvaged.repairs, i)
    word = bus.word_at(salvaged.words, i)
    prove explains(bus.wiring, bus.frame_at(received, i), wire, word)
    has_one_frame(bus.wiring, bus.frame_at(sent, i), flipped(bus.frame_at(received, i), wire), word)
    limbs.flips_back(bus.frame_at(received, i), wire)
  }
}

// On a strict bus, a frame with two wrong wires is never read as a word, whatever comes with it.
pub proof fn two_wrong_wires_are_lost(
  bus: Bus,
  words: [u64],
  received: [u64],
  i: Size,
  a: Size,
  b: Size,
) {
  require bus.wiring.kind is :strict, a < b < bus.wiring.wires
  require i < words.size / bus.wiring.word_limbs(), i < received.size / bus.wiring.frame_limbs()
  claim if bus.encode(words) returns sent
      and bus.frame_at(received, i) == flipped(flipped(bus.frame_at(sent, i), a), b) {
    bus.mend(received) fails
      and if bus.mend_lossy(received) returns salvaged { is_listed(salvaged.lost, i) }
  }

  if bus.encode(words) returns sent
      and bus.frame_at(received, i) == flipped(flipped(bus.frame_at(sent, i), a), b) {
    frames.two_wires_are_beyond_repair(
      bus.wiring,
      bus.frame_at(sent, i),
      bus.word_at(words, i),
      a,
      b,
    )
    prove is_beyond_repair(bus.wiring, bus.frame_at(received, i))
  }
}

// A strict bus never reads a cable that's all low or all high as a word, and one that floats high
// never reads a floating one. Nor does it if one wire is at the other level, whether or not that's
// named as broken. This spells out what dead means, so that it doesn't rely on is_dead.
pub proof fn a_dead_cable_is_lost(bus: Bus, received: [u64], i: Size, but: Size, level: Level) {
  require if level is :floating { bus.wiring.floats_high } else { bus.wiring.kind is :strict }
  require but < bus.wiring.wires, i < received.size / bus.wiring.frame_limbs()
  require every wire in 0..bus.wiring.wires {
    wire == but
      or is_set(bus.frame_at(received, i), wire) == match level {
        :low => false
        :high => true
        :floating => not is_set(bus.wiring.shields, wire)
      }
  }

  claim bus.mend(received) fails and bus.mend_around(received, but) fails
  claim if bus.mend_lossy(received) returns salvaged { is_listed(salvaged.lost, i) }
  claim if bus.mend_lossy_around(received, but) returns salvaged {
    is_listed(salvaged.lost, i) and is_listed(salvaged.dead, i)
  }

  if has_rows(received, bus.wiring.wires, received.size / bus.wiring.frame_limbs()) {
    prove dead.is_dead_at(bus.wiring, bus.frame_at(received, i), but, level)
    dead.dead_is_beyond_repair_around(bus.wiring, bus.frame_at(received, i), but)
  }
}

// What was received is the frame that was sent, but for this wire, which may be no_wire, and
// perhaps the broken one.
pub spec fn differs_at(received: [u64], sent: [u64], broken: Int, wire: Int) -> Bool {
  wire != broken
    and (received == flipped(sent, wire) or received == flipped(flipped(sent, wire), broken))
}

pub spec fn is_sent_around(
  bus: Bus,
  received: [u64],
  sent: [u64],
  broken: Int,
  wrong_wires: [Int],
) -> Bool {
  received.size == sent.size
    and sent.size == wrong_wires.size * bus.wiring.frame_limbs()
    and every i, wire in wrong_wires {
      no_wire <= wire < bus.wiring.wires
        and differs_at(bus.frame_at(received, i), bus.frame_at(sent, i), broken, wire)
    }
}

// With a broken wire named, I get back the words that I sent, whatever that wire does, even if one
// other wire of each frame is wrong, and I'm told which other wire it was.
pub proof fn a_broken_wire_loses_nothing(
  bus: Bus,
  words: [u64],
  received: [u64],
  broken: Size,
  wrong_wires: [Int],
) {
  require bus.wiring.kind is :strict, broken < bus.wiring.wires
  claim if bus.encode(words) returns sent
      and is_sent_around(bus, received, sent, broken, wrong_wires) {
    bus.mend_around(received, broken) returns mended
      and mended.words == words
      and every i, wire in wrong_wires { wire_for(mended.repairs, i) == wire }
  }

  claim if bus.encode(words) returns sent
      and is_sent_around(bus, received, sent, broken, wrong_wires) {
    bus.mend_lossy_around(received, broken) returns salvaged
      and salvaged.lost.is_empty()
      and salvaged.words == words
      and every i, wire in wrong_wires { wire_for(salvaged.repairs, i) == wire }
  }

  if bus.encode(words) returns sent and is_sent_around(bus, received, sent, broken, wrong_wires) {
    count = wrong_wires.size
    prove every i, wire in wrong_wires {
      limbs.is_row(bus.frame_at(received, i), bus.wiring.wires)
        and explains_around(
          bus.wiring,
          bus.frame_at(received, i),
          broken,
          wire,
          bus.word_at(words, i),
        )
    } by {
      limbs.flips_back(bus.frame_at(sent, i), wire)
      limbs.flips_back(flipped(bus.frame_at(sent, i), wire), broken)
      limbs.stays_a_row(bus.frame_at(sent, i), bus.wiring.wires, wire)
      limbs.stays_a_row(flipped(bus.frame_at(sent, i), wire), bus.wiring.wires, broken)
    }

    prove every i in 0..count {
      not is_beyond_repair_around(bus.wiring, bus.frame_at(received, i), broken)
    }

    if bus.mend_lossy_around(received, broken) returns salvaged {
      mender.loses_just_those_beyond_repair(salvaged, bus.wiring, received, broken, count)
      prove if salvaged.lost.size > 0 { is_listed(salvaged.lost, salvaged.lost[0]) }
      gives_what_was_sent(
        bus, words, received, broken, wrong_wires, salvaged.words, salvaged.repairs,
      )
    }
  }
}

proof fn gives_what_was_sent(
  bus: Bus,
  words: [u64],
  received: [u64],
  broken: Size,
  wrong_wires: [Int],
  given: [u64],
  repairs: [Repair],
) {
  require bus.wiring.kind is :strict, broken < bus.wiring.wires
  require words.size == wrong_wires.size * bus.wiring.word_limbs(), given.size == words.size
  require every i, wire in wrong_wires {
    frame = bus.frame_at(received, i)
    limbs.is_row(frame, bus.wiring.wires)
      and explains_around(bus.wiring, frame, broken, wire, bus.word_at(words, i))
      and explains_around(bus.wiring, frame, broken, wire_for(repairs, i), bus.word_at(given, i))
  }

  claim given == words and every i, wire in wrong_wires { wire_for(repairs, i) == wire }

  prove every i, wire in wrong_wires {
    wire_for(repairs, i) == wire and bus.word_at(given, i) == bus.word_at(words, i)
  } by {
    has_one_explanation_around(
      bus.wiring,
      bus.frame_at(received, i),
      broken,
      wire,
      bus.word_at(words, i),
      wire_for(repairs, i),
      bus.word_at(given, i),
    )
  }

  limbs.same_streams_are_equal(given, words, bus.wiring.word_limbs(), wrong_wires.size)
}

// Around a broken wire too, a word is only given if encoding it again makes what was received, but
// for that wire and the one that's named.
pub proof fn no_frame_is_passed_off_around(bus: Bus, received: [u64], broken: Int, i: Size) {
  require i < received.size / bus.wiring.frame_limbs()
  claim if bus.mend_lossy_around(received, broken) returns salvaged
      and not is_listed(salvaged.lost, i)
      and bus.encode(salvaged.words) returns sent {
    differs_at(
      bus.frame_at(received, i),
      bus.frame_at(sent, i),
      broken,
      wire_for(salvaged.repairs, i),
    )
  }

  if bus.mend_lossy_around(received, broken) returns salvaged
      and not is_listed(salvaged.lost, i)
      and bus.encode(salvaged.words) returns sent {
    wire = wire_for(salvaged.repairs, i)
    word = bus.word_at(salvaged.words, i)
    frame = bus.frame_at(received, i)
    prove salvaged.words.size / bus.wiring.word_limbs() == received.size / bus.wiring.frame_limbs()
    prove explains_around(bus.wiring, frame, broken, wire, word)
    kept = if explains(bus.wiring, frame, wire, word) { frame } else { flipped(frame, broken) }
    has_one_frame(bus.wiring, bus.frame_at(sent, i), flipped(kept, wire), word)
    limbs.flips_back(kept, wire)
  }
}

// Grounding a bus leaves the groups' wires at the levels that they had, for every word.
pub proof fn grounding_keeps_the_groups_levels(bus: Bus, words: [u64], i: Size, wire: Size) {
  require i < words.size / bus.wiring.word_limbs(), is_code(bus.wiring.groups, wire)
  claim if bus.grounded() returns grounded
      and bus.encode(words) returns before
      and grounded.encode(words) returns after {
    is_set(bus.frame_at(before, i), wire) == is_set(grounded.frame_at(after, i), wire)
  }

  if bus.grounded() returns grounded
      and bus.encode(words) returns before
      and grounded.encode(words) returns after {
    frames.groups_keep_levels(
      bus.wiring,
      grounded.wiring,
      bus.frame_at(before, i),
      grounded.frame_at(after, i),
      bus.word_at(words, i),
    )
  }
}

// So does grounding it as floating high.
pub proof fn floating_high_keeps_the_groups_levels(bus: Bus, words: [u64], i: Size, wire: Size) {
  require i < words.size / bus.wiring.word_limbs(), is_code(bus.wiring.groups, wire)
  claim if bus.grounded_floating_high() returns floating
      and bus.encode(words) returns before
      and floating.encode(words) returns after {
    is_set(bus.frame_at(before, i), wire) == is_set(floating.frame_at(after, i), wire)
  }

  if bus.grounded_floating_high() returns floating
      and bus.encode(words) returns before
      and floating.encode(words) returns after {
    frames.groups_keep_levels(
      bus.wiring,
      floating.wiring,
      bus.frame_at(before, i),
      floating.frame_at(after, i),
      bus.word_at(words, i),
    )
  }
}
