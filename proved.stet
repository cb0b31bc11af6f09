// The rules that take more than one call to state. This file has no "pub module" line, so the
// package's users can't import it.

import ./coding/frames { explains, has_one_explanation, has_one_frame, is_beyond_repair, no_wire }
import ./coding/limbs { flipped, has_rows }
import ./coding/mender { is_listed, wire_for }
import ./coding/switching { is_quiet }
import ./quietwires { Bus, Kind, plan }

// Planning again succeeds with the table budget that a refusal names, or a larger one, and with no
// other. If it names none, no table budget is accepted.
pub proof fn a_refusal_names_the_least_table_budget(
  data_bits: Int,
  wire_budget: Int,
  refused: Int,
  tried: Int,
  kind: Kind,
) {
  claim if plan(data_bits, wire_budget, refused, kind) fails :needs_table_bytes(_, enough)
      | :needs_wires(_, enough) {
    (plan(data_bits, wire_budget, tried, kind) succeeds)
      == (enough is some(least) and tried >= least)
  }
}

// No two neighbors switch in opposite directions, even between the frames of two calls.
pub proof fn any_frame_may_follow_any_other(
  bus: Bus,
  earlier: [u64],
  later: [u64],
  i: Size,
  j: Size,
) {
  require i < earlier.size / bus.wiring.word_limbs(), j < later.size / bus.wiring.word_limbs()
  claim if bus.encode(earlier) returns before and bus.encode(later) returns after {
    is_quiet(bus.frame_at(before, i), bus.frame_at(after, j), bus.wiring.wires)
  }
}

// What was received is what was sent, but for the listed wire of each frame, which may be no_wire.
pub spec fn is_sent_with(bus: Bus, received: [u64], sent: [u64], wrong_wires: [Int]) -> Bool {
  received.size == sent.size
    and sent.size == wrong_wires.size * bus.wiring.frame_limbs()
    and every i, wire in wrong_wires {
      no_wire <= wire < bus.wiring.wires
        and bus.frame_at(received, i) == flipped(bus.frame_at(sent, i), wire)
    }
}

// I get back the words that I sent, even if any one wire of each frame was wrong, and I'm told
// which wire it was.
pub proof fn any_one_wrong_wire_is_corrected(
  bus: Bus,
  words: [u64],
  received: [u64],
  wrong_wires: [Int],
) {
  claim if bus.encode(words) returns sent and is_sent_with(bus, received, sent, wrong_wires) {
    bus.mend(received) returns mended
      and mended.words == words
      and every i, wire in wrong_wires { wire_for(mended.repairs, i) == wire }
  }

  if bus.encode(words) returns sent and is_sent_with(bus, received, sent, wrong_wires) {
    count = wrong_wires.size
    prove every i, wire in wrong_wires {
      explains(bus.wiring, bus.frame_at(received, i), wire, bus.word_at(words, i))
    } by {
      limbs.flips_back(bus.frame_at(sent, i), wire)
    }

    prove every i, wire in wrong_wires {
      limbs.is_row(bus.frame_at(received, i), bus.wiring.wires)
    } by {
      limbs.flips_that_bit(bus.frame_at(sent, i), wire)
    }

    prove every i in 0..count { not is_beyond_repair(bus.wiring, bus.frame_at(received, i)) }
    if bus.mend(received) returns mended {
      prove every i, wire in wrong_wires {
        wire_for(mended.repairs, i) == wire
          and bus.word_at(mended.words, i) == bus.word_at(words, i)
      } by {
        has_one_explanation(
          bus.wiring,
          bus.frame_at(received, i),
          wire,
          bus.word_at(words, i),
          wire_for(mended.repairs, i),
          bus.word_at(mended.words, i),
        )
      }

      limbs.same_streams_are_equal(mended.words, words, bus.wiring.word_limbs(), count)
    }
  }
}

// A word is only given if encoding it again makes what was received, but for the wire that's named.
// The claims on mend_lossy and encode show that encode never refuses those words.
pub proof fn no_frame_is_passed_off(bus: Bus, received: [u64], i: Size) {
  require i < received.size / bus.wiring.frame_limbs()
  claim if bus.mend_lossy(received) returns salvaged
      and not is_listed(salvaged.lost, i)
      and bus.encode(salvaged.words) returns sent {
    bus.frame_at(received, i) == flipped(bus.frame_at(sent, i), wire_for(salvaged.repairs, i))
  }

  if bus.mend_lossy(received) returns salvaged
      and not is_listed(salvaged.lost, i)
      and bus.encode(salvaged.words) returns sent {
    wire = wire_for(salvaged.repairs, i)
    word = bus.word_at(salvaged.words, i)
    prove salvaged.words.size / bus.wiring.word_limbs() == received.size / bus.wiring.frame_limbs()
    prove explains(bus.wiring, bus.frame_at(received, i), wire, word)
    has_one_frame(bus.wiring, bus.frame_at(sent, i), flipped(bus.frame_at(received, i), wire), word)
    limbs.flips_back(bus.frame_at(received, i), wire)
  }
}
