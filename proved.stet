// The rules that take more than one call to state. This file has no "pub module" line, so the
// package's users can't import it.

import ./coding/switching { is_quiet }
import ./quietwires { Bus }

// No two neighbors switch in opposite directions, even between the frames of two calls.
pub proof fn any_frame_may_follow_any_other(
  bus: Bus,
  earlier: [u64],
  later: [u64],
  i: Size,
  j: Size,
) {
  require i < earlier.size / bus.wiring.word_limbs(), j < later.size / bus.wiring.word_limbs()
  claim if bus.encode(earlier) returns before and bus.encode(later) returns after {
    is_quiet(bus.frame_at(before, i), bus.frame_at(after, j), bus.wiring.wires)
  }
}
