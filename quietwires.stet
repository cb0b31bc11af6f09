// Codes words for a parallel cable, so that neighboring wires never switch in opposite directions
// and any one wrong wire can be corrected.
//
// A frame is the level of every wire while one word is sent, with wire 0 in the lowest bit. A
// stream is a flat list of u64s, in which each word or frame takes as many as its bits need, lowest
// first. So a word of up to 64 bits is just one u64.

pub module

import ./coding/codebook
import ./coding/dead { is_dead, is_dead_at }
import ./coding/encoder
import ./coding/frames { explains, explains_around, is_beyond_repair_around }
import ./coding/grouping { can_plan, fits, max_data_bits, wires_for }
import ./coding/levels
import ./coding/limbs { flipped, has_rows, row_at }
import ./coding/mender { rise_below, wire_for }
import ./coding/switching { is_quiet }
import ./coding/wiring { are_low, no_wire }

pub type Codebook = codebook.Codebook
pub type GroupBits = codebook.GroupBits
pub type GroupWires = codebook.GroupWires
pub type Kind = wiring.Kind
pub type Wiring = wiring.Wiring
pub type Group = wiring.Group
pub type Check = wiring.Check
pub type Role = wiring.Role
pub type BadStream = limbs.BadStream
pub type Level = levels.Level
pub type Repair = mender.Repair
pub type Salvaged = mender.Salvaged
pub type Switching = switching.Switching

// Why there's no layout. The last two cases hold the size of the smallest table, which may still
// need too many wires, and the fewest wires that would do with this table budget. Their
// enough_bytes is the least table budget that would be accepted with the same kind, width and wire
// budget, or none if no table budget would.
pub type NoLayout =
  | no_data_bits
  | more_bits_than_wires
  | too_many_bits
  | needs_table_bytes(Size, enough_bytes: Size?)
  | needs_wires(Size, enough_bytes: Size?)

NoLayout is Shown {
  fn text(self) -> Text {
    match self {
      :no_data_bits => "a word needs at least one bit"
      :more_bits_than_wires => "the wire budget is too small even for an uncoded cable"
      :too_many_bits => "a word can't have more than {max_data_bits} bits"
      :needs_table_bytes(bytes, enough) =>
        "the smallest table needs a budget of {bytes} bytes; {advice(enough)}"
      :needs_wires(wires, enough) =>
        "with this table budget, the best layout needs {wires} wires; {advice(enough)}"
    }
  }
}

fn advice(enough_bytes: Size?) -> Text {
  bytes = enough_bytes else return "no table budget would be enough"
  "a table budget of {bytes} bytes would be enough"
}

// A layout and its table. It keeps no state between calls, and each end of a cable can plan its
// own, since the same kind, width and table budget always give the same one.
pub type Bus { pub readonly wiring: Wiring, pub readonly codebook: Codebook }
  claim encoder.serves(@codebook, @wiring)

// Returns the layout with the fewest wires among those whose lookup table takes no more than
// table_budget bytes. A strict bus has the plain one's groups and table, and two more wires.
pub fn plan(data_bits: Int, wire_budget: Int, table_budget: Int, kind: Kind = :plain) -> Bus
    fails NoLayout {
  spec extra = if kind is :strict { 2 } else { 0 }

  // The bus carries the whole word, within both budgets.
  claim if succeeds {
    sizes = result.wiring.groups.map(group => group.bits)
    result.wiring.kind == kind
      and not result.wiring.is_grounded
      and not result.wiring.floats_high
      and result.wiring.data_bits == data_bits
      and fits(sizes, data_bits, table_budget)
      and result.wiring.wires == wires_for(sizes) + extra
      and result.wiring.wires <= wire_budget
      and result.codebook.table.size <= table_budget
      and every bits in sizes { bits <= result.codebook.bits }
  }

  // No other grouping would do with fewer wires, and a refusal means that none would do at all.
  claim every other: List<GroupBits> {
    if 1 <= data_bits <= 1 << 20 and fits(other, data_bits, table_budget) {
      wires_for(other) + extra >= if succeeds { result.wiring.wires } else { wire_budget + 1 }
    }
  }

  // A refusal's reason is true, and so is its number. The width is judged before the budgets.
  claim (fails :no_data_bits) == (data_bits < 1)
  claim (fails :more_bits_than_wires) == (data_bits >= 1 and data_bits > wire_budget)
  claim (fails :too_many_bits) == (1 << 20 < data_bits <= wire_budget)
  claim if fails :needs_table_bytes(bytes, _) {
    table_budget < bytes and bytes == codebook.table_bytes(1)
  }

  claim if fails :needs_wires(needed, _) {
    needed > wire_budget
      and (any best: List<GroupBits> {
        fits(best, data_bits, table_budget) and wires_for(best) + extra == needed
      })
      and every other: List<GroupBits> {
        if fits(other, data_bits, table_budget) { wires_for(other) + extra >= needed }
      }
  }

  // The table budgets that would do are just those from the one that's named on up.
  claim if fails :needs_table_bytes(_, enough) | :needs_wires(_, enough) {
    every budget: Int {
      can_plan(data_bits, wire_budget - extra, budget)
        == (enough is some(least) and budget >= least)
    }
  }

  // No three numbers take more searches than a plan with the largest table budget does.
  claim grouping.searches() <= 16
  claim terminates
  claim never panics

  if data_bits < 1 { fail :no_data_bits }

  // The search takes memory for each bit, so it isn't started for a width that's hopeless.
  if data_bits > wire_budget { fail :more_bits_than_wires }
  if data_bits > max_data_bits { fail :too_many_bits }

  plain_budget = wire_budget - kind.extra_wires
  sizes = grouping.choose(data_bits, table_budget) else {
    enough = grouping.larger_table_for(data_bits, plain_budget, table_budget)
    fail :needs_table_bytes(codebook.table_bytes(1), enough)
  }

  wires = grouping.cable_wires(sizes) + kind.extra_wires
  if wires > wire_budget {
    fail :needs_wires(wires, grouping.larger_table_for(data_bits, plain_budget, table_budget))
  }

  largest = sizes.max() else panic("a word has at least one group")
  Bus { wiring: wiring.lay_out(sizes, kind), codebook: Codebook.new(largest) }
}

// The bus is strict, its groups are all of one bit, and its checks have no outcome to spare. With
// its shields low, a dead cable would be only two wires from a word's frame.
pub data CantGround {}

CantGround is Shown {
  fn text(self) -> Text {
    "this strict bus can't be grounded, since a dead cable could then be read as a word"
  }
}

// Returns the same bus with every shield low, so that the shields can be tied to ground. Its frames
// differ, so both ends of a cable have to ask for it.
pub fn Bus.grounded(take self) -> Bus fails CantGround {
  claim if succeeds {
    result.wiring.is_grounded
      and result.wiring.floats_high == @wiring.floats_high
      and result.wiring.has_layout_of(@wiring)
      and result.codebook == @codebook
  }

  claim if @wiring.is_grounded { succeeds and result == self }
  claim if fails {
    @wiring.kind is :strict and every group in @wiring.groups { group.bits == 1 }
  }

  claim terminates
  claim never panics

  low = wiring.ground(@wiring) else fail CantGround {}
  Bus { wiring: low, codebook: @codebook }
}

// The bus is plain, or its table has 8 bytes or less.
pub data CantFloatHigh {}

CantFloatHigh is Shown {
  fn text(self) -> Text {
    "only a strict bus whose table has more than 8 bytes can float high"
  }
}

// Like grounded, for a strict bus whose other wires float high when the cable is out. Its checks
// may rest at other levels, so both ends of a cable have to ask for it.
pub fn Bus.grounded_floating_high(take self) -> Bus fails CantFloatHigh {
  claim if succeeds {
    result.wiring.is_grounded
      and result.wiring.floats_high
      and result.wiring.has_layout_of(@wiring)
      and result.codebook == @codebook
  }

  claim if @wiring.kind is :plain or @codebook.table.size <= 8 { fails }
  claim terminates
  claim never panics

  // With so small a table, whether the checks can tell a floating cable from a word varies from one
  // width to the next. They're all refused, so that a user can tell which will be.
  if @wiring.kind is :plain or @codebook.table.size <= 8 { fail CantFloatHigh {} }
  floating = wiring.float_high(@wiring) else fail CantFloatHigh {}
  Bus { wiring: floating, codebook: @codebook }
}

pub spec fn Bus.word_at(self, words: [u64], index: Int) -> [u64] {
  row_at(words, @wiring.word_limbs(), index)
}

pub spec fn Bus.frame_at(self, frames: [u64], index: Int) -> [u64] {
  row_at(frames, @wiring.frame_limbs(), index)
}

// Returns a frame for each word. A frame depends only on its own word, and any frame may follow any
// other, so a long stream can be encoded in pieces.
pub fn Bus.encode(self, words: [u64]) -> List<u64> fails BadStream {
  spec count = words.size / @wiring.word_limbs()

  // Every stream of whole words that fit is encoded, and each word gets its own frame.
  claim succeeds == has_rows(words, @wiring.data_bits, count)
  claim if succeeds {
    has_rows(result, @wiring.wires, count) and encoder.are_frames_for(@wiring, result, words, count)
  }

  // No two neighbors switch in opposite directions, in whatever order the frames are sent.
  claim if succeeds {
    every i in 0..count {
      every j in 0..count {
        is_quiet(@frame_at(result, i), @frame_at(result, j), @wiring.wires)
      }
    }
  }

  // A grounded bus never drives a shield high.
  claim if succeeds and @wiring.is_grounded {
    every i in 0..count { are_low(@wiring.shields, @frame_at(result, i)) }
  }

  // It only panics if no list could hold the frames.
  claim terminates
  claim never panics except [limbs.too_long_for_a_list]
  claim before limbs.too_long_for_a_list() { count * @wiring.frame_limbs() > 1 << 48 }

  encoder.encode(@wiring, @codebook, words)
}

// The words that were sent, and the wire that was wrong in each frame that needed a repair.
pub data Mended { words: List<u64>, repairs: List<Repair> }

// No single wrong wire explains the frame at this index.
pub data BeyondRepair { frame: Size }

BeyondRepair is Shown {
  fn text(self) -> Text { "frame {@frame} has more than one wrong wire" }
}

// The frame at this index has every wire at one level or, on a bus that floats high, every wire but
// the shields high. Only a strict bus tells this apart from BeyondRepair.
pub data DeadFrame { frame: Size, level: Level }

DeadFrame is Shown {
  fn text(self) -> Text {
    match @level {
      :low | :high => "frame {@frame} is dead: every wire is {@level.name}"
      :floating => "frame {@frame} is dead: every wire but the shields is high"
    }
  }
}

// This is the stream's first frame that has two or more wrong wires besides the broken one.
pub spec fn Bus.is_first_lost(self, frames: [u64], broken: Int, frame: Size) -> Bool {
  frame < frames.size / @wiring.frame_limbs() and every i in 0..frame + 1 {
    is_beyond_repair_around(@wiring, @frame_at(frames, i), broken) == (i == frame)
  }
}

// Returns the word for each frame, correcting up to one wrong wire in each. A frame with more is
// either refused or, if it's within one wire of another word's frame, taken for that word. On a
// strict bus, that takes at least three.
pub fn Bus.mend(self, frames: [u64]) -> Mended fails BadStream | BeyondRepair | DeadFrame {
  spec count = frames.size / @wiring.frame_limbs()
  claim (fails BadStream) == not has_rows(frames, @wiring.wires, count)

  // Each frame is its word's, but for the wire that a repair names.
  claim if succeeds {
    has_rows(result.words, @wiring.data_bits, count)
      and rise_below(result.repairs.map(repair => repair.frame), count)
      and every i in 0..count {
        explains(
          @wiring,
          @frame_at(frames, i),
          wire_for(result.repairs, i),
          @word_at(result.words, i),
        )
      }
  }

  // A refusal names the first frame that no single wrong wire explains, and says if it's dead.
  claim if fails BeyondRepair { frame } {
    @is_first_lost(frames, no_wire, frame)
      and not is_dead(@wiring, @frame_at(frames, frame), no_wire)
  }

  claim if fails DeadFrame { frame, level } {
    @is_first_lost(frames, no_wire, frame)
      and is_dead_at(@wiring, @frame_at(frames, frame), no_wire, level)
  }

  claim terminates
  claim never panics

  @stop_at_lost(@mend_lossy(frames), frames, no_wire)
}

fn Bus.stop_at_lost(self, take salvaged: Salvaged, frames: [u64], broken: Int) -> Mended
    fails BeyondRepair | DeadFrame {
  spec count = frames.size / @wiring.frame_limbs()
  proved require salvaged.accounts_for(@wiring, frames, broken, count)
  claim if fails BeyondRepair { frame } | DeadFrame { frame, .. } {
    @is_first_lost(frames, broken, frame)
  }

  proof mender.loses_just_those_beyond_repair(salvaged, @wiring, frames, broken, count)
  Salvaged { words, repairs, lost, dead: _ } = take salvaged
  if lost.first() is some(frame) {
    watched = dead.watched_wires(@wiring, broken)
    level = dead.level_of(@wiring, frames, frame, watched, proof_only(broken))
      else fail BeyondRepair { frame }
    fail DeadFrame { frame, level }
  }

  Mended { words, repairs }
}

// Like mend, but lists the frames that are beyond repair, and carries on past them.
pub fn Bus.mend_lossy(self, frames: [u64]) -> Salvaged fails BadStream {
  spec count = frames.size / @wiring.frame_limbs()
  claim succeeds == has_rows(frames, @wiring.wires, count)
  claim if succeeds {
    has_rows(result.words, @wiring.data_bits, count)
      and result.accounts_for(@wiring, frames, no_wire, count)
      and result.names_the_dead(@wiring, frames, no_wire, count)
  }

  claim terminates
  claim never panics

  mender.mend(@wiring, frames, no_wire)
}

// Why a wire can't be named as broken.
pub type BadWire = not_strict | no_such_wire(Int)

BadWire is Shown {
  fn text(self) -> Text {
    match self {
      :not_strict => "only a strict bus can mend around a broken wire"
      :no_such_wire(wire) => "the cable has no wire {wire}"
    }
  }
}

// Like mend, but ignores the level of a strict bus's broken wire, and never lists it as a repair.
// It still corrects one other wrong wire in each frame. Two others may be taken for another word.
pub fn Bus.mend_around(self, frames: [u64], broken_wire: Int) -> Mended
    fails BadWire | BadStream | BeyondRepair | DeadFrame {
  spec count = frames.size / @wiring.frame_limbs()
  spec is_strict = @wiring.kind is :strict
  spec has_wire = 0 <= broken_wire < @wiring.wires

  // The kind of bus is judged first, then the wire, and then the stream.
  claim (fails BadWire.not_strict) == not is_strict
  claim (fails BadWire.no_such_wire(_)) == (is_strict and not has_wire)
  claim if fails BadWire.no_such_wire(wire) { wire == broken_wire }
  claim (fails BadStream) == (is_strict and has_wire and not has_rows(frames, @wiring.wires, count))

  // Each frame is its word's, but for the broken wire and the one that a repair names.
  claim if succeeds {
    has_rows(result.words, @wiring.data_bits, count)
      and rise_below(result.repairs.map(repair => repair.frame), count)
      and every i in 0..count {
        explains_around(
          @wiring,
          @frame_at(frames, i),
          broken_wire,
          wire_for(result.repairs, i),
          @word_at(result.words, i),
        )
      }
  }

  claim if fails BeyondRepair { frame } {
    @is_first_lost(frames, broken_wire, frame)
      and not is_dead(@wiring, @frame_at(frames, frame), broken_wire)
  }

  claim if fails DeadFrame { frame, level } {
    @is_first_lost(frames, broken_wire, frame)
      and is_dead_at(@wiring, @frame_at(frames, frame), broken_wire, level)
  }

  claim terminates
  claim never panics

  @stop_at_lost(@mend_lossy_around(frames, broken_wire), frames, broken_wire)
}

// Like mend_around, but lists the frames that are beyond repair, and carries on past them.
pub fn Bus.mend_lossy_around(self, frames: [u64], broken_wire: Int) -> Salvaged
    fails BadWire | BadStream {
  spec count = frames.size / @wiring.frame_limbs()
  spec is_strict = @wiring.kind is :strict
  spec has_wire = 0 <= broken_wire < @wiring.wires

  // The kind of bus is judged first, then the wire, and then the stream.
  claim (fails BadWire.not_strict) == not is_strict
  claim (fails BadWire.no_such_wire(_)) == (is_strict and not has_wire)
  claim if fails BadWire.no_such_wire(wire) { wire == broken_wire }
  claim (fails BadStream) == (is_strict and has_wire and not has_rows(frames, @wiring.wires, count))

  claim if succeeds {
    has_rows(result.words, @wiring.data_bits, count)
      and result.accounts_for(@wiring, frames, broken_wire, count)
      and result.names_the_dead(@wiring, frames, broken_wire, count)
  }

  claim terminates
  claim never panics

  if @wiring.kind is :plain { fail :not_strict }
  if not (0 <= broken_wire < @wiring.wires) { fail :no_such_wire(broken_wire) }
  mender.mend(@wiring, frames, broken_wire)
}

// Makes one wire of one frame in a stream wrong, as a fault in the cable would.
pub fn Bus.flip(self, edit frames: [u64], frame: Size, wire: Size) {
  require wire < @wiring.wires, frame < frames.size / @wiring.frame_limbs()
  claim every i in 0..frames.size / @wiring.frame_limbs() {
    @frame_at(frames, i)
      == if i == frame { flipped(@frame_at(old frames, i), wire) } else { @frame_at(old frames, i) }
  }

  claim terminates
  claim never panics

  limbs.flip_bit(edit frames[frame * @wiring.frame_limbs()..], wire)
}

// The uncoded cable has a wire for each bit of a word, in order, and no shields or checks.
pub data Comparison { uncoded: Switching, coded: Switching }

// Counts the switching from each word to the next, with and without the code. To count a long
// stream in pieces, begin each piece with the last word of the one before.
pub fn Bus.compare(self, words: [u64]) -> Comparison fails BadStream {
  spec count = words.size / @wiring.word_limbs()
  claim succeeds == has_rows(words, @wiring.data_bits, count)
  claim if succeeds and @encode(words) returns frames {
    result.uncoded.describes(words, @wiring.data_bits)
      and result.coded.describes(frames, @wiring.wires)
  }

  claim terminates
  claim never panics except [limbs.too_long_for_a_list]
  claim before limbs.too_long_for_a_list() { count * @wiring.frame_limbs() > 1 << 48 }

  Comparison {
    uncoded: switching.count(words, @wiring.data_bits),
    coded: switching.count(@encode(words), @wiring.wires),
  }
}

// Counts the switching on any cable, such as one with a code of your own.
pub fn count_switching(stream: [u64], wires: Size) -> Switching fails BadStream {
  require wires >= 1
  claim succeeds == has_rows(stream, wires, stream.size / limbs.count(wires))
  claim if succeeds { result.describes(stream, wires) }
  claim terminates
  claim never panics

  switching.count(stream, wires)
}
