// What only a bus that floats high does. The other files try it too, on the rules that all buses
// share.

import quietwires {
  BeyondRepair, Bus, CantFloatHigh, DeadFrame, Kind, Level, Mended, Repair, Salvaged,
}
import ./helpers {
  BudgetIndex, Width, bus_for, can_float, expect_dead, floating_bus_for, is_full, pack,
  table_budgets, unpack,
}
import ./model

fn eight_bits() -> Bus { quietwires.plan(8, 22, 32, :strict).grounded_floating_high() }

test "a bus of 8 bits that floats high" {
  bus = eight_bits()
  expect bus.wiring.floats_high and bus.wiring.is_grounded
  expect bus.wiring.wires == 22 and bus.wiring.diagram() == "dddd|ddddddd|C|C|C|C|C"
  expect bus.encode([163])[0] % (1 << 12) == 0xfee
  for frame in unpack(bus.encode(List.filled_by(256, n => u64(n))), 22) {
    expect not [4, 12, 14, 16, 18, 20].any(wire => frame[wire])
  }
}

test "a bus only floats high if that's asked for" {
  planned = quietwires.plan(8, 22, 32, :strict)
  bus = planned.grounded()
  expect not planned.wiring.floats_high and not bus.wiring.floats_high
  expect bus.encode([163]) == [0x2a_afee]
  expect bus.mend([0x2a_afef]) == Mended { words: [163], repairs: [Repair { frame: 0, wire: 0 }] }
}

test "floating high keeps the layout, whether it's asked for before grounding or after" (
  width: Width,
  budget: BudgetIndex,
) {
  planned = bus_for(width, budget, :strict)
  if not can_float(planned) {
    expect planned.grounded_floating_high() fails CantFloatHigh {}
    return
  }

  bus = planned.grounded_floating_high()
  expect bus.wiring.groups == planned.wiring.groups and bus.codebook == planned.codebook
  expect bus.wiring.diagram() == planned.wiring.diagram()
  expect bus.wiring.shields == planned.wiring.shields and bus.wiring.checks == planned.wiring.checks
  expect planned.grounded().grounded_floating_high() == bus
  expect bus.grounded() == bus and bus.grounded_floating_high() == bus
}

test "a plain bus can't float high, and nor can one with a small table" {
  (data_bits, wire_budget, table_budget, kind) = each(
    (8, 20, 32, Kind.plain),
    (3, 13, 2, Kind.strict),
    (4, 99, 1024, Kind.strict),
    (32, 77, 2, Kind.strict),
  )

  bus = quietwires.plan(data_bits, wire_budget, table_budget, kind)
  expect bus.grounded_floating_high() fails CantFloatHigh(e)
    and "{e}" == "only a strict bus whose table has more than 8 bytes can float high"
  expect (bus.grounded() succeeds) == (data_bits != 4)
}

test "an unplugged cable of 8 bits isn't read as a word" {
  bus = eight_bits()
  expect bus.mend([0x2a_afef]) fails DeadFrame(e)
    and "{e}" == "frame 0 is dead: every wire but the shields is high"
  expect bus.mend([0x2a_afee]) fails BeyondRepair { frame: 0 }
  expect bus.mend_lossy([0x2a_afef, 0, 0x3f_ffff, 0x2a_afee])
    == Salvaged { words: [0, 0, 0, 0], repairs: [], lost: [0, 1, 2, 3], dead: [0, 1, 2] }
}

test "unplugged cables of 32 and 64 bits are dead, whichever wire is named as broken" {
  narrow = quietwires.plan(32, 64, 12_288, :strict).grounded_floating_high()
  expect_dead(narrow, [0x2aaa_ffff_bfff_effd], :floating)

  wide = quietwires.plan(64, 112, 12_288, :strict).grounded_floating_high()
  expect_dead(wide, [0xefff_fbff_feff_ffbd, 0xaaaa_ffff_bfff], :floating)
}

test "on any bus that floats high, each way to be unplugged is told from the others" (
  width: Width,
  budget: BudgetIndex,
) {
  bus = floating_bus_for(width, budget) else return
  for level in Level.all { expect_dead(bus, pack([model.unplugged(bus, level)]), level) }
}

test "a bus that doesn't float high never calls a floating cable dead" (
  width: Width,
  budget: BudgetIndex,
) {
  if is_full(width, budget) { return }
  bus = bus_for(width, budget, :strict).grounded()
  expect bus.mend_lossy(pack([model.unplugged(bus, :floating)])).dead.is_empty()
}

// The frame, and then the same with each wire in turn inverted.
fn with_neighbors(bus: Bus, levels: List<Bool>) -> List<u64> {
  frame = pack([levels])
  var frames = copy frame
  for wire in 0..bus.wiring.wires {
    frames.extend(frame)
    bus.flip(edit frames, wire + 1, wire)
  }

  frames
}

test "at any width, no unplugged cable is read as a word, and nor is a frame one wire from it" {
  set_time_limit(120s)
  budget = each(0..table_budgets.size)
  for width in 1..=130 {
    bus = floating_bus_for(width, budget) else continue
    for level in Level.all {
      salvaged = bus.mend_lossy(with_neighbors(bus, model.unplugged(bus, level)))
      expect salvaged.lost.size == bus.wiring.wires + 1 and salvaged.dead == [0]
    }
  }
}

// The checks that disagree with a cable that's all low, as the bits of a number.
fn low_syndrome(bus: Bus) -> Int {
  var syndrome = 0
  for index, check in bus.wiring.checks {
    var marks = 0
    for at, limb in check.covers { marks += (limb & bus.wiring.resting[at]).count_ones() }
    syndrome += (marks % 2) << index
  }

  syndrome
}

// Each end of a cable works its levels out for itself, so they must never change. Resting a check
// at the other level is the same as inverting it in what arrives, so this bus can judge its rivals.
test "the checks rest at the first levels that would do" {
  set_time_limit(120s)
  budget = each(0..table_budgets.size)
  for width in 1..=130 {
    bus = floating_bus_for(width, budget) else continue
    chosen = low_syndrome(bus)
    for rival in 0..chosen {
      var cables = Level.all.map(level => model.unplugged(bus, level))
      for index, check in bus.wiring.checks {
        if ((rival ^ chosen) >> index) % 2 == 0 { continue }
        for edit levels in cables { levels[check.wire] = not levels[check.wire] }
      }

      expect cables.any(levels => {
        bus.mend_lossy(with_neighbors(bus, levels)).lost.size <= bus.wiring.wires
      })
    }
  }
}

test "some frames, worked out apart from the package" {
  expect eight_bits().encode([0, 163]) == [0x22_2aaa, 0x08_afee]
  expect quietwires.plan(32, 64, 12_288, :strict).grounded_floating_high().encode([0xcafe_f00d])
    == [0x2a28_3afe_03af_ea8d]
}

test "just the strict buses that README.md lists can't float high" {
  set_time_limit(120s)
  budget = each(0..table_budgets.size)
  bytes = table_budgets[budget]
  for width in 1..=300 {
    is_refused = bytes < 32
      or width is 1 | 2 | 3 | 4 | 6 | 9
      or (width is 7 | 12 and bytes < 256)
      or (width == 20 and bytes < 4096)
    bus = bus_for(width, budget, :strict)
    expect (bus.grounded_floating_high() fails) == is_refused
    expect (bus.codebook.table.size <= 8) == is_refused
  }
}

test "after 70 good frames, a cable floats, nearly floats and goes low" {
  bus = eight_bits()
  words = List.filled_by(70, n => u64(n))
  frames = bus.encode(words) + [0x2a_afef, 0x2a_afff, 0]
  expect bus.mend(frames) fails DeadFrame(e)
    and "{e}" == "frame 70 is dead: every wire but the shields is high"
  expect bus.mend_lossy(frames)
    == Salvaged { words: words + [0, 0, 0], repairs: [], lost: [70, 71, 72], dead: [70, 72] }
  expect bus.mend_lossy_around(frames, broken_wire: 4).dead == [70, 71, 72]
}

test "with a broken wire named, a frame one wire from floating can be read as a word" {
  bus = eight_bits()
  expect bus.mend([0x2a_afeb]) fails BeyondRepair(e)
    and "{e}" == "frame 0 has more than one wrong wire"
  expect bus.mend_around([0x2a_afeb], broken_wire: 0)
    == Mended { words: [160], repairs: [Repair { frame: 0, wire: 15 }] }
}
