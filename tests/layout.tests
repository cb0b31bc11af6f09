// Each end of a cable plans its own layout, perhaps with another version of this package. So which
// layout is chosen, down to the order of its groups, must never change. A failure here means that
// new code couldn't talk to old code.

import quietwires
import ./helpers { bus_for, table_budgets }
import ./model

fn sizes_for(width: Int, budget: Int) -> List<Int> {
  bus_for(width, budget).wiring.groups.map(group => Int(group.bits))
}

// Some groups in rising order, with their totals.
data Split { code_wires: Int, sizes: List<Int> }

// The lowest rank wins: the fewest wires, then the smallest table, the fewest wires before the
// checks, the fewest code wires, and last the smallest groups first.
fn Split.rank(self) -> (Int, Int, Int, Int, List<Int>) {
  var checks = 1
  while 2.pow(checks) < @code_wires + checks + 1 { checks += 1 }
  span = @code_wires + @sizes.size
  (span + 2 * checks - 1, @sizes.max() else 0, span, @code_wires, @sizes)
}

// The layout of each width, for each size of the largest group in turn. It keeps the best split for
// every count of groups, and so shares none of the planner's search.
fn model_layouts(limit: Size) -> List<List<Split>> {
  // splits[bits][count] has that many groups, which add up to that many bits.
  var splits = List.filled_by(limit + 1, bits => List<Split?>.filled(bits + 1, none))
  splits[0][0] = Split { code_wires: 0, sizes: [] }

  var layouts = List<List<Split>>()
  for largest in 1..=table_budgets.size {
    wires = model.weights(largest).size
    for bits in largest..=limit {
      for count in 0..=bits - largest {
        rest = splits[bits - largest][count] else continue
        split = Split { code_wires: rest.code_wires + wires, sizes: rest.sizes + [largest] }
        if splits[bits][count + 1] is some(known)
            and (known.code_wires, known.sizes[..]) <= (split.code_wires, split.sizes[..]) {
          continue
        }

        splits[bits][count + 1] = split
      }
    }

    layouts.push(List.filled_by(limit + 1, bits => {
      var rivals = splits[bits].filter_map(split => split)
      if layouts.last() is some(smaller) { rivals.push(smaller[bits]) }
      rivals.min_by(split => split.rank()) else panic("groups of one bit always do")
    }))
  }

  layouts
}

test "every layout of up to 300 bits is the one that the rule for ties picks" {
  set_time_limit(120s)
  for budget, layouts in model_layouts(300) {
    for width in 1..layouts.size { expect sizes_for(width, budget) == layouts[width].sizes }
  }
}

test "layouts that cables already use" {
  expect sizes_for(9, 2) == [1, 1, 1, 3, 3]
  expect sizes_for(32, 8) == [5, 9, 9, 9]
  expect sizes_for(64, 11) == [1, 3, 12, 12, 12, 12, 12]
  expect sizes_for(1000, 7) == [1, 5] + List.filled(142, 7)
  expect sizes_for(4096, 15) == List.filled(339, 12) + [14, 14]
}

test "frames that cables already carry" {
  expect bus_for(9, 2).encode([0x155, 0x1c7]) == [0x2f_ea3b, 0x2e_fabf]
  expect bus_for(32, 8).encode([0xcafe_f00d]) == [0x1bfb_ae0e_083a_a08a]
  expect bus_for(64, 15).encode([0x0123_4567_89ab_cdef]) == [0xafe2_0b8e_ba03_800f, 0xbef_aaa3_8080]
}

test "strict frames that cables already carry" {
  expect bus_for(9, 2, :strict).encode([0x155, 0x1c7]) == [0x22_6a3b, 0x23_7abf]
  expect bus_for(32, 8, :strict).encode([0xcafe_f00d]) == [0xcc9_ae0e_083a_a08a]
  expect bus_for(64, 15, :strict).encode([0x0123_4567_89ab_cdef])
    == [0xafe2_0b8e_ba03_800f, 0x7232_2aa3_8080]
}

test "grounded frames that cables already carry" {
  expect bus_for(9, 2).grounded().encode([0x155, 0x1c7]) == [0x10_6a11, 0x11_7a95]
  expect bus_for(32, 8).grounded().encode([0xcafe_f00d]) == [0x441_ae06_081a_a00a]
  expect bus_for(11, 0).grounded().encode([0x4d2]) == [0x1150_5104]
  expect bus_for(9, 2, :strict).grounded().encode([0x155, 0x1c7]) == [0x10_6a11, 0x11_7a95]
  expect bus_for(12, 0, :strict).grounded().encode([0x4d2]) == [0x1_4510_5104]
  expect bus_for(64, 15, :strict).grounded().encode([0x0123_4567_89ab_cdef])
    == [0xafc2_0b86_ba01_800f, 0x1004_2aa3_8080]
}

test "the wire that each outcome of the checks blames, for two bits" {
  strict = quietwires.plan(2, 11, 2, :strict).wiring
  expect strict.diagram() == "d|d|C|C|C|C" and strict.wires_by_column == [10, 4, 6, 0, 8, 2]
  expect quietwires.plan(2, 9, 2).wiring.wires_by_column[1..] == [4, 6, 0, 8, 2]
}
