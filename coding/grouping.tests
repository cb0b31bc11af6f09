// These models count wires from first principles, and call none of the planner's arithmetic.

// There are as many spaced patterns on n wires as on n - 1 and n - 2 together.
fn model_group_wires(bits: Int) -> Int {
  var wires = 1, patterns = 2, patterns_before = 1
  while patterns < 2.pow(bits) {
    (wires, patterns, patterns_before) = (wires + 1, patterns + patterns_before, patterns)
  }

  wires
}

fn model_cable_wires(code_wires: Int, groups: Int) -> Int {
  var checks = 1
  while 2.pow(checks) < code_wires + checks + 1 { checks += 1 }
  shields = groups + checks - 1
  code_wires + checks + shields
}

fn wires_of(groups: [GroupBits]) -> Int {
  model_cable_wires(groups.sum(bits => model_group_wires(bits)), groups.size)
}

// Every way to split the bits into groups of at most `largest`, largest first.
fn every_grouping(bits: Int, largest: Int) -> List<List<GroupBits>> {
  if bits == 0 { return [[]] }
  var groupings = List<List<GroupBits>>()
  for first in 1..=min(bits, largest) {
    for rest in every_grouping(bits - first, first) {
      var groups: List<GroupBits> = [first]
      groups.extend(rest)
      groupings.push(groups)
    }
  }

  groupings
}

// The fewest wires for each width up to a limit. It keeps the fewest code wires for every count of
// groups, so it doesn't share the planner's belief that two groupings of each width are enough.
fn model_fewest_wires(limit: Size, largest: Int) -> List<Int> {
  costs = List.filled_by(largest + 1, bits => model_group_wires(bits))
  var fewest = List.filled(limit + 1, Int.max_value())
  var code_wires = Map.of_pairs([(0, 0)])
  for groups in 1..=limit {
    var next = Map<Int, Int>()
    for bits, wires in code_wires {
      for last in 1..=min(largest, limit - bits) {
        edit least = next.get_or_insert(bits + last, wires + costs[last])
        least = min(least, wires + costs[last])
      }
    }

    for bits, wires in next {
      fewest[bits] = min(fewest[bits], model_cable_wires(wires, groups))
    }

    code_wires = next
  }

  fewest
}

test "a longer span wins when it saves a check" {
  // One group of four bits would need six code wires and four checks, which makes 14 wires.
  expect choose(4, 1000) == [1, 1, 1, 1]
  expect cable_wires([1, 1, 1, 1]) == 13 and cable_wires([4]) == 14
}

test "no grouping is chosen unless the smallest table fits" {
  expect choose(8, each(Int.min_value(), 0, 1)) is none
  expect choose(3, 2) == [1, 1, 1]
}

test "no other grouping has fewer wires, or as few and a smaller table" {
  data_bits = each(1..=20)
  rivals = every_grouping(data_bits, max_group_bits).map(groups => (wires_of(groups), groups[0]))
  for largest in 1..=max_group_bits {
    for budget in [table_bytes(largest), 2 * table_bytes(largest) - 1] {
      groups = choose(data_bits, budget) else panic("a table fits")
      expect groups.sum() == data_bits and cable_wires(groups) == wires_of(groups)
      best = rivals.filter(((_, bits)) => bits <= largest).min() else panic("1s always fit")
      expect (wires_of(groups), groups.max() else 0) == best
    }
  }
}

test "wide words get the fewest wires too" {
  largest = each(1..=max_group_bits)
  fewest = model_fewest_wires(180, largest)
  for data_bits in 1..fewest.size {
    groups = fewest_wires(data_bits, largest)
    expect groups.sum() == data_bits and groups.all(bits => bits <= largest)
    expect wires_of(groups) == fewest[data_bits]
  }
}
