test "the count of checks goes up just after each perfect code" {
  (code_wires, checks) = each((1, 2), (4, 3), (11, 4), (26, 5), (57, 6), (120, 7), (65_519, 16))
  expect check_count(code_wires) == checks
  expect check_count(code_wires + 1) == checks + 1
}
