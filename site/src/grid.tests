import ./helpers { grid_of }

expect cells_of(3).map(cell_name) == ["A1", "B1", "C1", "A2", "B2", "C2", "A3", "B3", "C3"]
expect parse_cell("D2") == cell_at(1, 3)
expect parse_cell("F1") is none

test "the basic rules allow a Latin square, and nothing else" {
  expect grid_of("123 231 312").obeys_basic_rules(3)
  expect not grid_of("123 231 231").obeys_basic_rules(3)  // The columns repeat.
  expect not grid_of("122 233 311").obeys_basic_rules(3)  // The rows repeat.
  expect not grid_of("123 231 314").obeys_basic_rules(3)
  expect not grid_of("123 231 310").obeys_basic_rules(3)
  expect not grid_of("123 231 312").obeys_basic_rules(4)
}
