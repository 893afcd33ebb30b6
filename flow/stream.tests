test in_steps {
  14, 10  => 1
  15, 10  => 2
  -15, 10 => -1
  -16, 10 => -2
  4, 3    => 1
  5, 3    => 2
  -7, 1   => -7
}

test "the differences of the levels are the flows" {
  expect current_between(0, -2, 7, 7) == Current { west: 7, east: 9, south: 2, north: 0 }
}

test "flows that add up to too much are refused" {
  flows: List<Int> = [max_flow, 0, 1]
  model = Model {
    terrain: [[:water, :water, :water]],
    eastward: [[0, 0, 0, 0]],
    northward: [flows, flows],
  }

  expect validate_levels(model) fails :too_large(Cell { x: 2, y: 0 })
}
