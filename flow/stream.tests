test in_steps {
  14, 10  => 1
  15, 10  => 2
  -15, 10 => -1
  -16, 10 => -2
  4, 3    => 1
  5, 3    => 2
  -7, 1   => -7
}

test "the differences of the levels are the model's flows" {
  model = Model {
    terrain: [[:water, :water], [:land, :habitat]],
    eastward: [[7, 9, 0], [0, 0, 0]],
    northward: [[2, 1], [0, 10], [0, 10]],
  }

  expect west_rim_levels(model) == [0, 7, 7]
  expect row_levels(model, 0, 0) == [0, -2, -3]
  expect row_levels(model, 1, 7) == [7, 7, -3]
  expect row_levels(model, 2, 7) == [7, 7, -3]
  expect current_between(0, -2, 7, 7) == Current { west: 7, east: 9, south: 2, north: 0 }
}

test "flows that add up to too much are refused" {
  flows: List<Int> = [max_flow, 0, 1]
  model = Model {
    terrain: [[:water, :water, :water]],
    eastward: [[0, 0, 0, 0]],
    northward: [flows, flows],
  }

  expect row_levels(model, 0, 0) fails :too_large(Cell { x: 2, y: 0 })
}
