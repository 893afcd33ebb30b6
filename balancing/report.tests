fn even_flow(width: Size, flow: Int) -> Model {
  Model {
    terrain: [List.filled(width, model.Terrain.water)],
    eastward: [List.filled(width + 1, flow)],
    northward: List.filled(2, List.filled(width, flow)),
  }
}

expect compare(even_flow(3, 5), even_flow(3, 5))
  == Report { flows_changed: 0, largest_change: 0, rim_change: 0 }

test "all four rims count, and changes in opposite directions don't cancel" {
  changed = Model { ..even_flow(2, 0), eastward: [[1, -50, -2]], northward: [[4, 0], [0, -8]] }
  expect compare(changed, even_flow(2, 0))
    == Report { flows_changed: 5, largest_change: 50, rim_change: 15 }
}

test "a rim change that's too large for an Int is exact" {
  expect compare(even_flow(99, 0), even_flow(99, model.max_flow)).rim_change
    == 200 * i128(model.max_flow)
}
