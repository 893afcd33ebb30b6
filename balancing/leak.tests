// Three wet cells in an L, and one more that only touches them at a corner.
fn bend() -> Model {
  Model {
    terrain: [[:water, :water, :land], [:habitat, :land, :water]],
    eastward: [[5, 3, 0, 0], [0, 0, 0, 0]],
    northward: [[0, 0, 0], [0, 0, 0], [-3, 0, 0]],
  }
}

test "a patch's cells are joined by edges and in order, and a tie goes to the first" {
  cells: List<Cell> = [Cell { x: 0, y: 0 }, Cell { x: 1, y: 0 }, Cell { x: 0, y: 1 }]
  expect around(bend(), cells[each(0..3)], (_, _) => true)
    == Leak { cells, surplus: 8, open_edges: 5, worst_cell: Cell { x: 1, y: 0 } }
}

test "an edge to a wet cell that's outside the patch is open" {
  leak = around(bend(), Cell { x: 0, y: 0 }, (_, side) => side is :north)
  expect "{leak}"
    == "the water around cell (0, 1) can't be balanced: inflow minus outflow is 5 (cells: 2, open edges: 5)"
}

test "a patch that's short of water names the cell with the lowest surplus" {
  var river = bend()
  river.northward[2][0] = 9
  leak = around(river, Cell { x: 0, y: 0 }, (_, _) => true)
  expect leak.surplus == -4 and leak.worst_cell == Cell { x: 0, y: 1 }
}

test "a flow across a bank counts for neither the patch nor its cell" {
  var river = bend()
  river.eastward[1][1] = -70
  start = Cell { x: 0, y: 0 }
  expect around(river, start, (_, _) => true) == around(bend(), start, (_, _) => true)
}
