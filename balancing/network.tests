import ../flow/model { max_flow }

// One row of water between two banks.
fn ditch(flows: List<Int>) -> Model {
  width = flows.size - 1
  Model {
    terrain: [model.Terrain.land, :water, :land].map(kind => List.filled(width, kind)),
    eastward: [List.filled(width + 1, 0), flows, List.filled(width + 1, 0)],
    northward: List.filled(4, List.filled(width, 0)),
  }
}

test "a surplus cancels a shortfall that's far away" {
  river = ditch([7, 4, 4, 4, 4, 7])
  var network = Network.new(river, each(3, max_flow))
  network.settle()
  expect network.cells.apply_to(river) == ditch([7, 7, 7, 7, 7, 7])
}

test "only what the tolerance keeps apart crosses the rim" {
  river = ditch([7, 4, 4, 7])
  var network = Network.new(river, 2)
  network.settle()
  expect network.cells.apply_to(river) == ditch([7, 6, 6, 7])
  network.drain(:surplus)
  network.drain(:shortfall)
  expect network.cells.apply_to(river) == ditch([6, 6, 6, 6])
}

test "a load that can't reach the rim is left in a cell with no way out" {
  (flows, load) = each(([9, 9, 4, 4], Load.surplus), ([4, 4, 9, 9], Load.shortfall))
  var network = Network.new(ditch(copy flows[..]), 2)
  network.settle()
  network.drain(load.opposite())
  expect network.drain(load) fails Trap { at: network.cells.position(1, 1), load }
  expect not network.has_room(Cell { x: 1, y: 1 }, each(Side.west, :east), load)
}

test "the estimate finds a leak that no one cell shows" {
  var network = Network.new(ditch(List.filled_by(41, x => 100 + x)), 19)
  expect network.estimate() fails Trap { load: :shortfall, .. }
  network = Network.new(ditch(List.filled_by(41, x => 100 + x)), 20)
  expect network.estimate() succeeds
}
