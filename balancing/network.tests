import random
import ../flow/model { max_flow }
import ../tests/samples { ditch }

test "a surplus cancels a shortfall that's far away" {
  river = ditch([7, 4, 4, 4, 4, 7])
  var network = Network.new(river, each(3, max_flow))
  network.cancel_loads(least_limit)
  expect network.cells.apply_to(river) == ditch([7, 7, 7, 7, 7, 7])
}

test "only what the tolerance keeps apart crosses the rim" {
  river = ditch([7, 4, 4, 7])
  var network = Network.new(river, 2)
  network.cancel_loads(least_limit)
  expect network.cells.apply_to(river) == ditch([7, 6, 6, 7])
  network.drain(:surplus)
  network.drain(:shortfall)
  expect network.cells.apply_to(river) == ditch([6, 6, 6, 6])
}

test "a load that can't reach the rim is left in a cell with no way out" {
  (flows, load) = each(([9, 9, 4, 4], Load.surplus), ([4, 4, 9, 9], Load.shortfall))
  var network = Network.new(ditch(copy flows[..]), 2)
  network.cancel_loads(least_limit)
  network.drain(load.opposite())
  expect network.drain(load) fails Trap { at: network.cells.position(1, 1), load }
  expect not network.has_room(Cell { x: 1, y: 1 }, each(Side.west, :east), load)
}

test "the estimate finds a leak that no one cell shows" {
  var network = Network.new(ditch(List.filled_by(41, x => 100 + x)), 19)
  expect network.estimate() fails Trap { load: :shortfall, .. }
  network = Network.new(ditch(List.filled_by(41, x => 100 + x)), 20)
  expect network.estimate() succeeds
}

// Returns water with random flows, and a network that has balanced it by making every flow 0.
fn with_needless_rim_changes(seed: u64) -> (Model, Network) {
  var rng = random.new(seed)
  (width, height, tolerance) = (1 + rng.below(12), 1 + rng.below(12), 1 + rng.below(9))
  terrain = List.filled_by(height, _ => List.filled_by(width, _ => {
    if rng.below(8) == 0 { model.Terrain.land } else { :water }
  }))

  river = Model {
    terrain,
    eastward: List.filled_by(height, _ => List.filled_by(width + 1, _ => rng.below(tolerance + 1))),
    northward: List.filled_by(
      height + 1,
      _ => List.filled_by(width, _ => rng.below(tolerance + 1)),
    ),
  }

  var network = Network.new(river, tolerance)
  for at in copy network.wet {
    for side in Side.all {
      if network.cells.place(network.cells.beside(at, side)) is :land { continue }
      flow = Int(edges.inflow(river, network.cells.spot(at).x, network.cells.spot(at).y, side))
      network.cells.send(at, Int(side), flow + network.cells.gain(at, side))
    }
  }

  (river, network)
}

test "each way of taking back changes to the rim leaves the least" (seed: u64) {
  var (river, network) = with_needless_rim_changes(seed)
  if each(true, false) {
    before = Reach.of(edit network.cells, network.wet)
    rim.take_back(edit network.cells, network.rim_edges, before, wet_count: 1_000_000)
  } else {
    network.redo_rim(least_limit)
  }

  after = Reach.of(edit network.cells, network.wet)
  expect not network.wastes_rim(after) and network.wet.all(at => network.cells.surplus(at) == 0)
  evidence = network.lessen_rim_change(least_limit)
  expect evidence.shows_least(network.cells.apply_to(river), river, network.cells.tolerance)
}

test "the estimate blames a pump on its own cell" {
  var network = Network.new(ditch(List.filled_by(41, x => if x <= 20 { 150 } else { 100 })), 10)
  expect network.estimate() fails Trap { at: network.cells.position(20, 1), load: :surplus }
  expect not network.has_room(Cell { x: 20, y: 1 }, each(Side.west, :east), :surplus)
}
