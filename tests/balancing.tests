import random
import riverflow {
  Balanced, Cell, Corner, Leak, Model, Packed, Preference, Report, Terrain, Tolerance, balance,
  compress, max_flow,
}
import ../support/rivers { sevenths }
import ./calls { words_for }
import ./samples { ditch, still, usual }

fn balanced(model: Model, flows_changed: Int, largest_change: Int, rim_change: i128) -> Balanced {
  Balanced { model, report: Report { flows_changed, largest_change, rim_change } }
}

fn leak_in(model: Model, tolerance: Tolerance) -> Leak {
  _ = balance(model, tolerance) catch Leak(leak) { return leak }
  panic("the model was balanced")
}

fn why_refused(model: Model, tolerance: Tolerance) -> Text {
  words_for(() => { _ = balance(model, tolerance) })
}

test "noise in a ditch is balanced, and a second time changes nothing" {
  even = ditch([100, 100, 100, 100])
  expect balance(ditch([100, 101, 99, 100]), each(1, 5)) == balanced(even, 2, 1, 0)
  expect balance(even, each(0, 5)) == balanced(even, 0, 0, 0)
}

test "flows across the rim only change if they have to" {
  expect balance(ditch([100, 102, 102, 100]), 1) == balanced(ditch([101, 101, 101, 101]), 4, 1, 2)
  expect balance(ditch([100, 102, 102, 100]), 2) == balanced(ditch([100, 100, 100, 100]), 2, 2, 0)
}

test "small faults that add up are a leak" {
  model = ditch([100, 101, 102, 103])
  expect leak_in(model, 1).cells == [0, 1, 2].map(x => Cell { x, y: 1 })
  expect why_refused(model, 1)
    == "the water around cell (0, 1) can't be balanced: inflow minus outflow is -3 (cells: 3, open edges: 2)"
  expect [101, 102]
    .map(flow => balanced(ditch(List.filled(4, flow)), 3, 2, 3))
    .has(balance(model, 2))
}

test "a flow across a bank becomes 0, if the tolerance allows" {
  var model = ditch([100, 100, 100, 100])
  model.northward[2][1] = 2
  expect why_refused(model, 1) == "cell (1, 2) is land, but water crosses one of its edges"
  expect balance(model, 2) == balanced(ditch([100, 100, 100, 100]), 1, 2, 0)
}

test "a land cell's flow across the rim counts in the rim change" {
  var model = ditch([100, 100, 100, 100])
  model.eastward[0] = [-3, 2, 0, 0]
  expect balance(model, 3) == balanced(ditch([100, 100, 100, 100]), 2, 3, 3)
}

fn pond(south_flow: Int, north_flow: Int) -> Model {
  var model = still(List.filled(4, List.filled(4, Terrain.land)))
  for y in 1..3 { model.terrain[y][1..3].fill(:water) }
  model.eastward[1][2] = south_flow
  model.eastward[2][2] = north_flow
  model.northward[2] = [0, -10, 10, 0]
  model
}

test "a pond is balanced with no help from the rim, or half of it is shown to leak" {
  expect balance(pond(11, -9), 1) == balanced(pond(10, -10), 2, 1, 0)
  halves = [(1, -3), (2, 3)].map(((x, surplus)) => {
    cells = [1, 2].map(y => Cell { x, y })
    Leak { cells, surplus, open_edges: 2, worst_cell: Cell { x, y: 1 } }
  })

  expect halves.has(leak_in(pond(12, -9), 1))
}

// The creek with a seventh of its water, and each flow rounded to the nearest whole number.
fn rounded_creek() -> Model { sevenths(samples.creek()) }

test "a creek with rounded flows compresses once it's balanced" {
  given = rounded_creek()
  var off = 0
  for y, row in given.eastward {
    for x in 0..640 {
      off += Int(row[x] + given.northward[y][x] != row[x + 1] + given.northward[y + 1][x])
    }
  }

  expect off == 1878
  expect compress(given, usual) fails :unbalanced(Cell { x: 78, y: 4 }, 1)
  Balanced { model, report } = balance(given, 1)
  expect report.largest_change == 1 and report.rim_change == 0
  packed = Packed.open(compress(model, usual, each(Preference.all)))
  expect packed.discharge(Corner { x: 81, y: 16 }, Corner { x: 81, y: 4 }) == 17_143
}

test "a generous tolerance isn't spent on the creek's noise" {
  expect balance(rounded_creek(), max_flow).report.largest_change == 1
}

test "nor is a generous tolerance spent on larger noise" {
  noise = each(3, 1_000_000_000_000)
  var rng = random.new(1), model = still(List.filled(60, List.filled(60, Terrain.water)))
  for edit row in model.eastward {
    for edit flow in row { flow = rng.below(2 * noise + 1) - noise }
  }

  expect balance(model, max_flow).report.largest_change <= 10 * noise
}

test "a pump is found among the creek's noise" {
  var model = rounded_creek()
  for x in 0..=10 { model.eastward[30][x] += 500 }
  expect leak_in(model, each(1, 124)).worst_cell == Cell { x: 10, y: 30 }
  report = balance(model, 125).report
  expect report.largest_change == 125 and report.rim_change == 500
}

test "a wrong shape comes first, then the first cell with a bad flow, and then a leak" {
  var model = ditch([100, 101, 102, 103])
  expect balance(model, 1) fails Leak { .. }
  model.eastward[2][3] = Int.min_value()
  expect balance(model, 1) fails :too_large(Cell { x: 2, y: 2 })
  model.northward[3][1] = -2
  expect balance(model, 1) fails :crosses_bank(Cell { x: 1, y: 2 })
  model.eastward[1][3] = max_flow + 1
  expect balance(model, 1) fails :too_large(Cell { x: 2, y: 1 })
  model.eastward[2].push(0)
  expect balance(model, 1) fails :wrong_shape
}

expect balance(Model { terrain: [], eastward: [], northward: [[]] }, 1) fails :wrong_shape

test "a balanced model with too large a discharge is refused, unless it has a leak" {
  var model = still([[:water], [:water], [:water]])
  model.eastward = [[max_flow, max_flow], [1, 1], [7, 8]]
  expect balance(model, 1) fails :too_large(Cell { x: 0, y: 1 })
  expect balance(model, 0) fails Leak { .. }
}

test "a flow that balancing takes over the limit is refused" {
  var model = still([[:water, :water]])
  model.eastward[0].fill(max_flow)
  model.northward[0] = [1, -1]
  expect balance(model, 1) fails :too_large(Cell { x: 0, y: 0 })
}

test "a surplus and a rim change that are too large for an Int are exact" {
  var model = still([List.filled(200, Terrain.water)])
  model.northward = [List.filled(200, max_flow), List.filled(200, -max_flow)]
  leak = leak_in(model, max_flow / 100 * 99)
  expect leak.surplus == 2 * i128(max_flow) * leak.cells.size and leak.surplus > Int.max_value()

  // With a bank at each end, every flow has to become 0.
  for x in [0, 199] { model.terrain[0][x] = :land }
  expect balance(model, max_flow)
    == balanced(still(model.terrain), 400, max_flow, 400 * i128(max_flow))
}

// A side channel and a main one, around a long island. Each fault is a place and its eastward flow.
fn two_channels(faults: [(Int, Int, Int)]) -> Model {
  var model = still(List.filled(3, List.filled(1000, Terrain.water)))
  model.terrain[1][1..999].fill(:land)
  model.eastward[0].fill(20)
  model.eastward[2].fill(1000)
  for (x, y, flow) in faults { model.eastward[y][x] = flow }
  model
}

test "a wrong flow in the main channel is put back, and the side channel is left alone" {
  error = each(100, 10)
  expect balance(two_channels([(500, 2, 1000 + error)]), error)
    == balanced(two_channels([]), 1, error, 0)
}

test "three wrong flows are each put back" {
  expect balance(two_channels([(500, 2, 1100), (200, 2, 960), (700, 0, 27)]), 1000)
    == balanced(two_channels([]), 3, 100, 0)
}

test "a wrong flow that the tolerance can't put back is shared with the side channel" {
  Balanced { model, report } = balance(two_channels([(500, 2, 1100)]), 50)
  expect model.eastward[2][1..1000].all(flow => flow == 1050)
  expect model.eastward[0][1..1000].all(flow => flow == -30)
  expect report == Report { flows_changed: 2002, largest_change: 50, rim_change: 0 }
}

test "a few wrong flows in a lake are mended where they are, however large" {
  var model = still(List.filled(100, List.filled(200, Terrain.water)))
  model.eastward[50][20..23].fill(30)
  expect balance(model, 1000).report.flows_changed < 200
}
