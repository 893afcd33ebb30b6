// Small cases whose exact answers, and the words of whose refusals, were worked out by hand.

import riverflow {
  Balanced, Cell, Corner, Current, Model, Packed, Preference, Report, Terrain, balance, compress,
  max_flow,
}
import ./calls { opened, words_for }
import ./samples { sheet_at, still, usual }

test "a still pond north of a river gains an eddy, unless it's habitat" {
  var model = still(List.filled(7, List.filled(2, Terrain.water)))
  for y in [2, 4] { model.terrain[y].fill(:land) }
  model.eastward[3].fill(250)
  var expected = copy model
  expected.eastward[5] = [0, 50, 0]
  expected.eastward[6] = [0, -50, 0]
  expected.northward[6] = [-50, 50]
  expect opened(model).decompress() == expected
  for y in [5, 6] { model.terrain[y].fill(:habitat) }
  expect opened(model).decompress() == model
}

test "a negative tie goes up" {
  model = Model {
    terrain: List.filled(2, List.filled(3, Terrain.water)),
    eastward: [[0, -150, 160, 0], [0, 150, -160, 0]],
    northward: [[0, 0, 0], [150, -310, 160], [0, 0, 0]],
  }

  expect opened(model).decompress() == Model {
    terrain: model.terrain,
    eastward: [[0, -100, 200, 0], [0, 100, -200, 0]],
    northward: [[0, 0, 0], [100, -300, 200], [0, 0, 0]],
  }
}

test "a mailed sheet answers queries, and gives sheets of its own" {
  site = sheet_at(2, 1, 2, 2)
  mailed = opened(opened(samples.island()).decompress_sheet(site))
  expect mailed.current(Cell { x: 1, y: 0 })
    == Current { west: 290, east: 400, south: 10, north: -100 }
  expect mailed.discharge(Corner { x: 0, y: 2 }, Corner { x: 0, y: 0 }) == 667
  expect mailed.discharge(Corner { x: 1, y: 1 }, Corner { x: 1, y: 0 }) == 290
  expect mailed.decompress_sheet(sheet_at(1, 1, 1, 2)) == Model {
    terrain: [[:water], [:land]],
    eastward: [[400, 300], [0, 0]],
    northward: [[-100], [0], [0]],
  }
}

test "a sheet may be too large to compress again" {
  var model = still([[:water], [:water], [:water]])
  model.eastward = [[-max_flow, -max_flow], [max_flow, max_flow], [max_flow, max_flow]]
  site = opened(model).decompress_sheet(sheet_at(0, 1, 1, 2))
  expect site.eastward == [[max_flow, max_flow], [max_flow, max_flow]]
  expect words_for(() => { _ = opened(site) })
    == "a flow or a discharge at cell (0, 1) is over 100000000000000000"
}

test "two lone wrong flows side by side are both put back" {
  pond = still([[:water, :water], [:water, :water]])
  expect balance(Model { ..pond, northward: [[0, 0], [7, 3], [0, 0]] }, 7) == Balanced {
    model: pond,
    report: Report { flows_changed: 2, largest_change: 7, rim_change: 0 },
  }
}

test "a wrong flow on the rim is shared along a ditch, habitat and all" {
  var given = still([[:land, :land, :land], [:habitat, :water, :habitat], [:land, :land, :land]])
  var model = copy given
  given.eastward[1] = [104, 100, 100, 100]
  model.eastward[1].fill(102)
  expect balance(given, 2)
    == Balanced { model, report: Report { flows_changed: 4, largest_change: 2, rim_change: 4 } }
}

test "the words for damaged bytes" {
  var bytes = compress(samples.island(), usual, each(Preference.all))
  expect words_for(() => { _ = Packed.open(bytes[..3]) })
    == "these bytes aren't a packed river flow"
  expect words_for(() => { _ = Packed.open(bytes[..bytes.size - 1]) })
    == "this packed river flow was damaged or cut short"
  bytes[4] = 3
  expect words_for(() => { _ = Packed.open(bytes) })
    == "this packed river flow has the unknown version 3"
}

test "the words for a cell outside the grid, and for a sheet over the limit" {
  packed = opened(samples.island())
  expect words_for(() => { _ = packed.current(Cell { x: 4, y: 0 }) })
    == "(4, 0) is outside the grid"
  whole = sheet_at(0, 0, 4, 3)
  expect words_for(() => { _ = packed.decompress_sheet(whole, limit: 499) })
    == "this river flow would take 500 bytes of memory, and `limit` is 499"
}
