// Says which model a file in the second format stands for, and proves that it's watertight.

import ../flow/grid { tile_side }
import ../flow/model { Model, Terrain }
import ./index { Index }

// Whether a model has the file's terrain, and its flows are the differences of the file's levels.
pub spec fn is_decoding(source: Index, model: Model) -> Bool {
  has_rows(source, model, 0, source.grid.height + 1)
}

// Whether `part` is those rows of the decoding. The north rim's row has only northward flows.
pub spec fn has_rows(source: Index, part: Model, first_y: Int, end_y: Int) -> Bool {
  part.terrain.size == min(end_y, source.grid.height) - first_y
    and part.eastward.size == part.terrain.size
    and part.northward.size == min(end_y, source.grid.height + 1) - first_y
    and (every at, row in part.terrain { is_terrain(source, row, first_y + at) })
    and (every at, row in part.eastward { is_eastward(source, row, first_y + at) })
    and (every at, row in part.northward { is_northward(source, row, first_y + at) })
}

pub spec fn has_bands(source: Index, part: Model, first: Int, end: Int) -> Bool {
  opaque

  has_rows(source, part, first * tile_side, end * tile_side)
}

pub spec fn is_terrain(source: Index, row: [Terrain], y: Int) -> Bool {
  opaque

  claim if result { row.size == source.grid.width }

  row.size == source.grid.width and every x, cell in row { source.terrain_at(x, y) == cell }
}

pub spec fn is_eastward(source: Index, row: [Int], y: Int) -> Bool {
  opaque

  claim if result { row.size == source.grid.width + 1 }

  row.size == source.grid.width + 1 and starts_eastward(source, row, y)
}

pub spec fn is_northward(source: Index, row: [Int], y: Int) -> Bool {
  opaque

  claim if result { row.size == source.grid.width }

  row.size == source.grid.width and starts_northward(source, row, y)
}

pub spec fn starts_eastward(source: Index, flows: [Int], y: Int) -> Bool {
  every x, flow in flows { eastward_at(source, x, y) == flow }
}

pub spec fn starts_northward(source: Index, flows: [Int], y: Int) -> Bool {
  every x, flow in flows { northward_at(source, x, y) == flow }
}

pub spec fn eastward_at(source: Index, x: Int, y: Int) -> Int? {
  opaque

  (try source.level_at(x, min(y + 1, source.grid.height))) - (try source.level_at(x, y))
}

pub spec fn northward_at(source: Index, x: Int, y: Int) -> Int? {
  opaque

  (try source.level_at(x, y)) - (try source.level_at(x + 1, y))
}

pub proof fn cell_is_decoded(source: Index, model: Model, x: Int, y: Int) {
  require is_decoding(source, model), 0 <= x < source.grid.width, 0 <= y < source.grid.height
  claim source.grid.fits(model)
  claim source.terrain_at(x, y) == model.terrain[y][x]
  claim source.has_current(x, y, model.current_at(x, y))

  prove source.grid.fits(model)

  unfold is_terrain(source, model.terrain[y], y)
  unfold is_eastward(source, model.eastward[y], y)
  unfold is_northward(source, model.northward[y], y)
  unfold is_northward(source, model.northward[y + 1], y + 1)
  prove eastward_at(source, x, y) == model.eastward[y][x]
  prove eastward_at(source, x + 1, y) == model.eastward[y][x + 1]
  prove northward_at(source, x, y) == model.northward[y][x]
  prove northward_at(source, x, y + 1) == model.northward[y + 1][x]
}

pub proof fn decoding_is_watertight(source: Index, model: Model) {
  require is_decoding(source, model), source.holds_banks()
  claim model.is_watertight()

  cell_is_decoded(source, model, 0, 0)
  prove every y in 0..model.height() {
    every x in 0..model.width() { model.is_tight_at(x, y) }
  } by {
    cell_is_decoded(source, model, x, y)
    prove not source.leaks_at(x, y)
  }
}
