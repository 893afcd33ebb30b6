// Says which model a file in the second format stands for.

part proofs/decoding

import ../flow/grid { tile_side }
import ../flow/model { Model, Terrain }
import ../flow/stream { level_of }
import ./index { Index }

// Whether a model has the file's terrain, and its flows are the differences of the file's levels.
pub spec fn is_decoding(source: Index, model: Model) -> Bool {
  has_rows(source, model, 0, source.grid.height + 1)
}

// Whether `part` is those rows of the decoding. The north rim's row has only northward flows.
pub spec fn has_rows(source: Index, part: Model, first_y: Int, end_y: Int) -> Bool {
  part.terrain.size == min(end_y, source.grid.height) - first_y
    and part.eastward.size == part.terrain.size
    and part.northward.size == min(end_y, source.grid.height + 1) - first_y
    and (every at, row in part.terrain { is_terrain(source, row, first_y + at) })
    and (every at, row in part.eastward { is_eastward(source, row, first_y + at) })
    and (every at, row in part.northward { is_northward(source, row, first_y + at) })
}

pub spec fn has_bands(source: Index, part: Model, first: Int, end: Int) -> Bool {
  opaque

  has_rows(source, part, first * tile_side, end * tile_side)
}

pub spec fn is_terrain(source: Index, row: [Terrain], y: Int) -> Bool {
  opaque

  claim if result { row.size == source.grid.width }

  row.size == source.grid.width and every x, cell in row { source.terrain_at(x, y) == cell }
}

pub spec fn is_eastward(source: Index, row: [Int], y: Int) -> Bool {
  opaque

  claim if result { row.size == source.grid.width + 1 }

  row.size == source.grid.width + 1 and starts_eastward(source, row, y)
}

pub spec fn is_northward(source: Index, row: [Int], y: Int) -> Bool {
  opaque

  claim if result { row.size == source.grid.width }

  row.size == source.grid.width and starts_northward(source, row, y)
}

pub spec fn starts_eastward(source: Index, flows: [Int], y: Int) -> Bool {
  every x, flow in flows { eastward_at(source, x, y) == flow }
}

pub spec fn starts_northward(source: Index, flows: [Int], y: Int) -> Bool {
  every x, flow in flows { northward_at(source, x, y) == flow }
}

// The north rim has no eastward flows, so there it's 0.
pub spec fn eastward_at(source: Index, x: Int, y: Int) -> Int? {
  opaque

  (try source.level_at(x, min(y + 1, source.grid.height))) - (try source.level_at(x, y))
}

pub spec fn northward_at(source: Index, x: Int, y: Int) -> Int? {
  opaque

  (try source.level_at(x, y)) - (try source.level_at(x + 1, y))
}
