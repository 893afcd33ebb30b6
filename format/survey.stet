// Checks a model and works out its levels in the same pass, since reading it takes most of the
// time. This only says whether something is wrong. `Model.validate` says what and where.

import ../flow/grid { Marks, Tile, has_bit, tile_side }
import ../flow/model { Model, Terrain, max_flow }
import ../flow/stream { Level }
import ./cover { all_land }
import ./packing { Sketch }

// A cell doesn't balance, water crosses a bank, or a flow or a level is over max_flow.
pub data Unsound {}

// A flow or a level in a sound model.
pub type Amount = Int where -max_flow <= it <= max_flow

// How many cells ahead of a tile to start loading.
const lookahead = 2 * tile_side

pub fn blank_sketch() -> Sketch {
  no_marks: Marks = [0; tile_side]
  levels = [[Level(0); tile_side]; tile_side]
  Sketch { rows: 1, levels, held: no_marks, on_habitat: no_marks, cover: all_land }
}

// For each full tile in some rows of cells, says whether they're all land.
pub simd fn find_dry_tiles(terrain: [List<Terrain>], width: Size) -> List<Bool> {
  require every row in terrain { row.size == width }

  var is_wet = List.filled(width, terrain.is_empty())
  for row in terrain {
    for x in 0..width { is_wet[x] |= row[x] != :land }
  }

  List.filled_by(width / tile_side, column => {
    cells = is_wet.chunk(column, tile_side)
    var bits = u16(0)
    for x in 0..tile_side {
      bits |= if cells[x] { u16(1) << x } else { 0 }
    }

    bits == 0
  })
}

// Checks that no water crosses any edge of a block of cells.
pub simd fn check_still(model: Model, west: Size, east: Size, south: Size, north: Size)
    fails Unsound {
  var moving = 0
  for y in south..north {
    (across, below) = (model.eastward[y][west..east], model.northward[y][west..east])
    for x in 0..across.size { moving |= across[x] | below[x] }
    moving |= model.eastward[y][east]
  }

  for flow in model.northward[north][west..east] { moving |= flow }
  if moving != 0 { fail Unsound {} }
}

// Checks a tile's cells and sketches it, given the level of its first corner. Returns that of the
// next tile's.
pub simd fn survey(model: Model, tile: Tile, first: Amount, edit sketch: Sketch) -> Amount
    fails Unsound {
  sketch.rows = tile.rows()
  mark(model.terrain, tile, edit sketch)

  var level = first
  flows = model.northward[tile.y][tile.x..]
  for x in 0..tile_side {
    sketch.levels[0][x] = level
    if x < flows.size { level = amount(level - amount(flows[x])) }
  }

  if flows.size >= tile_side {
    climb(model, tile, edit sketch)
  } else {
    climb_east_rim(model, tile, edit sketch)
  }

  level
}

pub inline fn amount(number: Int) -> Amount fails Unsound { Amount.of(number) else fail Unsound {} }

// Marks a tile's terrain. Cells outside the grid count as land, which is what holds the rim.
inline fn mark(terrain: [List<Terrain>], tile: Tile, edit sketch: Sketch) {
  // Bit 0 of row 0 is the cell to the southwest of the tile's first corner.
  var land = [u32(0x1_ffff); tile_side + 1], habitat = [u32(0); tile_side + 1]
  for y in 0..tile_side + 1 {
    row = terrain.get(tile.y + y - 1) else continue
    if row.slice(tile.x - 1, tile.x + tile_side) is some(cells) {
      (land[y], habitat[y]) = (bits_where(cells, :land), bits_where(cells, :habitat))
    } else {
      var cells = [Terrain.land; tile_side + 1]
      for x in max(tile.x - 1, 0)..min(tile.x + tile_side, row.size) {
        cells[x + 1 - tile.x] = row[x]
      }

      (land[y], habitat[y]) = (bits_where(cells, :land), bits_where(cells, :habitat))
    }
  }

  for y in 0..tile_side {
    sketch.cover.land[y] = u16.wrap(land[y + 1] >> 1)
    sketch.cover.habitat[y] = u16.wrap(habitat[y + 1] >> 1)
    sketch.held[y] = corners_of(land[y] | land[y + 1])
    sketch.on_habitat[y] = corners_of(habitat[y] | habitat[y + 1])
  }
}

inline fn corners_of(cells: u32) -> u16 { u16.wrap(cells | (cells >> 1)) }

inline fn bits_where(cells: [Terrain], terrain: Terrain) -> u32 {
  require cells.size == tile_side + 1

  // The last cell is left out of the loop, so that the loop is a single vector comparison.
  var bits = u32(0)
  for x in 0..tile_side {
    bits |= if cells[x] == terrain { u32(1) << x } else { 0 }
  }

  bits | (u32(cells[tile_side] == terrain) << tile_side)
}

// Goes north from a tile's first row of levels, with a whole row of cells side by side. A number
// that clamping changes is out of range, and each fault leaves some bits in `faults`.
inline fn climb(model: Model, tile: Tile, edit sketch: Sketch) fails Unsound {
  var levels: [Amount; tile_side] = [0; tile_side], souths = copy levels, faults = [0; tile_side]
  first_flows = model.northward[tile.y][tile.x..tile.x + tile_side]
  for x in 0..tile_side {
    (levels[x], souths[x]) = (clamped(sketch.levels[0][x]), clamped(first_flows[x]))
  }

  cell_rows = min(tile.grid.height - tile.y, tile_side)
  for y in 0..cell_rows {
    (eastward, northward) = (model.eastward[tile.y + y], model.northward[tile.y + y + 1])
    eastward.prefetch(tile.x + lookahead)
    eastward.prefetch(tile.x + lookahead + 8)
    northward.prefetch(tile.x + lookahead)
    northward.prefetch(tile.x + lookahead + 8)
    across = eastward[tile.x..tile.x + tile_side + 1]
    above = northward[tile.x..tile.x + tile_side]
    land = sketch.cover.land[y]
    for x in 0..tile_side { sketch.levels[y][x] = levels[x] }
    for x in 0..tile_side {
      (west, south, north) = (clamped(across[x]), souths[x], clamped(above[x]))
      sum = levels[x] + west
      faults[x] |= (west ^ across[x]) | (north ^ above[x]) | (clamped(sum) ^ sum)
      faults[x] |= (west + south - north) ^ across[x + 1]
      faults[x] |= if has_bit(land, x) { west | south | north } else { 0 }
      (levels[x], souths[x]) = (clamped(sum), north)
    }
  }

  if cell_rows < tile_side {
    for x in 0..tile_side { sketch.levels[cell_rows][x] = levels[x] }
  }

  var any_fault = 0
  for x in 0..tile_side { any_fault |= faults[x] }
  if any_fault != 0 { fail Unsound {} }
}

inline fn clamped(number: Int) -> Amount { max(min(number, max_flow), -max_flow) }

// Does the same for a tile that the east rim cuts short.
fn climb_east_rim(model: Model, tile: Tile, edit sketch: Sketch) fails Unsound {
  last = tile.grid.width - tile.x
  for y in 0..min(tile.grid.height - tile.y, tile_side) {
    row = tile.y + y
    across = model.eastward[row][tile.x..]
    (below, above) = (model.northward[row][tile.x..], model.northward[row + 1][tile.x..])
    for x in 0..last {
      (west, south, north) = (amount(across[x]), amount(below[x]), amount(above[x]))
      if west + south - north != across[x + 1] { fail Unsound {} }
      if has_bit(sketch.cover.land[y], x) and (west | south | north) != 0 { fail Unsound {} }
    }

    var next = sketch.levels[y]
    for x in 0..last + 1 { next[x] = amount(next[x] + amount(across[x])) }
    next[last + 1..].fill(next[last])
    if y + 1 < tile_side { sketch.levels[y + 1] = next }
  }
}
