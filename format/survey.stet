// Checks a model and works out its levels in the same pass, since reading it takes most of the
// time. The processor follows a row by itself but can't guess where the next one is, so each loop
// prefetches that. This only says whether something is wrong. `Model.validate` says what and where.

import ../flow/grid { Marks, Offset, Tile, has_bit, line_size, prefetch_tile, tile_side }
import ../flow/model { Model, Terrain, max_flow }
import ../flow/stream { Level }
import ./cover { all_land }
import ./packing { Sketch }

// A cell doesn't balance, water crosses a bank, or a flow or a level is over max_flow.
pub data Unsound {}

// A flow or a level in a sound model.
pub type Amount = Int where -max_flow <= it <= max_flow

pub fn blank_sketch() -> Sketch {
  no_marks: Marks = [0; tile_side]
  levels = [[Level(0); tile_side]; tile_side]
  Sketch { rows: 1, levels, held: no_marks, on_habitat: no_marks, cover: all_land }
}

// For each full tile in some rows of cells, says whether they're all land.
pub simd fn find_dry_tiles(terrain: [List<Terrain>], width: Size) -> List<Bool> {
  proved require every row in terrain { row.size == width }
  claim result.size == width / tile_side

  var wet = List.filled(width, u8(terrain.is_empty()))
  for y, row in terrain {
    next = terrain[min(y + 1, terrain.size - 1)]
    for line in 0..width / line_size {
      at = line * line_size
      next.prefetch(at)
      for x in 0..line_size { wet[at + x] |= u8(row[at + x] != :land) }
    }

    for x in width / line_size * line_size..width { wet[x] |= u8(row[x] != :land) }
  }

  List.filled_by(width / tile_side, column => {
    wet.load_le64(column * tile_side) | wet.load_le64(column * tile_side + 8) == 0
  })
}

// Checks that no water crosses any edge of the cells of `count` tiles side by side.
pub simd fn check_still(model: Model, first: Tile, count: Size) fails Unsound {
  proved require first.grid.fits(model) and first.x + count * tile_side <= first.grid.width

  (west, east) = (first.x, first.x + count * tile_side)
  north = min(first.y + tile_side, first.grid.height)
  var lanes = [0; tile_side], moving = 0
  for y in first.y..north {
    (across, below) = (model.eastward[y][west..east], model.northward[y][west..east])
    (next_across, next_below) =
      (model.eastward[min(y + 1, north - 1)][west..], model.northward[y + 1][west..])
    for column in 0..count {
      at = column * tile_side
      prefetch_tile(next_across, at)
      prefetch_tile(next_below, at)
      for x in 0..tile_side { lanes[x] |= across[at + x] | below[at + x] }
    }

    moving |= model.eastward[y][east]
  }

  for flow in model.northward[north][west..east] { moving |= flow }
  for x in 0..tile_side { moving |= lanes[x] }
  if moving != 0 { fail Unsound {} }
}

// Checks and sketches some tiles side by side, given the first of them and its first corner's
// level. Returns the level of the corner after the last.
pub simd fn survey(
  model: Model,
  first: Tile,
  first_level: Amount,
  edit sketches: [Sketch],
) -> Amount fails Unsound {
  proved require first.grid.fits(model)
  proved require first.x + (sketches.size - 1) * tile_side <= first.grid.width

  var level = first_level
  for number, edit sketch in sketches {
    tile = Tile { ..first, x: first.x + number * tile_side }
    sketch.rows = tile.rows()
    mark(model.terrain, tile, edit sketch)
    flows = model.northward[tile.y][tile.x..]
    for x in 0..tile_side {
      sketch.levels[0][x] = level
      if x < flows.size { level = amount(level - amount(flows[x])) }
    }

    if flows.size < tile_side { climb_east_rim(model, tile, edit sketch) }
  }

  full_count = min(sketches.size, (first.grid.width - first.x) / tile_side)
  for y in 0..min(first.grid.height - first.y, tile_side) {
    climb(model, first, y, edit sketches[..full_count])
  }

  level
}

pub inline fn amount(number: Int) -> Amount fails Unsound { Amount.of(number) else fail Unsound {} }

// Marks a tile's terrain. Cells outside the grid count as land, which is what holds the rim.
inline fn mark(terrain: [List<Terrain>], tile: Tile, edit sketch: Sketch) {
  // Bit 0 of row 0 is the cell to the southwest of the tile's first corner.
  var land = [u32(0x1_ffff); tile_side + 1], habitat = [u32(0); tile_side + 1]
  for y in 0..tile_side + 1 {
    row = terrain.get(tile.y + y - 1) else continue
    if row.slice(tile.x - 1, tile.x + tile_side) is some(cells) {
      (land[y], habitat[y]) = (bits_where(cells, :land), bits_where(cells, :habitat))
    } else {
      var cells = [Terrain.land; tile_side + 1]
      for x in max(tile.x - 1, 0)..min(tile.x + tile_side, row.size) {
        cells[x + 1 - tile.x] = row[x]
      }

      (land[y], habitat[y]) = (bits_where(cells, :land), bits_where(cells, :habitat))
    }
  }

  for y in 0..tile_side {
    sketch.cover.land[y] = u16.wrap(land[y + 1] >> 1)
    sketch.cover.habitat[y] = u16.wrap(habitat[y + 1] >> 1)
    sketch.held[y] = corners_of(land[y] | land[y + 1])
    sketch.on_habitat[y] = corners_of(habitat[y] | habitat[y + 1])
  }
}

inline fn corners_of(cells: u32) -> u16 { u16.wrap(cells | (cells >> 1)) }

inline fn bits_where(cells: [Terrain], terrain: Terrain) -> u32 {
  require cells.size == tile_side + 1

  // The last cell is left out of the loop, so that the loop is a single vector comparison.
  var bits = u32(0)
  for x in 0..tile_side {
    bits |= if cells[x] == terrain { u32(1) << x } else { 0 }
  }

  bits | (u32(cells[tile_side] == terrain) << tile_side)
}

// Checks a row of cells, and goes north across it. Memory is much quicker to read along a row than
// tile by tile. A number that clamping changes is out of range, and so leaves bits in `faults`.
inline fn climb(model: Model, first: Tile, y: Offset, edit sketches: [Sketch]) fails Unsound {
  row = first.y + y
  end = first.x + sketches.size * tile_side
  eastward = model.eastward[row][first.x..end + 1]
  (below, above) = (model.northward[row][first.x..end], model.northward[row + 1][first.x..end])
  next = min(row + 1, first.grid.height - 1)
  (next_eastward, next_above) =
    (model.eastward[next][first.x..], model.northward[next + 1][first.x..])
  var faults = [0; tile_side]
  for number, edit sketch in sketches {
    at = number * tile_side
    prefetch_tile(next_eastward, at)
    prefetch_tile(next_above, at)
    land = sketch.cover.land[y]
    var levels: [Level; tile_side] = [0; tile_side]
    for x in 0..tile_side {
      (west, south, north) =
        (clamped(eastward[at + x]), clamped(below[at + x]), clamped(above[at + x]))
      sum = sketch.levels[y][x] + west
      levels[x] = clamped(sum)
      faults[x] |= (west ^ eastward[at + x]) | (north ^ above[at + x]) | (levels[x] ^ sum)
      faults[x] |= (west + south - north) ^ eastward[at + x + 1]
      faults[x] |= if has_bit(land, x) { west | south | north } else { 0 }
    }

    if y + 1 < tile_side { sketch.levels[y + 1] = levels }
  }

  var any_fault = 0
  for x in 0..tile_side { any_fault |= faults[x] }
  if any_fault != 0 { fail Unsound {} }
}

inline fn clamped(number: Int) -> Amount { max(min(number, max_flow), -max_flow) }

// Checks and climbs all the rows of a tile that the east rim cuts short.
fn climb_east_rim(model: Model, tile: Tile, edit sketch: Sketch) fails Unsound {
  proved require tile.grid.fits(model) and tile.grid.width - tile.x < tile_side

  last = tile.grid.width - tile.x
  for y in 0..min(tile.grid.height - tile.y, tile_side) {
    row = tile.y + y
    across = model.eastward[row][tile.x..]
    (below, above) = (model.northward[row][tile.x..], model.northward[row + 1][tile.x..])
    for x in 0..last {
      (west, south, north) = (amount(across[x]), amount(below[x]), amount(above[x]))
      if west + south - north != across[x + 1] { fail Unsound {} }
      if has_bit(sketch.cover.land[y], x) and (west | south | north) != 0 { fail Unsound {} }
    }

    var next = sketch.levels[y]
    for x in 0..last + 1 { next[x] = amount(next[x] + amount(across[x])) }
    next[last + 1..].fill(next[last])
    if y + 1 < tile_side { sketch.levels[y + 1] = next }
  }
}
