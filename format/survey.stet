// Checks a model and works out its levels in the same pass, since reading it takes most of the
// time. The processor follows a row by itself but can't guess where the next one is, so each loop
// prefetches that. This only says whether something is wrong. `Model.validate` says what and where.

part proofs/survey

import ../flow/grid {
  Marks, Offset, Position, Tile, bits_where, has_bit, line_size, prefetch_tile, tile_side,
}
import ../flow/model { Current, Model, Terrain, is_small, max_flow }
import ../flow/stream { Amount, Raised, is_acceptable }
import ./cover { Cover }
import ./sketch {
  Sketch, are_levels, are_marks, cell_rows, is_level, is_sound_at, is_sound_row, marks_row, passes,
}

// A cell doesn't balance, water crosses a bank, or a flow or a level is over max_flow.
pub data Unsound {}

// For each full tile in some rows of cells, says whether they're all land.
pub simd fn find_dry_tiles(terrain: [List<Terrain>], width: Size) -> List<Bool> {
  proved require every row in terrain { row.size == width }
  claim result.size == width / tile_side
  claim every x in 0..result.size * tile_side {
    not result[x / tile_side] or is_land_at(terrain, terrain.size, x)
  }

  var wet = List.filled(width, u8(terrain.is_empty()))
  for y, row in terrain {
    invariant wet.size == width and every x in 0..width { wet[x] != 0 or is_land_at(terrain, y, x) }

    mark_wet(row, terrain[min(y + 1, terrain.size - 1)], edit wet)
  }

  List.filled_by(width / tile_side, column => is_clear(wet, column * tile_side))
}

pub spec fn is_land_at(terrain: [List<Terrain>], rows: Int, x: Int) -> Bool {
  terrain.size > 0 and every y in 0..min(rows, terrain.size) {
    0 <= x < terrain[y].size and terrain[y][x] is :land
  }
}

inline fn mark_wet(row: [Terrain], next: [Terrain], edit wet: [u8]) {
  require row.size == wet.size
  claim every x in 0..wet.size { wet[x] != 0 or ((old wet)[x] == 0 and row[x] is :land) }

  for line in 0..row.size / line_size {
    invariant every x in 0..wet.size {
      wet[x] != 0 or ((old wet)[x] == 0 and (x >= line * line_size or row[x] is :land))
    }

    at = line * line_size
    next.prefetch(at)
    for offset in 0..line_size { wet[at + offset] |= u8(row[at + offset] != :land) }
  }

  for at in row.size / line_size * line_size..row.size { wet[at] |= u8(row[at] != :land) }
}

inline fn is_clear(wet: [u8], at: Size) -> Bool {
  require at + tile_side <= wet.size
  claim if result {
    every x in at..at + tile_side { wet[x] == 0 }
  }

  wet.load_le64(at) | wet.load_le64(at + 8) == 0
}

// Whether no water crosses any edge of the cells in a rectangle.
pub spec fn is_still(model: Model, west: Int, east: Int, south: Int, north: Int) -> Bool {
  model.has_right_shape()
    and 0 <= west <= east <= model.width()
    and 0 <= south <= north <= model.height()
    and (every y in south..north {
      every x in west..east + 1 { model.eastward[y][x] == 0 }
    })
    and (every y in south..north + 1 {
      every x in west..east { model.northward[y][x] == 0 }
    })
}

// Checks that no water crosses any edge of the cells of `count` tiles side by side.
pub simd fn check_still(model: Model, first: Tile, count: Size) fails Unsound {
  proved require first.grid.fits(model) and first.x + count * tile_side <= first.grid.width
  claim succeeds == is_still(
    model,
    first.x,
    first.x + count * tile_side,
    first.y,
    first.y + cell_rows(model, first.y),
  )

  (west, east) = (first.x, first.x + count * tile_side)
  north = min(first.y + tile_side, first.grid.height)
  var lanes: Lanes = [0; tile_side], moving = 0
  for y in first.y..north {
    invariant if are_zero(lanes) and moving == 0 {
      every row in first.y..y {
        (every x in west..east + 1 { model.eastward[row][x] == 0 })
          and (every x in west..east { model.northward[row][x] == 0 })
      }
    }

    invariant if is_still(model, west, east, first.y, north) { are_zero(lanes) and moving == 0 }

    (across, below) = (model.eastward[y][west..east], model.northward[y][west..east])
    (next_across, next_below) =
      (model.eastward[min(y + 1, north - 1)][west..], model.northward[y + 1][west..])
    spec before = lanes
    for column in 0..count {
      invariant if are_zero(lanes) {
        are_zero(before) and every x in 0..column * tile_side { across[x] == 0 and below[x] == 0 }
      }

      at = column * tile_side
      prefetch_tile(next_across, at)
      prefetch_tile(next_below, at)
      add_to_lanes(across, below, at, edit lanes)
    }

    moving |= model.eastward[y][east]
  }

  if moving != 0 or not is_all_zero(lanes) or not is_all_zero(model.northward[north][west..east]) {
    fail Unsound {}
  }
}

// A number for each column of a tile, which stays 0 until something is found there.
type Lanes = [Int; tile_side]

spec fn are_zero(numbers: [Int]) -> Bool {
  every at in 0..numbers.size { numbers[at] == 0 }
}

inline fn add_to_lanes(across: [Int], below: [Int], at: Size, edit lanes: Lanes) {
  proved require at + tile_side <= across.size and below.size == across.size
  claim are_zero(lanes)
    == (are_zero(old lanes) and every x in at..at + tile_side { across[x] == 0 and below[x] == 0 })

  for x in 0..tile_side { lanes[x] |= across[at + x] | below[at + x] }
}

inline fn is_all_zero(numbers: [Int]) -> Bool {
  claim result == are_zero(numbers)

  var bits = 0
  for number in numbers { bits |= number }

  bits == 0
}

// Checks and sketches some tiles side by side, given the first of them and its first corner's
// level. Returns the level of the corner after the last.
pub simd fn survey(
  model: Model,
  first: Tile,
  first_level: Amount,
  edit sketches: [Sketch],
) -> Amount fails Unsound {
  proved require first.grid.fits(model) and is_level(model, first.x, first.y, first_level)
  proved require first.x + (sketches.size - 1) * tile_side <= first.grid.width
  claim if succeeds {
    is_level(model, first.x + sketches.size * tile_side, first.y, result)
  }

  claim if succeeds {
    have_climbed(sketches, model, first, 0, sketches.size, cell_rows(model, first.y))
  }

  claim if is_acceptable(model) { succeeds }

  full_count = min(sketches.size, (first.grid.width - first.x) / tile_side)
  var level = first_level
  for number, edit sketch in sketches {
    invariant have_climbed(sketches, model, first, 0, min(number, full_count), 0)

    tile = Tile { ..first, x: first.x + number * tile_side }
    level = begin_sketch(model, tile, level, edit sketch)
    if number >= full_count { climb_east_rim(model, tile, edit sketch) }
  }

  for y in 0..min(first.grid.height - first.y, tile_side) {
    invariant have_climbed(
      sketches,
      model,
      first,
      full_count,
      sketches.size,
      cell_rows(model, first.y),
    )

    climb(model, first, y, full_count, edit sketches)
  }

  level
}

// Whether the sketches from `start` to `end` have each crossed that many rows of cells.
pub spec fn have_climbed(
  sketches: [Sketch],
  model: Model,
  first: Tile,
  start: Int,
  end: Int,
  rows: Int,
) -> Bool {
  every number in max(start, 0)..min(end, sketches.size) {
    sketches[number].is_of(model, first.x + number * tile_side, first.y, rows)
  }
}

inline fn amount(number: Int) -> Amount fails Unsound { Amount.of(number) else fail Unsound {} }

// Marks a tile's terrain, and goes east along its first row. Returns the level of the next corner.
inline fn begin_sketch(model: Model, tile: Tile, first_level: Amount, edit sketch: Sketch) -> Amount
    fails Unsound {
  proved require tile.grid.fits(model) and is_level(model, tile.x, tile.y, first_level)
  claim if succeeds {
    sketch.is_of(model, tile.x, tile.y, 0) and is_level(model, tile.x + tile_side, tile.y, result)
  }

  claim if is_acceptable(model) { succeeds }

  flows = model.northward[tile.y][tile.x..]
  var level = first_level
  for x in 0..tile_side {
    invariant is_level(model, tile.x + x, tile.y, level)
    invariant every at in 0..x { is_level(model, tile.x + at, tile.y, sketch.levels[0][at]) }

    sketch.levels[0][x] = level
    if x < flows.size {
      proof stream.level_to_the_east(model, tile.x + x, tile.y)
      level = amount(level - amount(flows[x]))
    }
  }

  sketch.rows = tile.rows()
  mark(model, tile, edit sketch.cover, edit sketch.held, edit sketch.on_habitat)
  level
}

inline fn mark(
  model: Model,
  tile: Tile,
  edit cover: Cover,
  edit held: Marks,
  edit on_habitat: Marks,
) {
  claim are_marks(model, tile.x, tile.y, cover, held, on_habitat)

  // Bit 0 of row 0 is the cell to the southwest of the tile's first corner.
  var land = [u32(0); tile_side + 1], habitat = [u32(0); tile_side + 1]
  for y in 0..tile_side + 1 {
    (land[y], habitat[y]) = cells_around(model, tile.x, tile.y + y - 1)
  }

  for y in 0..tile_side {
    proof cells_give_marks(model, tile.x, tile.y + y, :land, land[y], land[y + 1])
    proof cells_give_marks(model, tile.x, tile.y + y, :habitat, habitat[y], habitat[y + 1])
    cover.land[y] = u16.wrap(land[y + 1] >> 1)
    cover.habitat[y] = u16.wrap(habitat[y + 1] >> 1)
    held[y] = corners_of(land[y] | land[y + 1])
    on_habitat[y] = corners_of(habitat[y] | habitat[y + 1])
  }
}

inline fn corners_of(cells: u32) -> u16 { u16.wrap(cells | (cells >> 1)) }

// Whether `bits` marks some terrain in a tile's row of cells, starting with the one to its west.
spec fn are_cells(model: Model, first_x: Int, y: Int, terrain: Terrain, bits: u32) -> Bool {
  opaque

  every at in 0..tile_side + 1 {
    has_bit32(bits, at) == (model.ground_at(first_x + at - 1, y) == terrain)
  }
}

// Returns the bits of the land and of the habitat.
inline fn cells_around(model: Model, first_x: Position, y: Int) -> (u32, u32) {
  claim are_cells(model, first_x, y, :land, result.0)
    and are_cells(model, first_x, y, :habitat, result.1)

  row = model.terrain.get(y) else return (0x1_ffff, 0)
  if row.slice(first_x - 1, first_x + tile_side) is some(cells) {
    return (bits_where(cells, :land), bits_where(cells, :habitat))
  }

  var cells = [Terrain.land; tile_side + 1]
  for at in 0..tile_side + 1 { cells[at] = row.get(first_x + at - 1) else Terrain.land }

  (bits_where(cells, :land), bits_where(cells, :habitat))
}

// Checks a row of the first `count` tiles' cells, and goes north across it. Memory is much quicker
// to read along a row than tile by tile.
inline fn climb(model: Model, first: Tile, y: Offset, count: Size, edit sketches: [Sketch])
    fails Unsound {
  proved require first.grid.fits(model) and first.y + y < model.height()
  proved require count <= sketches.size and first.x + count * tile_side <= model.width()
  proved require have_climbed(sketches, model, first, 0, count, y)
  claim if succeeds { have_climbed(sketches, model, first, 0, count, y + 1) }
  claim every rest in count..sketches.size { identical(sketches[rest], (old sketches)[rest]) }
  claim if is_acceptable(model) { succeeds }

  row = first.y + y
  (eastward, below, above) =
    (model.eastward[row][..], model.northward[row][..], model.northward[row + 1][..])
  next = min(row + 1, first.grid.height - 1)
  (next_eastward, next_above) = (model.eastward[next][..], model.northward[next + 1][..])
  var faults: Lanes = [0; tile_side]
  for number in 0..count {
    invariant if are_zero(faults) { have_climbed(sketches, model, first, 0, number, y + 1) }

    invariant if is_acceptable(model) { are_zero(faults) }

    x = first.x + number * tile_side
    prefetch_tile(next_eastward, x)
    prefetch_tile(next_above, x)
    edges = Edges {
      across: eastward[x..x + tile_side + 1],
      below: below[x..x + tile_side],
      above: above[x..x + tile_side],
    }

    spec before = sketches[number]
    edit sketch = sketches[number]
    levels = edges.cross(sketch.cover.land[y], sketch.levels[y], edit faults)
    if y + 1 < tile_side { sketch.levels[y + 1] = levels }
    proof crossing_climbs(model, x, first.y, y, edges, before, levels, sketch)
  }

  if not is_all_zero(faults) { fail Unsound {} }
}

// The flows around one row of a tile's cells.
data Edges { across: [Int], below: [Int], above: [Int] }
  where across.size == tile_side + 1 and below.size == tile_side and above.size == tile_side

type LevelRow = [Raised; tile_side]

spec fn Edges.pass(self, land: u16, levels: LevelRow, x: Offset) -> Bool {
  opaque

  passes(has_bit(land, x), Current {
    west: @across[x],
    east: @across[x + 1],
    south: @below[x],
    north: @above[x],
  }) and is_small(levels[x] + @across[x])
}

spec fn Edges.all_pass(self, land: u16, levels: LevelRow) -> Bool {
  every x in 0..tile_side { @pass(land, levels, x) }
}

// Returns the levels on the north side, given those on the south.
inline fn Edges.cross(self, land: u16, levels: LevelRow, edit faults: Lanes) -> LevelRow {
  claim are_zero(faults) == (are_zero(old faults) and @all_pass(land, levels))
  claim every x in 0..tile_side {
    not @pass(land, levels, x) or result[x] == levels[x] + @across[x]
  }

  var next: LevelRow = [0; tile_side]
  for x in 0..tile_side {
    invariant every at in 0..x {
      (faults[at] == 0) == ((old faults)[at] == 0 and @pass(land, levels, at))
    }

    (level, fault) = @cross_cell(land, levels, x)
    next[x] = level
    faults[x] |= fault
  }

  next
}

// Returns the next level, and a number that's 0 if nothing is wrong. A number that clamping changes
// is out of range.
inline fn Edges.cross_cell(self, land: u16, levels: LevelRow, x: Offset) -> (Amount, Int) {
  claim (result.1 == 0) == @pass(land, levels, x)
  claim if result.1 == 0 { result.0 == levels[x] + @across[x] }

  (west, south, north) = (clamped(@across[x]), clamped(@below[x]), clamped(@above[x]))
  sum = levels[x] + west
  too_large = any_of(
    unlike(west, @across[x]),
    unlike(south, @below[x]),
    unlike(north, @above[x]),
    unlike(clamped(sum), sum),
  )
  surplus = unlike(west + south - north, @across[x + 1])
  flood = if has_bit(land, x) { any_of(west, south, north) } else { 0 }
  (clamped(sum), any_of(too_large, surplus, flood))
}

// These two work on numbers that are true unless they're 0, which suit vectors better than Bools.
inline fn unlike(a: Int, b: Int) -> Int {
  claim (result == 0) == (a == b)

  a ^ b
}

inline fn any_of(a: Int, b: Int, c: Int, d: Int = 0) -> Int {
  claim (result == 0) == (a == 0 and b == 0 and c == 0 and d == 0)

  a | b | c | d
}

inline fn clamped(number: Int) -> Amount { max(min(number, max_flow), -max_flow) }

// Checks and climbs all the rows of a tile that the east rim cuts short.
fn climb_east_rim(model: Model, tile: Tile, edit sketch: Sketch) fails Unsound {
  proved require tile.grid.fits(model) and tile.grid.width - tile.x < tile_side
  proved require sketch.is_of(model, tile.x, tile.y, 0)
  claim if succeeds {
    sketch.is_of(model, tile.x, tile.y, cell_rows(model, tile.y))
  }

  claim if is_acceptable(model) { succeeds }

  for y in 0..min(tile.grid.height - tile.y, tile_side) {
    invariant sketch.is_of(model, tile.x, tile.y, y)

    check_rim_cells(model, tile.x, tile.y + y)
    next = cross_rim_cells(model, tile.x, tile.y + y, sketch.levels[y])
    if y + 1 < tile_side { sketch.levels[y + 1] = next }
  }
}

inline fn check_rim_cells(model: Model, first_x: Size, y: Size) fails Unsound {
  proved require model.has_right_shape() and first_x <= model.width() and y < model.height()
  claim if succeeds { is_sound_row(model, first_x, y) }
  claim if is_acceptable(model) { succeeds }

  (terrain, across) = (model.terrain[y][..], model.eastward[y][..])
  (below, above) = (model.northward[y][..], model.northward[y + 1][..])
  for x in first_x..terrain.size {
    (west, south, north) = (amount(across[x]), amount(below[x]), amount(above[x]))
    if west + south - north != across[x + 1] { fail Unsound {} }
    if terrain[x] is :land and (west | south | north) != 0 { fail Unsound {} }
  }

  _ = amount(across[terrain.size])
}

inline fn cross_rim_cells(model: Model, first_x: Size, y: Size, levels: LevelRow) -> LevelRow
    fails Unsound {
  proved require model.has_right_shape()
    and y < model.height()
    and are_levels(model, first_x, y, levels)
  claim if succeeds { are_levels(model, first_x, y + 1, result) }
  claim if is_acceptable(model) { succeeds }

  across = model.eastward[y]
  var next: LevelRow = [0; tile_side]
  for at in 0..tile_side {
    x = min(first_x + at, across.size - 1)
    proof stream.level_to_the_north(model, x, y)
    next[at] = amount(levels[at] + amount(across[x]))
  }

  next
}
