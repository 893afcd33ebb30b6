// Answers queries from a file in the first format, and decompresses one.

import ../../flow/grid { Grid, Offset, Span, Tile, tile_side }
import ../../flow/model { Corner, Current, Model, Terrain }
import ../../flow/rounded_model { is_rounded, is_rounded_current, rounded_level }
import ../../flow/stream { Level, Levels, Steps, has_levels }
import ../codes { Damaged, Reader }
import ../container { Container }
import ./ground { Ground, nearest_cell }
import ./rebuild { Rebuilder }
import ./round_trip { are_rounded, is_container_of, starts_with_tile }
import ./tiles

// `starts` has the offset in `tiles` of each tile, by its number.
pub type Index {
  pub readonly grid: Grid,
  pub readonly steps: Steps,
  tiles: List<u8>,
  starts: List<Size>,
}
  claim @starts.size == @grid.tile_count()
  claim every start in @starts { start <= @tiles.size }

// Whether the file has a model's terrain and its rounded levels.
pub spec fn Index.is_rounding(self, model: Model) -> Bool {
  opaque

  claim if result { has_levels(model) and @grid.fits(model) }

  has_levels(model) and @grid.fits(model) and every tile: Tile { @has_tile(model, tile) }
}

pub spec fn Index.is_any_rounding(self) -> Bool {
  any model: Model { @is_rounding(model) }
}

spec fn Index.has_tile(self, model: Model, tile: Tile) -> Bool {
  not (tile.grid == @grid and tile.is_aligned())
    or starts_with_tile(@tiles[@starts[tile.number()]..], model, @steps, tile)
}

pub fn Index.of(file: Container) -> Index {
  claim result.grid == file.grid and result.steps == file.steps
  claim every model: Model {
    if is_container_of(file, model, file.steps) { result.is_rounding(model) }
  } by {
    prove every tile: Tile { result.has_tile(model, tile) }
  }

  Index {
    grid: file.grid,
    steps: file.steps,
    tiles: file.tiles,
    starts: file.entries(start => start),
  }
}

// Decodes only the tiles that hold the cell's corners.
pub fn current(source: Index, southwest: Corner) -> Current fails Damaged {
  proved require 0 <= southwest.x < source.grid.width and 0 <= southwest.y < source.grid.height
  claim if succeeds { result.balances() }
  claim every model: Model {
    if source.is_rounding(model) {
      succeeds and is_rounded_current(result, model, source.steps, southwest.x, southwest.y)
    }
  }

  claim never panics

  Corner { x, y } = southwest
  var corners: Corners = [[0; 2]; 2]
  for band in y / tile_side..(y + 1) / tile_side + 1 {
    for column in x / tile_side..(x + 1) / tile_side + 1 {
      tile = Tile { grid: source.grid, x: column * tile_side, y: band * tile_side }
      read_corners(source, southwest, tile, edit corners)
    }
  }

  stream.current_between(corners[0][0], corners[0][1], corners[1][0], corners[1][1])
}

// The levels around a cell, as [north][east].
type Corners = [[Level; 2]; 2]

// Whether those that are in the tiles before this one have been found.
spec fn has_corners(
  source: Index,
  southwest: Corner,
  corners: Corners,
  column: Int,
  band: Int,
) -> Bool {
  Corner { x, y } = southwest
  every model: Model {
    not source.is_rounding(model) or every north in 0..2 {
      every east in 0..2 {
        ((y + north) / tile_side, (x + east) / tile_side) >= (band, column)
          or corners[north][east] == rounded_level(model, source.steps, x + east, y + north)
      }
    }
  }
}

inline fn read_corners(source: Index, southwest: Corner, tile: Tile, edit corners: Corners)
    fails Damaged {
  spec column = tile.x / tile_side
  spec band = tile.y / tile_side
  proved require tile.grid == source.grid and tile.is_aligned()
  proved require max(tile.x - 1, 0) <= southwest.x < min(tile.x + tile_side, tile.grid.width)
  proved require max(tile.y - 1, 0) <= southwest.y < min(tile.y + tile_side, tile.grid.height)
  proved require has_corners(source, southwest, corners, column, band)
  claim if succeeds { has_corners(source, southwest, corners, column + 1, band) }
  claim if source.is_any_rounding() { succeeds }

  Corner { x, y } = southwest
  (end_x, end_y) = (min(x + 2, tile.x + tile_side), min(y + 2, tile.y + tile_side))
  var levels: Levels = [[0; tile_side]; tile_side]
  _ = read_tile(source, tile, end_y - tile.y, edit levels)
  for north in 0..2 {
    for east in 0..2 {
      if tile.x <= x + east < end_x and tile.y <= y + north < end_y {
        corners[north][east] = levels[y + north - tile.y][x + east - tile.x]
      }
    }
  }
}

pub fn level(source: Index, corner: Corner) -> Level fails Damaged {
  proved require source.grid.has(corner)
  claim every model: Model {
    if source.is_rounding(model) {
      succeeds and result == rounded_level(model, source.steps, corner.x, corner.y)
    }
  }

  claim never panics

  var levels: Levels = [[0; tile_side]; tile_side]
  tile = source.grid.tile_of(corner)
  _ = read_tile(source, tile, corner.y - tile.y + 1, edit levels)
  levels[corner.y - tile.y][corner.x - tile.x]
}

pub fn Index.is_repeat(self, tile: Tile) -> Bool {
  proved require tile.grid == @grid

  tile.is_repeat(@starts)
}

pub fn Index.ground(self, tile: Tile) -> Ground fails Damaged {
  proved require tile.grid == @grid
  claim every model: Model {
    if @is_rounding(model) {
      succeeds and result.shows(model, @grid.tile_of(Corner { x: tile.x, y: tile.y }))
    }
  } by {
    prove @has_tile(model, @grid.tile_of(Corner { x: tile.x, y: tile.y }))
  }

  var reader = Reader.new(@tiles[@starts[tile.number()]..])
  Ground.read(edit reader)
}

// Returns a tile's ground as `decompress` finds it, given the tile's own. A cell's terrain comes
// from the tile that has its northwest corner. So the last row is from the tile to the north, which
// in a forged file may differ from this one.
pub inline fn Index.decoded_ground(self, tile: Tile, own: Ground) -> Ground fails Damaged {
  proved require tile.grid == @grid and tile.is_aligned()
  claim every model: Model {
    if @is_rounding(model) and own.shows(model, tile) { succeeds and result.shows(model, tile) }
  }

  if tile.y + tile_side > @grid.height { return own }
  own.with_last_row_of(@ground(Tile { ..tile, y: tile.y + tile_side }))
}

pub fn read_tile(source: Index, tile: Tile, rows: Span, edit levels: Levels) -> Ground
    fails Damaged {
  proved require tile.grid == source.grid and tile.is_aligned() and rows <= tile.rows()
  claim every model: Model {
    if source.is_rounding(model) {
      succeeds
        and result.shows(model, tile)
        and are_rounded(levels, model, source.steps, tile, rows)
    }
  } by {
    prove source.has_tile(model, tile)
  }

  tiles.read(source.tiles[source.starts[tile.number()]..], tile, source.steps, rows, edit levels)
}

pub fn decompress(source: Index) -> Model fails Damaged {
  claim if succeeds { result.is_watertight() and source.grid.fits(result) }
  claim every model: Model {
    if source.is_rounding(model) { succeeds and is_rounded(result, model, source.steps) }
  }

  claim never panics

  size = source.grid
  var band = Band.new(size)
  band.read(source, 0)
  var rebuilder = Rebuilder.new(band.levels[0])
  for y in 1..size.height + 1 {
    invariant rebuilder.height() == y - 1 and rebuilder.width() == size.width
    invariant every model: Model {
      if source.is_rounding(model) {
        rebuilder.follows(model, source.steps)
          and band.is_from(model, source.steps, (y - 1) / tile_side * tile_side, size.width + 1)
      }
    }

    row = y % tile_side
    if row == 0 { band.read(source, y) }
    prove every model: Model {
      if source.is_rounding(model) {
        rebuild.is_row(
          band.terrain[row][..size.width],
          band.levels[row],
          model,
          source.steps,
          y - 1,
        )
      }
    } by {
      prove starts_row(band.levels[row], band.terrain[row], model, source.steps, y, size.width + 1)
    }

    rebuilder.add_row(band.terrain[row][..size.width], band.levels[row]) catch _ {
      fail Damaged.malformed
    }
  }

  rebuilder.finish()
}

// One row of tiles, with each corner's level and the terrain to its southeast.
type Band { width: Size, levels: List<List<Level>>, terrain: List<List<Terrain>> }
  claim @levels.size == @terrain.size
  claim every row in @levels { row.size == @width + 1 }
  claim every row in @terrain { row.size == @width + 1 }

// Whether it has a model's corners from row `first_y` on, as far east as `end`.
spec fn Band.is_from(self, model: Model, steps: Steps, first_y: Int, end: Int) -> Bool {
  opaque

  every row in 0..min(@levels.size, model.height() + 1 - first_y) {
    starts_row(@levels[row], @terrain[row], model, steps, first_y + row, end)
  }
}

spec fn starts_row(
  levels: [Level],
  terrain: [Terrain],
  model: Model,
  steps: Steps,
  y: Int,
  end: Int,
) -> Bool {
  opaque

  end <= min(levels.size, terrain.size) and every x in 0..end {
    levels[x] == rounded_level(model, steps, x, y) and terrain[x] == nearest_cell(model, x, y - 1)
  }
}

fn Band.new(size: Grid) -> Band {
  rows = min(size.height + 1, tile_side)
  Band {
    width: size.width,
    levels: List.filled(rows, List.filled(size.width + 1, Level(0))),
    terrain: List.filled(rows, List.filled(size.width + 1, Terrain.land)),
  }
}

fn Band.read(edit self, source: Index, first_y: Size) fails Damaged {
  proved require @width == source.grid.width and first_y <= source.grid.height
  proved require @levels.size == min(source.grid.height + 1, tile_side)
  proved require first_y % tile_side == 0
  claim @width == old @width and @levels.size == old @levels.size
  claim every model: Model {
    if source.is_rounding(model) {
      succeeds and @is_from(model, source.steps, first_y, @width + 1)
    }
  }

  claim never panics

  var levels: Levels = [[0; tile_side]; tile_side]
  for column in 0..source.grid.tiles_across() {
    invariant every model: Model {
      if source.is_rounding(model) {
        @is_from(model, source.steps, first_y, min(column * tile_side, @width + 1))
      }
    }

    tile = Tile { grid: source.grid, x: column * tile_side, y: first_y }
    around = read_tile(source, tile, tile.rows(), edit levels)
    @add(tile, around, levels)
  }
}

// Whether that's the model's next tile after those that the band has.
spec fn Band.is_before(
  self,
  tile: Tile,
  around: Ground,
  levels: Levels,
  model: Model,
  steps: Steps,
) -> Bool {
  @is_from(model, steps, tile.y, tile.x)
    and around.shows(model, tile)
    and are_rounded(levels, model, steps, tile, tile.rows())
}

inline fn Band.add(edit self, tile: Tile, around: Ground, levels: Levels) {
  proved require @width == tile.grid.width and tile.rows() <= @levels.size <= tile_side
  claim @width == old @width and @levels.size == old @levels.size
  claim every model: Model {
    every steps: Steps {
      if (old self).is_before(tile, around, levels, model, steps) {
        @is_from(model, steps, tile.y, tile.x + tile.columns())
      }
    }
  }

  for y in 0..tile.rows() {
    copy_row(tile, around, levels, y, edit @levels[y], edit @terrain[y])
  }
}

inline fn copy_row(
  tile: Tile,
  around: Ground,
  found: Levels,
  y: Offset,
  edit levels: [Level],
  edit terrain: [Terrain],
) {
  proved require y < tile.rows() and levels.size == terrain.size == tile.grid.width + 1
  claim every model: Model {
    every steps: Steps {
      if starts_row(old levels, old terrain, model, steps, tile.y + y, tile.x)
          and around.shows(model, tile)
          and are_rounded(found, model, steps, tile, tile.rows()) {
        starts_row(levels, terrain, model, steps, tile.y + y, tile.x + tile.columns())
      }
    }
  } by {
    prove every x in tile.x..tile.x + tile.columns() {
      terrain[x] == nearest_cell(model, x, tile.y + y - 1)
    } by {
      ground.cell_is_shown(around, model, tile, x - tile.x + 1, y)
    }
  }

  end = tile.x + tile.columns()
  levels[tile.x..end].copy_from(found[y][..tile.columns()])
  around.copy_row(y, edit terrain[tile.x..end])
}
