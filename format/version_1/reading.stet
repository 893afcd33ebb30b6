// Answers queries from a file in the first format, and decompresses one.

import ../../flow/grid { Grid, Span, Tile, tile_side }
import ../../flow/model { Corner, Current, Model, Terrain }
import ../../flow/stream { Level, Levels, Steps }
import ../codes { Damaged, Reader }
import ../container { Container }
import ./ground { Ground }
import ./rebuild { Rebuilder }
import ./tiles

// `starts` has the offset in `tiles` of each tile, by its number.
pub type Index { pub readonly grid: Grid, steps: Steps, tiles: List<u8>, starts: List<Size> }
  claim @starts.size == @grid.tile_count()
  claim every start in @starts { start <= @tiles.size }

pub fn Index.of(file: Container) -> Index {
  claim result.grid == file.grid

  Index {
    grid: file.grid,
    steps: file.steps,
    tiles: file.tiles,
    starts: file.entries(start => start),
  }
}

// Decodes only the tiles that hold the cell's corners.
pub fn current(source: Index, southwest: Corner) -> Current fails Damaged {
  proved require 0 <= southwest.x < source.grid.width and 0 <= southwest.y < source.grid.height
  claim if succeeds { result.balances() }
  claim never panics

  size = source.grid
  Corner { x, y } = southwest
  var levels: Levels = [[0; tile_side]; tile_side], corners: [[Level; 2]; 2] = [[0; 2]; 2]
  first = size.tile_of(Corner { x, y })
  for tile_y in first.y..=y + 1 by tile_side {
    for tile_x in first.x..=x + 1 by tile_side {
      (end_x, end_y) = (min(x + 2, tile_x + tile_side), min(y + 2, tile_y + tile_side))
      _ = read_tile(source, Tile { grid: size, x: tile_x, y: tile_y }, end_y - tile_y, edit levels)
      for row in max(y, tile_y)..end_y {
        for column in max(x, tile_x)..end_x {
          corners[row - y][column - x] = levels[row - tile_y][column - tile_x]
        }
      }
    }
  }

  stream.current_between(corners[0][0], corners[0][1], corners[1][0], corners[1][1])
}

pub fn level(source: Index, corner: Corner) -> Level fails Damaged {
  proved require source.grid.has(corner)
  claim never panics

  var levels: Levels = [[0; tile_side]; tile_side]
  tile = source.grid.tile_of(corner)
  _ = read_tile(source, tile, corner.y - tile.y + 1, edit levels)
  levels[corner.y - tile.y][corner.x - tile.x]
}

pub fn Index.is_repeat(self, tile: Tile) -> Bool {
  proved require tile.grid == @grid

  tile.is_repeat(@starts)
}

pub fn Index.ground(self, tile: Tile) -> Ground fails Damaged {
  proved require tile.grid == @grid

  var reader = Reader.new(@tiles[@starts[tile.number()]..])
  Ground.read(edit reader)
}

pub fn read_tile(source: Index, tile: Tile, rows: Span, edit levels: Levels) -> Ground
    fails Damaged {
  proved require tile.grid == source.grid and rows <= tile.rows()

  tiles.read(source.tiles[source.starts[tile.number()]..], tile, source.steps, rows, edit levels)
}

pub fn decompress(source: Index) -> Model fails Damaged {
  claim if succeeds { result.is_watertight() and source.grid.fits(result) }
  claim never panics

  size = source.grid
  var band = Band.new(size)
  band.read(source, 0)
  var rebuilder = Rebuilder.new(band.levels[0])
  for y in 1..size.height + 1 {
    row = y % tile_side
    if row == 0 { band.read(source, y) }
    rebuilder.add_row(band.terrain[row][..size.width], band.levels[row]) catch _ {
      fail Damaged.malformed
    }
  }

  rebuilder.finish()
}

// One row of tiles, with each corner's level and the terrain to its southeast.
type Band { width: Size, levels: List<List<Level>>, terrain: List<List<Terrain>> }
  claim @levels.size == @terrain.size
  claim every row in @levels { row.size == @width + 1 }
  claim every row in @terrain { row.size == @width + 1 }

fn Band.new(size: Grid) -> Band {
  rows = min(size.height + 1, tile_side)
  Band {
    width: size.width,
    levels: List.filled(rows, List.filled(size.width + 1, Level(0))),
    terrain: List.filled(rows, List.filled(size.width + 1, Terrain.land)),
  }
}

fn Band.read(edit self, source: Index, first_y: Size) fails Damaged {
  proved require @width == source.grid.width and first_y <= source.grid.height
  proved require @levels.size == min(source.grid.height + 1, tile_side)
  claim @width == old @width and @levels.size == old @levels.size
  claim never panics

  var levels: Levels = [[0; tile_side]; tile_side]
  for first_x in 0..=source.grid.width by tile_side {
    tile = Tile { grid: source.grid, x: first_x, y: first_y }
    around = read_tile(source, tile, tile.rows(), edit levels)
    end = first_x + tile.columns()
    for y in 0..tile.rows() {
      @levels[y][first_x..end].copy_from(levels[y][..tile.columns()])
      around.copy_row(y, edit @terrain[y][first_x..end])
    }
  }
}
