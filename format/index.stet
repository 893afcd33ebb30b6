// An open file in the second format, which answers queries.

part proofs/index

import ../flow/grid { Grid, Position, Tile, line_size, tile_side }
import ../flow/model { Current, Terrain }
import ../flow/stream { Level, current_between, is_between }
import ./codes { Damaged }
import ./container { Container }
import ./cover { Cover }
import ./tiles { Head, narrow_header_size, window_size }

// `heads` has each tile's, by its number. They're kept apart from the tiles so that they stay in
// the cache, and a query waits for memory just once. Zeros fill out the last tiles' windows.
pub type Index { pub readonly grid: Grid, tiles: List<u8>, heads: List<Head> }
  claim @heads.size == @grid.tile_count()
  claim every head in @heads { head.start + window_size <= @tiles.size }
  claim every head in @heads { head.is_from(@tiles) }

const padding = narrow_header_size + window_size

pub spec fn Index.bytes(self) -> [u8] { @tiles }

pub spec fn Index.head(self, number: Int) -> Head {
  require 0 <= number < @grid.tile_count()
  claim result.is_in(@bytes())

  @heads[number]
}

pub spec fn Index.has_tiles(self, list: [[u8]]) -> Bool {
  list.size == @grid.tile_count()
    and every number, tile in list { appears_at(@bytes(), tile, @head(number).origin()) }
}

pub fn Index.of(file: Container) -> Index {
  claim result.grid == file.grid and result.has_tiles(file.tile_list())

  var padded = List<u8>()
  padded.reserve_exact(file.tiles.size + padding)
  padded.extend(file.tiles)
  padded.grow_by(padding, 0)
  heads = file.entries(start => head_at(padded, start))
  Index { grid: file.grid, tiles: padded, heads }
}

inline fn head_at(padded: [u8], start: Size) -> Head {
  claim result.is_in(padded) and result.origin() == start

  tile = padded.slice(start, start + padding) else panic("each tile starts in the file")
  Head.read(tile[..narrow_header_size], start)
}

inline fn Index.window(self, head: Head) -> [u8] {
  require head.start + window_size <= @tiles.size

  @tiles[head.start..head.start + window_size]
}

// The level that the file gives a corner, or none if that can't be read.
pub spec fn Index.level_at(self, x: Int, y: Int) -> Int? {
  opaque

  if not (0 <= x <= @grid.width and 0 <= y <= @grid.height) { return none }
  head = @heads[@grid.tile_number(x, y)]
  head.level_at(@window(head), x % tile_side, y % tile_side)
}

// The cover of the tile that has a corner, or none if that can't be read.
pub spec fn Index.cover_at(self, x: Int, y: Int) -> Cover? {
  opaque

  if not (0 <= x <= @grid.width and 0 <= y <= @grid.height) { return none }
  head = @heads[@grid.tile_number(x, y)]
  head.cover_in(@window(head), min(@grid.height + 1 - y / tile_side * tile_side, tile_side))
}

pub spec fn Index.terrain_at(self, x: Int, y: Int) -> Terrain? {
  opaque

  if x >= 0 and y >= 0 and @cover_at(x, y) is some(cover) {
    cover.terrain(x % tile_side, y % tile_side)
  } else {
    none
  }
}

pub spec fn Index.is_readable(self) -> Bool {
  every y in 0..@grid.height + 1 {
    every x in 0..@grid.width + 1 { @level_at(x, y) is not none and @cover_at(x, y) is not none }
  }
}

pub spec fn Index.has_corners_of(self, x: Int, y: Int) -> Bool {
  @level_at(x, y) is not none
    and @level_at(x + 1, y) is not none
    and @level_at(x, y + 1) is not none
    and @level_at(x + 1, y + 1) is not none
}

pub spec fn Index.has_current(self, x: Int, y: Int, current: Current) -> Bool {
  is_between(
    current,
    @level_at(x, y),
    @level_at(x + 1, y),
    @level_at(x, y + 1),
    @level_at(x + 1, y + 1),
  )
}

// Whether a cell is land whose corners don't all have one level.
pub spec fn Index.leaks_at(self, x: Int, y: Int) -> Bool {
  0 <= x < @grid.width
    and 0 <= y < @grid.height
    and @terrain_at(x, y) == :land
    and not (@level_at(x, y) == @level_at(x + 1, y)
      and @level_at(x, y) == @level_at(x, y + 1)
      and @level_at(x, y) == @level_at(x + 1, y + 1))
}

pub spec fn Index.holds_banks(self) -> Bool {
  every y in 0..@grid.height {
    every x in 0..@grid.width { not @leaks_at(x, y) }
  }
}

// Whether a cell leaks, though the same cell of the tile to the west doesn't, nor that to the
// south.
pub spec fn Index.first_leaks_at(self, x: Int, y: Int) -> Bool {
  @leaks_at(x, y) and not @leaks_at(x - tile_side, y) and not @leaks_at(x, y - tile_side)
}

pub inline fn Index.level(self, x: Position, y: Position) -> Level fails Damaged {
  proved require x <= @grid.width and y <= @grid.height
  claim if succeeds { @level_at(x, y) == result } else { @level_at(x, y) is none }

  head = @heads[@grid.tile_number(x, y)]
  head.level(@window(head), x % tile_side, y % tile_side)
}

pub inline fn Index.current(self, x: Position, y: Position) -> Current fails Damaged {
  proved require x < @grid.width and y < @grid.height
  claim if succeeds { result.balances() and @has_current(x, y, result) }
  claim if @has_corners_of(x, y) { succeeds }

  head = @heads[@grid.tile_number(x, y)]
  head.usual_current(@window(head), x % tile_side, y % tile_side) else @any_current(x, y)
}

fn Index.any_current(self, x: Position, y: Position) -> Current fails Damaged {
  proved require x < @grid.width and y < @grid.height
  claim if succeeds { result.balances() and @has_current(x, y, result) }
  claim if @has_corners_of(x, y) { succeeds }

  current_between(@level(x, y), @level(x + 1, y), @level(x, y + 1), @level(x + 1, y + 1))
}

// Reads the row of a tile that starts at corner (x, y).
pub inline fn Index.read_row(self, x: Position, y: Position, edit levels: [Level]) fails Damaged {
  proved require x <= @grid.width and y <= @grid.height and x % tile_side == 0
  require levels.size == tile_side
  claim if succeeds {
    every at in x..min(x + tile_side, @grid.width + 1) { @level_at(at, y) == levels[at - x] }
  }

  claim if @is_readable() { succeeds }

  head = @heads[@grid.tile_number(x, y)]
  prove every at in 0..min(@grid.width + 1 - x, tile_side) {
    head.level_at(@window(head), at, y % tile_side) == @level_at(x + at, y)
  }

  head.read_row(@window(head), y % tile_side, min(@grid.width + 1 - x, tile_side), edit levels)
}

// Whether that's the terrain of the tile whose first corner is (first_x, first_y).
pub spec fn Index.has_cover(self, first_x: Int, first_y: Int, cover: Cover) -> Bool {
  opaque

  every y in first_y..min(first_y + tile_side, @grid.height + 1) {
    every x in first_x..min(first_x + tile_side, @grid.width + 1) {
      @terrain_at(x, y) == cover.terrain(x - first_x, y - first_y)
    }
  }
}

pub inline fn Index.cover(self, tile: Tile) -> Cover fails Damaged {
  proved require tile.grid == @grid and tile.is_aligned()
  claim if succeeds { @has_cover(tile.x, tile.y, result) }
  claim if @is_readable() { succeeds }

  head = @heads[tile.number()]

  head.cover(@window(head), tile.rows())
}

// A repeat needn't be checked again, so a short file is quick to check however large its grid is.
pub inline fn Index.is_repeat(self, tile: Tile) -> Bool {
  proved require tile.grid == @grid and tile.is_aligned()
  claim if result { @has_no_first_leak(tile) }

  is_repeat = tile.is_repeat(@heads)
  prove every y in tile.y..tile.y + tile_side {
    every x in tile.x..tile.x + tile_side { not (is_repeat and @first_leaks_at(x, y)) }
  } by {
    leaks_alike(self, tile, x, y, tile_side, 0)
    leaks_alike(self, tile, x, y, 0, tile_side)
  }

  is_repeat
}

pub spec fn Index.has_no_first_leak(self, tile: Tile) -> Bool {
  every y in tile.y..tile.y + tile_side {
    every x in tile.x..tile.x + tile_side { not @first_leaks_at(x, y) }
  }
}

// Whether all of a tile's cells are land, and all of its corners have that level.
pub spec fn Index.is_dry(self, column: Int, first_y: Int, level: Int) -> Bool {
  opaque

  every y in first_y..min(first_y + tile_side, @grid.height + 1) {
    every x in column * tile_side..min((column + 1) * tile_side, @grid.width + 1) {
      @level_at(x, y) == level and @terrain_at(x, y) == :land
    }
  }
}

// Returns the level of each tile in the band that starts at y, for those that are dry.
pub fn Index.dry_levels(self, y: Position) -> List<Level?> fails Damaged {
  proved require y <= @grid.height and y % tile_side == 0
  claim if succeeds { result.size == @grid.tiles_across() }
  claim if succeeds {
    every column, found in result { found is not some(level) or @is_dry(column, y, level) }
  }

  claim if @is_readable() { succeeds }

  heads = @band(y)
  rows = Tile { grid: @grid, x: 0, y }.rows()
  var levels = List<Level?>.filled(heads.size, none), last: Level? = none
  for column, head in heads {
    invariant if column > 0 and last is some(level) {
      heads[column - 1].is_dry(@window(heads[column - 1]), rows, level)
    }

    prove head == @heads[@grid.tile_number(column * tile_side, y)]
    prove head.is_from(@tiles) and head.is_of(@window(head))
    if column == 0 or not head.is_same_tile(heads[column - 1]) {
      prove @level_at(column * tile_side, y) == head.level_at(@window(head), 0, 0)
      last = head.dry_level(@window(head), rows)
    } else {
      prove heads[column - 1].is_from(@tiles)
    }

    proof if last is some(level) { dry_in_the_grid(self, column, y, level) }
    levels[column] = last
  }

  levels
}

// Starts to load the tiles of the band that starts at y.
pub fn Index.prefetch_band(self, y: Position) {
  proved require y <= @grid.height

  heads = @band(y)
  (start, end) = (heads[0].start, heads[heads.size - 1].start)
  for at in start..min(end, start + most_prefetched) by line_size { @tiles.prefetch(at) }
}

// More bytes than this might leave the cache before they're used.
const most_prefetched = 1 << 18

inline fn Index.band(self, y: Position) -> [Head] {
  @heads[@grid.tile_number(0, y)..@grid.tile_number(@grid.width, y) + 1]
}
