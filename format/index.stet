// An open file in the second format, which answers queries.

import ../flow/grid { Grid, Position, Tile, line_size, tile_side }
import ../flow/model { Current }
import ../flow/stream { Level, current_between }
import ./codes { Damaged }
import ./container { Container }
import ./cover { Cover }
import ./tiles { Head, narrow_header_size, window_size }

// `heads` has each tile's, by its number. They're kept apart from the tiles so that they stay in
// the cache, and a query waits for memory just once. Zeros fill out the last tiles' windows.
pub type Index { pub readonly grid: Grid, tiles: List<u8>, heads: List<Head> }
  claim @heads.size == @grid.tile_count()
  claim every head in @heads { head.start + window_size <= @tiles.size }

const padding = narrow_header_size + window_size

pub fn Index.of(file: Container) -> Index {
  claim result.grid == file.grid

  var padded = List<u8>()
  padded.reserve_exact(file.tiles.size + padding)
  padded.extend(file.tiles)
  padded.grow_by(padding, 0)
  heads = file.entries(start => {
    header =
      padded.slice(start, start + narrow_header_size) else panic("each tile starts in the file")
    Head.read(header, start)
  })

  Index { grid: file.grid, tiles: padded, heads }
}

inline fn Index.window(self, head: Head) -> [u8] { @tiles[head.start..head.start + window_size] }

pub inline fn Index.level(self, x: Position, y: Position) -> Level fails Damaged {
  proved require x <= @grid.width and y <= @grid.height

  head = @heads[@grid.tile_number(x, y)]
  head.level(@window(head), x % tile_side, y % tile_side)
}

pub inline fn Index.current(self, x: Position, y: Position) -> Current fails Damaged {
  proved require x < @grid.width and y < @grid.height
  claim if succeeds { result.balances() }

  head = @heads[@grid.tile_number(x, y)]
  head.usual_current(@window(head), x % tile_side, y % tile_side) else @any_current(x, y)
}

fn Index.any_current(self, x: Position, y: Position) -> Current fails Damaged {
  proved require x < @grid.width and y < @grid.height
  claim if succeeds { result.balances() }

  current_between(@level(x, y), @level(x + 1, y), @level(x, y + 1), @level(x + 1, y + 1))
}

// Reads the row of a tile that starts at corner (x, y).
pub inline fn Index.read_row(self, x: Position, y: Position, edit levels: [Level]) fails Damaged {
  proved require x <= @grid.width and y <= @grid.height
  require levels.size == tile_side

  head = @heads[@grid.tile_number(x, y)]
  head.read_row(@window(head), y % tile_side, min(@grid.width + 1 - x, tile_side), edit levels)
}

pub inline fn Index.cover(self, tile: Tile) -> Cover fails Damaged {
  proved require tile.grid == @grid

  head = @heads[tile.number()]
  head.cover(@window(head), tile.rows())
}

// A repeat needn't be checked again, so a short file is quick to check however large its grid is.
pub inline fn Index.is_repeat(self, tile: Tile) -> Bool {
  proved require tile.grid == @grid

  tile.is_repeat(@heads)
}

// Returns the level of each tile in the band that starts at y, for those that are dry.
pub fn Index.dry_levels(self, y: Position) -> List<Level?> fails Damaged {
  proved require y <= @grid.height
  claim if succeeds { result.size == @grid.tiles_across() }

  heads = @band(y)
  rows = Tile { grid: @grid, x: 0, y }.rows()
  var level: Level? = none
  List.filled_by(heads.size, column => {
    head = heads[column]
    if column == 0 or not head.is_same_tile(heads[column - 1]) {
      level = head.dry_level(@window(head), rows)
    }

    level
  })
}

// Starts to load the tiles of the band that starts at y.
pub fn Index.prefetch_band(self, y: Position) {
  proved require y <= @grid.height

  heads = @band(y)
  (start, end) = (heads[0].start, heads[heads.size - 1].start)
  for at in start..min(end, start + most_prefetched) by line_size { @tiles.prefetch(at) }
}

// More bytes than this might leave the cache before they're used.
const most_prefetched = 1 << 18

inline fn Index.band(self, y: Position) -> [Head] {
  @heads[@grid.tile_number(0, y)..@grid.tile_number(@grid.width, y) + 1]
}
