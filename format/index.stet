// An open file in the second format, which answers queries.

import hint
import ../flow/grid { Grid, Offset, Position, Span, tile_side }
import ../flow/model { Current }
import ../flow/stream { Level, current_between }
import ./codes { Damaged }
import ./container { Container }
import ./cover { Cover }
import ./tiles { Head, narrow_header_size, window_size }

// `heads` has each tile's, by its number. They're kept apart from the tiles so that they stay in
// the cache, and a query waits for memory just once. Zeros fill out the last tiles' windows.
pub type Index { pub readonly grid: Grid, tiles: List<u8>, heads: List<Head> }
  claim @heads.size == @grid.tile_count()
  claim every head in @heads { head.start + window_size <= @tiles.size }

const padding = narrow_header_size + window_size

pub fn Index.of(file: Container) -> Index {
  claim result.grid == file.grid

  var padded = List<u8>()
  padded.reserve_exact(file.tiles.size + padding)
  padded.extend(file.tiles)
  padded.grow_by(padding, 0)
  heads = file.entries(start => Head.read(padded, start))
  Index { grid: file.grid, tiles: padded, heads }
}

inline fn Index.window(self, head: Head) -> [u8] { @tiles[head.start..head.start + window_size] }

pub inline fn Index.level(self, x: Position, y: Position) -> Level fails Damaged {
  proved require x <= @grid.width and y <= @grid.height

  head = @heads[@grid.tile_number(x, y)]
  head.level(@window(head), x % tile_side, y % tile_side)
}

pub inline fn Index.current(self, x: Position, y: Position) -> Current fails Damaged {
  proved require x < @grid.width and y < @grid.height
  claim if succeeds { result.balances() }

  head = @heads[@grid.tile_number(x, y)]
  head.usual_current(@window(head), x % tile_side, y % tile_side) else @any_current(x, y)
}

fn Index.any_current(self, x: Position, y: Position) -> Current fails Damaged {
  proved require x < @grid.width and y < @grid.height
  claim if succeeds { result.balances() }

  hint.no_inline()
  current_between(@level(x, y), @level(x + 1, y), @level(x, y + 1), @level(x + 1, y + 1))
}

pub inline fn Index.read_row(self, number: Size, y: Offset, edit levels: [Level]) fails Damaged {
  head = @heads[number]
  head.read_row(@window(head), y, edit levels)
}

pub inline fn Index.cover(self, number: Size, rows: Span) -> Cover fails Damaged {
  head = @heads[number]
  head.cover(@window(head), rows)
}

pub inline fn Index.dry_level(self, number: Size, rows: Span) -> Level? fails Damaged {
  head = @heads[number]
  head.dry_level(@window(head), rows)
}

pub inline fn Index.repeats_last(self, number: Size) -> Bool {
  @heads[number].is_same_tile(@heads[number - 1])
}

// Starts to load the tiles that hold row y of corners, unless they're too many to stay in the
// cache.
pub fn Index.prefetch_band(self, y: Position) {
  proved require y <= @grid.height

  (first, last) = (@heads[@grid.tile_number(0, y)], @heads[@grid.tile_number(@grid.width, y)])
  for at in first.start..min(last.start, first.start + (1 << 18)) by 64 { @tiles.prefetch(at) }
}
