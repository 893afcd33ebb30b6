// Answers queries from a file in the second format.

import ../flow/grid { Position, tile_side }
import ../flow/model { Current }
import ../flow/stream { Level, current_between }
import ./codes { Damaged }
import ./container { Container }
import ./tiles { Narrow, is_narrow }

pub inline fn level(source: Container, x: Position, y: Position) -> Level fails Damaged {
  proved require x <= source.grid.width and y <= source.grid.height

  tiles.level(source.window(source.grid.tile_number(x, y)), x % tile_side, y % tile_side)
}

pub inline fn current(source: Container, x: Position, y: Position) -> Current fails Damaged {
  proved require x < source.grid.width and y < source.grid.height
  claim if succeeds { result.balances() }

  // Most cells have all four corners in one tile.
  (column, row) = (x % tile_side, y % tile_side)
  if column < tile_side - 1 and row < tile_side - 1 {
    window = source.window(source.grid.tile_number(x, y))
    if is_narrow(window) {
      tile = Narrow.of(window)
      return current_between(
        tile.level(column, row),
        tile.level(column + 1, row),
        tile.level(column, row + 1),
        tile.level(column + 1, row + 1),
      )
    }
  }

  current_by_corners(source, x, y)
}

fn current_by_corners(source: Container, x: Position, y: Position) -> Current fails Damaged {
  proved require x < source.grid.width and y < source.grid.height
  claim if succeeds { result.balances() }

  current_between(
    level(source, x, y),
    level(source, x + 1, y),
    level(source, x, y + 1),
    level(source, x + 1, y + 1),
  )
}
