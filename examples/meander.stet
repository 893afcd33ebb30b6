// Makes up a winding river with a chain of islands, in place of a solver's output. It flows east,
// and has a strip of habitat along its north bank.

import math { tau }
import riverflow { Model, Terrain }

// A place across the river is an offset, from -1 at the south bank to 1 at the north bank.
const island_offset = 0.2
const habitat_offset = 0.7

// `breadth` is the number of cells from bank to bank.
pub data Meander { width: Size, height: Size, breadth: Size, discharge: Int }

pub fn Meander.model(self) -> Model {
  var levels =
    List.filled_by(@height + 1, y => List.filled_by(@width + 1, x => @level(F64(x), F64(y))))
  var terrain = List.filled(@height, List.filled(@width, Terrain.water))
  for y, edit row in terrain {
    for x, edit cell in row {
      (middle_x, middle_y) = (F64(x) + 0.5, F64(y) + 0.5)
      cell = @terrain(middle_x, middle_y)
      if cell is :land {
        level = @level(middle_x, middle_y)
        levels[y][x..x + 2].fill(level)
        levels[y + 1][x..x + 2].fill(level)
      }
    }
  }

  Model {
    terrain,
    eastward: List.filled_by(
      @height,
      y => List.filled_by(@width + 1, x => levels[y + 1][x] - levels[y][x]),
    ),
    northward: levels.map(row => List.filled_by(@width, x => row[x] - row[x + 1])),
  }
}

fn Meander.terrain(self, x: F64, y: F64) -> Terrain {
  offset = @offset(x, y)
  if offset.abs() >= 1.0 or (offset - island_offset).abs() < @island_radius(x) { return :land }
  if offset > habitat_offset { :habitat } else { :water }
}

// Returns how much water passes south of a point.
fn Meander.level(self, x: F64, y: F64) -> Int {
  // An island squeezes the water on each side of it toward the bank.
  from_island = @offset(x, y) - island_offset
  to_bank = (if from_island < 0.0 { -1.0 } else { 1.0 }) - island_offset
  radius = @island_radius(x)
  part = ((from_island.abs() - radius) / (to_bank.abs() - radius)).clamp(0.0, 1.0)

  // Bars in the bed push it from side to side, and it's fastest in the middle.
  bars = 0.12 * part * (1.0 - part) * @wave(x, 0.6) * @wave(y, 0.45)
  across = island_offset + (part + bars) * to_bank
  share = 0.5 + 0.7 * across - 0.2 * across.powi(3)
  (share * F64(@discharge)).round().to_int() else panic("a share of the discharge is finite")
}

fn Meander.offset(self, x: F64, y: F64) -> F64 {
  swing = F64(min(@breadth, (@height - @breadth) * 2 / 5))
  2.0 * (y - F64(@height) / 2.0 - swing * @wave(x, 6.0)) / F64(@breadth)
}

fn Meander.island_radius(self, x: F64) -> F64 { max(0.5 * @wave(x, 8.0).powi(2) - 0.27, 0.0) }

fn Meander.wave(self, at: F64, length_in_breadths: F64) -> F64 {
  (tau * at / (length_in_breadths * F64(@breadth))).sin()
}
