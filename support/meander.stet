// Makes up a winding river with a chain of islands, in place of a solver's output. It flows east,
// and has a strip of habitat along each bank.

import math { tau }
import parallel
import random
import riverflow { Model, Terrain }

// A place across the river is an offset, from -1 at the south bank to 1 at the north bank.
const island_offset = 0.2
const habitat_offset = 0.85
const cells_per_boulder = 500

// The number of cells from bank to bank. With fewer, an island could touch a bank.
pub type Breadth = Size where it >= 8

// A bed with a `roughness` has boulders, and moves each corner's level by up to that much.
pub data Meander {
  width: Size,
  height: Size,
  breadth: Breadth,
  discharge: Int,
  roughness: Size = 0,
}

// A rough river of 4 million wet cells, on a grid of 16 million.
pub const large_river = Meander {
  width: 8000,
  height: 2000,
  breadth: 550,
  discharge: 5_500_003,
  roughness: 300,
}

type Rows<T> = List<List<T>>

pub fn Meander.model(self) -> Model {
  var terrain = parallel.filled_by(@height, y => {
    List.filled_by(@width, x => @terrain(F64(x) + 0.5, F64(y) + 0.5))
  })

  var levels = parallel.filled_by(@height + 1, y => {
    var rng = random.new(u64(y))
    List.filled_by(@width + 1, x => @bank_level(terrain, x, y) else {
      @level(F64(x), F64(y)) + rng.below(2 * @roughness + 1) - @roughness
    })
  })

  if @roughness > 0 { drop_boulders(edit terrain, edit levels) }
  eastward = parallel.filled_by(@height, y => {
    List.filled_by(@width + 1, x => levels[y + 1][x] - levels[y][x])
  })

  northward = parallel.map(levels, row => List.filled_by(@width, x => row[x] - row[x + 1]))
  Model { terrain, eastward, northward }
}

// Returns the level of any land that touches a corner.
fn Meander.bank_level(self, terrain: Rows<Terrain>, x: Int, y: Int) -> Int? {
  for row in max(y - 1, 0)..min(y + 1, @height) {
    for column in max(x - 1, 0)..min(x + 1, @width) {
      if terrain[row][column] is :land { return @level(F64(column) + 0.5, F64(row) + 0.5) }
    }
  }

  none
}

// A boulder is one cell of land, with water all around it.
fn drop_boulders(edit terrain: Rows<Terrain>, edit levels: Rows<Int>) {
  var rng = random.new(1)
  (width, height) = (terrain[0].size, terrain.size)
  for _ in 0..width * height / cells_per_boulder {
    (x, y) = (1 + rng.below(width - 2), 1 + rng.below(height - 2))
    if terrain[y - 1..y + 2].any(row => row[x - 1..x + 2].has(:land)) { continue }
    terrain[y][x] = :land
    level = (levels[y][x] + levels[y + 1][x + 1]) / 2
    levels[y][x..x + 2].fill(level)
    levels[y + 1][x..x + 2].fill(level)
  }
}

fn Meander.terrain(self, x: F64, y: F64) -> Terrain {
  offset = @offset(x, y)
  if offset.abs() >= 1.0 or (offset - island_offset).abs() < @island_radius(x) { return :land }
  if offset.abs() > habitat_offset { :habitat } else { :water }
}

// Returns how much water passes south of a point.
fn Meander.level(self, x: F64, y: F64) -> Int {
  // An island squeezes the water on each side of it toward the bank.
  from_island = @offset(x, y) - island_offset
  to_bank = (if from_island < 0.0 { -1.0 } else { 1.0 }) - island_offset
  radius = @island_radius(x)
  part = ((from_island.abs() - radius) / (to_bank.abs() - radius)).clamp(0.0, 1.0)

  // Bars in the bed push it from side to side, and it's fastest in the middle.
  bars = 0.12 * part * (1.0 - part) * @wave(x, 0.6) * @wave(y, 0.45)
  across = island_offset + (part + bars) * to_bank
  share = 0.5 + 0.7 * across - 0.2 * across.powi(3)
  (share * F64(@discharge)).round().to_int() else panic("a share of the discharge is finite")
}

fn Meander.offset(self, x: F64, y: F64) -> F64 {
  swing = F64(min(@breadth, (@height - @breadth) * 2 / 5))
  2.0 * (y - F64(@height) / 2.0 - swing * @wave(x, 6.0)) / F64(@breadth)
}

fn Meander.island_radius(self, x: F64) -> F64 { max(0.5 * @wave(x, 8.0).powi(2) - 0.27, 0.0) }

fn Meander.wave(self, at: F64, length_in_breadths: F64) -> F64 {
  (tau * at / (length_in_breadths * F64(@breadth))).sin()
}
