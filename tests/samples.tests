// Rivers, steps and sheets for the tests to try.

import random
import riverflow { Cell, Model, Sheet, Steps, Terrain }
import ./plain { Rows, model_of }

pub const usual = Steps { water: 100, habitat: 10 }

pub fn sheet_at(x: Int, y: Int, width: Int, height: Int) -> Sheet {
  Sheet { southwest: Cell { x, y }, width, height }
}

// Returns a sheet around one of a grid's cells. It reaches a random way on each side, which is
// under 2^`most_bits`.
pub fn random_sheet(edit rng: random.Rng, width: Int, height: Int, most_bits: Size) -> Sheet {
  (x, y) = (rng.below(width), rng.below(height))
  reach = List.filled_by(4, _ => rng.below(1 << rng.below(most_bits + 1)))
  sheet_at(x - reach[0], y - reach[1], reach[0] + 1 + reach[2], reach[1] + 1 + reach[3])
}

pub fn still(terrain: List<List<Terrain>>) -> Model {
  model_of(terrain, List.filled(terrain.size + 1, List.filled(terrain[0].size + 1, 0)))
}

// One row of water between two banks, with those eastward flows.
pub fn ditch(flows: List<Int>) -> Model {
  var model = still([Terrain.land, :water, :land].map(kind => List.filled(flows.size - 1, kind)))
  model.eastward[1] = flows
  model
}

// Returns a sound model with rocks, islands and habitat. Its sides often end near a tile's edge.
pub fn random_river(seed: u64) -> (Model, Steps) {
  var rng = random.new(seed)
  sides = [1, 2, 7, 15, 16, 17, 31, 32, 33, 40, 50]
  (width, height) = (sides[rng.below(sides.size)], sides[rng.below(sides.size)])
  kinds = [Terrain.water, :land, :habitat]
  var terrain = List.filled(height, List.filled(width, kinds[rng.below(4) % 3]))
  for _ in 0..rng.below(12) {
    (middle_x, middle_y, kind) = (rng.below(width), rng.below(height), kinds[rng.below(3)])
    (radius, is_speckled) = (rng.below(1 + rng.below(24)), rng.below(4) == 0)
    for y, edit row in terrain {
      for x, edit cell in row {
        is_inside = (x - middle_x).pow(2) + (y - middle_y).pow(2) <= radius * radius
        if is_inside and not (is_speckled and rng.below(4) > 0) { cell = kind }
      }
    }
  }

  roughness = [1, 30, 5000, riverflow.max_flow / 2][rng.below(4)]
  (slope, twist) = (rng.below(2001) - 1000, rng.below(201) - 100)
  var levels = List.filled_by(height + 1, y => {
    List.filled_by(width + 1, x => slope * y + twist * x * y + rng.below(roughness))
  })

  flatten_land(terrain, edit levels)
  water = [1, 2, 7, 100, 4096, 1_000_003][rng.below(6)]
  (model_of(terrain, levels), Steps { water, habitat: 1 + rng.below(1 + water / 4) })
}

// Returns a river that winds through dry land, with rocks, and habitat along its banks. `flow` is
// about what crosses each edge.
pub fn winding_river(width: Size, height: Size, flow: Int) -> Model {
  var rng = random.new(1)
  south_bank = List.filled_by(width + 1, x => 18 + (x / 5 % 40 - 20).abs())
  terrain = List.filled_by(height, y => List.filled_by(width, x => match y - south_bank[x] {
    0..=2 | 22..=24 => Terrain.habitat
    3..=21 => if rng.below(100) == 0 { :land } else { :water }
    else => :land
  }))

  var levels = List.filled_by(height + 1, y => List.filled_by(width + 1, x => {
    flow * (y - south_bank[x]).clamp(0, 25) + rng.below(1 + flow / 20)
  }))

  flatten_land(terrain, edit levels)
  model_of(terrain, levels)
}

// The example in README.md, once it's balanced.
pub fn island() -> Model {
  Model {
    terrain: [
      [:water, :water, :water, :habitat],
      [:water, :land, :water, :water],
      [:water, :water, :water, :water],
    ],
    eastward: [[300, 333, 333, 314, 300], [400, 0, 0, 262, 400], [300, 667, 667, 424, 300]],
    northward: [[0, 0, 0, 0], [-33, 0, 19, 14], [367, 0, -243, -124], [0, 0, 0, 0]],
  }
}

fn creek_bank(x: Int) -> Int { 4 + (x % 160 - 80).abs() / 4 }

pub fn creek() -> Model {
  terrain = List.filled_by(40, y => List.filled_by(640, x => match y - creek_bank(x) {
    0..=2 => Terrain.habitat
    3..=11 => :water
    else => :land
  }))

  model_of(terrain, List.filled_by(41, y => List.filled_by(641, x => creek_level(x, y))))
}

fn creek_level(x: Int, y: Int) -> Int {
  (west, east) = (creek_bank(max(x - 1, 0)), creek_bank(min(x, 639)))
  if y <= max(west, east) { return 0 }
  if y >= min(west, east) + 12 { return 120_000 }
  10_000 * (y - max(west, east)) + (7 * x * x + 13 * y * y + x * y) % 301
}

// Gives all the corners of each piece of land one level.
fn flatten_land(terrain: List<List<Terrain>>, edit levels: Rows) {
  var unvisited = terrain.map(row => row.map(cell => cell == :land))
  for first_y in 0..terrain.size {
    for first_x in 0..terrain[0].size {
      level = levels[first_y][first_x]
      var waiting: List<(Int, Int)> = [(first_x, first_y)]
      while waiting.pop() is some((x, y)) {
        if not (unvisited.get(y) is some(row) and row.get(x) == true) { continue }
        unvisited[y][x] = false
        for corner in 0..4 { levels[y + corner / 2][x + corner % 2] = level }
        for neighbor in 0..9 { waiting.push((x + neighbor % 3 - 1, y + neighbor / 3 - 1)) }
      }
    }
  }
}
