// Makes up straight rivers and lakes, and the faults that balancing has to mend in them.

import riverflow { Cell, Model, Terrain }

// All water, with an even flow to the east.
pub fn lake(width: Size, height: Size) -> Model {
  Model {
    terrain: List.filled(height, List.filled(width, Terrain.water)),
    eastward: List.filled(height, List.filled(width + 1, 10_000)),
    northward: List.filled(height + 1, List.filled(width, 0)),
  }
}

// A straight river of 4 million wet cells, whose flows were rounded.
pub fn rounded_river() -> Model {
  rounded_from_levels(
    8000,
    2000,
    y => if 750 <= y < 1250 { :water } else { :land },
    (x, y) => {
      if y <= 750 { return 0 }
      if y >= 1250 { 5_000_000 } else { 10_000 * (y - 750) + ripple(x, y) }
    },
  )
}

pub fn ripple(x: Int, y: Int) -> Int { (7 * x * x + 13 * y * y + x * y) % 301 }

// Each flow is a seventh of the difference of two levels.
pub fn rounded_from_levels(
  width: Size,
  height: Size,
  terrain: fn(Int) -> Terrain,
  level: fn(Int, Int) -> Int,
) -> Model {
  sevenths(Model {
    terrain: List.filled_by(height, y => List.filled(width, terrain(y))),
    eastward: List.filled_by(height, y => {
      List.filled_by(width + 1, x => level(x, y + 1) - level(x, y))
    }),
    northward: List.filled_by(height + 1, y => {
      List.filled_by(width, x => level(x, y) - level(x + 1, y))
    }),
  })
}

// Divides each flow by 7, and rounds it to the nearest whole number.
pub fn sevenths(take model: Model) -> Model {
  for edit row in model.eastward { row = row.map(flow => (flow + 3).floor_div(7)) }
  for edit row in model.northward { row = row.map(flow => (flow + 3).floor_div(7)) }
  model
}

// Brings more water from the west rim to a cell, where it vanishes.
pub fn add_pump(edit model: Model, cell: Cell, amount: Int) {
  for x in 0..=cell.x { model.eastward[cell.y][x] += amount }
}
