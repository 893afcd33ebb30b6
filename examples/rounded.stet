// Makes up large rivers whose flows were rounded, and times how long they take to balance.

import riverflow { Balanced, Cell, Leak, Model, Terrain, Tolerance }

pub type Outcome = balanced(Balanced) | leak(Leak)

pub fn timed(name: Str, given: Model, tolerance: Tolerance) -> Outcome {
  start = Clock.monotonic()
  outcome = Outcome.balanced(riverflow.balance(given, tolerance)) catch Leak(leak) { :leak(leak) }
  time = Clock.monotonic() - start
  Console.print("{name}: {time.ms()} ms")
  if time > 2m { panic("it should take seconds, not minutes") }
  outcome
}

pub fn river() -> Model {
  from_levels(
    8000,
    2000,
    y => if 750 <= y < 1250 { :water } else { :land },
    (x, y) => {
      if y <= 750 { return 0 }
      if y >= 1250 { 5_000_000 } else { 10_000 * (y - 750) + ripple(x, y) }
    },
  )
}

pub fn ripple(x: Int, y: Int) -> Int { (7 * x * x + 13 * y * y + x * y) % 301 }

// Each flow is a seventh of the difference of two levels.
pub fn from_levels(
  width: Size,
  height: Size,
  terrain: fn(Int) -> Terrain,
  level: fn(Int, Int) -> Int,
) -> Model {
  sevenths(Model {
    terrain: List.filled_by(height, y => List.filled(width, terrain(y))),
    eastward: List.filled_by(height, y => {
      List.filled_by(width + 1, x => level(x, y + 1) - level(x, y))
    }),
    northward: List.filled_by(height + 1, y => {
      List.filled_by(width, x => level(x, y) - level(x + 1, y))
    }),
  })
}

// Divides each flow by 7, and rounds it to the nearest whole number.
pub fn sevenths(take model: Model) -> Model {
  for edit row in model.eastward { row = row.map(flow => (flow + 3).floor_div(7)) }
  for edit row in model.northward { row = row.map(flow => (flow + 3).floor_div(7)) }
  model
}

// Brings more water from the west rim to a cell, where it vanishes.
pub fn draw(edit model: Model, cell: Cell, amount: Int) {
  for x in 0..=cell.x { model.eastward[cell.y][x] += amount }
}
