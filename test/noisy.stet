// Balances large rivers whose flows were rounded, with and without leaks, and prints how long each
// takes. To see the times, run `stet build test/noisy.stet`, and then tmp/noisy.

import random
import riverflow { Balanced, Cell, Corner, Leak, Model, Packed, Steps, Terrain, Tolerance }
import ../examples/meander { Meander }

type Outcome = balanced(Balanced) | leak(Leak)

fn main() {
  check_noise()
  check_pump()
  check_meander()
  check_seepage()
  check_long_ditch()
  lake = rounded(8000, 2000, _ => :water, (x, y) => ripple(x, y))
  :balanced(_) = timed("a lake", lake, 1) else panic("noise was refused")
}

fn check_noise() {
  given = river()
  var off = 0
  for y, row in given.eastward {
    for x in 0..8000 {
      off += Int(row[x] + given.northward[y][x] != row[x + 1] + given.northward[y + 1][x])
    }
  }

  if off != 980_694 { panic("{off} cells are off") }
  :balanced(balanced) = timed("noise", given, 1) else panic("noise was refused")
  Balanced { model, report } = balanced
  if report.largest_change != 1 or report.rim_change != 0 { panic("the report is {report}") }
  if riverflow.balance(given, 1) != balanced { panic("a second run gave another answer") }
  packed = Packed.open(riverflow.compress(model, Steps { water: 100, habitat: 10 }))
  carried = packed.discharge(Corner { x: 4000, y: 1250 }, Corner { x: 4000, y: 750 })
  if carried != 714_286 { panic("it carries {carried}") }
}

fn check_pump() {
  var given = river()
  pump = Cell { x: 4000, y: 1000 }
  draw(edit given, pump, 5000)
  :leak(leak) = timed("a pump", given, 1) else panic("a pump was missed")
  if leak.worst_cell != pump { panic("{leak}") }
}

// Its noise has no pattern, so some of it is only canceled far away.
fn check_meander() {
  meander = Meander {
    width: 8000,
    height: 2000,
    breadth: 550,
    discharge: 5_500_003,
    roughness: 300,
  }

  :balanced(_) =
    timed("a winding river", sevenths(meander.model()), 1) else panic("noise was refused")
}

// No cell is far off here, so water has to be moved a long way, and the river is almost too narrow
// for it.
fn check_seepage() {
  var given = river()
  seep(edit given, 0, 8000, 1100)
  :leak(_) = timed("seepage", given, 1) else panic("1100 crossed 1000 edges")
  given = river()
  seep(edit given, 0, 3000, 900)
  seep(edit given, 5000, 8000, -900)
  :balanced(Balanced { report, .. }) =
    timed("seepage that returns", given, 1) else panic("it was refused")

  // The river's 500 rows can carry 500 of it, which leaves 400 for each end, and the noise adds 2.
  if report.rim_change != 802 { panic("the report is {report}") }
}

// Each loss is made good from the far west, along a path that they all share.
fn check_long_ditch() {
  var given = rounded(4_000_000, 3, y => if y == 1 { :water } else { :land }, (_, _) => 0)
  for x in 1..4_000_000 { given.eastward[1][x] = x / 2000 - 2000 }
  :balanced(balanced) = timed("a long ditch", given, 2000) else panic("it was refused")
  if balanced.model.eastward[1].any(flow => flow != 0) { panic("the ditch isn't still") }
}

fn timed(name: Str, given: Model, tolerance: Tolerance) -> Outcome {
  start = Clock.monotonic()
  outcome = Outcome.balanced(riverflow.balance(given, tolerance)) catch Leak(leak) { :leak(leak) }
  time = Clock.monotonic() - start
  Console.print("{name}: {time.ms()} ms")
  if time > 2m { panic("it should take seconds, not minutes") }
  outcome
}

fn river() -> Model {
  rounded(
    8000,
    2000,
    y => if 750 <= y < 1250 { :water } else { :land },
    (x, y) => {
      if y <= 750 { return 0 }
      if y >= 1250 { 5_000_000 } else { 10_000 * (y - 750) + ripple(x, y) }
    },
  )
}

fn ripple(x: Int, y: Int) -> Int { (7 * x * x + 13 * y * y + x * y) % 301 }

// Each flow is a seventh of the difference of two levels.
fn rounded(
  width: Size,
  height: Size,
  terrain: fn(Int) -> Terrain,
  level: fn(Int, Int) -> Int,
) -> Model {
  sevenths(Model {
    terrain: List.filled_by(height, y => List.filled(width, terrain(y))),
    eastward: List.filled_by(height, y => {
      List.filled_by(width + 1, x => level(x, y + 1) - level(x, y))
    }),
    northward: List.filled_by(height + 1, y => {
      List.filled_by(width, x => level(x, y) - level(x + 1, y))
    }),
  })
}

// Divides each flow by 7, and rounds it to the nearest whole number.
fn sevenths(take model: Model) -> Model {
  for edit row in model.eastward { row = row.map(flow => (flow + 3).floor_div(7)) }
  for edit row in model.northward { row = row.map(flow => (flow + 3).floor_div(7)) }
  model
}

// Brings more water from the west rim to a cell, where it vanishes.
fn draw(edit model: Model, cell: Cell, amount: Int) {
  for x in 0..=cell.x { model.eastward[cell.y][x] += amount }
}

// Draws that much in all, a unit at a time, from cells between two columns.
fn seep(edit model: Model, west: Int, east: Int, total: Int) {
  var rng = random.new(u64(east))
  for _ in 0..total.abs() {
    draw(
      edit model,
      Cell { x: west + rng.below(east - west), y: 750 + rng.below(500) },
      total.sign(),
    )
  }
}
