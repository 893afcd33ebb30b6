// Makes up the smooth error that a solver leaves if it stops short, and times how long it takes to
// balance.

import math { tau }
import riverflow { Model, Report, Terrain, Tolerance }

// All water, with an even flow to the east.
pub fn lake(width: Size, height: Size) -> Model {
  Model {
    terrain: List.filled(height, List.filled(width, Terrain.water)),
    eastward: List.filled(height, List.filled(width + 1, 10_000)),
    northward: List.filled(height + 1, List.filled(width, 0)),
  }
}

// A wave of up to `size`, which repeats so many times across the grid. `shift` is in radians.
pub data Error { size: Int, repeats: F64 = 1.0, shift: F64 = 0.0 }

// Adds the error to each flow that isn't across a bank.
fn Error.added_to(self, take model: Model) -> Model {
  (width, height) = (model.width(), model.height())
  (across, up) = (@angles(width), @angles(height))
  for y, (sin_v, cos_v) in up {
    for x, (sin_u, cos_u) in across {
      if is_land(model, x, y) { continue }
      if y < height and not is_land(model, x - 1, y) {
        model.eastward[y][x] += @times(sin_u * cos_v)
      }

      if x < width and not is_land(model, x, y - 1) {
        model.northward[y][x] += @times(cos_u * sin_v)
      }
    }
  }

  model
}

// The sine and the cosine at each corner along one side.
fn Error.angles(self, cells: Size) -> List<(F64, F64)> {
  List.filled_by(cells + 1, at => {
    angle = @shift + @repeats * tau * F64(at) / F64(cells)
    (angle.sin(), angle.cos())
  })
}

fn Error.times(self, part: F64) -> Int {
  (F64(@size) * part).round().to_int() else panic("an error is finite")
}

fn is_land(model: Model, x: Int, y: Int) -> Bool {
  model.terrain.get(y) is some(row) and row.get(x) == :land
}

// A model with no error, and how long that takes to balance.
pub type Trial { name: Text, sound: Model, usual: Duration }

pub fn Trial.new(name: Str, take sound: Model) -> Trial {
  (_, usual) = timed(sound, 1)
  Console.print("{name} with no error: {usual.ms()} ms")
  Trial { name, sound, usual }
}

// Panics if the error makes balancing take over ten times as long. The machine may be busy, so a
// slow run gets two more tries, each beside a fresh time for no error.
pub fn Trial.run(self, error: Error, tolerance: Tolerance) -> Report {
  given = error.added_to(@sound)
  for attempt in 0..3 {
    usual = if attempt == 0 { @usual } else { timed(@sound, 1).1 }
    (report, time) = timed(given, tolerance)
    Console.print("{@name} with {error} and a tolerance of {tolerance}: {time.ms()} ms")
    if time <= usual * 10 { return report }
  }

  panic("it should take at most ten times as long as with no error")
}

fn timed(given: Model, tolerance: Tolerance) -> (Report, Duration) {
  start = Clock.monotonic()
  balanced = riverflow.balance(given, tolerance) catch reason { panic("{reason}") }
  (balanced.report, Clock.monotonic() - start)
}
