// Makes up the smooth error that a solver leaves if it stops short.

import math { tau }
import riverflow { Model }

// A wave of up to `size`, which repeats so many times across the grid. `shift` is in radians.
pub data Error { size: Int, repeats: F64 = 1.0, shift: F64 = 0.0 }

// Adds the error to each flow that isn't across a bank.
pub fn Error.added_to(self, take model: Model) -> Model {
  (width, height) = (model.width(), model.height())
  (across, up) = (@angles(width), @angles(height))
  for y, (sin_v, cos_v) in up {
    for x, (sin_u, cos_u) in across {
      if is_land(model, x, y) { continue }
      if y < height and not is_land(model, x - 1, y) {
        model.eastward[y][x] += @times(sin_u * cos_v)
      }

      if x < width and not is_land(model, x, y - 1) {
        model.northward[y][x] += @times(cos_u * sin_v)
      }
    }
  }

  model
}

// The sine and the cosine at each corner along one side.
fn Error.angles(self, cells: Size) -> List<(F64, F64)> {
  List.filled_by(cells + 1, at => {
    angle = @shift + @repeats * tau * F64(at) / F64(cells)
    (angle.sin(), angle.cos())
  })
}

fn Error.times(self, part: F64) -> Int {
  (F64(@size) * part).round().to_int() else panic("an error is finite")
}

fn is_land(model: Model, x: Int, y: Int) -> Bool {
  model.terrain.get(y) is some(row) and row.get(x) == :land
}
