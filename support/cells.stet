// Reads a model's cells for the tests and the scripts, without the package's help.

import riverflow { Model }

// The flows across a cell's west, east, south and north edges.
pub fn edges(model: Model, x: Int, y: Int) -> [Int; 4] {
  [model.eastward[y][x], model.eastward[y][x + 1], model.northward[y][x], model.northward[y + 1][x]]
}
