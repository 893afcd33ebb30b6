// Predicts a corner's level from those to its west and south in the same tile.

import ../../flow/stream { Levels }
import ../../flow/grid { Offset }
import ../../flow/model { max_flow }

// Both predict the flow across the edge that ends at a corner, coming from the south. `straight`
// says that it's the same as its western neighbor's. `curved` says that it has changed since the
// last row as that neighbor's did, which follows a bend better but magnifies the noise of rounding.
pub type Predictor = straight | curved

// A prediction adds or subtracts at most seven levels.
pub type Predicted = Int where -14 * max_flow <= it <= 14 * max_flow

// Along the tile's first row and column, each flow is predicted to be the same as the one before.
pub inline fn predict(predictor: Predictor, levels: Levels, x: Offset, y: Offset) -> Predicted {
  if x > 0 and y > 0 {
    straight = levels[y - 1][x] + rise(levels, x - 1, y)
    if predictor is :straight or y == 1 { return straight }
    return straight + rise(levels, x, y - 1) - rise(levels, x - 1, y - 1)
  }

  if x > 1 { return 2 * levels[0][x - 1] - levels[0][x - 2] }
  if y > 1 { return 2 * levels[y - 1][0] - levels[y - 2][0] }
  if x + y == 1 { levels[0][0] } else { 0 }
}

// The eastward flow across the edge that's south of a corner.
inline fn rise(levels: Levels, x: Offset, y: Offset) -> Int {
  require y > 0

  levels[y][x] - levels[y - 1][x]
}
