// Turns a stream function back into a model, one row of cells at a time.

import ./model { Model, Terrain }
import ./stream { Level }

// `levels` are those of the corners along the north side of the last row.
pub type Rebuilder { model: Model, levels: List<Level> }

// Levels that would send water over land.
pub data Leak {}

// Starts from the levels along the south rim.
pub fn Rebuilder.new(levels: [Level]) -> Rebuilder {
  require levels.size > 1

  Rebuilder { model: Model { terrain: [], eastward: [], northward: [northward(levels)] }, levels }
}

// Adds a row of cells, given the levels along its north side.
pub fn Rebuilder.add_row(edit self, terrain: [Terrain], levels: [Level]) fails Leak {
  require levels.size == @levels.size, terrain.size == levels.size - 1

  if not keeps_land_dry(terrain, @levels, levels) { fail Leak {} }
  @model.terrain.push(terrain)
  @model.eastward.push(differences(levels, @levels))
  @model.northward.push(northward(levels))
  @levels.copy_from(levels)
}

pub fn Rebuilder.finish(take self) -> Model { @model }

fn northward(levels: [Level]) -> List<Int> {
  require levels.size > 0

  differences(levels[..levels.size - 1], levels[1..])
}

simd fn differences(left: [Level], right: [Level]) -> List<Int> {
  require left.size == right.size

  List.filled_by(left.size, x => left[x] - right[x])
}

// Whether the four corners of each land cell have one level.
simd fn keeps_land_dry(terrain: [Terrain], south: [Level], north: [Level]) -> Bool {
  require south.size == terrain.size + 1, north.size == south.size

  var leaks = 0
  for x in 0..terrain.size {
    is_uneven = (south[x] != south[x + 1]) | (south[x] != north[x]) | (south[x] != north[x + 1])
    leaks += Int((terrain[x] == :land) & is_uneven)
  }

  leaks == 0
}
