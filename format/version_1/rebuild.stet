// Turns a stream function back into a model, one row of cells at a time.

import ../../flow/model { Model, Terrain }
import ../../flow/rounded_model { has_rounded_rows, land_stays_level, rounded_level }
import ../../flow/stream { Level, Steps, has_levels }

// `levels` are those of the corners along the north side of the last row.
pub type Rebuilder { model: Model, levels: List<Level> }
  claim @levels.size > 1
  claim @model.eastward.size == @model.height() and @model.northward.size == @model.height() + 1
  claim every row in @model.terrain { row.size == @width() }
  claim every row in @model.eastward { row.size == @width() + 1 }
  claim every row in @model.northward { row.size == @width() }
  claim every x in 0..@width() {
    @model.northward[@model.height()][x] == @levels[x] - @levels[x + 1]
  }
  claim @model.height() == 0 or @model.is_watertight()

pub spec fn Rebuilder.width(self) -> Int { @levels.size - 1 }

pub spec fn Rebuilder.height(self) -> Int { @model.height() }

// Whether the rows so far are those of `source`, once it's rounded.
pub spec fn Rebuilder.follows(self, source: Model, steps: Steps) -> Bool {
  opaque

  has_levels(source)
    and source.width() == @width()
    and has_rounded_rows(@model, source, steps)
    and are_levels(@levels, source, steps, @height())
}

pub spec fn are_levels(levels: [Level], source: Model, steps: Steps, y: Int) -> Bool {
  every x, level in levels { level == rounded_level(source, steps, x, y) }
}

// Whether those are row y of the cells, and the levels along its north side.
pub spec fn is_row(
  terrain: [Terrain],
  levels: [Level],
  source: Model,
  steps: Steps,
  y: Int,
) -> Bool {
  opaque

  y < source.height()
    and are_levels(levels, source, steps, y + 1)
    and every x, cell in terrain { cell == source.ground_at(x, y) }
}

// Levels that would send water over land.
pub data FloodedLand {}

// Starts from the levels along the south rim.
pub fn Rebuilder.new(levels: [Level]) -> Rebuilder {
  require levels.size > 1
  claim result.width() == levels.size - 1 and result.height() == 0
  claim every source: Model {
    every steps: Steps {
      if has_levels(source)
          and source.width() == result.width()
          and are_levels(levels, source, steps, 0) {
        result.follows(source, steps)
      }
    }
  }

  Rebuilder { model: Model { terrain: [], eastward: [], northward: [northward(levels)] }, levels }
}

// Adds a row of cells, given the levels along its north side.
pub fn Rebuilder.add_row(edit self, terrain: [Terrain], levels: [Level]) fails FloodedLand {
  require levels.size == @levels.size, terrain.size == levels.size - 1
  claim @width() == old @width()
  claim if succeeds { @height() == old @height() + 1 }
  claim every source: Model {
    every steps: Steps {
      if (old self).follows(source, steps)
          and is_row(terrain, levels, source, steps, old @height()) {
        succeeds and @follows(source, steps)
      }
    }
  }

  prove every source: Model {
    every steps: Steps {
      if @follows(source, steps) and is_row(terrain, levels, source, steps, @height()) {
        has_dry_land(terrain, @levels, levels)
      }
    }
  } by {
    prove every x, cell in terrain { cell is not :land or is_flat(@levels, levels, x) } by {
      land_stays_level(source, steps, x, @height())
    }
  }

  if not keeps_land_dry(terrain, @levels, levels) { fail FloodedLand {} }
  @model.terrain.push(terrain)
  @model.eastward.push(differences(levels, @levels))
  @model.northward.push(northward(levels))
  @levels.copy_from(levels)
}

pub fn Rebuilder.finish(take self) -> Model {
  claim if @height() > 0 { result.is_watertight() }
  claim every source: Model {
    every steps: Steps {
      if @follows(source, steps) { has_rounded_rows(result, source, steps) }
    }
  }

  @model
}

fn northward(levels: [Level]) -> List<Int> {
  require levels.size > 0

  differences(levels[..levels.size - 1], levels[1..])
}

simd fn differences(left: [Level], right: [Level]) -> List<Int> {
  require left.size == right.size
  claim result.size == left.size and every x, flow in result { flow == left[x] - right[x] }

  List.filled_by(left.size, x => left[x] - right[x])
}

// Whether the four corners of each land cell have one level.
simd fn keeps_land_dry(terrain: [Terrain], south: [Level], north: [Level]) -> Bool {
  require south.size == terrain.size + 1, north.size == south.size
  claim result == has_dry_land(terrain, south, north)

  var leaks = 0
  for x in 0..terrain.size {
    is_uneven = (south[x] != south[x + 1]) | (south[x] != north[x]) | (south[x] != north[x + 1])
    leaks += Int((terrain[x] == :land) & is_uneven)
  }

  leaks == 0
}

spec fn has_dry_land(terrain: [Terrain], south: [Level], north: [Level]) -> Bool {
  opaque

  require south.size == terrain.size + 1, north.size == south.size

  every x, cell in terrain { cell is not :land or is_flat(south, north, x) }
}

spec fn is_flat(south: [Level], north: [Level], x: Int) -> Bool {
  require 0 <= x < south.size - 1, north.size == south.size

  south[x] == south[x + 1] and south[x] == north[x] and south[x] == north[x + 1]
}
