// What's known about a tile before it's packed, and what that has to do with the model.

part proofs/sketch

import ../flow/datum as datums { datum_of }
import ../flow/grid { Marks, Offset, Span, has_bit, tile_side }
import ../flow/model { Current, Model, Terrain, is_small, max_flow }
import ../flow/rounded_model { rounded_level }
import ../flow/stream {
  Raised, RaisedLevels, Steps, has_levels, is_raised, level_of, nearest_steps,
}
import ./cover { Cover, all_land }

// A corner is `held` if it touches land or the rim. A corner past the east rim counts as held too,
// and repeats the level to its west.
pub data Sketch { rows: Span, levels: RaisedLevels, held: Marks, on_habitat: Marks, cover: Cover }

pub fn Sketch.blank() -> Sketch {
  no_marks: Marks = [0; tile_side]
  levels = [[Raised(0); tile_side]; tile_side]
  Sketch { rows: 1, levels, held: no_marks, on_habitat: no_marks, cover: all_land }
}

// Whether it's the sketch of the tile that starts at corner (x, y), once `climbed` rows of that
// tile's cells have been checked and crossed.
pub spec fn Sketch.is_of(self, model: Model, x: Int, y: Int, climbed: Int) -> Bool {
  opaque

  @rows == min(model.height() + 1 - y, tile_side)
    and are_marks(model, x, y, @cover, @held, @on_habitat)
    and (every row in 0..min(climbed + 1, tile_side) {
      are_levels(model, x, y + row, @levels[row])
    })
    and (every row in y..y + climbed { is_sound_row(model, x, row) })
}

// Adds the datum to its levels. Returns none if one of them doesn't fit.
pub fn Sketch.raised(self, datum: Raised) -> Sketch? {
  claim if result is some(sketch) { sketch.is_raised_from(self, datum) }
  claim result is not none or any y in 0..@rows {
    any x in 0..tile_side { not is_raised(@levels[y][x] + datum) }
  }

  var levels = @levels
  for y in 0..@rows {
    for x in 0..tile_side { levels[y][x] = try Raised.of(@levels[y][x] + datum) }
  }

  Sketch { ..self, levels }
}

pub spec fn Sketch.is_raised_from(self, surveyed: Sketch, datum: Int) -> Bool {
  identical(self, Sketch { ..surveyed, levels: @levels }) and every y in 0..@rows {
    every x in 0..tile_side { @levels[y][x] == surveyed.levels[y][x] + datum }
  }
}

// What the file should give for one of the tile's corners.
pub spec fn Sketch.rounded(self, steps: Steps, x: Offset, y: Offset) -> Int {
  opaque

  claim -2 * max_flow <= result <= 2 * max_flow

  step = if has_bit(@on_habitat[y], x) { steps.habitat } else { steps.water }
  if has_bit(@held[y], x) { @levels[y][x] } else { nearest_steps(@levels[y][x], step) * step }
}

// Whether it has the terrain and the rounded levels of the tile that starts at a corner.
pub spec fn Sketch.shows(self, model: Model, steps: Steps, first_x: Int, first_y: Int) -> Bool {
  opaque

  @rows == min(model.height() + 1 - first_y, tile_side) and every y in 0..@rows {
    every x in 0..min(model.width() + 1 - first_x, tile_side) {
      @shows_corner(model, steps, first_x, first_y, x, y)
    }
  }
}

pub spec fn Sketch.shows_corner(
  self,
  model: Model,
  steps: Steps,
  first_x: Int,
  first_y: Int,
  x: Offset,
  y: Offset,
) -> Bool {
  @cover.terrain(x, y) == model.ground_at(first_x + x, first_y + y)
    and (not has_levels(model)
      or @rounded(steps, x, y) == rounded_level(model, steps, first_x + x, first_y + y))
}

// A tile has 256 corners but room for 255 exact levels, so one corner has to need none. A land cell
// has one level, so in a watertight model the second or third corner of row 1 will do.
pub inline fn Sketch.has_spare_corner(self) -> Bool {
  @rows < tile_side or is_spare(@levels[1], @held[1], 1) or is_spare(@levels[1], @held[1], 2)
}

// Whether a corner needs no exact level, or shares that of the corner to its west.
pub inline fn is_spare(levels: [Raised; tile_side], held: u16, x: Offset) -> Bool {
  not has_bit(held, x) or (x > 0 and has_bit(held, x - 1) and levels[x - 1] == levels[x])
}

pub spec fn Sketch.is_dry(self, level: Int) -> Bool {
  @cover == all_land and every y in 0..tile_side {
    every x in 0..tile_side { has_bit(@held[y], x) and @levels[y][x] == level }
  }
}

pub spec fn cell_rows(model: Model, first_y: Int) -> Int {
  min(model.height() - first_y, tile_side)
}

pub spec fn are_marks(
  model: Model,
  x: Int,
  y: Int,
  cover: Cover,
  held: Marks,
  on_habitat: Marks,
) -> Bool {
  opaque

  every row in 0..tile_side {
    marks_row(model, x, y + row, :land, cover.land[row], held[row])
      and marks_row(model, x, y + row, :habitat, cover.habitat[row], on_habitat[row])
  }
}

// Whether those are a row's cells that have some terrain, and its corners that touch it.
pub spec fn marks_row(
  model: Model,
  x: Int,
  y: Int,
  terrain: Terrain,
  cells: u16,
  corners: u16,
) -> Bool {
  opaque

  every at in 0..tile_side {
    has_bit(cells, at) == (model.ground_at(x + at, y) == terrain)
      and has_bit(corners, at) == model.touches(x + at, y, terrain)
  }
}

// A level is only known to be right once every band has been found watertight.
pub spec fn are_levels(model: Model, x: Int, y: Int, levels: [Raised; tile_side]) -> Bool {
  every at in 0..tile_side { is_level(model, x + at, y, levels[at]) }
}

pub spec fn is_level(model: Model, x: Int, y: Int, level: Int) -> Bool {
  is_small(level) and (not has_levels(model) or level == level_of(model, min(x, model.width()), y))
}

pub spec fn is_sound_row(model: Model, first_x: Int, y: Int) -> Bool {
  opaque

  every x in first_x..min(first_x + tile_side, model.width() + 1) { is_sound_at(model, x, y) }
}

// Whether nothing is wrong with the cell that's northeast of a corner. The size of its east flow is
// left to the next corner.
pub spec fn is_sound_at(model: Model, x: Int, y: Int) -> Bool {
  opaque

  model.has_right_shape()
    and 0 <= x <= model.width()
    and 0 <= y < model.height()
    and is_small(model.eastward[y][x])
    and (x == model.width() or passes(model.terrain[y][x] is :land, model.current_at(x, y)))
}

pub spec fn passes(is_land: Bool, current: Current) -> Bool {
  current.balances()
    and (not is_land or current.is_still())
    and is_small(current.west)
    and is_small(current.south)
    and is_small(current.north)
}
