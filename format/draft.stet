// A tile that's ready to be packed. It's a sketch with the file's datum added to its levels.

part proofs/draft

import ../flow/datum as datums { datum_of }
import ../flow/grid { Marks, Offset, Span, has_bit, tile_side }
import ../flow/model { Model, max_flow }
import ../flow/rounded_model { rounded_level }
import ../flow/stream {
  Raised, RaisedLevels, Steps, has_levels, is_raised, level_of, nearest_steps,
}
import ./cover { Cover, all_land }
import ./sketch { Sketch, cell_rows }

pub data Draft {
  rows: Span,
  levels: read RaisedLevels,
  held: Marks,
  on_habitat: Marks,
  cover: Cover,
}

// Returns a sketch's levels with the datum added, or none if one of them doesn't fit.
pub fn raised_levels(sketch: Sketch, datum: Raised) -> RaisedLevels? {
  claim if result is some(levels) { are_raised(levels, sketch, datum) }
  claim result is not none or any y in 0..sketch.rows {
    any x in 0..tile_side { not is_raised(sketch.levels[y][x] + datum) }
  }

  var levels = sketch.levels
  for y in 0..sketch.rows {
    for x in 0..tile_side { levels[y][x] = try Raised.of(sketch.levels[y][x] + datum) }
  }

  levels
}

pub spec fn are_raised(levels: RaisedLevels, sketch: Sketch, datum: Int) -> Bool {
  every y in 0..sketch.rows {
    every x in 0..tile_side { levels[y][x] == sketch.levels[y][x] + datum }
  }
}

// `levels` are the sketch's, with the datum added.
pub inline fn Draft.of(sketch: Sketch, levels: RaisedLevels) -> Draft {
  Sketch { rows, held, on_habitat, cover, .. } = sketch
  Draft { rows, levels, held, on_habitat, cover }
}

pub spec fn Draft.is_raised_from(self, sketch: Sketch, datum: Int) -> Bool {
  identical(self, Draft.of(sketch, @levels)) and are_raised(@levels, sketch, datum)
}

// What the file should give for one of the tile's corners.
pub spec fn Draft.rounded(self, steps: Steps, x: Offset, y: Offset) -> Int {
  opaque

  claim -2 * max_flow <= result <= 2 * max_flow

  step = if has_bit(@on_habitat[y], x) { steps.habitat } else { steps.water }
  if has_bit(@held[y], x) { @levels[y][x] } else { nearest_steps(@levels[y][x], step) * step }
}

// Whether it has the terrain and the rounded levels of the tile that starts at a corner.
pub spec fn Draft.shows(self, model: Model, steps: Steps, first_x: Int, first_y: Int) -> Bool {
  opaque

  @rows == min(model.height() + 1 - first_y, tile_side) and every y in 0..@rows {
    every x in 0..min(model.width() + 1 - first_x, tile_side) {
      @shows_corner(model, steps, first_x, first_y, x, y)
    }
  }
}

pub spec fn Draft.shows_corner(
  self,
  model: Model,
  steps: Steps,
  first_x: Int,
  first_y: Int,
  x: Offset,
  y: Offset,
) -> Bool {
  @cover.terrain(x, y) == model.ground_at(first_x + x, first_y + y)
    and (not has_levels(model)
      or @rounded(steps, x, y) == rounded_level(model, steps, first_x + x, first_y + y))
}

// A tile has 256 corners but room for 255 exact levels, so one corner has to need none. A land cell
// has one level, so in a watertight model the second or third corner of row 1 will do.
pub inline fn Draft.has_spare_corner(self) -> Bool {
  @rows < tile_side or is_spare(@levels[1], @held[1], 1) or is_spare(@levels[1], @held[1], 2)
}

// Whether a corner needs no exact level, or shares that of the corner to its west.
pub inline fn is_spare(levels: [Raised; tile_side], held: u16, x: Offset) -> Bool {
  not has_bit(held, x) or (x > 0 and has_bit(held, x - 1) and levels[x - 1] == levels[x])
}

pub spec fn Draft.is_dry(self, level: Int) -> Bool {
  @cover == all_land and every y in 0..tile_side {
    every x in 0..tile_side { has_bit(@held[y], x) and @levels[y][x] == level }
  }
}
