// What the survey finds out about a tile, and what that has to do with the model.

import ../flow/grid { Marks, Span, has_bit, tile_side }
import ../flow/model { Current, Model, Terrain, is_small }
import ../flow/stream { Raised, RaisedLevels, has_levels, level_of }
import ./cover { Cover, all_land }

// Its levels are always the model's own, without the file's datum. They only have the wider type so
// that a Draft can borrow them. A corner is `held` if it touches land or the rim. A corner past the
// east rim counts as held too, and repeats the level to its west.
pub data Sketch { rows: Span, levels: RaisedLevels, held: Marks, on_habitat: Marks, cover: Cover }

pub fn Sketch.blank() -> Sketch {
  no_marks: Marks = [0; tile_side]
  levels = [[Raised(0); tile_side]; tile_side]
  Sketch { rows: 1, levels, held: no_marks, on_habitat: no_marks, cover: all_land }
}

// Whether it's the sketch of the tile that starts at corner (x, y), once `climbed` rows of that
// tile's cells have been checked and crossed.
pub spec fn Sketch.is_of(self, model: Model, x: Int, y: Int, climbed: Int) -> Bool {
  opaque

  @rows == min(model.height() + 1 - y, tile_side)
    and are_marks(model, x, y, @cover, @held, @on_habitat)
    and (every row in 0..min(climbed + 1, tile_side) {
      are_levels(model, x, y + row, @levels[row])
    })
    and (every row in y..y + climbed { is_sound_row(model, x, row) })
}

pub spec fn cell_rows(model: Model, first_y: Int) -> Int {
  min(model.height() - first_y, tile_side)
}

pub spec fn are_marks(
  model: Model,
  x: Int,
  y: Int,
  cover: Cover,
  held: Marks,
  on_habitat: Marks,
) -> Bool {
  opaque

  every row in 0..tile_side {
    marks_row(model, x, y + row, :land, cover.land[row], held[row])
      and marks_row(model, x, y + row, :habitat, cover.habitat[row], on_habitat[row])
  }
}

// Whether those are a row's cells that have some terrain, and its corners that touch it.
pub spec fn marks_row(
  model: Model,
  x: Int,
  y: Int,
  terrain: Terrain,
  cells: u16,
  corners: u16,
) -> Bool {
  opaque

  every at in 0..tile_side {
    has_bit(cells, at) == (model.ground_at(x + at, y) == terrain)
      and has_bit(corners, at) == model.touches(x + at, y, terrain)
  }
}

// A level is only known to be right once every band has been found watertight.
pub spec fn are_levels(model: Model, x: Int, y: Int, levels: [Raised; tile_side]) -> Bool {
  every at in 0..tile_side { is_level(model, x + at, y, levels[at]) }
}

pub spec fn is_level(model: Model, x: Int, y: Int, level: Int) -> Bool {
  is_small(level) and (not has_levels(model) or level == level_of(model, min(x, model.width()), y))
}

pub spec fn is_sound_row(model: Model, first_x: Int, y: Int) -> Bool {
  opaque

  every x in first_x..min(first_x + tile_side, model.width() + 1) { is_sound_at(model, x, y) }
}

// Whether nothing is wrong with the cell that's northeast of a corner. The size of its east flow is
// left to the next corner.
pub spec fn is_sound_at(model: Model, x: Int, y: Int) -> Bool {
  opaque

  model.has_right_shape()
    and 0 <= x <= model.width()
    and 0 <= y < model.height()
    and is_small(model.eastward[y][x])
    and (x == model.width() or passes(model.terrain[y][x] is :land, model.current_at(x, y)))
}

pub spec fn passes(is_land: Bool, current: Current) -> Bool {
  current.balances()
    and (not is_land or current.is_still())
    and is_small(current.west)
    and is_small(current.south)
    and is_small(current.north)
}
