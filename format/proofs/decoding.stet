// Why a decoded model is watertight, and has the file's currents and levels.

part of decoding

pub proof fn cell_is_decoded(source: Index, model: Model, x: Int, y: Int) {
  require is_decoding(source, model), 0 <= x < source.grid.width, 0 <= y < source.grid.height
  claim source.grid.fits(model)
  claim source.terrain_at(x, y) == model.terrain[y][x]
  claim source.has_current(x, y, model.current_at(x, y))

  unfold is_eastward(source, model.eastward[y], y)
  unfold is_northward(source, model.northward[y], y)
  unfold is_northward(source, model.northward[y + 1], y + 1)
}

pub proof fn decoding_is_watertight(source: Index, model: Model) {
  require is_decoding(source, model), source.holds_banks()
  claim model.is_watertight()

  prove every y in 0..model.height() {
    every x in 0..model.width() { model.is_tight_at(x, y) }
  } by {
    cell_is_decoded(source, model, x, y)
  }
}

// The decoded model counts its levels from 0 at its first corner, and the file counts them from its
// datum.
pub proof fn level_is_decoded(source: Index, model: Model, x: Int, y: Int) {
  require is_decoding(source, model)
  decreases max(x, 0) + max(y, 0)

  spec is_inside = 0 <= x <= source.grid.width and 0 <= y <= source.grid.height
  claim source.grid.fits(model)
  claim if is_inside {
    source.level_at(0, 0) is some(datum) and source.level_at(x, y) == datum + level_of(model, x, y)
  }

  cell_is_decoded(source, model, 0, 0)
  if is_inside {
    if x > 0 {
      level_is_decoded(source, model, x - 1, y)
      cell_is_decoded(source, model, x - 1, min(y, source.grid.height - 1))
    } else {
      if y > 0 {
        level_is_decoded(source, model, 0, y - 1)
        cell_is_decoded(source, model, 0, y - 1)
      }
    }
  }
}
