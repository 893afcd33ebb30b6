// Says which model a file in either format stands for, so that a sheet can be compared with it.

part of riverflow

spec fn Packed.decodes_to(self, whole: Model) -> Bool {
  opaque

  claim if result { stream.has_levels(whole) and @grid.fits(whole) }

  stream.has_levels(whole) and @grid.fits(whole) and match @contents {
    :first(tiles) => any river: Model {
      tiles.is_rounding(river) and is_rounded(whole, river, tiles.steps)
    }
    :second(tiles) => decoding.is_decoding(tiles, whole)
  }
}

// The level that the file gives corner (0, 0).
spec fn Packed.datum(self) -> Int {
  match @contents {
    :first(tiles) => if version_1.level(tiles, Corner { x: 0, y: 0 }) returns level {
      level
    } else {
      0
    }
    :second(tiles) => tiles.level_at(0, 0) else 0
  }
}

spec fn Packed.is_readable(self) -> Bool {
  match @contents {
    :first(tiles) => tiles.is_any_rounding()
    :second(tiles) => tiles.is_readable()
  }
}

proof fn corner_is_decoded(packed: Packed, whole: Model, x: Size, y: Size) {
  require packed.decodes_to(whole), x <= packed.grid.width, y <= packed.grid.height

  spec level = packed.datum() + stream.level_of(whole, x, y)
  claim if packed.contents is :first(tiles) {
    every river: Model {
      if tiles.is_rounding(river) and is_rounded(whole, river, tiles.steps) {
        rounded_level(river, tiles.steps, x, y) == level
          and (not whole.has(x, y) or river.ground_at(x, y) == whole.ground_at(x, y))
      }
    }
  }

  claim if packed.contents is :second(tiles) {
    tiles.level_at(x, y) == level
      and (not whole.has(x, y) or tiles.terrain_at(x, y) == whole.ground_at(x, y))
  }

  // In either format, the decoded flows add up to the levels that they came from.
  if packed.contents is :first(tiles) {
    prove every river: Model {
      if tiles.is_rounding(river) and is_rounded(whole, river, tiles.steps) {
        rounded_level(river, tiles.steps, x, y) == level
      }
    } by {
      level_is_rounded(whole, river, tiles.steps, x, y)
    }
  }

  if packed.contents is :second(tiles) {
    decoding.level_is_decoded(tiles, whole, x, y)
    if whole.has(x, y) { decoding.cell_is_decoded(tiles, whole, x, y) }
  }
}
