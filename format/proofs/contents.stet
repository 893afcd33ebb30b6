// Why a tile's corners are those of the whole decoded model.

part of contents

proof fn corner_is_decoded(file: Contents, whole: Model, x: Size, y: Size) {
  require file.decodes_to(whole), x <= file.grid().width, y <= file.grid().height

  spec level = file.datum() + stream.level_of(whole, x, y)
  claim if file is :first(tiles) {
    every river: Model {
      if tiles.is_rounding(river) and is_rounded(whole, river, tiles.steps) {
        rounded_level(river, tiles.steps, x, y) == level
          and (not whole.has(x, y) or river.ground_at(x, y) == whole.ground_at(x, y))
      }
    }
  }

  claim if file is :second(tiles) {
    tiles.level_at(x, y) == level
      and (not whole.has(x, y) or tiles.terrain_at(x, y) == whole.ground_at(x, y))
  }

  // In either format, the decoded flows add up to the levels that they came from.
  if file is :first(tiles) {
    prove every river: Model {
      if tiles.is_rounding(river) and is_rounded(whole, river, tiles.steps) {
        rounded_level(river, tiles.steps, x, y) == level
      }
    } by {
      level_is_rounded(whole, river, tiles.steps, x, y)
    }
  }

  if file is :second(tiles) {
    decoding.level_is_decoded(tiles, whole, x, y)
    if whole.has(x, y) { decoding.cell_is_decoded(tiles, whole, x, y) }
  }
}
