// Why a model's file gives the same answers in either format: the model and the steps decide them.

part of riverflow

proof fn discharge_is_rounded(
  packed: Packed,
  river: Model,
  steps: Steps,
  left: Corner,
  right: Corner,
) {
  require packed.is_rounding_of(river, steps)
  claim if not river.has_corner(left) {
    packed.discharge(left, right) fails OutsideGrid(place)
      and (place.x, place.y) == (left.x, left.y)
  } else if not river.has_corner(right) {
    packed.discharge(left, right) fails OutsideGrid(place)
      and (place.x, place.y) == (right.x, right.y)
  } else {
    packed.discharge(left, right)
      == rounded_level(river, steps, left.x, left.y) - rounded_level(river, steps, right.x, right.y)
  }

  // Version 1's reader claims this itself. In version 2, each end needs the lemma.
  if packed.contents is :second(tiles) {
    if river.has_corner(left) {
      round_trip.corner_is_rounded(tiles, river, steps, left.x, left.y)
    }

    if river.has_corner(right) {
      round_trip.corner_is_rounded(tiles, river, steps, right.x, right.y)
    }
  }
}

proof fn current_is_rounded(packed: Packed, river: Model, steps: Steps, cell: Cell) {
  require packed.is_rounding_of(river, steps)
  claim if river.has(cell.x, cell.y) {
    is_rounded_current(packed.current(cell), river, steps, cell.x, cell.y)
  } else {
    packed.current(cell) fails OutsideGrid(place) and (place.x, place.y) == (cell.x, cell.y)
  }

  // Version 1's reader claims this itself. Version 2 needs the lemma.
  if packed.contents is :second(tiles) and river.has(cell.x, cell.y) {
    round_trip.cell_is_rounded(tiles, river, steps, cell.x, cell.y)
  }
}

proof fn decoding_is_rounded(tiles: Index, decoded: Model, river: Model, steps: Steps) {
  require round_trip.is_rounding(tiles, river, steps), decoding.is_decoding(tiles, decoded)
  claim is_rounded(decoded, river, steps)

  prove tiles.grid.fits(decoded)
  prove every y, row in decoded.terrain {
    every x, cell in row { cell == river.ground_at(x, y) }
  } by {
    round_trip.corner_is_rounded(tiles, river, steps, x, y)
  }

  prove every y, row in decoded.eastward { is_rounded_eastward(row, river, steps, y) }
  prove every y, row in decoded.northward { is_rounded_northward(row, river, steps, y) }
}
