// Why the decoding of a rounded model has flows that are close to the exact ones.

part of riverflow

proof fn decoding_is_close(tiles: Index, decoded: Model, river: Model, steps: Steps) {
  require round_trip.is_rounding(tiles, river, steps), decoding.is_decoding(tiles, decoded)
  claim is_close(decoded, river, steps)

  prove every y in 0..river.height() {
    every x in 0..river.width() {
      decoded.terrain[y][x] == river.terrain[y][x]
        and is_within(
          decoded.current_at(x, y),
          river.current_at(x, y),
          step_for(river.terrain[y][x], steps),
        )
    }
  } by {
    cell_is_close(tiles, decoded, river, steps, x, y)
  }
}

proof fn cell_is_close(tiles: Index, decoded: Model, river: Model, steps: Steps, x: Int, y: Int) {
  require round_trip.is_rounding(tiles, river, steps), decoding.is_decoding(tiles, decoded)
  require tiles.grid.fits(decoded), river.has(x, y)

  spec step = step_for(river.terrain[y][x], steps)
  claim decoded.terrain[y][x] == river.terrain[y][x]
  claim is_within(decoded.current_at(x, y), river.current_at(x, y), step)

  decoding.cell_is_decoded(tiles, decoded, x, y)
  round_trip.cell_is_rounded(tiles, river, steps, x, y)
  stream.flows_are_differences(river, x, y)
}
