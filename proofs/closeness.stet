// Why the decoding of a rounded model has flows that are close to the exact ones.

part of riverflow

proof fn decoding_is_close(decoded: Model, river: Model, steps: Steps) {
  require stream.has_levels(river), is_rounded(decoded, river, steps)
  claim is_close(decoded, river, steps)

  prove every y in 0..river.height() {
    every x in 0..river.width() {
      decoded.terrain[y][x] == river.terrain[y][x]
        and is_within(
          decoded.current_at(x, y),
          river.current_at(x, y),
          step_for(river.terrain[y][x], steps),
        )
    }
  } by {
    cell_is_close(decoded, river, steps, x, y)
  }
}

proof fn cell_is_close(decoded: Model, river: Model, steps: Steps, x: Int, y: Int) {
  require stream.has_levels(river), is_rounded(decoded, river, steps), river.has(x, y)

  spec step = step_for(river.terrain[y][x], steps)
  claim decoded.terrain[y][x] == river.terrain[y][x]
  claim is_within(decoded.current_at(x, y), river.current_at(x, y), step)

  stream.flows_are_differences(river, x, y)
}
