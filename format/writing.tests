import ../tests/plain
import ../tests/samples
import ./container { Container }
import ./index { Index }

test "every corner of a written river has the plain version's level" (seed: u64) {
  (model, steps) = samples.random_river(seed)
  bytes = write(model, Grid { width: model.width(), height: model.height() }, steps)
  source = Index.of(Container.open(bytes))
  decoded = plain.decoded(model, steps)
  datum = if plain.needs_a_datum(model, steps) { source.level(0, 0) } else { 0 }
  for y, row in plain.levels_of(decoded) {
    for x, level in row { expect source.level(x, y) == datum + level }
  }
}
