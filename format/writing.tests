import ../tests/plain
import ./container { Container }
import ./queries

test "every corner of a written river has the plain version's level" (seed: u64) {
  (model, steps) = plain.random_river(seed)
  source =
    Container.open(write(model, Grid { width: model.width(), height: model.height() }, steps))
  for y, row in plain.levels_of(plain.rounded(model, steps)) {
    for x, level in row { expect queries.level(source, x, y) == level }
  }
}
