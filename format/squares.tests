import riverflow { Corner, compress }
import ../tests/plain
import ../tests/samples
import ./container { Container }
import ./version_1/writer

test "each square has the plain version's levels and terrain, in either format" (seed: u64) {
  (model, steps) = samples.random_river(seed)
  first = version_1.Index.of(Container.open(writer.compress(model, steps)))
  second = Index.of(Container.open(compress(model, steps)))
  first_levels = plain.levels_of(plain.rounded(model, steps))
  datum = second.level(0, 0)
  second_levels =
    plain.levels_of(plain.decoded(model, steps)).map(row => row.map(level => datum + level))
  for y in 0..=model.height() by tile_side {
    for x in 0..=model.width() by tile_side {
      tile = first.grid.tile_of(Corner { x, y })
      for (found, levels) in [
        (read_first(first, tile), first_levels),
        (read_second(second, tile), second_levels),
      ] {
        for at, row in levels[y..].first_items(tile_side) {
          expect found.levels[at].first_items(row.size - x) == row[x..].first_items(tile_side)
        }

        for at, row in model.terrain[y..].first_items(tile_side) {
          expect found.terrain[at].first_items(row.size - x) == row[x..].first_items(tile_side)
        }
      }
    }
  }
}
