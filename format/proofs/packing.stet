// Why a packed tile has each corner's rounded level.

part of packing

proof fn bits_of_both(left: u16, right: u16) {
  claim every x in 0..tile_side {
    has_bit(left & right, x) == (has_bit(left, x) and has_bit(right, x))
      and has_bit(left & ~right, x) == (has_bit(left, x) and not has_bit(right, x))
  }
}

proof fn bits_of_the_free(held: u16, on_habitat: u16, x: Offset) {
  claim has_bit(~held, x) != has_bit(held, x)
  claim has_bit(held, x)
    or if has_bit(on_habitat, x) { ~held & on_habitat != 0 } else { ~held & ~on_habitat != 0 }
}

proof fn every_corner_is_encoded(
  sketch: Sketch,
  steps: Steps,
  water: Water,
  of_water: Misses,
  header: Header,
  exact: [Level],
  misses: Misses,
) {
  require water.gives(of_water, sketch, steps)
  require lists_rows(exact.reversed(), water.least, sketch, sketch.rows, of_water, misses)
  require header.base == water.least - exact.size, water.most - header.base < 1 << header.width
  require header.unit == water.unit, header.surface == water.fitted, water.least <= water.most + 1
  claim encodes(header, exact, misses, sketch, steps)

  unfold water.gives(of_water, sketch, steps)
  prove every y in 0..sketch.rows {
    every x in 0..tile_side {
      header.base <= misses[y][x] <= water.most
        and header.level(exact, misses[y][x] - header.base, x, y) == sketch.rounded(steps, x, y)
    }
  } by {
    prove lists_row(
      exact.reversed(),
      water.least,
      sketch.levels[y],
      sketch.held[y],
      of_water[y],
      misses[y],
    )
    unfold sketch.rounded(steps, x, y)
    cases has_bit(sketch.held[y], x)
  }

  prove every y in 0..sketch.rows {
    every x in 0..tile_side {
      code_of(misses, header.base, tile_side * y + x) == misses[y][x] - header.base
    }
  }

  prove every corner in 0..tile_side * sketch.rows {
    0 <= code_of(misses, header.base, corner) <= water.most - header.base
  } by {
    unfold code_of(misses, header.base, corner)
  }
}
