// Why a reader that has the earlier corners makes the writer's guess, and corrects it to the level.

part of tiles

proof fn miss_corrects_the_guess(guess: Guess, level: Level) {
  require level % guess.step == 0

  spec step = guess.step
  claim in_steps(guess.level, step) * step + codes.unzigzag(guess.miss(level).code) * step == level

  prove in_steps(guess.level - level, step) == in_steps(guess.level, step) - level / step
  prove codes.unzigzag(guess.miss(level).code) == -in_steps(guess.level - level, step)
}

proof fn predictions_agree(scheme: Scheme, found: Levels, written: Levels, x: Offset, y: Offset) {
  require x < scheme.tile.columns(),
    y < scheme.tile.rows(),
    agree(scheme.tile, found, written, x, y)
  claim predict(scheme.predictor, found, x, y) == predict(scheme.predictor, written, x, y)
}

proof fn guesses_agree(scheme: Scheme, found: Levels, written: Levels, x: Offset, y: Offset) {
  require x < scheme.tile.columns(),
    y < scheme.tile.rows(),
    agree(scheme.tile, found, written, x, y)
  require suits(scheme.tile, scheme.ground, scheme.steps, written)

  spec row = scheme.ground.corner_row(scheme.tile, y)
  spec guess = scheme.guess(row, found, scheme.bank_before(written, x, y), x, y)
  claim if scheme.miss_at(written, x, y) is some(miss) {
    tied_level(row, found, x, y) is none
      and miss.context == guess.context
      and in_steps(guess.level, guess.step) * guess.step + codes.unzigzag(miss.code) * guess.step
        == written[y][x]
  } else {
    tied_level(row, found, x, y) == written[y][x]
  }

  prove suits_at(scheme.tile, scheme.ground, scheme.steps, written, x, y)
  predictions_agree(scheme, found, written, x, y)
  miss_corrects_the_guess(guess, written[y][x])
}

proof fn open_corner_is_plain(
  scheme: Scheme,
  open: OpenWater,
  levels: Levels,
  x: Offset,
  y: Offset,
) {
  require open_water(scheme.tile, scheme.ground, scheme.steps) == open
  require suits(scheme.tile, scheme.ground, scheme.steps, levels)

  spec guess = Guess {
    context: context_of(x, y, open.context),
    step: open.step,
    level: predict(scheme.predictor, levels, x, y),
  }

  claim levels[y][x] % open.step == 0 and scheme.miss_at(levels, x, y) == guess.miss(levels[y][x])

  prove suits_at(scheme.tile, scheme.ground, scheme.steps, levels, x, y)
  row = scheme.ground.corner_row(scheme.tile, y)
  prove row.on_land == 0 and row.tied_west == 0 and row.tied_south == 0 and row.held == 0
  prove rounding(row, x, y, scheme.steps) == (guess.context, guess.step)
}

proof fn prediction_is_whole(
  predictor: Predictor,
  levels: Levels,
  step: Step,
  x: Offset,
  y: Offset,
) {
  require every row in 0..tile_side {
    every column in 0..tile_side { levels[row][column] % step == 0 }
  }

  spec predicted = predict(predictor, levels, x, y)
  claim in_steps(predicted, step) * step == predicted

  prove predicted % step == 0
}

proof fn open_guess_is_whole(
  scheme: Scheme,
  open: OpenWater,
  found: Levels,
  written: Levels,
  x: Offset,
  y: Offset,
) {
  require open_water(scheme.tile, scheme.ground, scheme.steps) == open
  require agree(scheme.tile, found, written, x, y),
    suits(scheme.tile, scheme.ground, scheme.steps, written)

  spec predicted = predict(scheme.predictor, found, x, y)
  spec context = context_of(x, y, open.context)
  claim scheme.miss_at(written, x, y) is some(miss)
    and miss.context == context
    and predicted + codes.unzigzag(miss.code) * open.step == written[y][x]

  prove every row in 0..tile_side {
    every column in 0..tile_side { written[row][column] % open.step == 0 }
  } by {
    open_corner_is_plain(scheme, open, written, column, row)
  }

  open_corner_is_plain(scheme, open, written, x, y)
  prediction_is_whole(scheme.predictor, written, open.step, x, y)
  miss_corrects_the_guess(Guess { context, step: open.step, level: predicted }, written[y][x])
}
