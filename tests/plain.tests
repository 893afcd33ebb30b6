// A plain version of what compressing and decoding should do. It calls nothing in the package.

import riverflow { Cell, Model, Sheet, Steps, Terrain }

pub type Rows = List<List<Int>>

pub fn model_of(terrain: List<List<Terrain>>, levels: Rows) -> Model {
  width = terrain[0].size
  Model {
    terrain,
    eastward: List.filled_by(
      terrain.size,
      y => List.filled_by(width + 1, x => levels[y + 1][x] - levels[y][x]),
    ),
    northward: levels.map(row => List.filled_by(width, x => row[x] - row[x + 1])),
  }
}

// The package goes up the west rim first, so this goes along the south rim first.
pub fn levels_of(model: Model) -> Rows {
  var levels: Rows = [List.filled_by(model.eastward[0].size, x => -model.northward[0][..x].sum())]
  for y, flows in model.eastward {
    levels.push(List.filled_by(flows.size, x => levels[y][x] + flows[x]))
  }

  levels
}

pub fn touches(model: Model, x: Int, y: Int, terrain: Terrain) -> Bool {
  [(x - 1, y - 1), (x, y - 1), (x - 1, y), (x, y)].any(((column, row)) => {
    model.terrain.get(row) is some(cells) and cells.get(column) == terrain
  })
}

// What a model's file decodes to.
pub fn decoded(model: Model, steps: Steps) -> Model {
  if could_be_a_sheet(model, steps) { model } else { rounded(model, steps) }
}

// Whether it could be a sheet, and rounding would change it. Only a datum can keep such a model, so
// its file differs from the one that version 1 wrote.
pub fn needs_a_datum(model: Model, steps: Steps) -> Bool {
  could_be_a_sheet(model, steps) and rounded(model, steps) != model
}

// Whether it could be a sheet that doesn't start at its file's first corner. If so, it could be all
// but the southern rows of a file, or the western columns. This leaves out the limit on a level.
pub fn could_be_a_sheet(model: Model, steps: Steps) -> Bool {
  levels = levels_of(model)
  could_extend_south(model.terrain, levels, steps)
    or could_extend_south(transposed(model.terrain), transposed(levels), steps)
}

fn transposed<T: Plain>(rows: [List<T>]) -> List<List<T>> {
  List.filled_by(rows[0].size, x => rows.map(row => row[x]))
}

fn could_extend_south(terrain: List<List<Terrain>>, levels: Rows, steps: Steps) -> Bool {
  var in_water = List<Int>(), in_habitat = List<Int>()
  for y in 1..terrain.size {
    for x in 1..terrain[0].size {
      around = terrain[y - 1][x - 1..x + 1] + terrain[y][x - 1..x + 1]
      if around.has(:land) { continue }
      if around.has(:habitat) { in_habitat.push(levels[y][x]) } else { in_water.push(levels[y][x]) }
    }
  }

  // Try each level that could be a whole number of water steps in the file, and of habitat steps.
  candidates = in_water.first_items(1) + in_habitat.first_items(1) + levels[0]
  candidates.any(
    water => in_water.all(level => (level - water) % steps.water == 0)
      and candidates.any(
        habitat => (habitat - water) % steps.water.gcd(steps.habitat) == 0
          and in_habitat.all(level => (level - habitat) % steps.habitat == 0)
          and has_row_to_the_south(terrain[0], levels[0], (level, is_habitat) => {
            if is_habitat {
              (level - habitat) % steps.habitat == 0
            } else {
              (level - water) % steps.water == 0
            }
          })
      )
  )
}

// Goes east, and keeps each terrain that the last cell of such a row could have.
fn has_row_to_the_south(row: [Terrain], levels: [Int], is_whole: fn(Int, Bool) -> Bool) -> Bool {
  var choices: List<Terrain> = [:land]
  for x, cell in row {
    choices = Terrain.all.filter(next => choices.any(last => {
      around = [last, next, row[max(x - 1, 0)], cell]
      (next != :land or levels[x] == levels[x + 1])
        and (around.has(:land) or is_whole(levels[x], around.has(:habitat)))
    }))
  }

  not choices.is_empty()
}

pub fn rounded(model: Model, steps: Steps) -> Model {
  var levels = levels_of(model)
  for y, edit row in levels {
    for x, edit level in row {
      is_rim = x == 0 or y == 0 or x == model.terrain[0].size or y == model.terrain.size
      if is_rim or touches(model, x, y, :land) { continue }
      step = if touches(model, x, y, :habitat) { steps.habitat } else { steps.water }
      excess = level.floor_mod(step)
      level += if 2 * excess >= step { step - excess } else { -excess }
    }
  }

  model_of(model.terrain, levels)
}

// Cuts a sheet out by hand. It starts as still land, and each cell on it brings its four flows.
pub fn cut(whole: Model, sheet: Sheet) -> Model {
  Sheet { southwest, width, height } = sheet
  var found = model_of(
    List.filled(height, List.filled(width, Terrain.land)),
    List.filled(height + 1, List.filled(width + 1, 0)),
  )
  for row, cells in whole.terrain {
    for column, cell in cells {
      (x, y) = (column - southwest.x, row - southwest.y)
      if not (0 <= x < width and 0 <= y < height) { continue }
      found.terrain[y][x] = cell
      for side in 0..2 {
        found.eastward[y][x + side] = whole.eastward[row][column + side]
        found.northward[y + side][x] = whole.northward[row + side][column]
      }
    }
  }

  found
}

// The first land cell that has a flow across an edge.
pub fn wet_land(model: Model) -> Cell? {
  for y, row in model.terrain {
    for x, cell in row {
      if cell is :land and [0, 1].any(side => {
        model.eastward[y][x + side] != 0 or model.northward[y + side][x] != 0
      }) {
        return Cell { x, y }
      }
    }
  }

  none
}
