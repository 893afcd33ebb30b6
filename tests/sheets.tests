import riverflow { Cell, Model, OverLimit, Packed, Preference, Sheet, Steps, compress }

fn opened(model: Model) -> Packed {
  Packed.open(compress(model, Steps { water: 100, habitat: 10 }, each(Preference.all)))
}

fn sheet_at(x: Int, y: Int, width: Int, height: Int) -> Sheet {
  Sheet { southwest: Cell { x, y }, width, height }
}

fn words_for(packed: Packed, sheet: Sheet) -> Text {
  _ = packed.decompress_sheet(sheet) catch reason { return "{reason}" }
  panic("the sheet was given")
}

// The first example in README.md.
fn island() -> Packed {
  opened(Model {
    terrain: [
      [:water, :water, :water, :habitat],
      [:water, :land, :water, :water],
      [:water, :water, :water, :water],
    ],
    eastward: [[300, 333, 333, 314, 300], [400, 0, 0, 262, 400], [300, 667, 667, 424, 300]],
    northward: [[0, 0, 0, 0], [-33, 0, 19, 14], [367, 0, -243, -124], [0, 0, 0, 0]],
  })
}

test "a sheet may be the whole grid, or one cell" {
  packed = island()
  expect packed.decompress_sheet(sheet_at(0, 0, 4, 3)) == packed.decompress()
  expect packed.decompress_sheet(sheet_at(1, 1, 1, 1))
    == Model { terrain: [[:land]], eastward: [[0, 0]], northward: [[0], [0]] }
}

test "a sheet is given if its own model fits the limit" {
  (packed, sheet) = (island(), sheet_at(2, 0, 2, 2))
  expect packed.decompress_sheet(sheet, limit: 268) == Model {
    terrain: [[:water, :habitat], [:water, :water]],
    eastward: [[333, 310, 300], [0, 290, 400]],
    northward: [[0, 0], [23, 10], [-267, -100]],
  }

  expect packed.decompress_sheet(sheet, limit: 267) fails OverLimit { needed: 268, limit: 267 }
}

test "a sheet may hang over a stretch of the rim that no water crosses" {
  expect island().decompress_sheet(sheet_at(1, 2, 2, 2)) == Model {
    terrain: [[:water, :water], [:land, :land]],
    eastward: [[667, 667, 400], [0, 0, 0]],
    northward: [[0, -267], [0, 0], [0, 0]],
  }
}

test "an eddy's sheet has land on every side" {
  eddy = opened(Model {
    terrain: [[:water, :water], [:water, :water]],
    eastward: [[0, 130, 0], [0, -130, 0]],
    northward: [[0, 0], [-130, 130], [0, 0]],
  })

  expect eddy.decompress_sheet(sheet_at(-1, -1, 4, 4)) == Model {
    terrain: [
      [:land, :land, :land, :land],
      [:land, :water, :water, :land],
      [:land, :water, :water, :land],
      [:land, :land, :land, :land],
    ],
    eastward: [[0, 0, 0, 0, 0], [0, 0, 100, 0, 0], [0, 0, -100, 0, 0], [0, 0, 0, 0, 0]],
    northward: [[0, 0, 0, 0], [0, 0, 0, 0], [0, -100, 100, 0], [0, 0, 0, 0], [0, 0, 0, 0]],
  }
}

test "a sheet with no cells is refused" {
  sheet = each(sheet_at(0, 0, 0, 3), sheet_at(0, 0, 4, -1), sheet_at(3, 2, -2, -2))
  expect words_for(island(), sheet) == "a sheet's width and height must each be at least 1"
}

test "a sheet with none of the grid's cells is refused, even if it touches the rim" {
  (x, y) = each((4, 0), (0, -2), (-2, 0), (0, 3), (Int.max_value(), 0))
  expect words_for(island(), sheet_at(x, y, 2, 2)) == "the sheet has none of the grid's cells"
}

test "a sheet that hangs over the river's inlet or outlet is refused" {
  packed = island()
  expect packed.decompress_sheet(sheet_at(-1, 1, 2, 2)) fails :flooded_overhang(Cell {
    x: -1,
    y: 1,
  })

  expect words_for(packed, sheet_at(3, 0, 2, 2))
    == "water crosses the grid's rim at cell (4, 0), where the sheet's overhang would be dry land"
}
