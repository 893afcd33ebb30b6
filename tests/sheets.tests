import random
import riverflow { Cell, Model, OverLimit, Packed, Sheet, Terrain, compress }
import sim
import ../flow/grid { Grid }
import ../format/container { Batch, Container, Version }
import ../format/version_1/writer
import ./calls { opened, words_for }
import ./forging { dry_tile, repeated }
import ./plain
import ./samples { random_sheet, sheet_at, usual }

const version_1: [u8] = embed "version_1.rflo"
const version_2: [u8] = embed "version_2.rflo"
const version_2_rough: [u8] = embed "version_2_rough.rflo"

fn why_refused(packed: Packed, sheet: Sheet) -> Text {
  words_for(() => { _ = packed.decompress_sheet(sheet) })
}

fn island() -> Packed { opened(samples.island()) }

test "a sheet may be the whole grid, or one cell" {
  packed = island()
  expect packed.decompress_sheet(sheet_at(0, 0, 4, 3)) == packed.decompress()
  expect packed.decompress_sheet(sheet_at(1, 1, 1, 1))
    == Model { terrain: [[:land]], eastward: [[0, 0]], northward: [[0], [0]] }
}

test "a sheet is given if its own model fits the limit" {
  (packed, sheet) = (island(), sheet_at(2, 0, 2, 2))
  expect packed.decompress_sheet(sheet, limit: 268) == Model {
    terrain: [[:water, :habitat], [:water, :water]],
    eastward: [[333, 310, 300], [0, 290, 400]],
    northward: [[0, 0], [23, 10], [-267, -100]],
  }

  expect packed.decompress_sheet(sheet, limit: 267) fails OverLimit { needed: 268, limit: 267 }
}

test "a sheet may hang over a stretch of the rim that no water crosses" {
  expect island().decompress_sheet(sheet_at(1, 2, 2, 2)) == Model {
    terrain: [[:water, :water], [:land, :land]],
    eastward: [[667, 667, 400], [0, 0, 0]],
    northward: [[0, -267], [0, 0], [0, 0]],
  }
}

test "an eddy's sheet has land on every side" {
  eddy = opened(Model {
    terrain: [[:water, :water], [:water, :water]],
    eastward: [[0, 130, 0], [0, -130, 0]],
    northward: [[0, 0], [-130, 130], [0, 0]],
  })

  expect eddy.decompress_sheet(sheet_at(-1, -1, 4, 4)) == Model {
    terrain: [
      [:land, :land, :land, :land],
      [:land, :water, :water, :land],
      [:land, :water, :water, :land],
      [:land, :land, :land, :land],
    ],
    eastward: [[0, 0, 0, 0, 0], [0, 0, 130, 0, 0], [0, 0, -130, 0, 0], [0, 0, 0, 0, 0]],
    northward: [[0, 0, 0, 0], [0, 0, 0, 0], [0, -130, 130, 0], [0, 0, 0, 0], [0, 0, 0, 0]],
  }
}

test "a sheet with no cells is refused" {
  sheet = each(sheet_at(0, 0, 0, 3), sheet_at(0, 0, 4, -1), sheet_at(3, 2, -2, -2))
  expect why_refused(island(), sheet) == "a sheet's width and height must each be at least 1"
}

test "a sheet with none of the grid's cells is refused, even if it touches the rim" {
  (x, y) = each((4, 0), (0, -2), (-2, 0), (0, 3), (Int.max_value(), 0))
  expect why_refused(island(), sheet_at(x, y, 2, 2)) == "the sheet has none of the grid's cells"
}

test "a sheet that hangs over the river's inlet or outlet is refused" {
  packed = island()
  expect packed.decompress_sheet(sheet_at(-1, 1, 2, 2)) fails :flooded_overhang(Cell {
    x: -1,
    y: 1,
  })

  expect why_refused(packed, sheet_at(3, 0, 2, 2))
    == "water crosses the grid's rim at cell (4, 0), where the sheet's overhang would be dry land"
}

test "a sheet may reach the grid from as far away as an Int allows, but is then over the limit" {
  (packed, most) = (island(), Int.max_value())
  expect packed.decompress_sheet(sheet_at(each(1 - most, 3), 0, most, 1), 1000) fails OverLimit {
    needed: 25 * i128(most) + 104,
    limit: 1000,
  }

  expect packed.decompress_sheet(sheet_at(0, each(1 - most, 2), 1, most), 1000) fails OverLimit {
    needed: 97 * i128(most) + 32,
    limit: 1000,
  }

  expect packed.decompress_sheet(sheet_at(-most, 0, most, 1), 1000) fails :off_grid
  expect packed.decompress_sheet(sheet_at(0, 0, 1 << 61, 1 << 61), 1000) fails OverLimit { .. }
  expect why_refused(packed, sheet_at(0, 0, most, most))
    == "the sheet has more than 2^122 cells, so it's over any limit on memory"
}

fn compare_sheets(packed: Packed, seed: u64) {
  whole = packed.decompress()
  expect packed.decompress_sheet(sheet_at(0, 0, whole.width(), whole.height())) == whole
  var rng = random.new(seed)
  for _ in 0..20 {
    sheet = random_sheet(edit rng, whole.width(), whole.height(), most_bits: 5)
    expected = plain.cut(whole, sheet)
    if plain.wet_land(expected) is some(cell) {
      flooded = Cell { x: sheet.southwest.x + cell.x, y: sheet.southwest.y + cell.y }
      expect packed.decompress_sheet(sheet) fails :flooded_overhang(flooded)
    } else {
      expect packed.decompress_sheet(sheet) == expected
    }
  }
}

test "a sheet is what cutting by hand gives, unless that has water on land" (seed: u64) {
  (model, steps) = samples.random_river(seed)
  compare_sheets(Packed.open(compress(model, steps)), seed)
  compare_sheets(Packed.open(writer.compress(model, steps)), seed)
}

test "a creek's sheets hang over its dry banks" {
  packed = opened(samples.creek())
  for seed in 0..5 { compare_sheets(packed, u64(seed)) }
}

test "files that earlier versions wrote give their sheets" {
  packed = Packed.open(each(version_1, version_2, version_2_rough))
  for seed in 0..10 { compare_sheets(packed, u64(seed)) }
}

// Two tiles in version 1 both have row 15. Here the southern one says that it's water, and the
// northern one that it's land.
test "a sheet agrees with decompressing where a forged file contradicts itself" {
  pond = plain.model_of(List.filled(15, [Terrain.water]), List.filled(16, [0, 0]))
  var batch = Batch.new()
  batch.add(1, Container.open(writer.compress(pond, usual)).tiles)
  batch.add(1, dry_tile(:first, 0))
  packed = Packed.open(container.join(:first, Grid { width: 1, height: 20 }, usual, [batch]))
  sheet = sheet_at(0, 14, 1, 2)
  expect packed.decompress_sheet(sheet) == plain.cut(packed.decompress(), sheet)
  expect packed.decompress_sheet(sheet).terrain == [[:water], [:land]]
}

test "a sheet of a vast grid takes at most twice its limit, which counts the overhang" {
  (version, x) = (each(Version.all), each(0, 99_999))
  size = Grid { width: 100_000, height: 100 }
  packed = Packed.open(repeated(version, size, usual, dry_tile(version, 0)))
  for (width, height) in [(1, 1), (1, 100), (4097, 1), (1, 4097), (200, 200)] {
    sheet = sheet_at(x, 0, width, height)
    limit = (17 * width + 80) * height + 24 + 8 * width
    expect packed.decompress_sheet(sheet, limit - 1) fails OverLimit { .. }
    expect sim.bytes_allocated(() => { _ = packed.decompress_sheet(sheet, limit) }) <= 2 * limit
  }
}
