import riverflow { Packed, Steps, Terrain }
import cursor/low_bits { Writer }
import ../flow/grid { Grid, Tile }
import ../flow/stream { Levels }
import ../format/container { Batch, Container, Version }
import ../format/version_1/reading
import ../format/version_1/writer
import ./forging { dry_tile, repeated }
import ./plain

// Forges a file that's all land, from the level of each tile.
fn dry_land(version: Version, size: Grid, level_at: fn(Int, Int) -> Int) -> List<u8> {
  var batch = Batch.new()
  for number in 0..size.tile_count() {
    level = level_at(number % size.tiles_across(), number / size.tiles_across())
    batch.add(1, dry_tile(version, level))
  }

  container.join(version, size, Steps { water: 1, habitat: 1 }, [batch])
}

// Nearly all of these tiles repeat another, and so aren't checked themselves.
test "land that has two levels is refused, wherever they meet" {
  version = each(Version.all)
  size = each(Grid { width: 96, height: 100 }, Grid { width: 111, height: 96 })
  expect Packed.open(dry_land(version, size, (_, _) => 7)) succeeds
  for at in 0..7 {
    expect Packed.open(dry_land(version, size, (x, _) => Int(x == at))) fails :malformed
    expect Packed.open(dry_land(version, size, (_, y) => Int(y == at))) fails :malformed
    for band in 0..7 {
      expect Packed.open(
        dry_land(version, size, (x, y) => Int(x == at and y == band))
      ) fails :malformed
    }
  }
}

// Forges a file in version 1 with a rock in cell (x, y), and with some of its corners raised. The
// tests' writer doesn't check a model, so it keeps a leak that's on a seam between tiles.
fn rock_in_version_1(x: Int, y: Int, raised: [(Int, Int)]) -> List<u8> {
  var terrain = List.filled(32, List.filled(32, Terrain.water))
  var levels = List.filled(33, List.filled(33, 0))
  terrain[y][x] = :land
  for (east, north) in raised { levels[y + north][x + east] = 1 }
  writer.compress(plain.model_of(terrain, levels), Steps { water: 10, habitat: 10 })
}

test "a rock where four tiles meet is refused if any one of its corners is higher" {
  (x, y) = (each(15, 31), each(15, 31))
  expect Packed.open(rock_in_version_1(x, y, [])) succeeds
  expect Packed.open(rock_in_version_1(x, y, [(each(0, 1), each(0, 1))])) fails :malformed
}

test "a rock anywhere along a seam is refused if one side is higher" {
  at = each(0..18)
  expect Packed.open(rock_in_version_1(15, at, [(1, 0), (1, 1)])) fails :malformed
  expect Packed.open(rock_in_version_1(at, 15, [(0, 1), (1, 1)])) fails :malformed
}

const coarse = Steps { water: 10, habitat: 10 }

// Writes a tile in version 1 that's clear of the rim, with a rock in its cell (x, y).
fn rocky_tile(x: Int, y: Int, level_at: fn(Int, Int) -> Int) -> List<u8> {
  var terrain = List.filled(48, List.filled(48, Terrain.water))
  terrain[16 + y][16 + x] = :land
  var levels: Levels = [[0; 16]; 16]
  for row in 0..16 {
    for column in 0..16 { levels[row][column] = level_at(column, row) }
  }

  var bits = Writer.new()
  tile = Tile { grid: Grid { width: 48, height: 48 }, x: 16, y: 16 }
  writer.write(edit bits, tile, writer.ground_around(terrain, tile), coarse, levels)
  bits.finish()
}

// This checks every cell, and doesn't skip the tiles that repeat, as `open` does.
fn decodes(bytes: [u8]) -> Bool {
  _ = reading.decompress(reading.Index.of(Container.open(bytes))) catch _ { return false }
  true
}

// On the rim a code counts in steps of 1, so the same bytes can leak there and nowhere else, or the
// other way around.
test "a repeated tile in version 1 opens just when it leaks nowhere, on the rim or off it" {
  (x, y) = each((15, 8), (8, 15), (15, 15), (15, 0), (0, 15))
  (first, east, north, twist) = (each(0, 10), each(0, 100), each(0, 100), each(0, 90))
  tile = rocky_tile(x, y, (column, row) => {
    first + east * Int(column > 3) + north * Int(row > 3) + twist * Int(column > 3 and row > 3)
  })

  for (long, short) in [(64, 15), (79, 15), (80, 16), (63, 63)] {
    for size in [Grid { width: long, height: short }, Grid { width: short, height: long }] {
      bytes = repeated(:first, size, coarse, tile)
      if decodes(bytes) {
        expect Packed.open(bytes) succeeds
      } else {
        expect Packed.open(bytes) fails :malformed
      }
    }
  }
}

// On the west rim, this tile's rise of 100 is read as 10. So there its rock is at 100, level with
// the next tile. Elsewhere the rock is at 190, which only the last tile matches.
test "a tile in version 1 isn't excused by one on the west rim that has the same bytes" {
  rising = rocky_tile(15, 8, (x, y) => if y <= 3 { 0 } else if x <= 3 { 100 } else { 190 })
  var batch = Batch.new()
  batch.add(3, rising)
  batch.add(1, rocky_tile(8, 8, (_, y) => if y <= 3 { 0 } else { 190 }))
  bytes = container.join(:first, Grid { width: 63, height: 15 }, coarse, [batch])
  expect Packed.open(bytes) fails :malformed
}
