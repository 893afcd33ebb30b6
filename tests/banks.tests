import riverflow { Packed, Steps, Terrain }
import ../flow/grid { Grid }
import ../format/container { Batch, Version }
import ../format/version_1/writer
import ./forging { dry_tile }
import ./plain

// Forges a file that's all land, from the level of each tile.
fn dry_land(version: Version, size: Grid, level_at: fn(Int, Int) -> Int) -> List<u8> {
  var batch = Batch.new()
  for number in 0..size.tile_count() {
    level = level_at(number % size.tiles_across(), number / size.tiles_across())
    batch.add(1, dry_tile(version, level))
  }

  container.join(version, size, Steps { water: 1, habitat: 1 }, [batch])
}

// Nearly all of these tiles repeat another, and so aren't checked themselves.
test "land that has two levels is refused, wherever they meet" {
  version = each(Version.all)
  size = each(Grid { width: 96, height: 100 }, Grid { width: 111, height: 96 })
  expect Packed.open(dry_land(version, size, (_, _) => 7)) succeeds
  for at in 0..7 {
    expect Packed.open(dry_land(version, size, (x, _) => Int(x == at))) fails :malformed
    expect Packed.open(dry_land(version, size, (_, y) => Int(y == at))) fails :malformed
    for band in 0..7 {
      expect Packed.open(
        dry_land(version, size, (x, y) => Int(x == at and y == band))
      ) fails :malformed
    }
  }
}

// Forges a file in version 1 with a rock in cell (x, y), and with some of its corners raised. The
// tests' writer doesn't check a model, so it keeps a leak that's on a seam between tiles.
fn rock_in_version_1(x: Int, y: Int, raised: [(Int, Int)]) -> List<u8> {
  var terrain = List.filled(32, List.filled(32, Terrain.water))
  var levels = List.filled(33, List.filled(33, 0))
  terrain[y][x] = :land
  for (east, north) in raised { levels[y + north][x + east] = 1 }
  writer.compress(plain.model_of(terrain, levels), Steps { water: 10, habitat: 10 })
}

test "a rock where four tiles meet is refused if any one of its corners is higher" {
  (x, y) = (each(15, 31), each(15, 31))
  expect Packed.open(rock_in_version_1(x, y, [])) succeeds
  expect Packed.open(rock_in_version_1(x, y, [(each(0, 1), each(0, 1))])) fails :malformed
}

test "a rock anywhere along a seam is refused if one side is higher" {
  at = each(0..18)
  expect Packed.open(rock_in_version_1(15, at, [(1, 0), (1, 1)])) fails :malformed
  expect Packed.open(rock_in_version_1(at, 15, [(0, 1), (1, 1)])) fails :malformed
}
