// Lists the tiles that aren't repeats, in a grid whose tiles are all the same but for `odd`.
fn checked_tiles(size: Grid, odd: Int) -> List<(Int, Int)> {
  entries = List.filled_by(size.tile_count(), number => number == odd)
  var found = List<(Int, Int)>()
  for number in 0..size.tile_count() {
    (x, y) = (number % size.tiles_across(), number / size.tiles_across())
    tile = Tile { grid: size, x: x * tile_side, y: y * tile_side }
    if not tile.is_repeat(entries) { found.push((x, y)) }
  }

  found
}

test "a grid whose tiles are all the same has only a few to check, whatever its shape" {
  size = Grid { width: each(1, 40, 1000), height: each(1, 40, 1000) }
  expect checked_tiles(size, -1).size <= 16
}

test "a tile that differs is checked, and so are the three whose cells touch its corners" {
  found = checked_tiles(Grid { width: 159, height: 159 }, 55)
  expect [(5, 5), (4, 5), (5, 4), (4, 4)].all(tile => found.has(tile))
}
