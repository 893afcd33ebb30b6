fn cover_of(terrain_at: fn(Int, Int) -> Terrain) -> Cover {
  var cover = Cover { land: [0; tile_side], habitat: [0; tile_side] }
  for y in 0..tile_side {
    for x in 0..tile_side {
      cover.land[y] |= u16(terrain_at(x, y) == :land) << x
      cover.habitat[y] |= u16(terrain_at(x, y) == :habitat) << x
    }
  }

  cover
}

fn written(cover: Cover) -> List<u8> {
  var bytes = List<u8>()
  cover.write(edit bytes)
  bytes
}

test "any cover reads back" (first: Terrain, rest: List<Terrain>) {
  pattern = rest + [first]
  found = Cover.read(written(cover_of((x, y) => pattern[(y * 24 + x) % pattern.size])), 0)
  for y in 0..tile_side {
    for x in 0..tile_side {
      expect found.terrain(x, y) == pattern[(y * 24 + x) % pattern.size]
    }
  }
}

test "a tile of one terrain takes a byte, and a rock in it six more" {
  around = each(Terrain.water, Terrain.habitat)
  expect written(cover_of((_, _) => around)).size == 1
  expect written(cover_of((x, y) => if x == 3 and y == 9 { :land } else { around })).size == 7
}

test "a cover that's cut short, or has an unknown layout, is refused" {
  bytes = written(cover_of((x, y) => Terrain.all[(x + y) % 3]))
  for size in 0..bytes.size { expect Cover.read(bytes[..size], 0) fails :malformed }
  expect Cover.read([each(u8(0x03), 0x30)], 0) fails :malformed
}
