const three_tiles = Grid { width: 40, height: 3 }

fn sample() -> List<u8> {
  var batch = Batch.new()
  for tile in ["ab", "ab", "c"] { batch.add(1, tile) }
  join(:second, three_tiles, Steps { water: 300, habitat: 2 }, [batch])
}

// Changes one byte, and then makes the checksum right.
fn forged(at: Size, byte: u8) -> List<u8> {
  var bytes = sample()
  bytes.truncate(bytes.size - checksum_size)
  bytes[at] = byte
  bytes.put_le32(crc.crc32c(0, bytes))
  bytes
}

test "a tile that repeats is stored once, and each can be found" {
  bytes = sample()
  opened = Container.open(bytes)
  expect opened.grid == three_tiles and opened.steps == Steps { water: 300, habitat: 2 }
  expect opened.tiles == "abc".bytes and opened.entries(start => start) == [0, 0, 2]
}

test "runs of any length, in several batches, each have their place" {
  count = each(1, 2, 32, 33, 34, 57, 58, 59, 200)
  var first = Batch.new(), second = Batch.new()
  first.add(count, [7])
  second.add(1, [8])
  second.add(2, [9])
  grid = Grid { width: 16 * (count + 2), height: 1 }
  bytes = join(:second, grid, Steps { water: 1, habitat: 1 }, [first, second])
  opened = Container.open(bytes)
  expect opened.entries(start => opened.tiles[start]) == List.filled(count, u8(7)) + [8, 9, 9]
}

test "merged batches are the same, wherever the tiles were divided" (parts: List<List<Bool>>) {
  var whole = Batch.new(), batches = List<Batch>()
  for choices in parts {
    var batch = Batch.new()
    for is_long in choices {
      tile = if is_long { "ab" } else { "b" }
      batch.add(1, tile)
      whole.add(1, tile)
    }

    batches.push(batch)
  }

  expect merged(batches) == whole
}

test "any flipped bit is noticed" {
  for bit in 0..8 * sample().size {
    var bytes = sample()
    bytes[bit / 8] ^= u8(1) << (bit % 8)
    match bit / 8 {
      0..=3 => expect Container.open(bytes) fails :wrong_format
      4 => expect Container.open(bytes) fails :unknown_version(_)
      else => expect Container.open(bytes) fails :bad_checksum
    }
  }
}

test "a file that's cut short or added to is refused" {
  bytes = sample()
  for size in 0..5 { expect Container.open(bytes[..size]) fails :wrong_format }
  for size in 5..bytes.size { expect Container.open(bytes[..size]) fails :bad_checksum }
  expect Container.open(bytes + [0]) fails :bad_checksum
}

test "a right checksum doesn't excuse an impossible header" {
  expect Container.open(forged(5, 0)) fails :malformed  // The width is 0.

  // It has far more tiles than the directory.
  expect Container.open(forged(8, 255)) fails :malformed
  expect Container.open(forged(5, 20)) fails :malformed    // A tile is left over.
  expect Container.open(forged(20, 255)) fails :malformed  // The water's step is huge.
  expect Container.open(forged(21, 0)) fails :malformed    // The habitat's step is 0.
  expect Container.open(forged(22, 2)) fails :malformed    // It's coarser than the water's.
}
