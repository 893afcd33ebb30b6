import random
import ../flow/model { max_flow }
import ../flow/stream { RaisedLevels, in_steps }
import ../tests/samples { usual }
import ./cover { Cover, whole_row }
import ./sketch { Sketch }
import ./tiles { Head, wide_flag, window_size }

const no_marks: Marks = [0; tile_side]

fn open_water(level_at: fn(Int, Int) -> Int) -> Sketch {
  var levels: RaisedLevels = [[0; tile_side]; tile_side]
  for y in 0..tile_side {
    for x in 0..tile_side { levels[y][x] = level_at(x, y) }
  }

  cover = Cover { land: no_marks, habitat: no_marks }
  Sketch { rows: tile_side, levels, held: no_marks, on_habitat: no_marks, cover }
}

fn written(sketch: Sketch, steps: Steps) -> List<u8> {
  var bytes = List<u8>(), packer = Packer.new(steps)
  packer.write(edit bytes, Draft.of(sketch, sketch.levels))
  bytes
}

// Whatever follows a tile mustn't matter.
fn head_and_window(bytes: [u8]) -> (Head, List<u8>) {
  padded = bytes + List.filled(window_size, u8(0xff))
  head = Head.read(padded, 0)
  (head, copy padded[head.start..head.start + window_size])
}

fn expect_reads_back(sketch: Sketch, steps: Steps) {
  (head, window) = head_and_window(written(sketch, steps))
  expect head.cover(window, sketch.rows) == sketch.cover
  for y in 0..sketch.rows {
    for x in 0..tile_side {
      water_step = if has_bit(sketch.on_habitat[y], x) { steps.habitat } else { steps.water }
      step = if has_bit(sketch.held[y], x) { 1 } else { water_step }
      expect head.level(window, x, y) == in_steps(sketch.levels[y][x], step) * step
    }
  }
}

test "land is exact, habitat is rounded finely and water coarsely" {
  var sketch = open_water((_, y) => 1003 + 111 * max(y - 2, 0))
  sketch.held[..3].fill(whole_row)
  sketch.on_habitat[2..5].fill(whole_row)
  (head, window) = head_and_window(written(sketch, usual))
  x = each(0, 1, 15)
  expect List.filled_by(7, y => head.level(window, x, y))
    == [1003, 1003, 1003, 1110, 1230, 1300, 1400]
}

test "a current that bends steadily takes no bits for its corners" {
  bytes = written(open_water((x, y) => 700 * y - 300 * x + 900 * x * y), usual)
  expect bytes.size == 22
}

test "a dry tile is just its exact level" {
  level = each(-1003, max_flow)
  var bytes = List<u8>()
  write_dry(edit bytes, level)
  expect bytes.size == if level == max_flow { 63 } else { 26 }
  (head, window) = head_and_window(bytes)
  expect head.level(window, each(0, 15), each(0, 15)) == level
  expect head.cover(window, each(1, 16)) == all_land
}

test "codes of every width read back" {
  for width in 0..58 {
    var rng = random.new(u64(width))
    sketch =
      open_water((_, _) => rng.below(min(1 << width, 2 * max_flow)) - min(1 << width, max_flow))
    expect_reads_back(sketch, Steps { water: 1, habitat: 1 })
  }
}

test "the roughest levels that are allowed read back" {
  var sketch = open_water((x, y) => if (x + y) % 2 == 0 { max_flow } else { -max_flow })
  sketch.on_habitat[7] = 0b11 << 7
  expect_reads_back(sketch, Steps { water: each(1, max_flow), habitat: 1 })
}

test "tiles of every scale read back" (seed: u64) {
  var rng = random.new(seed)
  for _ in 0..20 {
    sizes = [56, 48, 44, 50].map(bits => 1 << rng.below(1 + rng.below(bits)))
    (start, slope, bend, noise) = (sizes[0], sizes[1], sizes[2], sizes[3])
    var sketch = open_water((x, y) => rng.below(noise) - start + slope * (y - x) + bend * x * y)
    sketch.rows = 1 + rng.below(tile_side)
    for _ in 0..rng.below(8) { sketch.held[rng.below(tile_side)] = u16(rng.below(1 << 16)) }
    sketch.on_habitat[..rng.below(17)].fill(whole_row)
    water = 1 + rng.below(1 << rng.below(20))
    expect_reads_back(sketch, Steps { water, habitat: 1 + rng.below(water) })
  }
}

test "a wide tile with an impossible width, unit or level is refused" {
  var bytes = written(open_water((_, _) => max_flow), Steps { water: 1, habitat: 1 })
  (at, byte) = each((0, u8(17)), (0, u8(wide_flag + 65)), (2, u8(0)), (2, u8(3)), (17, u8(0x7f)))
  bytes[at] = byte
  (head, window) = head_and_window(bytes)
  expect head.level(window, 0, 0) fails :malformed
}
