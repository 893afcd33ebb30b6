import cursor/low_bits { Writer }
import ../../flow/grid { Grid }
import ../../flow/model { Terrain, max_flow }
import ./writer { ground_around, write, write_dry }

const inner = Tile { grid: Grid { width: 40, height: 40 }, x: 16, y: 16 }
const zeros: Levels = [[0; tile_side]; tile_side]

// `terrain_at` is given a cell's place in the tile.
fn ground_of(terrain_at: fn(Int, Int) -> Terrain) -> Ground {
  terrain = List.filled_by(40, y => List.filled_by(40, x => terrain_at(x - 16, y - 16)))
  ground_around(terrain, inner)
}

fn written(around: Ground, steps: Steps, level_at: fn(Int, Int) -> Int) -> List<u8> {
  var writer = Writer.new(), exact = zeros
  for y in 0..tile_side {
    for x in 0..tile_side { exact[y][x] = level_at(x, y) }
  }

  write(edit writer, inner, around, steps, exact)
  writer.finish()
}

fn read_back(bytes: [u8], steps: Steps) -> Levels {
  var levels = zeros
  _ = read(bytes, inner, steps, tile_side, edit levels)
  levels
}

test "land is exact, habitat is rounded finely and water coarsely" {
  steps = Steps { water: 100, habitat: 10 }
  around = ground_of((_, y) => if y < 2 { :land } else if y < 4 { :habitat } else { :water })
  levels = read_back(written(around, steps, (_, y) => 1003 + 111 * max(y - 2, 0)), steps)
  x = each(0, 1, 15)
  expect levels[..7].map(row => row[x]) == [1003, 1003, 1003, 1110, 1230, 1300, 1400]
}

test "an even current takes little more than a bit for each corner" {
  steps = Steps { water: 100, habitat: 10 }
  bytes = written(ground_of((_, _) => :water), steps, (x, y) => 700 * y - 300 * x)
  expect bytes.size <= 35
}

test "the roughest levels that are allowed read back" {
  steps = Steps { water: each(1, max_flow), habitat: 1 }
  around = ground_of((x, y) => if x == 7 and y == 7 { :habitat } else { :water })
  bytes = written(around, steps, (x, y) => if (x + y) % 2 == 0 { max_flow } else { -max_flow })
  expect read_back(bytes, steps)[15][14..] == [-max_flow, max_flow]
}

test "a level that's out of range is refused" {
  bytes = written(ground_of((_, _) => :water), Steps { water: 1, habitat: 1 }, (_, _) => max_flow)
  expect read_back(bytes, Steps { water: each(3, max_flow), habitat: 1 }) fails :malformed
}

test "a current that bends steadily takes under three bits for each corner" {
  steps = Steps { water: 1, habitat: 1 }
  bytes = written(ground_of((_, _) => :water), steps, (x, y) => 900 * x * y)
  expect bytes.size <= 80
  expect read_back(bytes, steps)[15][14] == 900 * 14 * 15
}

test "a dry tile is just its exact level" {
  var writer = Writer.new()
  write_dry(edit writer, -1003)
  bytes = writer.finish()
  expect bytes.size == 3
  expect read_back(bytes, Steps { water: 100, habitat: 10 }) == [[-1003; tile_side]; tile_side]
}

// With equal steps, a little habitat changes no level, but it sends the tile through
// `read_corners`.
test "open water's shortcut gives the same levels as the general path" (
  step: Step,
  first: i32,
  rest: List<i32>,
) {
  steps = Steps { water: step, habitat: step }
  pattern = rest + [first]
  grounds = [
    ground_of((_, _) => :water),
    ground_of((x, _) => if x == 3 { :habitat } else { :water }),
  ]
  expect grounds.map(around => open_water(inner, around, steps) is none) == [false, true]
  found = grounds.map(around => {
    read_back(written(around, steps, (x, y) => pattern[(y * tile_side + x) % pattern.size]), steps)
  })

  expect found[0] == found[1]
}
